# untwist

A wind turbine turns to face the wind, and each turn twists the power cables in its tower. After a few turns past center, it has to stop and turn back. This tool tracks each turbine's twist from its yaw log, and plans those untwist maneuvers in hours that are forecast to be calm. It then runs them, several at once, on simulated controllers. If one is cut short, the tool records the twist that remains, so the next plan starts from there.

Twist is in degrees from center, and clockwise is positive.

## Trying it
Build the program, copy the example farm, and look at its turbines. Three of them are twisted enough to be *due* for a maneuver.

    $ stet release -o out/untwist
    $ cp -R example farm
    $ out/untwist farm status --now 2027-01-07T08:00:00Z
    turbine   twist  logged until          state
    T01        806°  2027-01-07T07:00:00Z  due
    T02      -1120°  2027-01-07T07:00:00Z  due
    T03        750°  2027-01-07T07:00:00Z  due
    T04       -120°  2027-01-07T07:00:00Z  ok
    $ out/untwist farm plan --now 2027-01-07T08:00:00Z
    start                 end                   turbine   twist  turn
    2027-01-07T09:00:00Z  2027-01-07T09:24:00Z  T02      -1120°  720° clockwise
    2027-01-07T09:00:00Z  2027-01-07T09:24:00Z  T01        806°  720° counterclockwise
    2027-01-07T09:24:00Z  2027-01-07T09:48:00Z  T03        750°  720° counterclockwise

Now run that plan. A fault stops T02 and rising wind stops T03. T02 is still due, so a second run turns it again.

    $ out/untwist farm run --now 2027-01-07T08:00:00Z > first-run.log
    $ out/untwist farm run --now 2027-01-07T08:00:00Z
    2027-01-07T11:00:00Z  T02  started: 720° clockwise
    2027-01-07T11:24:00Z  T02  completed: turned 720°, twist is now -250°
    $ out/untwist farm history
    start                 turbine  before  turned  after  outcome
    2027-01-07T09:00:00Z  T01        806°    720°    86°  completed
    2027-01-07T09:00:00Z  T02      -1120°    150°  -970°  abandoned (a yaw fault)
    2027-01-07T09:24:00Z  T03        750°    330°   420°  abandoned (the wind rose)
    2027-01-07T11:00:00Z  T02       -970°    720°  -250°  completed

## Setting up a farm
A farm is a folder with these files, as in example/.

| File | What it holds |
|-|-|
| `farm.json` | It holds the settings below. |
| `yaw/NAME.csv` | Each turbine has a log, whose rows give a `time` (RFC 3339) and a `heading` (0 to 360), in order of time. |
| `forecast.csv` | It has a row for each hour, in order, which gives the `hour` (when it starts) and the `wind`. |
| `simulation.json` | This optional file lists the `winds` and `faults` that the simulated controllers really meet. |
| `state/` | `run` and `inspect` keep each turbine's record in `state/turbines/`, and each controller keeps a file in `state/controllers/`. A new farm needs none of it. |

End every row of a log or the forecast with a line ending. A last row without one may be half written, so it's left out, with a warning. A leap second can make a log count as damaged, since 23:59:60 isn't taken as earlier than the next midnight. `yaw/` and `forecast.csv` can't be links out of the farm's folder.

| Setting | Meaning |
|-|-|
| `outage_cap` | This many turbines may be out at once. Each of those places is a *slot*. |
| `wind_threshold` | Maneuvers go in hours with less wind than this, in the forecast's unit. |
| `twist_limit` | A turbine is due at this much twist or more, either way. |
| `turn_back` | Every maneuver turns this many degrees. It can't be above any `twist_limit`, or a cable could pass center. |
| `yaw_rate` | A nacelle turns this many degrees in a minute. |
| `max_gap` | This is optional, and is the longest that a log may be silent, in whole minutes from 1 to a million. See "Gaps in a log". |
| `turbines` | Each one has a `name`, and may have a `starting_twist` and its own `twist_limit`. |

Angles are whole degrees, up to a million. `starting_twist` is the twist when the turbine's log begins, and is 0 if it's left out. Changing it does nothing once the turbine has a record.

A turbine's own `twist_limit` suits a worn cable or a new one. It takes the place of the farm's, which is still required. Adding, changing or removing it takes effect at the next command.

    {"name": "T07", "starting_twist": 200, "twist_limit": 900}

## The commands
| `untwist FARM …` | What it does |
|-|-|
| `status` | It shows each turbine's twist, and whether it's `ok`, `due`, `unsure` or `unconfirmed`. |
| `plan` | It shows what a run would do, and changes nothing. |
| `run` | It makes the plan and carries it out. |
| `inspect NAME --twist DEGREES` | It records the twist that someone saw on a cable. |
| `history` | It lists every maneuver and inspection. |

A command exits with 2 if an option or a file is wrong, a file can't be read or saved, a turbine may have been renamed, or an inspection is refused. `plan` and `run` exit with 1 if a maneuver is abandoned or unconfirmed, a turbine that's due gets none, or a turbine is unsure.

Below, *now* means `--now` if you give it, and otherwise the clock. A run doesn't wait for the planned hours, but plays them through at once, so the records can be ahead of now. The *farm's time* is the latest of now, any counted reading, any inspection, and the planned end of any maneuver that has started. It never goes back. `--now` is taken on trust, so a mistyped one can play a maneuver in any year that the forecast has.

Commands in the same folder wait while a run or an inspection is going on. A run that waits its turn keeps the settings that it has already read.

## How twist is counted
Each row of a log adds the short way around from the row before. So a nacelle may turn at most 179° between rows, or the twist can be out by a whole turn. Rows from during a maneuver are ignored, so that limit also covers its other movement from the row before a maneuver to the row after. A log may go on past the farm's time, as in a replay, and `status` and `plan` don't count those rows.

Only rows that a run or an inspection has saved as counted are safe to delete. "Logged until" in `status` can be later than that.

### Gaps in a log
A nacelle can make a whole turn unseen while its log is silent. Without `max_gap`, the tool takes the short way around over any gap, and says nothing. Choose a `max_gap` in which a nacelle can't turn more than 179°, or a shorter silence can still hide a turn.

A turbine's *silence* is the time since its last counted reading or inspection, less any that it spent in its own maneuvers, from start to stop. Time past both now and its log's last row hasn't happened yet, so it isn't silence. A run therefore can't notice a log that will fall silent before the planned hours.

With `max_gap`, a reading that ends a longer silence isn't counted, nor is any after it. The turbine is *unsure* if its silence is longer than `max_gap`, or it has neither a counted reading nor an inspection. `status` shows its twist as far as it's counted. It gets no maneuver, and `plan` and `run` end with `A is unsure, and needs its log or an inspection`.

To go on, fill the gap with rows, raise `max_gap`, or record an inspection. What's saved as counted stays counted, so only an inspection corrects a gap that a run counted over before `max_gap` was set or lowered.

### Inspections
When someone has seen how twisted a cable is, record it in whole degrees, up to a million either way.

    $ out/untwist farm inspect T04 --twist -480 --now 2027-01-07T08:00:00Z
    2027-01-07T08:00:00Z  T04  inspected: twist was -120°, and is now -480°

An inspection's time is now, even if the farm's time is later, and the twist has to be the one at that time. The tool counts the turbine's log up to then, and replaces the twist. It doesn't compare that with the log's heading, so correct a wrong one by inspecting again. If the command is killed, the inspection is recorded wholly or not at all.

The first reading at that time or later adds nothing, and only gives the heading to measure from. So any movement between the two is missed, apart from maneuvers. Earlier readings never count again, even if they arrive late.

An inspection is refused, and changes no record, for the first of these reasons that applies.
- The turbine isn't listed, has a record that `status` would refuse, or has an unconfirmed maneuver.
- The time is before that turbine's last saved reading, last inspection or last maneuver's planned end. The message gives the earliest time allowed.
- The turbine has a log that `status` would refuse.
- The time is `too far ahead`, which is more than 7 days after both the real clock and the last row of the turbine's log. With no rows, only the clock counts.

Check `--now`, because an inspection's time can't be taken back. A date that's a few days ahead is accepted, and holds up the whole farm's plans. So is one near a last row whose own date is mistyped. If a turbine's maneuver was played more than 7 days past both the clock and its log, every time is too early or too far ahead, until one of them catches up.

## How a plan is made
A plan has at most one maneuver for each turbine that's due. The maneuvers go in *waves*, which start together on a whole minute and fill the free slots. Each wave takes the first calm time from the farm's time on. An hour that the forecast leaves out isn't calm.

The most twisted turbines go first, and a tie goes to the one that's listed first. That's measured in degrees, so a worn cable that's far past its limit can wait behind one that has only just reached a higher limit.

No maneuver is planned to end more than 7 days after now, whatever the farm's time. If a turbine has to wait and the forecast's last hour ends after that, its line says so.

    B is due at -750°, but the forecast has no calm time with a free outage slot in the next 7 days

If a turbine's last maneuver turned 0° because of a yaw fault, it gets no other until now reaches that maneuver's planned end, even if it's repaired sooner. Each such try uses up its planned time, so a healthy turbine may wait behind one try of each faulty one. Until then, if the turbine is due and isn't unsure, `plan` and `run` print a line like this one.

    A is due at 800°, but waits until 2027-01-07T08:24:00Z after a yaw fault

## What a run does
A run plays its plan at `--pace`, which is 10ms for each minute of turning unless you set it. When a maneuver's start comes, the run counts that turbine's readings up to and including that moment, and saves them as counted. It skips the maneuver if the turbine is then unsure, is no longer due or has no free slot, and nothing goes into the history. Otherwise the turbine turns toward center from that twist, which is its "before". The other maneuvers keep their planned times, and a turbine that became due after the plan was made waits for the next run. Neither that nor being no longer due makes the run exit with 1.

A run reads each log once, before it plans. A later command counts the rows that arrive after that, even those from before a maneuver's start. That maneuver's "before" leaves them out, so if they show the cable unwinding, it may have turned past center.

A maneuver that a run has played is never undone, and a newer forecast can't move it. So a wrong date in the forecast that's within the 7 days holds up the farm, since no turbine gets an earlier maneuver afterward. If an older release played one further ahead, nothing is planned until that's within 7 days.

### When a maneuver is cut short
A fault, wind above the threshold or Ctrl-C abandons a maneuver, and the twist that remains is recorded.

Only a controller knows how far its maneuver turned. So after a kill or a power cut, or while the controller's file is damaged, the maneuver is *unconfirmed*. It keeps its slot until a later run hears from the controller. Meanwhile its turbine's log isn't counted, and the turbine isn't called unsure.

If the controller's file is gone, the maneuver is *lost*. `run` ends it as of its start, and frees its slot.

    2027-01-07T09:00:00Z  A  abandoned (its controller lost it): twist is unsure

`history` shows `?` for turned and after, and the twist goes on from the maneuver's "before". The turbine is unsure until it's inspected, with or without `max_gap`, and putting the file back doesn't change that. `plan` and `run` end with `A is unsure, and needs an inspection`. A kill alone never loses a maneuver, unless an older release was killed just as a turbine's first one started.

A controller's file that's swapped for an older one isn't noticed. The maneuver is recorded as far as that file had got, which may be 0°, and the turbine stays sure. If in doubt, delete the file, or inspect the turbine after the run.

## Looking after the records
Back up and restore `state/` as a whole. Restoring it forgets the maneuvers and inspections since the backup, with no warning. Older releases can't open a record that this one has saved.

If a turbine's record lacks a maneuver that its controller has had, `status`, `plan`, `run` and `inspect` refuse it. Nothing notices a record that only lacks an inspection, and `history` doesn't notice a missing record. With no record and no controller's file, a turbine starts again from `starting_twist`. Keep no spare copy of a record in `state/turbines/`, because it's taken for a turbine.

`state/` may be a link to another disk. If it, or either folder inside it, is a link to nothing, every command exits with 2 and names it. But the empty folder that a disk gets mounted on can't be told from a new farm's, so link to a folder inside the disk.

### Renaming a turbine
A record goes by its turbine's name. So if a listed turbine has no record while one on record isn't listed, `status`, `plan` and `run` refuse to go on, and name both. `inspect` and `history` still work.
- If the turbine was renamed, also rename its record and its controller's file. It keeps its twist and its history.
- If it's a new turbine, inspect it, which gives it a record. The old one stays in `history`, and while it does, every turbine that joins needs an inspection first.

Nothing notices if two turbines swap names, or one takes a name that's already on record. It gets that record's twist, so rename the files too.

## What's proved, and what's tested
The proofs start from the settings, logs, forecast and records as they were read, and end at the calls to the controllers and to save a record. They're about the twist on record, which is only the cable's true twist if the logs, inspections and controllers are right.

These things are proved of a plan.
- A turbine with its own limit is due by that limit alone, and every other by the farm's.
- Every moment of a maneuver is in a forecast hour whose wind is below the threshold, so never in one that the forecast leaves out. It starts on a whole minute, no earlier than the farm's time, and has just enough minutes to turn `turn_back`.
- Waves don't overlap, and a wave's turbines and the unconfirmed ones together are within the cap.
- No maneuver ends more than 7 days after now.
- Each turbine that's due, isn't unsure, has no unconfirmed maneuver and isn't held back by a yaw fault is in exactly one wave or is waiting. No other is in the plan, and the most twisted go first. It's held back just as "How a plan is made" says.
- No calm time within those 7 days is passed over, and no wave leaves a slot empty while someone waits. A turbine only waits if no slot is free, or no calm time in them is long enough after the last wave.

These are proved of counting a log.
- Each counted row adds the short way around from the one before, leaving out any maneuver between them. src/counting.stet has the exact rule. Nothing is counted while a turbine has an unconfirmed maneuver.
- Counting one turbine's log changes no other turbine. Only a newer reading, a maneuver's end or an inspection changes a twist.
- Up to any gap, the count adds just what the cable really moved outside its maneuvers. This supposes that the rounded headings are true, and that, maneuvers aside, the nacelle turned less than 180° between counted rows.
- Rows that have been counted change nothing when they're read again, even after more maneuvers.
- A run counts each turbine's own log up to the farm's time, and then on to its maneuver's start. No row is missed or counted twice between those two steps.

These are proved of gaps and inspections.
- A turbine is found unsure just if it has no unconfirmed maneuver, and either "Gaps in a log" says so or it needs an inspection after a lost maneuver. This supposes that its recorded maneuvers don't overlap, and that none stopped before it started.
- No reading is counted from a gap on. A turbine that isn't unsure has the count that it would have with no `max_gap`.
- An inspection saves only its own turbine's record, with the twist that was seen. The twist that it replaces is the log's, counted up to its time or an earlier gap. It drops no maneuver or earlier inspection.
- It's never saved over an unconfirmed maneuver, or with a time that its turbine's record has passed.
- It's never saved if its time is more than 7 days after both the clock and every row of its turbine's log. Once that log has been read, nothing else keeps the tool from trying to save it.
- After an inspection and up to any gap, the twist is the one that was seen, changed only by the readings and maneuvers since. This supposes that no earlier maneuver ran past its planned end.

These are proved of a run.
- A maneuver only starts for a turbine in the plan, at its planned time, by `turn_back` degrees. That time is calm in the forecast that the run read.
- Unless the run fails or is interrupted, each planned maneuver is put on record as started, or is skipped because its turbine is unsure, is no longer due or got no slot.
- It only starts if the turbine's readings, counted up to and including the start and no further, leave it sure and still due by its limit. No limit is less than `turn_back`. Unless the run fails, those readings are saved as counted, even after a skip.
- No maneuver is on record as under way without a slot, and no slot is given out beyond the cap. A maneuver under way leads toward center.
- A controller is only told to turn once the maneuver is saved, only by the order that's on record, and never past the planned end.
- A maneuver only ends, and frees its slot, when its controller answers the order to stop, and the last answer is the one that's recorded. It's completed if the controller reports the whole turn, and else abandoned.
- If a renamed turbine's controller doesn't have the order under the new name, it's asked under the old one before the maneuver is ended, unless another record has taken that name.
- If the last answer is that the maneuver is lost, the turbine needs an inspection. It's then unsure, and no maneuver starts on it, until it has one.
- After any other answer, the twist is the twist before, less the degrees reported as turned in the planned direction. If that was no more than was ordered, the twist is exactly that much nearer center.
- Unless the run fails, the record is saved once its maneuver has ended.
- No change to the records in memory drops a maneuver. One that's under way stays so, or goes into the history with its remaining twist.

The compiler also refuses code that drops a started maneuver without ending it or leaving it on record as unconfirmed, or that starts, drives or ends one by another route. That a maneuver is no longer than the twist on record, and so doesn't pass center from it, is checked as each one starts.

The rest is only tested. The tests of whole commands are in src/end_to_end/, with a file for each subject, and the scripts in test/ try the built program.
- A started maneuver is really driven to its end and stopped, and the next run ends one that was left unconfirmed. The proofs limit what a controller is told, but would still hold if it were never told to turn.
- The proved steps fit together. Counting, planning and the maneuvers all use the same records, and nothing else changes a record between a maneuver's steps.
- A new turbine starts from its `starting_twist`, and a run saves what it counted for the turbines that it doesn't plan.
- The records match what the controllers really did, and the turbines that are really out stay within the cap. That's tested through lost and late answers, signals, crashes, power cuts, a failing disk and runs at the same time.
- A maneuver's "before" is the cable's true twist over whole commands, with records that are saved and read back in between.
- A controller whose file is gone answers that it has lost the maneuver, and a kill, a power cut or a failing disk never makes it do so.
- A turbine that a fault keeps from turning has at most one such try ahead, over many runs.
- A damaged log, a record that's behind its controller, a turbine that may have been renamed and a link to nothing are refused, and a half-written row is left out.
- A turbine keeps its twist when its files are renamed, even with an unconfirmed maneuver.
- An inspection is accepted unless there's a reason above to refuse it, gives any other reason before `too far ahead`, takes turns with a run, and is recorded wholly or not at all.
- `status` and `plan` show what was counted and planned, including who is due by which limit, who is unsure and who waits after a fault.
- A tie goes to the turbine that's listed first.
- Older records still open.
- The options and the files are read and saved correctly, and the simulated controllers, the exit codes and the printed text are as described. Of all that, only a log's rows being in order is proved.
