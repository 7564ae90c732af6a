# untwist

Tracks the cable twist of a wind farm's turbines from their yaw logs, plans untwist maneuvers in calm forecast hours, and runs them, several at once, on simulated controllers.

## Running it
`stet release -o out/untwist` builds it. To try it on a copy of the example farm:

    cp -R example farm
    out/untwist farm status --now 2027-01-07T08:00:00Z   # each turbine's twist
    out/untwist farm plan --now 2027-01-07T08:00:00Z     # what a run would do
    out/untwist farm run --now 2027-01-07T08:00:00Z      # a fault and rising wind stop two maneuvers
    out/untwist farm run --now 2027-01-07T08:00:00Z      # T02 is still due, and goes again
    out/untwist farm history

The last one prints:

    start                 turbine  before  turned  after  outcome
    2027-01-07T09:00:00Z  T01        806°    720°    86°  completed
    2027-01-07T09:00:00Z  T02      -1120°    150°  -970°  abandoned (a yaw fault)
    2027-01-07T09:24:00Z  T03        750°    330°   420°  abandoned (the wind rose)
    2027-01-07T11:00:00Z  T02       -970°    720°  -250°  completed

Twist is in degrees from center, and clockwise is positive. Without `--now`, it uses the clock. A run doesn't wait for the planned hours: it plays them through at `--pace`, which is 10ms for each minute of turning. Ctrl-C abandons the maneuvers under way and records their twist. After a kill or a power cut they show as unconfirmed, until the next run asks their controllers how far they got.

A log may go on past the time of the run, as in a replay with `--now`. `status` and `plan` count nothing past the farm's time. When a planned maneuver's start comes, `run` counts that turbine's readings up to and including that moment, and saves them as counted. If the turbine is still due, it turns toward center from that twist, which is its "before". If not, `run` prints `skipped: no longer due at 410°`, and nothing goes into the history. The other maneuvers keep their planned times, and a turbine that became due after the plan was made waits for the next run.

A run reads each log once, before it plans, so it can't know of rows that reach a log after that. A later command counts them, even those from before a maneuver's start. That maneuver's "before" leaves them out, so if they show the cable unwinding, it may have turned past center.

It exits with 2 if an option or a file is wrong, a file can't be read or saved, a turbine may have been renamed, or an inspection is refused. `plan` and `run` exit with 1 if a maneuver is abandoned or unconfirmed, a turbine that's due gets none, or a turbine is unsure. A skip because a turbine is no longer due doesn't cause that, and nor does a turbine that became due after the plan was made.

## How far ahead it plans
No maneuver is planned to end more than 7 days after `--now` (or the clock), whatever the farm's time. Exactly 7 days is fine. If the forecast's last hour ends after that, the line for a turbine that has to wait says so:

    B is due at -750°, but the forecast has no calm time with a free outage slot in the next 7 days

Limits:
- A wrong date within 7 days isn't noticed. A run plays its maneuver then, and no turbine gets an earlier one afterward.
- `--now` is taken on trust, so a run with a mistyped `--now` can still play a maneuver in any year that the forecast has.
- A maneuver that's already on record isn't undone. If an older release played one far ahead, nothing is planned until that's within 7 days.

## After a yaw fault
If a turbine's last maneuver turned 0° because of a yaw fault, it gets no other until `--now` (or the clock) reaches that maneuver's planned end. Until then, if it's due and isn't unsure, `plan` and `run` exit with 1 and print:

    A is due at 800°, but waits until 2027-01-07T08:24:00Z after a yaw fault

These lines directly follow any "no calm time" lines, in the order of farm.json. The run that meets the fault only prints that the maneuver was abandoned.

Limits:
- Each try still uses up its planned time, so a healthy turbine may wait behind one try of each faulty one.
- A maneuver that turned at all, or that something else stopped, causes no wait.
- A turbine that's repaired sooner still waits.

## A turbine's own limit
A worn cable takes less twist than the others, and a new one may take more. Give its entry in farm.json a `twist_limit`, in whole degrees from the farm's `turn_back` to a million:

    {"name": "T07", "starting_twist": 200, "twist_limit": 540}

That turbine is then due at this much twist or more, either way, in place of the farm's limit. That goes for `status`, the plan and the check at its maneuver's start. Adding, changing or removing it takes effect at the next command, even if the turbine has a record. The farm's limit is still required.

Limits:
- Every maneuver turns `turn_back`, so a limit below that could take a cable past center, and is refused with exit 2. To use 540 on the example farm, also lower `turn_back` from 720 to 540 or less.
- Among those that are due, the most twisted in degrees go first. So a worn cable that's far past its limit can wait behind one that has only just reached a higher limit.

## Gaps in a log
A log has only headings, so a nacelle can make a whole turn unseen while it's silent. Set `max_gap` in farm.json to have that noticed. Without it, the tool takes the short way around over any gap, and says nothing.

A turbine's *silence* is the time since its last counted reading or inspection, less any that it spent in its own maneuvers, from start to stop. Time past both `--now` (or the clock) and its log's last row hasn't happened yet, so it isn't silence. A reading that ends a silence longer than `max_gap` isn't counted, nor is any after it.

A turbine is *unsure* if its silence is longer than `max_gap`, or it has neither a counted reading nor an inspection. An unconfirmed one is only unconfirmed. A lost maneuver, below, also makes a turbine unsure.
- `status` shows an unsure turbine's twist as far as it's counted, with the state `unsure`.
- It gets no maneuver, and the others go ahead. `plan` and `run` end with `A is unsure, and needs its log or an inspection`, and exit with 1.
- If a planned turbine is unsure by its maneuver's start, `run` saves what it counted, prints `skipped: twist is unsure`, and exits with 1.

To go on, fill the gap with rows, raise `max_gap`, or record an inspection.

Limits:
- `max_gap` only measures time. Choose one in which a nacelle can't turn more than 179°, or a shorter silence can still hide a turn.
- What's saved as counted stays counted, so setting or lowering `max_gap` doesn't find a gap that a run has already counted over. An inspection corrects that.
- A run plays its maneuvers ahead of the clock, so it can't notice a log that will fall silent before their planned hours.

## A controller that loses a maneuver
Only a controller knows how far an unconfirmed maneuver turned. If its file in `state/controllers/` is damaged, the maneuver stays unconfirmed. If the file is gone, `run` ends the maneuver and frees its slot:

    2027-01-07T09:00:00Z  A  abandoned (its controller lost it): twist is unsure

That's dated at the maneuver's start, and `history` shows `?` for turned and after. The twist goes on from the maneuver's "before", but the turbine is unsure until it's inspected, with or without `max_gap`. It gets no maneuver, and `plan` and `run` end with `A is unsure, and needs an inspection` and exit with 1. A kill alone never calls for an inspection.

Limits:
- A controller's file that's swapped for an older one isn't noticed. The maneuver is recorded as far as that file had got, which is 0° if it's from before the start, and the turbine stays sure. If in doubt, delete the file, or inspect the turbine after the run.
- Putting the file back after the run doesn't make the turbine sure.
- If an older release was killed just as a turbine's first maneuver started, it may have left no controller's file. That maneuver counts as lost.

## Inspections
When someone has seen how twisted a cable is, record it in whole degrees, up to a million either way:

    $ out/untwist farm inspect T04 --twist -480 --now 2027-01-07T08:00:00Z
    2027-01-07T08:00:00Z  T04  inspected: twist was -120°, and is now -480°

This works with or without `max_gap`. Its time is `--now` or the clock, even if the farm's time is later. It counts that turbine's log up to then, and replaces the twist. The first reading at that time or later adds nothing, and only gives the heading to measure from. Earlier readings never count again, even if they arrive late. `history` lists it among the maneuvers, as `inspected`. It waits for a run, and a run for it. If it's killed, it's recorded wholly or not at all.

It's refused, and changes no record, if the turbine isn't listed, has an unconfirmed maneuver, or has a log or record that `status` would refuse. It's also refused if its time is before that turbine's last saved reading, last inspection or last maneuver's planned end, and the message then gives the earliest time allowed.

If none of those applies, it's refused as `too far ahead` if its time is more than 7 days after both the real clock and the last row of its turbine's log. With no rows, only the clock counts. Exactly 7 days is fine.

Limits:
- Any movement between an inspection and the next counted reading is missed, apart from maneuvers. With `max_gap`, that reading has to come within `max_gap`, or the turbine is unsure again.
- The twist is taken on trust, and isn't compared with the log's heading. To correct a wrong one, inspect again.
- Its time can't be taken back, and the farm's time is never earlier from then on. So check `--now`: a date that's a few days ahead is accepted, and holds up the whole farm's plans. So is one near a last row whose own date is mistyped.
- If an older release, or a run with a later `--now`, has played a turbine's maneuver more than 7 days past both the clock and its log, every time is too early or too far ahead, until one of them catches up.
- Nothing notices if a record is restored from before an inspection, and loses it.
- Older releases can't open a record that this one has saved.

## Renaming a turbine
A record goes by its turbine's name. So if a listed turbine has no record while one on record isn't listed, `status`, `plan` and `run` refuse with exit 2, as for a damaged log, and name both. `inspect` and `history` still work. There are two ways on:
- If it was renamed, also rename its record in `state/turbines/` and its controller's file in `state/controllers/`. It keeps its twist and its history.
- If it's a new turbine, inspect it. That gives it a record, and the old one stays in `history`.

Limits:
- While a turbine that has left the farm is on record, every one that joins needs an inspection first.
- Nothing notices if two turbines swap names, or one takes a name that's already on record. It gets that record's twist, so rename the files too.

## A farm's folder
| File | What it has |
|-|-|
| `farm.json` | The settings below. |
| `yaw/NAME.csv` | A turbine's log: `time` (RFC 3339) and `heading` (0 to 360), in order of time. The nacelle may turn at most 179° between rows, or the twist can be out by a whole turn. Rows from during a maneuver are ignored, so that also goes for its other movement from the row before a maneuver to the row after. Rows that a run has counted may be deleted. |
| `forecast.csv` | A row for each hour, in order: `hour` (when it starts) and `wind`. |
| `simulation.json` | Optional. The `winds` and `faults` that the controllers really meet, as in the example. A fault, or wind above the threshold, stops a maneuver. |
| `state/` | The records and the simulated controllers' state, which `run` and `inspect` write. Back it up and restore it as a whole. If a turbine's record lacks a maneuver that its controller has had, `status`, `plan`, `run` and `inspect` refuse it. With no record, a turbine starts again from `starting_twist`, and its maneuvers and inspections are forgotten. |

A new farm needs no `state/`. But if it, or either folder inside it, is a link to nothing, as to a disk that isn't mounted, every command exits with 2 and names it. If `state/` is itself the empty folder that a disk gets mounted on, or links to that, it can't be told from a new farm's. So link to a folder inside the disk.

End every row of a log or the forecast with a line ending. A last row that has none may be half written, so it's left out, with a warning.

| Setting | Meaning |
|-|-|
| `outage_cap` | How many turbines may be out at once. |
| `wind_threshold` | Maneuvers go in hours with less wind than this, in the forecast's unit. |
| `twist_limit` | A turbine is due at this much twist, either way, unless it has its own limit. |
| `turn_back` | The degrees that every maneuver turns. It's at most `twist_limit`, and at most each turbine's own. |
| `yaw_rate` | The degrees that a nacelle turns in a minute. |
| `max_gap` | Optional. The longest silence that a log may have, in whole minutes from 1 to a million. |
| `turbines` | Each one's `name`, its `starting_twist` when its log begins, which is 0 if it's left out, and optionally its own `twist_limit`. |

## What's proved, and what's tested
The proofs start from the settings, logs, forecast and records as they were read, and end at the calls to the controllers and to save a record. They're about the twist on record, which is only the cable's true twist if the logs, inspections and controllers are right.

Below, a *wave* is a group of maneuvers that start together, and a *slot* is one of the `outage_cap` places for a turbine that's out. The *farm's time* is `--now` or the clock, or the latest time in the records if that's later.

Proved of a plan:
- A turbine with its own limit is due by that limit alone, and every other by the farm's.
- Every moment of a maneuver is in a forecast hour whose wind is below the threshold, so never in one that the forecast leaves out. It starts on a whole minute, no earlier than the farm's time, and has just enough minutes to turn `turn_back`.
- Waves don't overlap, and a wave's turbines and the unconfirmed ones together are within the cap.
- No maneuver ends more than 7 days after `--now` or the clock.
- Each turbine that's due, isn't unsure, has no unconfirmed maneuver and isn't held back by a yaw fault is in exactly one wave or is waiting. No other is in the plan, and the most twisted go first. It's held back just as "After a yaw fault" says.
- No calm time within those 7 days is passed over, and no wave leaves a slot empty while someone waits. A turbine only waits if no slot is free, or no calm time in them is long enough after the last wave.

Proved of counting a log:
- Each counted row adds the short way around from the one before, leaving out any maneuver between them. src/counting.stet has the exact rule. Nothing is counted while a turbine has an unconfirmed maneuver.
- Counting one turbine's log changes no other turbine. Only a newer reading, a maneuver's end or an inspection changes a twist.
- Up to any gap, the count adds just what the cable really moved outside its maneuvers. This supposes that the rounded headings are true, and that, maneuvers aside, the nacelle turned less than 180° between counted rows.
- Rows that have been counted change nothing when they're read again, even after more maneuvers.
- A run counts each turbine's own log up to the farm's time, and then on to its maneuver's start. No row is missed or counted twice between those two steps.

Proved of gaps and inspections:
- A turbine is found unsure just if "Gaps in a log" says so, or it needs an inspection after a lost maneuver. This supposes that its recorded maneuvers don't overlap, and that none stopped before it started.
- No reading is counted from a gap on. A turbine that isn't unsure has the count that it would have with no `max_gap`.
- An inspection saves only its own turbine's record, with the twist that was seen. The twist that it replaces is the log's, counted up to its time or an earlier gap. It drops no maneuver or earlier inspection.
- It's never saved over an unconfirmed maneuver, or with a time that its turbine's record has passed.
- It's never saved if its time is more than 7 days after both the clock and every row of its turbine's log. Once that log has been read, nothing else keeps the tool from trying to save it.
- After an inspection and up to any gap, the twist is the one that was seen, changed only by the readings and maneuvers since. This supposes that no earlier maneuver ran past its planned end.

Proved of a run:
- A maneuver only starts for a turbine in the plan, at its planned time, by `turn_back` degrees. That time is calm in the forecast that the run read.
- Unless the run fails or is interrupted, each planned maneuver is put on record as started, or is skipped because its turbine is unsure, is no longer due or got no slot.
- It only starts if the turbine's readings, counted up to and including the start and no further, leave it sure and still due by its limit. No limit is less than `turn_back`. Unless the run fails, those readings are saved as counted, even after a skip.
- No maneuver is on record as under way without a slot, and no slot is given out beyond the cap. A maneuver under way leads toward center.
- A controller is only told to turn once the maneuver is saved, only by the order that's on record, and never past the planned end.
- A maneuver only ends, and frees its slot, when its controller answers the order to stop. It's completed if the controller reports the whole turn, and else abandoned.
- If the controller answers that it has lost the maneuver, with less than the whole turn, the turbine needs an inspection. It's then unsure, and no maneuver starts on it, until it has one.
- The twist is then the twist before, less the degrees reported as turned in the planned direction. If that was no more than was ordered, the twist is exactly that much nearer center. Unless the run fails, the record is then saved.
- No change to the records in memory drops a maneuver. One that's under way stays so, or goes into the history with its remaining twist.

The compiler also refuses code that drops a started maneuver without ending it or leaving it on record as unconfirmed, or that starts, drives or ends one by another route. That a maneuver is no longer than the twist on record, and so doesn't pass center from it, is checked as each one starts.

Only tested:
- That a started maneuver is really driven to its end and stopped, and that the next run ends one that was left unconfirmed. The proofs limit what a controller is told, but would still hold if it were never told to turn.
- That the proved steps fit together: counting, planning and the maneuvers all use the same records, and nothing else changes a record between a maneuver's steps.
- That a new turbine starts from its `starting_twist`, and that a run saves what it counted for the turbines that it doesn't plan.
- That the records match what the controllers really did, and that the turbines really out stay within the cap, through lost and late answers, signals, crashes, power cuts, a failing disk and runs at the same time.
- That a maneuver's "before" is the cable's true twist over whole commands, with records that are saved and read back in between.
- That a controller whose file is gone answers that it has lost the maneuver, and that a kill, a power cut or a failing disk never makes it do so.
- That a turbine which a fault keeps from turning has at most one such try ahead, over many runs.
- That a damaged log, a record that's behind its controller, a turbine that may have been renamed and a link to nothing are refused, and that a half-written row is left out.
- That a turbine keeps its twist when its files are renamed, even with an unconfirmed maneuver.
- That an inspection is accepted unless there's a reason above to refuse it, gives any other reason before `too far ahead`, takes turns with a run, and is recorded wholly or not at all.
- That `status` and `plan` show what was counted and planned, including who is due by which limit, who is unsure and who waits after a fault.
- That older records still open.
- That a tie goes to the turbine that's listed first.
- Reading the options and the files, apart from a log's rows being in order. Saving the files, the simulated controllers, the exit codes and what's printed.
