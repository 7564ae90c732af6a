# untwist

Tracks the cable twist of a wind farm's turbines from their yaw logs, plans untwist maneuvers in calm forecast hours, and runs them, several at once, on simulated controllers.

## Running it
`stet release -o out/untwist` builds it. To try it on a copy of the example farm:

    cp -R example farm
    out/untwist farm status --now 2027-01-07T08:00:00Z   # each turbine's twist
    out/untwist farm plan --now 2027-01-07T08:00:00Z     # what a run would do
    out/untwist farm run --now 2027-01-07T08:00:00Z      # a fault and rising wind stop two maneuvers
    out/untwist farm run --now 2027-01-07T08:00:00Z      # T02 is still due, and goes again
    out/untwist farm history

The last one prints:

    start                 turbine  before  turned  after  outcome
    2027-01-07T09:00:00Z  T01        806°    720°    86°  completed
    2027-01-07T09:00:00Z  T02      -1120°    150°  -970°  abandoned (a yaw fault)
    2027-01-07T09:24:00Z  T03        750°    330°   420°  abandoned (the wind rose)
    2027-01-07T11:00:00Z  T02       -970°    720°  -250°  completed

Twist is in degrees from center, and clockwise is positive. Without `--now`, it uses the clock. A run doesn't wait for the planned hours: it plays them through at `--pace`, which is 10ms for each minute of turning. Ctrl-C abandons the maneuvers under way and records their twist. After a kill or a power cut they show as unconfirmed, until the next run asks their controllers how far they got.

A log may go on past the time of the run, as in a replay with `--now`. `status` and `plan` count nothing past the farm's time. When a planned maneuver's start comes, `run` counts that turbine's readings up to and including that moment, and saves them as counted. If the turbine is still due, it turns toward center from that twist, which is its "before". If not, `run` prints `skipped: no longer due at 410°`, and nothing goes into the history. The other maneuvers keep their planned times, and a turbine that became due after the plan was made waits for the next run.

A run reads each log once, before it plans, so it can't know of rows that reach a log after that. A later command counts them, even those from before a maneuver's start. That maneuver's "before" leaves them out, so if they show the cable unwinding, it may have turned past center.

It exits with 2 if an option or a file is wrong, or can't be read or saved. `plan` and `run` exit with 1 if a maneuver is abandoned or unconfirmed, or a turbine that's due gets none. A skip because a turbine is no longer due doesn't cause that, and nor does a turbine that became due after the plan was made.

## A farm's folder
| File | What it has |
|-|-|
| `farm.json` | The settings below. |
| `yaw/NAME.csv` | A turbine's log: `time` (RFC 3339) and `heading` (0 to 360), in order of time. The nacelle has to turn less than 180° between rows. Rows that a run has counted may be deleted. |
| `forecast.csv` | A row for each hour, in order: `hour` (when it starts) and `wind`. |
| `simulation.json` | Optional. The `winds` and `faults` that the controllers really meet, as in the example. A fault, or wind above the threshold, stops a maneuver. |
| `state/` | The records and the simulated controllers' state, which `run` writes. |

| Setting | Meaning |
|-|-|
| `outage_cap` | How many turbines may be out at once. |
| `wind_threshold` | Maneuvers go in hours with less wind than this, in the forecast's unit. |
| `twist_limit` | A turbine is due at this much twist, either way. |
| `turn_back` | The degrees that every maneuver turns. It's at most `twist_limit`. |
| `yaw_rate` | The degrees that a nacelle turns in a minute. |
| `turbines` | Each one's `name`, and its `starting_twist` when its log begins, which is 0 if it's left out. |

## What's proved, and what's tested
Proved:
- No planned maneuver touches a forecast hour whose wind is at or above the threshold. The plan's waves of maneuvers don't overlap, and none has more turbines than the free slots that the planner is given.
- No maneuver is on record as under way without an outage slot, and no slot is given out beyond the cap.
- A task doesn't start a maneuver until it has followed the readings that it was given up to and including the start, and no further, and has found the turbine still due.
- When a maneuver ends, the recorded twist is the twist before, less the degrees reported as turned in the planned direction. It's recorded as completed only if that was the whole way, and else as abandoned. If it was no more than was ordered, the cable is exactly that much nearer center.
- No change to the records in memory drops a maneuver. One that's under way stays so, or goes into the history with its remaining twist.
- A task doesn't tell a controller to turn until it has saved its turbine's record.

The compiler also refuses code that drops a started maneuver without ending it or leaving it on record as unconfirmed. That a maneuver is no longer than the twist on record, and so doesn't pass center from it, is checked as each one starts.

Only tested:
- That the records match what the controllers really did, and that the turbines really out stay within the cap, through lost and late answers, signals, crashes, power cuts, a failing disk and runs at the same time.
- That each due turbine gets the first calm time there is, and never an hour that the forecast leaves out.
- That a maneuver's "before" is the cable's true twist at its start, that no movement is counted twice, and that a skipped turbine's readings are saved.
- Working out twist from a yaw log, reading and saving the files, the simulated controllers, and what's printed.
