# Notes

## Rules that must always hold
1. Each maneuver that starts ends as completed or abandoned, even if the tool is killed partway. Its turbine's recorded twist is then its twist before, less the degrees that it really turned in the planned direction. If its controller has lost that turn, the turbine is instead unsure until an inspection records its twist, and a kill alone never causes that. No maneuver starts on a turbine that's unsure, for whatever reason.
2. No more turbines are out for untwisting at once than the farm's cap.
3. No maneuver is scheduled into an hour whose forecast wind exceeds the threshold, or to end more than 7 days after `--now` (or the clock), whatever the farm's time.
4. A maneuver's "before" is the twist that the turbine's last inspection, if any, and its log, as the run read it, give at the maneuver's start. The maneuver never twists the cable further, and never turns it past center from that twist.
5. No movement of a nacelle is counted twice, however often its yaw log is read, and whether or not the log shows its maneuvers.
6. After an inspection, a turbine's twist is the inspected twist, changed only by its readings and maneuvers since.
7. A turbine with its own limit is due by that limit alone, and every other by the farm's.
8. A turbine that a yaw fault keeps from turning has at most one such try on record that ends in the future, however often the tool runs.

## Other rules
These are the ones that neither SPEC.md nor README.md gives.

### The farm's files
- A turbine's name has letters, digits, `-` and `_`. Two names can't differ only in case, and nor can a new name and one on record. That stops `status`, `plan`, `run` and an inspection of that turbine, and its message comes before the one for a renamed turbine.
- A turbine's own `twist_limit` of `null` is the same as leaving it out.
- A log or a forecast is damaged if its first line doesn't name its columns. A blank one has no rows.
- A damaged or missing log stops `status`, `plan` and `run` for the whole farm, though `run` first ends any unconfirmed maneuvers. So does a listed turbine's record that's behind its controller, until the record is restored or the controller's file is deleted.

### Counting
- Headings are rounded to whole degrees. A step of exactly 180° is counted the way that leaves more twist, and a step near 180° gives no warning.
- A reading that's older than a counted one is ignored.
- The first reading after a maneuver is measured from where the maneuver left the nacelle. So if it shows the old heading, the nacelle is taken to have turned back to it the short way.
- A row from during a maneuver doesn't end a silence.
- Rows from a lost maneuver's planned period are counted, and that time can be silence. A turbine that has both a lost maneuver and a gap is said to need an inspection.

### Inspections
- The first reading since an inspection adds nothing even if a maneuver came between.
- Of the logs and records, only that turbine's can stop an inspection, and the forecast can't.
- The last row that's now in the log decides whether an inspection is too far ahead, whether or not that row can be counted. The farm's time, the turbine's record and a half-written row make no difference.

### Plans and runs
- A maneuver may span several hours if all are calm.
- A slot that's freed early isn't used until the next wave. An abandoned or skipped turbine that's still due waits for the next run.
- The last lines of `plan` and `run` name the turbines that have no calm time, and then those that wait after a yaw fault, in the order of farm.json. `plan` next names the unconfirmed ones. Last come those that are unsure as the plan is made, due or not.
- A turbine that waits after a yaw fault is `due` in `status`, and an inspection doesn't end its wait. The run that meets the fault only says that the maneuver was abandoned. If that run was killed, the run that ends the maneuver already says that the turbine waits.
- A skip's line is `skipped: twist is unsure`, or else `skipped: no longer due at 410°`, or else `skipped: no outage slot is free`. The last happens if an unconfirmed maneuver has kept the slot.
- Before its first wave, a run gives each planned turbine's controller a file if it has none. If it can't, it exits with 2 and starts nothing.
- One unanswered order to turn abandons a maneuver. The order to stop is tried four times before the maneuver is left unconfirmed.
- A controller's file that goes during a run loses that maneuver too, and that run doesn't also name the turbine in its last lines.
- If nobody is reading a run's output, each maneuver waits at its next line, and none is abandoned for that. After a signal, a line that isn't read within 2 seconds is dropped. Messages on standard error still hold up the whole run until they're read.
- A command that waits its turn still goes by the clock's time when it began.

### Turbines that are renamed or leave
- The refusal of a turbine that may have been renamed names every listed one that has no record, and every one on record that isn't listed.
- A run ends a renamed record's unconfirmed maneuver under the new name. It also ends that of a turbine that has been taken out of farm.json.
