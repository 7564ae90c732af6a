# Notes

## Open questions about the spec
None.

## Rules that must always hold
1. No maneuver is lost. Each one that starts ends as completed or abandoned, with its remaining twist recorded, even if the tool is killed partway. If its controller has lost it, rule 11 says how that twist is recorded.
2. No more turbines are out for untwisting at once than the farm's cap.
3. After a maneuver, a turbine's recorded twist is its twist before, less the degrees that it really turned in the planned direction, or else the turbine is unsure by rule 11.
4. No maneuver is scheduled into an hour whose forecast wind exceeds the threshold.
5. A maneuver's "before" is the twist that the turbine's last inspection, if any, and its log, as the run read it, give at the maneuver's start.
6. A maneuver never twists a cable further, and never turns it past center from that twist.
7. No movement of a nacelle is counted twice, however often its yaw log is read, and whether or not the log shows its maneuvers.
8. No maneuver starts on a turbine that's unsure.
9. After an inspection, a turbine's twist is the inspected twist, changed only by its readings and maneuvers since.
10. A turbine with its own limit is due by that limit alone, and every other by the farm's.
11. Once its controller has lost a turn, a turbine isn't shown as sure, nor untwisted again, until an inspection records its remaining twist. A kill alone, at any moment, never calls for one.
12. No maneuver is planned to end more than 7 days after `--now` (or the clock), whatever the farm's time.
13. A turbine that a yaw fault keeps from turning has at most one such try on record that ends in the future, however often the tool runs.

## Other rules
- A turbine's own `twist_limit` is read from farm.json by each command, and isn't kept in its record. One that's below `turn_back` is refused, and `null` is the same as leaving it out.
- A plan has at most one maneuver for each turbine, and one that's still due afterward is in the next plan.
- The most twisted turbines go first, in degrees and whatever their limits, and a tie goes to the one that's listed first.
- Maneuvers run in waves that start together, on a whole minute. A slot that's freed early isn't used until the next wave.
- A maneuver may span several hours if all are calm. An hour that the forecast leaves out isn't calm.
- A maneuver is skipped if an unconfirmed one has kept the slot that it needed. Its turbine's readings are still counted up to its start, and if it's then unsure, or else no longer due, that's the reason given. An abandoned or skipped turbine that's still due waits for the next run.
- The farm's time never goes back. If the records are ahead of the clock or `--now`, as they are after a simulated run, commands go by the planned end of the last maneuver that started, or the last counted reading or inspection if that's later. A skipped maneuver's time isn't used up.
- Headings are rounded to whole degrees. A step of exactly 180° is counted the way that leaves more twist, and a step near 180° gives no warning.
- A reading isn't counted until the farm's time reaches it. One that's older than a counted reading is ignored.
- Readings from during a maneuver are ignored, and the next one is measured from where the maneuver left the nacelle. So if it shows the old heading, the nacelle is taken to have turned back to it the short way. A turbine's log isn't counted while it has an unconfirmed maneuver.
- With `max_gap`, a turbine's silence is the time since its last counted reading or inspection, less its own maneuvers from start to stop, and less any time past both `--now` (or the clock) and its log's last row. A row from during a maneuver doesn't end a silence. A reading that ends one longer than `max_gap` isn't counted, nor is any after it.
- With `max_gap`, a turbine is unsure if its silence is longer than that, or it has no counted reading or inspection, unless it's unconfirmed. `plan` and `run` name those that are unsure as the plan is made, due or not. One that's only unsure by its maneuver's start is skipped then.
- An inspection counts its turbine's log up to and including its own time, and then replaces the twist. The first reading at that time or later adds nothing, even if a maneuver came between, and earlier ones never count again.
- An inspection can't be earlier than its turbine's last saved reading, last inspection or last maneuver's planned end. Only that turbine's files, or a folder of state that can't be reached, can stop it: another's damaged log or record doesn't, and nor does the forecast.
- An inspection is refused if it's more than 7 days after both the real clock and the last row that's now in its turbine's log, whether or not that row can be counted. The farm's time, the turbine's record and a half-written row make no difference. Any other reason to refuse it is given first.
- `starting_twist` has no effect once a run or an inspection has saved the turbine's record.
- A log or a forecast is damaged if its first line doesn't name its columns. A blank one has no rows.
- A damaged or missing log stops `status`, `plan` and `run` for the whole farm, though `run` first ends any unconfirmed maneuvers. So does a listed turbine's record that's behind its controller, until the record is restored or the controller's file is deleted.
- One unanswered order to turn abandons a maneuver. The order to stop is tried four times before it's left unconfirmed. Then no twist is guessed, and it keeps its outage slot until a later run hears from the controller and ends it.
- A controller's file that goes during a run loses that maneuver too, and that run doesn't also name the turbine in its last lines.
- A lost maneuver counts as having stopped at its start, so rows from its planned period are counted, and that time can be silence. A turbine that has both a lost maneuver and a gap is said to need an inspection.
- Before its first wave, a run gives each planned turbine's controller a file if it has none. If it can't, it exits with 2 and starts nothing.
- The refusal of a turbine that may have been renamed names every listed one that has no record, and every one on record that isn't listed. A name that differs only in case gets its own message first.
- If a record is renamed while its maneuver is unconfirmed, a run ends that under the new name. The controller's file may have either name, unless another record has taken the old one.
- A turbine that waits after a yaw fault is `due` in `status`, and an inspection doesn't end its wait. If a killed run met the fault, the run that ends that maneuver already says that the turbine waits.
- A turbine that's taken out of farm.json keeps its history, and any unconfirmed maneuver is still ended.
- If nobody is reading a run's output, each maneuver waits at its next line, and none is abandoned for that. After a signal, a line that isn't read within 2 seconds is dropped. Messages on standard error still hold up the whole run until they're read.
- Other commands wait while a run or an inspection is going on in the same folder. Their time is still the clock's when they began.
- Angles in farm.json are whole degrees, up to a million. A turbine's name has letters, digits, `-` and `_`, and two can't differ only in case. Nor can a new name differ only in case from one on record: that stops `status`, `plan` and `run`, as a damaged log does, and an inspection of that turbine.
