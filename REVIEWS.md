# Reviews

## 2027-01-07, of 1161ffd
One small bug, and some choices for the owner. All of it was seen on the built program.

### Tried
- 1,000 drawn farms of 12 commands each, against a separate model of the rules in README.md and NOTES.md. They had changing limits and `max_gap`, late and missing rows, steps of 180°, faults and inspections. Every answer matched.
- 240 pairs of runs at once, stopped by a kill or a signal at a drawn moment. No maneuver was lost, the cap held, and the twists added up.
- Odd logs and forecasts (cut short, repeated rows, quotes, line endings, encodings, extreme dates), bad values of `twist_limit`, and turbine names that look like options or commands.
- Links, damaged and restored records, files changed during a run, a full or closed output, and a run piped into `status`.
- Size: a log of 3 million rows takes under a second, and 5,000 maneuvers at once take 10 seconds.

### Bugs
**1. If `state` is a link whose target is away, `status`, `plan` and `history` answer as if there had never been any records.** That could happen if the records are kept on a disk that isn't mounted.

    cp -R example farm; mkdir disk; ln -s ../disk farm/state
    untwist farm inspect T04 --twist 950 --now 2027-01-07T08:00:00Z
    untwist farm status --now 2027-01-07T08:00:00Z    # T04 is at 950°, and due
    mv disk away
    untwist farm status --now 2027-01-07T08:00:00Z

- The right answer is exit 2 and a message, as `run` and `inspect` give here. README.md says that it exits with 2 if a file can't be read. It also says that a turbine with no record starts again, but this farm has a `state` that can't be reached, and isn't a new one.
- The program shows T04 at -120° and `ok`. `plan` leaves it out, and `history` is empty. All three exit with 0 and give no warning. No record is changed.

### For the owner to decide
These are stated in README.md or NOTES.md, or could fairly be meant, but each could hurt a user. The first five give a wrong twist with no warning. Times are on 2027-01-07.

1. **A run turns ahead of the log, so a cable can pass center.** At 800°, a run at 08:00 turns 720° for 09:00 and records 80°. Rows then arrive that show 320° of unwinding by 08:50. The cable was really at 480°, and is now at -240°.
2. **Deleting a controller's file ends an unconfirmed maneuver as "turned 0°".** A run was killed after 390° of a turn from 800°, and the controller's file was then damaged. Runs leave the maneuver unconfirmed and `inspect` is refused, so without a backup the way on is to delete that file. The next run records 0°, turns 720° more and shows 80°, when the cable is at -310°. The tool itself advises deleting that file when a record is out of date, with the same result if that record has a maneuver under way.
3. **Ignoring a row from during a maneuver can lose a whole turn.** Take hourly headings of 0, 160 and 200 from 08:00, and a maneuver of 720° from 08:50 to 09:14. The nacelle's own 200° is counted as -160°. With `max_gap` of 60, such a log makes the turbine unsure instead, though it lacks no row.
4. **A log that doesn't show a maneuver adds twist that isn't there,** unless the maneuver was whole turns. With `turn_back` of 540, a turbine goes from -540° to 0°, and then a row with the old heading makes it 180°. The simulated controllers never write to a log.
5. **A record that's restored from before an inspection loses it.** An inspected 950° went back to 0° and `ok`.
6. **One mistyped year can stop all planning.** With a last log row dated 2072, an inspection at that time is accepted. Then another turbine that's due gets no maneuver, the message blames the forecast, and no command undoes it. An inspection that's 6 days ahead does the same for 6 days, with no such row.
7. **A turbine can be impossible to inspect.** If the first calm hour is 9 days off, a run plays the maneuver then. `inspect` says "The earliest allowed is 2027-01-16T09:12:00Z", and refuses that very time as `too far ahead`.
8. **A worn cable gets less protection than its limit suggests.** Its limit can't be below `turn_back` (the open question in NOTES.md). And with one calm slot, a cable at 1000° with a limit of 360 waits behind one at 1440° with a limit of 1440.
9. **A run that waits its turn keeps the settings that it read before waiting.** `outage_cap` was lowered from 2 to 1 during the wait, and the run then took two turbines out at once. README.md doesn't say so.
10. **`yaw` and `forecast.csv` can't be links out of the farm's folder,** though `state` can. They're refused with exit 2 and advice to edit package.stet, which an operator can't use. README.md doesn't say so.

## 2027-01-07, second review, of fb601c8
No new bug. Bug 1 above is still open, and the same thing happens if it's `state/turbines` that links to a missing folder. There are more choices for the owner. All of it was seen on the built program.

### Tried
- 300 drawn farms with true cables, whose logs show their maneuvers, each run hourly for a day. They had mixed time zones, maneuvers that aren't whole turns, faults, inspections, and counted rows deleted. Over 6,924 maneuvers, `status` gave the true twist (with any maneuver played ahead), `run` did what `plan` said, and the cap and the forecast were kept to.
- 1,098 commands with a failure at a chosen system call: a read or write error, a disk that stays full, or a kill. No maneuver was lost, the next run made the records match the controllers, and `status` either was right or exited with 2.
- A run that's suspended for up to 3 minutes, under `nohup`, or short of open files, and signals to commands that are waiting their turn.
- 80 runs in which an unconfirmed maneuver left the next wave a slot short. The most twisted turbine always got the one that was left.
- Odd folder names, options in any order, forms of times and numbers, fractions of a second, extra and repeated columns, repeated settings, and links inside the farm.
- Size: 200 turbines with a year's row each minute take 15 seconds, and 1.6 GB in a replay from the year's start. 3,000 waves with ten years of forecast take 10 seconds.

### For the owner to decide
These follow the rules in README.md and NOTES.md, or could fairly be meant, but each could hurt a user. The numbers go on from the list above. Times are on 2027-01-07 unless they have a date.

11. **One mistyped year in the forecast can stop all planning for good.** Unlike 6, this takes just one mistake, and the 7-day rule doesn't cover it. A is at 800°, and the only calm row is dated 2072. `run` plays the maneuver in 2072, records 80° and exits with 0. After the forecast is corrected, B is due and gets no maneuver, and the message blames the forecast. A can't be inspected, and taking it out of farm.json doesn't help. No command undoes it.
12. **A newer forecast can't move a maneuver.** The first calm hour was on 01-10, so a run played A's maneuver then. The forecast then changed to calm today and a wind of 25 in that hour. A stays `completed` in the storm, and B, which had become due, can't use today's calm hour.
13. **One faulty turbine can use up the whole forecast.** Each run tries it again, and a try that turns 0° still uses its 24 minutes. With a run each minute from 08:00, 16 calm hours were gone by 08:40. A healthy turbine that became due then got no maneuver.
14. **No command shows which rows are safe to delete.** README.md allows deleting those that a run has counted, but "logged until" in `status` includes rows that no run has saved. On the example farm before any run, T01 is logged until 07:00. Deleting its earlier rows takes it from 806° and `due` to 360° and `ok`, with no warning, even with `max_gap`.
15. **Renaming a turbine repeats its maneuvers.** After the example's first run, T01 is at 86°. Renamed to N01 in farm.json and `yaw/`, it's at 806° again. The next run turns it another 720° and records 86°, when the cable is at -634°. There's no warning, and README.md gives no way to rename one.
16. **Restoring all of `state/`, as README.md advises, forgets the maneuvers since the backup.** The controllers go back too, so nothing is out of date. T01 went from 86° back to 806° and `due`, with no warning.
17. **An inspection can't be entered at its true time once a run has counted a later row.** A cable was seen at 600° at 06:00, and turned 150° more by 07:00. After a run at 08:00, `inspect` says "The earliest allowed is 2027-01-07T07:00:00Z". Entering 600 at that time gives 600° and `ok`, when it's at 750° and due. The message doesn't say that the twist has to be the one at that time.
18. **Correcting `starting_twist` after the first run does nothing, and says nothing,** even if no row has been counted. Changed from 0 to 900, the turbine stayed at 0° and `ok`.
19. **A spare copy of a record is taken for a turbine,** even under a name that no turbine could have. `state/turbines/T01 copy.json` lists T01's maneuvers twice in `history`. An old `T02 (conflicted copy).json` with a maneuver under way holds an outage slot that no run can free, and `run` blames T02's controller.
20. **`history` doesn't notice a lost record.** With T01's deleted, it leaves out T01's maneuver and exits with 0, where the other commands refuse.
21. **A leap second can make a log count as damaged,** which stops the whole farm. RFC 3339 allows `2016-12-31T23:59:60Z`, but a next row at `2017-01-01T00:00:00Z` is refused, as "must be later than the row above".
22. **`inspect` can exit with 2 and still be recorded,** if the disk reports an error at the very end of the save. The message doesn't say so, but `status` does show it.
