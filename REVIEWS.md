# Reviews

## 2027-01-07, of 1161ffd
One small bug, and some choices for the owner. All of it was seen on the built program.

### Tried
- 1,000 drawn farms of 12 commands each, against a separate model of the rules in README.md and NOTES.md. They had changing limits and `max_gap`, late and missing rows, steps of 180°, faults and inspections. Every answer matched.
- 240 pairs of runs at once, stopped by a kill or a signal at a drawn moment. No maneuver was lost, the cap held, and the twists added up.
- Odd logs and forecasts (cut short, repeated rows, quotes, line endings, encodings, extreme dates), bad values of `twist_limit`, and turbine names that look like options or commands.
- Links, damaged and restored records, files changed during a run, a full or closed output, and a run piped into `status`.
- Size: a log of 3 million rows takes under a second, and 5,000 maneuvers at once take 10 seconds.

### Bugs
**1. If `state` is a link whose target is away, `status`, `plan` and `history` answer as if there had never been any records.** That could happen if the records are kept on a disk that isn't mounted.

    cp -R example farm; mkdir disk; ln -s ../disk farm/state
    untwist farm inspect T04 --twist 950 --now 2027-01-07T08:00:00Z
    untwist farm status --now 2027-01-07T08:00:00Z    # T04 is at 950°, and due
    mv disk away
    untwist farm status --now 2027-01-07T08:00:00Z

- The right answer is exit 2 and a message, as `run` and `inspect` give here. README.md says that it exits with 2 if a file can't be read. It also says that a turbine with no record starts again, but this farm has a `state` that can't be reached, and isn't a new one.
- The program shows T04 at -120° and `ok`. `plan` leaves it out, and `history` is empty. All three exit with 0 and give no warning. No record is changed.

### For the owner to decide
These are stated in README.md or NOTES.md, or could fairly be meant, but each could hurt a user. The first five give a wrong twist with no warning. Times are on 2027-01-07.

1. **A run turns ahead of the log, so a cable can pass center.** At 800°, a run at 08:00 turns 720° for 09:00 and records 80°. Rows then arrive that show 320° of unwinding by 08:50. The cable was really at 480°, and is now at -240°.
2. **Deleting a controller's file ends an unconfirmed maneuver as "turned 0°".** A run was killed after 390° of a turn from 800°, and the controller's file was then damaged. Runs leave the maneuver unconfirmed and `inspect` is refused, so without a backup the way on is to delete that file. The next run records 0°, turns 720° more and shows 80°, when the cable is at -310°. The tool itself advises deleting that file when a record is out of date, with the same result if that record has a maneuver under way.
3. **Ignoring a row from during a maneuver can lose a whole turn.** Take hourly headings of 0, 160 and 200 from 08:00, and a maneuver of 720° from 08:50 to 09:14. The nacelle's own 200° is counted as -160°. With `max_gap` of 60, such a log makes the turbine unsure instead, though it lacks no row.
4. **A log that doesn't show a maneuver adds twist that isn't there,** unless the maneuver was whole turns. With `turn_back` of 540, a turbine goes from -540° to 0°, and then a row with the old heading makes it 180°. The simulated controllers never write to a log.
5. **A record that's restored from before an inspection loses it.** An inspected 950° went back to 0° and `ok`.
6. **One mistyped year can stop all planning.** With a last log row dated 2072, an inspection at that time is accepted. Then another turbine that's due gets no maneuver, the message blames the forecast, and no command undoes it. An inspection that's 6 days ahead does the same for 6 days, with no such row.
7. **A turbine can be impossible to inspect.** If the first calm hour is 9 days off, a run plays the maneuver then. `inspect` says "The earliest allowed is 2027-01-16T09:12:00Z", and refuses that very time as `too far ahead`.
8. **A worn cable gets less protection than its limit suggests.** Its limit can't be below `turn_back` (the open question in NOTES.md). And with one calm slot, a cable at 1000° with a limit of 360 waits behind one at 1440° with a limit of 1440.
9. **A run that waits its turn keeps the settings that it read before waiting.** `outage_cap` was lowered from 2 to 1 during the wait, and the run then took two turbines out at once. README.md doesn't say so.
10. **`yaw` and `forecast.csv` can't be links out of the farm's folder,** though `state` can. They're refused with exit 2 and advice to edit package.stet, which an operator can't use. README.md doesn't say so.
