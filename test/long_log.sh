#!/bin/sh
# Follows a year's log with a row each minute, which has a gap of three days in June.
set -eu

mkdir -p farm/yaw
cat > farm/farm.json <<END
{"outage_cap": 1, "wind_threshold": 6, "twist_limit": 720, "turn_back": 720, "yaw_rate": 240,
 "max_gap": 1, "turbines": [{"name": "A"}]}
END
printf 'hour,wind\n2027-01-01T00:00:00Z,3\n' > farm/forecast.csv

# The nacelle turns clockwise by a degree a minute.
awk 'BEGIN {
  print "time,heading"
  split("31 28 31 30 31 30 31 31 30 31 30 31", days)
  for (month = 1; month <= 12; month++) for (day = 1; day <= days[month]; day++) {
    if (month == 6 && day <= 3) continue
    for (minute = 0; minute < 1440; minute++)
      printf "2026-%02d-%02dT%02d:%02d:00Z,%d\n", month, day, minute / 60, minute % 60, minute % 360
  }
}' > farm/yaw/A.csv

now=2027-01-01T00:00:00Z
"$PROGRAM" farm status --now $now | grep -q ' 217439°  2026-05-31T23:59:00Z  unsure$'
"$PROGRAM" farm inspect A --twist -1000000 --now 2026-06-04T00:00:00Z > /dev/null
"$PROGRAM" farm run --now $now > /dev/null
"$PROGRAM" farm history > history
diff - history <<'END'
start                 turbine    before  turned      after  outcome
2026-06-04T00:00:00Z  A         217439°       -  -1000000°  inspected
2027-01-01T00:00:00Z  A        -696161°    720°   -695441°  completed
END
