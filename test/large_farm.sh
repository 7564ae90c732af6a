#!/bin/sh
# Untwists 600 turbines, 300 at a time, with fewer file descriptors than there are maneuvers.
set -eu

mkdir -p farm/yaw
listings=
for n in $(seq 600); do
  listings="$listings${listings:+,}{\"name\": \"T$n\", \"starting_twist\": 800}"
  printf 'time,heading\n2027-01-07T07:00:00Z,0\n' > "farm/yaw/T$n.csv"
done
cat > farm/farm.json <<END
{"outage_cap": 300, "wind_threshold": 6, "twist_limit": 720, "turn_back": 720, "yaw_rate": 240,
 "turbines": [$listings]}
END
printf 'hour,wind\n2027-01-07T08:00:00Z,3\n' > farm/forecast.csv

ulimit -n 128
"$PROGRAM" farm run --now 2027-01-07T08:00:00Z > out

most_out=$(awk '$3 == "started:" { if (++n > most) most = n } $3 == "completed:" { n-- }
  END { print most }' out)
test "$most_out" = 300
test "$("$PROGRAM" farm history | grep -c ' 80°  completed$')" = 600
