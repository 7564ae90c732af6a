#!/bin/sh
# Sends a signal to a run whose output nobody is reading, as under `| less` or after Ctrl-S.
set -eu

cp -R "$(dirname "$0")/../example" farm

# This fills the pipe and keeps it open for 20 seconds.
mkfifo pipe
sleep 20 < pipe &
reader=$!
cat /dev/zero > pipe 2> /dev/null &
sleep 1

"$PROGRAM" farm run --now 2027-01-07T08:00:00Z --pace 1s > pipe &
run=$!
until grep -qs under_way farm/state/turbines/T02.json; do
  kill -0 $run
  sleep 0.1
done

sleep 1
kill -TERM $run
code=0
wait $run || code=$?
kill $reader || { echo "the run ignored the signal until its reader went away"; exit 1; }
wait

test $code = 143
"$PROGRAM" farm history > history
test "$(grep -c 'abandoned (the run was interrupted)$' history)" = 2
