#!/bin/sh
# Tests the output and exit codes of the built program, $PROGRAM. It runs in an empty folder.
set -eu

# Runs a command, saves what it prints in the files out and err, and checks its exit code.
expect_exit() {
  expected_code=$1
  shift
  code=0
  "$@" > out 2> err || code=$?
  if [ "$code" != "$expected_code" ]; then
    echo "$*: expected exit code $expected_code, but got $code: $(cat err)"
    exit 1
  fi
}

expect_text() {
  grep -qF -- "$2" "$1" || { echo "expected '$2' in $1, but got: $(cat "$1")"; exit 1; }
}

example=$(dirname "$0")/../example
now=2027-01-07T08:00:00Z

# The README's example.
cp -R "$example" farm
expect_exit 0 "$PROGRAM" farm status --now $now
diff - out <<'END'
turbine   twist  logged until          state
T01        806°  2027-01-07T07:00:00Z  due
T02      -1120°  2027-01-07T07:00:00Z  due
T03        750°  2027-01-07T07:00:00Z  due
T04       -120°  2027-01-07T07:00:00Z  ok
END
expect_exit 0 "$PROGRAM" farm plan --now $now
diff - out <<'END'
start                 end                   turbine   twist  turn
2027-01-07T09:00:00Z  2027-01-07T09:24:00Z  T02      -1120°  720° clockwise
2027-01-07T09:00:00Z  2027-01-07T09:24:00Z  T01        806°  720° counterclockwise
2027-01-07T09:24:00Z  2027-01-07T09:48:00Z  T03        750°  720° counterclockwise
END
expect_exit 1 "$PROGRAM" farm run --now $now
expect_exit 0 "$PROGRAM" farm run --now $now
diff - out <<'END'
2027-01-07T11:00:00Z  T02  started: 720° clockwise
2027-01-07T11:24:00Z  T02  completed: turned 720°, twist is now -250°
END
expect_exit 0 "$PROGRAM" farm history
diff - out <<'END'
start                 turbine  before  turned  after  outcome
2027-01-07T09:00:00Z  T01        806°    720°    86°  completed
2027-01-07T09:00:00Z  T02      -1120°    150°  -970°  abandoned (a yaw fault)
2027-01-07T09:24:00Z  T03        750°    330°   420°  abandoned (the wind rose)
2027-01-07T11:00:00Z  T02       -970°    720°  -250°  completed
END
expect_exit 0 "$PROGRAM" farm inspect T04 --twist -480 --now $now
expect_text out '2027-01-07T08:00:00Z  T04  inspected: twist was -120°, and is now -480°'

# Sends a signal to a slow run, once T01 has begun to turn.
interrupt_run() {
  rm -r farm/state
  "$PROGRAM" farm run --now $now --pace 1s > out &
  tries=0
  until grep -qs '"number":1' farm/state/controllers/T01.json; do
    tries=$((tries + 1))
    [ $tries -le 600 ] || { echo "T01 never began to turn"; exit 1; }
    sleep 0.1
  done
  kill -"$1" $!
  wait $! || true
}

expect_abandoned() {
  turned=$(sed 's/.*"turned":\([0-9]*\).*/\1/' farm/state/controllers/T01.json)
  expect_text out "T01  abandoned (the run was interrupted): turned $turned°"
  expect_text out "twist is now $((806 - turned))°"
}

interrupt_run TERM
expect_abandoned

interrupt_run KILL
expect_exit 0 "$PROGRAM" farm history
expect_text out unconfirmed
expect_exit 1 "$PROGRAM" farm run --now 2027-01-08T00:00:00Z  # The forecast is over by then.
expect_abandoned

# The records may be on another disk, which may be away.
mv farm/state disk
ln -s "$PWD/disk" farm/state
expect_exit 0 "$PROGRAM" farm history
expect_text out abandoned
mv disk away
expect_exit 2 "$PROGRAM" farm history
expect_text err 'farm/state: no such file or folder'

expect_exit 2 "$PROGRAM" missing status
expect_text err 'no such file or folder'

expect_exit 0 "$PROGRAM" --help
expect_text out usage
