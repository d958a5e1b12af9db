#!/bin/sh
# Tests the output and exit codes of the built program, $PROGRAM. It runs in an empty folder.
set -eu

# Runs a command, saves what it prints in the files out and err, and checks its exit code.
expect_exit() {
  expected_code=$1
  shift
  code=0
  "$@" > out 2> err || code=$?
  if [ "$code" != "$expected_code" ]; then
    echo "$*: expected exit code $expected_code, but got $code: $(cat err)"
    exit 1
  fi
}

expect_text() {
  grep -qF -- "$2" "$1" || { echo "expected '$2' in $1, but got: $(cat "$1")"; exit 1; }
}

mkdir logs
printf 'zone,supply\nfigs,north\n' > logs/layout.csv
printf 'time,zone,minutes\n' > logs/schedule.csv
printf 'time,zone,device,action\n' > logs/events.csv
printf 'time,zone,celsius\n' > logs/temperatures.csv
cat > logs/valves.csv <<ROWS
time,zone,position
2027-01-05 00:00,figs,30
2027-01-05 02:00,figs,70
2027-01-05 02:10,figs,30
2027-01-05 02:20,figs,70
2027-01-05 02:30,figs,30
ROWS
expect_exit 0 "$PROGRAM" logs --cycles 2
expect_text out 'Found 1 swing'

expect_exit 2 "$PROGRAM" missing
expect_text err 'no such file or folder'

expect_exit 0 "$PROGRAM" --help
expect_text out usage
