#!/bin/sh
# Tests the help and the exit codes of the built program, $PROGRAM. It runs in an empty folder.
set -eu
example=$(dirname "$0")/../example

# Runs a command, saves what it prints in the files out and err, and checks its exit code.
expect_exit() {
  expected_code=$1
  shift
  code=0
  "$@" > out 2> err || code=$?
  if [ "$code" != "$expected_code" ]; then
    echo "$*: expected exit code $expected_code, but got $code: $(cat err)"
    exit 1
  fi
}

expect_text() {
  grep -qF -- "$2" "$1" || { echo "expected '$2' in $1, but got: $(cat "$1")"; exit 1; }
}

cp "$example"/*.json "$example"/*.csv .
expect_exit 0 "$PROGRAM" check agreement.json calendar.csv
expect_text out 'valid, with 22 workdays'

sed 's/04-05,10:00/04-05,10:01/' calendar.csv > too-long.csv
expect_exit 1 "$PROGRAM" check agreement.json too-long.csv
expect_text out '2027-04-05: 10:01 planned in a day'

expect_exit 2 "$PROGRAM" check agreement.json missing
expect_text err 'no such file or folder'

expect_exit 2 "$PROGRAM" check agreement.json
expect_text err 'too few arguments'

# A report that was lost mustn't pass for a whole one, whether or not the calendar is valid.
to_full_disk() { "$@" > /dev/full; }
if [ -c /dev/full ]; then
  for calendar in calendar.csv too-long.csv; do
    expect_exit 3 to_full_disk "$PROGRAM" check agreement.json $calendar
    expect_text err 'the output is incomplete'
    expect_exit 3 to_full_disk "$PROGRAM" overtime agreement.json $calendar staff.csv hours.csv
    expect_text err 'the output is incomplete'
    expect_exit 3 to_full_disk "$PROGRAM" payroll agreement.json $calendar staff.csv hours.csv \
      --closing 20
    expect_text err 'the output is incomplete'
  done
fi

expect_exit 0 "$PROGRAM" --help
expect_text out usage
