#!/bin/sh
# Tests the help and the exit codes of the built program, $PROGRAM. It runs in an empty folder.
set -eu
example=$(dirname "$0")/../example

# Runs a command, saves what it prints in the files out and err, and checks its exit code.
expect_exit() {
  expected_code=$1
  shift
  code=0
  "$@" > out 2> err || code=$?
  if [ "$code" != "$expected_code" ]; then
    echo "$*: expected exit code $expected_code, but got $code: $(cat err)"
    exit 1
  fi
}

expect_text() {
  grep -qF -- "$2" "$1" || { echo "expected '$2' in $1, but got: $(cat "$1")"; exit 1; }
}

cp "$example"/* .
expect_exit 0 "$PROGRAM" check agreement.json calendar.csv
expect_text out 'valid, with 22 workdays'

sed 's/04-05,10:00/04-05,10:01/' calendar.csv > too-long.csv
expect_exit 1 "$PROGRAM" check agreement.json too-long.csv
expect_text out '2027-04-05: 10:01 planned in a day'

expect_exit 2 "$PROGRAM" check agreement.json missing
expect_text err 'no such file or folder'

expect_exit 0 "$PROGRAM" --help
expect_text out usage
