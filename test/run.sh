#!/bin/sh
# Tests the output and exit codes of the built program, $PROGRAM. It runs in an empty folder.
set -eu

# Runs a command, saves what it prints in the files out and err, and checks its exit code.
expect_exit() {
  expected_code=$1
  shift
  code=0
  "$@" > out 2> err || code=$?
  if [ "$code" != "$expected_code" ]; then
    echo "$*: expected exit code $expected_code, but got $code: $(cat err)"
    exit 1
  fi
}

expect_text() {
  grep -qF -- "$2" "$1" || { echo "expected '$2' in $1, but got: $(cat "$1")"; exit 1; }
}

plan=$(dirname "$0")/../examples/group.json

expect_exit 1 "$PROGRAM" gaps "$plan"
expect_text out '2027-03-14T23:40:01-04:00  2027-03-15T02:50:00-04:00  3h 9m 59s   uncovered'

expect_exit 0 "$PROGRAM" gaps - --urgency routine < "$plan"
expect_text out 'fragile  Ana Ruiz'

expect_exit 2 "$PROGRAM" gaps missing
expect_text err 'no such file or folder'

expect_exit 0 "$PROGRAM" --help
expect_text out usage
