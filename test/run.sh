#!/bin/sh
# Tests the output and exit codes of the built program, $PROGRAM. It runs in an empty folder.
set -eu

example="$(dirname "$0")/../examples/survey.json"

# Runs a command, saves what it prints in the files out and err, and checks its exit code.
expect_exit() {
  expected_code=$1
  shift
  code=0
  "$@" > out 2> err || code=$?
  if [ "$code" != "$expected_code" ]; then
    echo "$*: expected exit code $expected_code, but got $code: $(cat err)"
    exit 1
  fi
}

expect_text() {
  grep -qF -- "$2" "$1" || { echo "expected '$2' in $1, but got: $(cat "$1")"; exit 1; }
}

expect_exit 0 "$PROGRAM" "$example"
expect_text out l-band

expect_exit 0 "$PROGRAM" "$example" --out plan
cmp out plan/summary.txt
expect_exit 3 "$PROGRAM" "$example" --out plan
expect_text err 'already exists'

expect_exit 0 "$PROGRAM" "$example" --out again
diff -r plan again

# A folder that was set up for a group stays the same folder, with the same owners and rights.
mkdir -m 770 prepared
before=$(ls -ldi prepared)
expect_exit 3 "$PROGRAM" "$example" --out prepared
expect_text err 'already exists'
[ "$(ls -ldi prepared)" = "$before" ]

expect_exit 2 "$PROGRAM" missing
expect_text err 'no such file or folder'

expect_exit 0 "$PROGRAM" --help
expect_text out usage
