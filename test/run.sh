#!/bin/sh
# Tests the output and exit codes of the built program, $PROGRAM. It runs in an empty folder.
set -eu

# Runs a command, saves what it prints in the files out and err, and checks its exit code.
expect_exit() {
  expected_code=$1
  shift
  code=0
  "$@" > out 2> err || code=$?
  if [ "$code" != "$expected_code" ]; then
    echo "$*: expected exit code $expected_code, but got $code: $(cat err)"
    exit 1
  fi
}

expect_text() {
  grep -qF -- "$2" "$1" || { echo "expected '$2' in $1, but got: $(cat "$1")"; exit 1; }
}

printf 'chute A overflow B\nchute B\nrule N -> A\n' > plan
printf 'n1 9gu\n' > codes
printf 'Postcode  Prefix  Chute\nN1 9GU    N       A (full) -> B\n\nNo problems found.\n' > expected
expect_exit 0 "$PROGRAM" plan codes --full A
diff expected out

expect_exit 1 "$PROGRAM" plan - --full A,B < codes
expect_text out 'STUCK, no overflow'

expect_exit 2 "$PROGRAM" plan missing
expect_text err 'no such file or folder'

# A report that can't be written mustn't pass for a sound plan.
if [ -w /dev/full ]; then
  expect_exit 3 sh -c '"$PROGRAM" plan codes > /dev/full'
fi

expect_exit 0 "$PROGRAM" --help
expect_text out usage
