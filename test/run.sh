#!/bin/sh
# Tests the output and exit codes of the built program, $PROGRAM. It runs in an empty folder.
set -eu

# Runs a command, saves what it prints in the files out and err, and checks its exit code.
expect_exit() {
  expected_code=$1
  shift
  code=0
  "$@" > out 2> err || code=$?
  if [ "$code" != "$expected_code" ]; then
    echo "$*: expected exit code $expected_code, but got $code: $(cat err)"
    exit 1
  fi
}

expect_text() {
  grep -qF -- "$2" "$1" || { echo "expected '$2' in $1, but got: $(cat "$1")"; exit 1; }
}

examples=$(dirname "$0")/../examples

expect_exit 0 "$PROGRAM" --rules "$examples/crew.rules" "$examples/house.plan"
expect_text out 'window 2  110"  146"   34-1/2"  82-1/2"'
expect_text out 'Total for 4 walls'

echo 'Porch: 96x96 | D30x80 L10 R55' > wrong.plan
expect_exit 1 "$PROGRAM" --rules "$examples/crew.rules" wrong.plan
expect_text out 'NO CUT LIST: the measurements of door 1 disagree by 1"'

expect_exit 2 "$PROGRAM" --rules missing wrong.plan
expect_text err 'no such file or folder'

# Sheets that were cut short mustn't pass for a whole plan's.
if [ -w /dev/full ]; then
  expect_exit 3 sh -c '"$@" > /dev/full' sh \
    "$PROGRAM" --rules "$examples/crew.rules" "$examples/house.plan"
  expect_text err 'the output is incomplete'
fi

expect_exit 0 "$PROGRAM" --help
expect_text out usage
