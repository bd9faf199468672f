#!/bin/sh
# Tests the output and exit codes of the built program, $PROGRAM. It runs in an empty folder.
set -eu

# Runs a command, saves what it prints in the files out and err, and checks its exit code.
expect_exit() {
  expected_code=$1
  shift
  code=0
  "$@" > out 2> err || code=$?
  if [ "$code" != "$expected_code" ]; then
    echo "$*: expected exit code $expected_code, but got $code: $(cat err)"
    exit 1
  fi
}

expect_text() {
  grep -qF -- "$2" "$1" || { echo "expected '$2' in $1, but got: $(cat "$1")"; exit 1; }
}

printf 'kind,strike,bid,ask\nshare,,50,50\nput,50,3,3\n' > quotes
printf 'price,payoff\n0,50\n50,0\n60,0\n' > floor
expect_exit 0 "$PROGRAM" build floor quotes
expect_text out 'buy 1 put at $50.00'
expect_text out 'Breaks even: at $47.00'

# A drawing may come from a pipe.
printf 'price,payoff\n0,45\n45,0\n60,0\n' | expect_exit 1 "$PROGRAM" build /dev/stdin quotes
expect_text out 'bends at $45.00'

expect_exit 2 "$PROGRAM" build missing quotes
expect_text err 'no such file or folder'

# An answer that can't be written isn't passed off as a success.
if [ -c /dev/full ]; then
  expect_exit 3 sh -c '"$PROGRAM" build floor quotes > /dev/full'
  expect_text err 'the output is incomplete'
fi

expect_exit 0 "$PROGRAM" --help
expect_text out usage
