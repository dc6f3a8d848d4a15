#!/bin/sh
# Tests the output and exit codes of the built program, $PROGRAM. It runs in an empty folder.
set -eu

# Runs a command, saves what it prints in the files out and err, and checks its exit code.
expect_exit() {
  expected_code=$1
  shift
  code=0
  "$@" > out 2> err || code=$?
  if [ "$code" != "$expected_code" ]; then
    echo "$*: expected exit code $expected_code, but got $code: $(cat err)"
    exit 1
  fi
}

expect_text() {
  grep -qF -- "$2" "$1" || { echo "expected '$2' in $1, but got: $(cat "$1")"; exit 1; }
}

expect_exit 0 "$PROGRAM" count '5^2 * 13'
expect_text out 'points: 24'

expect_exit 1 "$PROGRAM" points 21
expect_text err 'the prime 3 '

expect_exit 0 "$PROGRAM" smallest 9223372036854775807 --at-least
expect_text out 'factors: 5^'

if [ -w /dev/full ]; then
  for arguments in 'points 25' 'points 25 --families' 'points 0' 'count 25' 'count 3' 'smallest 8' \
    'smallest 8 --at-least' --help -h help 'points --help' 'count --help' 'smallest --help'; do
    expect_exit 3 sh -c '"$PROGRAM" $1 > /dev/full' sh "$arguments"
    expect_text err 'the output is incomplete'
  done
fi

expect_exit 2 "$PROGRAM" count 2.5
expect_text err 'a squared radius is a whole number'

expect_exit 0 "$PROGRAM" --help
expect_text out usage
expect_text out 25/2
expect_text out '--center -5/6,2'
expect_text out --families

expect_exit 0 "$PROGRAM" points --help
expect_text out --families
