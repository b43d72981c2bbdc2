#!/bin/sh
# Tests the output and exit codes of the built program, $PROGRAM. It runs in an empty folder.
set -eu

# Runs a command, saves what it prints in the files out and err, and checks its exit code.
expect_exit() {
  expected_code=$1
  shift
  code=0
  "$@" > out 2> err || code=$?
  if [ "$code" != "$expected_code" ]; then
    echo "$*: expected exit code $expected_code, but got $code: $(cat err)"
    exit 1
  fi
}

expect_text() {
  grep -qF -- "$2" "$1" || { echo "expected '$2' in $1, but got: $(cat "$1")"; exit 1; }
}

printf '2\n?\n1\n' > scan
expect_exit 0 "$PROGRAM" scan --bins 2 --capacity 1
expect_text out 'Plan: 1 pass,'
expect_text out 'Count 2 in the stack + 1 in review = 3'

printf '1\n' > order
expect_exit 1 "$PROGRAM" scan --bins 2 --capacity 1 --order order
expect_text err "scan, line 1: precinct 2 isn't in the requested order"

expect_exit 2 "$PROGRAM" missing --bins 2 --capacity 1
expect_text err 'no such file or folder'

if [ -e /dev/full ]; then
  expect_exit 3 sh -c '"$PROGRAM" scan --bins 2 --capacity 1 > /dev/full'
  expect_text err 'the plan is incomplete'
fi

# A long plan is printed from several cores, and has to end in the same ways.
awk 'BEGIN { for (i = 0; i < 100000; i++) print i * 7 % 10 }' > long
{ code=0; "$PROGRAM" long --bins 2 --capacity 1 2> err || code=$?; echo "$code" > code; } | head -n 1 > out
expect_text code 141
[ ! -s err ]
if [ -e /dev/full ]; then
  expect_exit 3 sh -c '"$PROGRAM" long --bins 2 --capacity 1 > /dev/full'
  expect_text err 'the plan is incomplete'
fi

expect_exit 0 "$PROGRAM" --help
expect_text out usage
