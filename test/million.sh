#!/bin/sh
# Plans for a million made-up envelopes. The program only prints a plan that passed its simulation.
set -eu

# Plans for the file scan, and checks the number of passes and the count after each.
expect_passes() {
  passes=$1
  shift
  "$PROGRAM" scan "$@" > plan
  grep -q "^Plan: $passes pass" plan || { echo "$*: expected $passes passes"; head -n 3 plan; exit 1; }
  [ "$(grep -c '^  Count .* = 1,000,000$' plan)" = "$passes" ]
  tail -n 1 plan | grep -q 'ended with the precincts in order'
}

# A shuffled stack from 1,000 precincts, with about one envelope in a hundred unreadable.
awk 'BEGIN {
  x = 1
  for (i = 0; i < 1000000; i++) {
    x = x * 48271 % 2147483647
    print (x % 101 == 0 ? "?" : x % 1000)
  }
}' > scan
expect_passes 4 --bins 8 --capacity 400
expect_passes 10 --bins 2 --capacity 400

# A stack that's already in order.
awk 'BEGIN { for (i = 0; i < 1000000; i++) print int(i / 1000) }' > scan
expect_passes 0 --bins 2 --capacity 400

# Five sorted batches, each with its own 200 of the precincts, interleaved.
awk 'BEGIN { for (i = 0; i < 1000000; i++) print i % 5 * 200 + int(i / 5000) }' > scan
expect_passes 1 --bins 8 --capacity 400

# The worst case: each envelope has a precinct of its own, and they're in reverse.
awk 'BEGIN { for (i = 1000000; i > 0; i--) print i }' > scan
expect_passes 2 --bins 1000 --capacity 400

# That needed every bin, so a jam costs a pass.
expect_passes 3 --bins 1000 --capacity 400 --jammed 500
if tail -n +3 plan | grep -qw 'bin 500'; then echo 'the jammed bin was used'; exit 1; fi
