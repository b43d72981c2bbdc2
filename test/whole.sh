#!/bin/sh
# Plans by whole precincts for a million envelopes, each time within the ten seconds allowed.
set -eu

# Plans for the file scan, and checks its summary, and that it's the same on any number of cores.
expect_plan() {
  wanted=$1
  shift
  timeout 10 "$PROGRAM" scan --whole --capacity 400 "$@" > plan || { echo "$*: exit $?"; exit 1; }
  grep -q "^Plan: $wanted ordered" plan || { echo "$*: expected $wanted"; head -n 3 plan; exit 1; }
  tail -n 3 plan | grep -q ' 1,000,000$'
  for cores in 1 7; do
    STET_CORES=$cores "$PROGRAM" scan --whole --capacity 400 "$@" | cmp - plan
  done
}

# Lists 100,000 precincts in groups of this size.
write_order() {
  awk -v size="$1" 'BEGIN {
    for (p = 0; p < 100000; p++) printf "%d%s", p, (p + 1) % size ? "\t" : "\n"
  }' > order
}

# 125 boxes of eight precincts each, stacked as they came.
awk 'BEGIN { for (i = 0; i < 1000000; i++) print int(i / 8000) * 47 % 125 * 8 + i % 8 }' > scan
expect_plan '3 passes, for 883' --bins 12
expect_plan '1 pass, for 8' --bins 12 --any-order

# 12,500 such boxes, in order. A group takes eight sequences, and the first runs on from before.
awk 'BEGIN { for (i = 0; i < 1000000; i++) print int(i / 80) * 8 + i % 8 }' > scan
write_order 40
expect_plan '5 passes, for 87,501' --bins 12
expect_plan '4 passes, for 17,501' --bins 12 --order order
expect_plan '1 pass, for 8' --bins 12 --order order --any-order

# One group in which 50,000 precincts overlap at once: the even ones, and then the odd ones.
awk 'BEGIN { for (i = 0; i < 1000000; i++) print i * 7 % 50000 * 2 + int(i / 500000) }' > scan
expect_plan '2 passes, for 50,000' --bins 300 --any-order

# The same with the first half of the precincts and then the second, so that the order has to change.
awk 'BEGIN { for (i = 0; i < 1000000; i++) print i * 7 % 50000 + int(i / 500000) * 50000 }' > scan
expect_plan '17 passes, for 99,999' --bins 2
expect_plan '16 passes, for 50,000' --bins 2 --any-order
expect_plan '16 passes, for 50,000' --bins 3 --jammed 2 --any-order
