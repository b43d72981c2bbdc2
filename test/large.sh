#!/bin/sh
# Plans for scans that are large enough to be read in pieces, up to 30 million envelopes. Each
# checksum is that of the plan from the program as it was before it was tuned, when it really
# restacked the envelopes. src/plain.tests keeps that method, but would be too slow at this size.
set -eu

expect_plan() {
  wanted=$1
  shift
  "$PROGRAM" "$@" > plan

  # Each of these plans splits a precinct. The checksums leave out the caution about that.
  sed -n 4p plan | grep -q '^Caution: '
  got=$(sed 4d plan | cksum)
  [ "$got" = "$wanted" ] || { echo "$*: expected checksum $wanted, but got $got"; exit 1; }
}

# There are 3,000 precincts, the largest ten times the smallest, and 1 envelope in 200 is unreadable.
awk 'BEGIN {
  for (p = 0; p < 3000; p++) for (k = p % 10; k >= 0; k--) names[count++] = sprintf("PCT-%04d", p)
  x = 1
  for (i = 0; i < 30000000; i++) {
    x = x * 48271 % 2147483647
    print (x % 200 == 0 ? "?" : names[int(x / 200) % count])
  }
}' > scan
expect_plan '3904328589 16711025' scan --bins 12 --capacity 400

# The plan is the same in any number of pieces, and from a pipe.
(export STET_CORES=7; expect_plan '3904328589 16711025' --bins 12 --capacity 400 < scan)
cat scan | expect_plan '3904328589 16711025' --bins 12 --capacity 400

# With the first of 13 bins jammed, the passes are the same but for each bin's number. The list of
# sequences ends on line 3,006.
"$PROGRAM" scan --bins 13 --capacity 400 --jammed 1 > jammed
tail -n +3007 plan > wanted
tail -n +3007 jammed | awk '{
  line = ""
  while (match($0, /bin [0-9]+| [0-9]+-/)) {
    found = substr($0, RSTART, RLENGTH)
    sub(/[0-9]+/, substr(found, index(found, " ") + 1) - 1, found)
    line = line substr($0, 1, RSTART - 1) found
    $0 = substr($0, RSTART + RLENGTH)
  }
  print line $0
}' | cmp - wanted

# Twenty batches, each sorted as the order file lists.
awk 'BEGIN { for (p = 0; p < 3000; p++) printf "PCT-%04d\n", p * 7 % 3000 }' > order
awk '{ names[count++] = $0 } END {
  x = 1
  for (batch = 0; batch < 20; batch++) for (p = 0; p < count; p++) {
    for (k = 91 * (p % 10 + 1); k > 0; k--) {
      x = x * 48271 % 2147483647
      print (x % 200 == 0 ? "?" : names[p])
    }
  }
}' order > scan
expect_plan '4247652515 16714683' scan --bins 12 --capacity 400 --order order

# More precincts than 16 bits can number, and a capacity that's beyond 16 bits too.
awk 'BEGIN {
  x = 1
  for (i = 0; i < 2000000; i++) {
    x = x * 48271 % 2147483647
    print (x % 200 == 0 ? "?" : "Ward " int(x / 200) % 100000)
  }
}' > scan
expect_plan '3491351197 27730359' scan --bins 5 --capacity 70000

# A bad line in the last piece is numbered from the start of the file.
echo >> scan
if "$PROGRAM" scan --bins 5 --capacity 400 > plan 2> err; then exit 1; fi
grep -q 'scan, line 2000001: the line is blank' err
[ ! -s plan ]
