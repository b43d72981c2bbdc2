#!/bin/sh
# Changes a scan over and over while the built program reads it.
set -eu

append() { echo 1 >> scan; }
overwrite() { echo 2 1<> scan; }

named() { "$PROGRAM" scan --bins 2 --capacity 9; }
redirected() { "$PROGRAM" --bins 2 --capacity 9 < scan; }
partly_read() { { read -r heading; "$PROGRAM" --bins 2 --capacity 9; } < scan; }
open_to_write() { "$PROGRAM" --bins 2 --capacity 9 <> scan; }

# With so many precincts, and one core, the reading lasts for many ticks of the disk's clock.
export STET_CORES=1
awk 'BEGIN { for (i = 1; i <= 2000000; i++) print i }' > original

expect_refused() {
  change=$1 run=$2
  cp original scan
  rm -f code
  { code=0; $run > plan 2> err || code=$?; echo "$code" > code; } &
  while [ ! -e code ]; do
    $change
    sleep 0.005
  done

  wait
  if [ "$(cat code)" != 2 ] || [ -s plan ] || ! grep -q changed err; then
    echo "$*: expected a refusal, but got exit $(cat code): $(cat err)"
    exit 1
  fi
}

for run in named redirected partly_read open_to_write; do
  expect_refused append "$run"
  expect_refused overwrite "$run"
done

# A scan that stays as it is gets its plan, from where standard input had got to.
printf '1\n2\n3\n' > scan
open_to_write | grep -q '^Stack: 3 envelopes'
partly_read | grep -q '^Stack: 2 envelopes'

# Writing to a named pipe changes its time, but that's no reason to refuse it.
mkfifo pipe
write_slowly() { { echo 1; sleep 0.2; echo 2; } > pipe; }
write_slowly &
"$PROGRAM" pipe --bins 2 --capacity 9 | grep -q '^Stack: 2 envelopes'
write_slowly &
"$PROGRAM" --bins 2 --capacity 9 < pipe | grep -q '^Stack: 2 envelopes'
wait
