#!/bin/sh
# Runs the built program, $PROGRAM, on two long runs that split, and checks all that they print.
# Each takes about 12 seconds of CPU time.
#
# Each checksum is what `cksum` gives for a run's output: a CRC, and the size in bytes. They were
# taken from the program as it was at commit c718d23, before the search for a tally's winner was
# made fast. So they show that the output hasn't changed, and not that it's right.
#
# Renew one only if the output is meant to change. Compare the old build's output with the new one's,
# and if every difference is intended, paste in what this prints for that run's options:
#
#     stet build && tmp/main --liars 6 --awake 70 --rounds 12000 | cksum
set -eu

ulimit -t 100

expect_split() {
  checksum=$1
  shift
  code=0
  "$PROGRAM" "$@" > out || code=$?
  test "$code $(cksum < out)" = "1 $checksum" ||
    { echo "$* exited with $code, and ended with:"; tail -n 5 out; exit 1; }
}

expect_split '2162898693 308122' --members 100 --awake 100 --rounds 2000 --storms 1
expect_split '4254218693 1022903' --liars 6 --awake 70 --rounds 12000
