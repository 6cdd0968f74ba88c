#!/bin/sh
# Runs the built program, $PROGRAM, until its log is long. This takes about 4 seconds of CPU time.
set -eu

ulimit -t 25
"$PROGRAM" --liars 0 --awake 60 --rounds 8000 > out
grep -qxF 'The longest decided log has 8,000 bookings after 8,000 rounds.' out
