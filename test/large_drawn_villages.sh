#!/bin/sh
# Runs the built program, $PROGRAM, on long and large villages.
set -eu

expect_line() {
  grep -qxF -- "$1" out || { echo "expected '$1', but the run ended with:"; tail -n 5 out; exit 1; }
}

# Liars who are outnumbered by just one, for a long time.
"$PROGRAM" --members 7 --liars 3 --awake 100 --rounds 3000 > out
expect_line 'Rounds that broke an assumption: none.'
expect_line 'All decided logs agree.'

# A large village that never has a majority of its members.
"$PROGRAM" --members 500 --liars 50 --awake 30 --rounds 30 > out
expect_line 'Rounds without a majority of all members: 30.'
expect_line 'Rounds that broke an assumption: none.'
expect_line 'All decided logs agree.'

# Storms split the village, and a broken round is marked before the conflict.
code=0
"$PROGRAM" --storms 50 --rounds 200 > out || code=$?
test "$code" = 1
grep -E 'BROKEN|CONFLICT' out | head -n 1 | grep -q BROKEN
