#!/bin/sh
# Runs the built program, $PROGRAM, on large plans. This takes about 2 seconds of CPU time.
set -eu

ulimit -t 12

# Rosa's computer has 50,000 spans that touch, from the last to the first.
{
  printf 'member Rosa'
  seq 49999 -1 0 | sed 's/.*/ &-&/' | tr -d '\n'
  printf '\nask Rosa 1000000000 20000\n'
} > spans.txt
"$PROGRAM" --plan spans.txt --rounds 20000 > out
grep -qxF 'Rounds that broke an assumption: none.' out
grep -qxF '  Rosa, night 1000000000: booked in round 20000' out

# Tom goes away with a long log, and thousands of his asks wait for thousands of rounds.
{
  printf 'member Rosa 0-\nmember Tom 0-3\n'
  seq 1 5000 | sed 's/.*/ask Rosa & 0/'
  seq 5001 8000 | sed 's/.*/ask Tom & 5/'
} > asks.txt
"$PROGRAM" --plan asks.txt --rounds 5000 > out
test "$(grep -c '^  Rosa, night [0-9]*: booked in round 1$' out)" = 5000
test "$(grep -c '^  Tom, night [0-9]*: waiting$' out)" = 3000

# Tom asks for one night 100,000 times, and withdraws it as often, from the last round to the first.
{
  printf 'member Rosa 0-\nmember Tom\n'
  seq 100000 -1 1 | sed 's/.*/ask Tom 14 &\nwithdraw Tom 14 &/'
} > withdrawals.txt
"$PROGRAM" --plan withdrawals.txt --rounds 100 > out
test "$(grep -c '^  Tom, night 14: withdrawn in round [0-9]*$' out)" = 99
test "$(grep -c '^  Tom, night 14: waiting$' out)" = 99901
