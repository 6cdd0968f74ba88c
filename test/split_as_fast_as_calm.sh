#!/bin/sh
# Runs the built program, $PROGRAM, on villages that split in different ways. None may take much
# more CPU time than the same village does when it is calm, which is about 2 seconds.
set -eu

village='--members 40 --rounds 2000'
"$PROGRAM" $village --awake 100 > out
times > calm
limit=$(awk -F '[ms ]+' 'NR == 2 { print int(2 * (60 * ($1 + $3) + $2 + $4)) + 1 }' calm)

for trouble in '100 --storms 1' '100 --storms 100' '100 --storms 2 --liars 0' '75 --liars 13'; do
  for seed in 1 2 3; do
    code=0
    (ulimit -t "$limit"; exec "$PROGRAM" $village --awake $trouble --seed "$seed" > out) || code=$?
    test "$code" = 1 ||
      { echo "--awake $trouble --seed $seed didn't split and end within $limit seconds"; exit 1; }
  done
done
