#!/bin/sh
# Runs the built program, $PROGRAM, on villages that wake with one half ahead of the other.
set -eu

for neighbors in '' 'member Ula 0-1 3-\nmember Wim 3-\n'; do
  for answer in '15: booked' '14: lost to Rosa'; do
    printf 'member Rosa 0-1 3-\nmember Tom 3-\n%b' "$neighbors" > village.txt
    printf 'ask Rosa 14 1\nask Tom %s 5\n' "${answer%%:*}" >> village.txt
    for seed in $(seq 1 200); do
      "$PROGRAM" --plan village.txt --rounds 40 --seed "$seed" > out
      grep -qx "  Tom, night $answer in round [0-9]*" out ||
        { echo "seed $seed ended with:"; tail -n 2 out; exit 1; }
    done
  done
done
