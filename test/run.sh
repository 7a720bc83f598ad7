#!/bin/sh
# Runs the built program, $PROGRAM, which exits with 1 if its audit finds that a rule was broken.
set -eu

run() {
  "$PROGRAM" "$@" > out || { echo "failed: $*"; tail -n 5 out; exit 1; }
}

for seed in $(seq 200); do
  run simulate --seed "$seed" --devices 4 --cards 5 --recall 40 --crashes 100 --loss 40 --delay 2d
done

# Two years of a serious learner.
run simulate --days 730 --devices 5 --cards 5000 --sitting 50 --crashes 2
