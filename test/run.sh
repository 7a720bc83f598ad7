#!/bin/sh
# Runs the built program, $PROGRAM, which exits with 1 if its audit finds that a rule was broken.
set -eu

run() {
  "$PROGRAM" "$@" > out || { echo "failed: $*"; tail -n 5 out; exit 1; }
}

for seed in $(seq 200); do
  for early in full earned; do
    for overdue in wait gap; do
      run simulate --seed "$seed" --devices 4 --cards 5 --recall 40 --crashes 100 --loss 40 \
        --delay 2d --early "$early" --overdue "$overdue"
    done
  done
done

# Two years of a serious learner.
run simulate --days 730 --devices 5 --cards 5000 --sitting 50 --crashes 2

# Two devices answer one card 5,000 times each while apart, so nearly every answer arrives late.
{
  printf 'devices phone laptop\noffline phone\n'
  for _ in $(seq 5000); do
    printf 'answer phone right gato\nanswer laptop wrong gato\nwait 1m\n'
  done
} > script
run play script
grep -q '^gato .*(10000) .*(10000)$' out

# Each right answer but the first comes a minute after a wrong one. It earns 90 seconds, so the
# wait that's then halved never falls to a minute, and they're all early.
run play script --early earned --history gato
grep -q '^Early: *4999 of 5000 right answers$' out
test "$(grep -c '^2027-' out)" -eq 10000

# With a day between wrong answers, each but the first is overdue, and takes a second off the wait.
{
  printf 'devices phone laptop\noffline phone\n'
  for _ in $(seq 2500); do
    printf 'answer phone wrong gato\nwait 1d\nanswer laptop wrong gato\nwait 1d\n'
  done
} > script
run play script --overdue gap --history gato
test "$(grep -c ' wrong  2[0-9][0-9]% ' out)" -eq 4999
grep -q ' laptop  wrong  226% *0d 10:36:41 ' out
