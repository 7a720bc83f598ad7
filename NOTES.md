# Notes

## Open questions about the spec
None.

## Rules that must always hold
1. Devices that hold the same answers show me exactly the same due dates and histories, under any
   `--early` and `--overdue` settings, however the answers arrived, whatever their clocks say, and
   even if timestamps tie.
2. Once a device has told me that an answer is saved, it's never lost, and it reaches all my devices
   when they can talk again.
3. No answer counts twice, however often it's sent.
4. A new answer comes after every answer that its device has seen, even if the clock went back or
   the device crashed.
5. An answer that arrives late takes its proper place, and the card is due just when it would have
   been had the answer come on time.
6. A right answer lengthens a card's wait by my factor and a wrong one shortens it by my other
   factor. Neither ever does the opposite. An early right answer under `--early earned` never
   shortens the wait, nor adds more than its gap earns. Under `--overdue gap`, an overdue answer's
   factor multiplies its gap, but a wrong one still leaves at least one second less than the wait,
   down to the shortest.
7. A history's last row has the due date that its device shows.
8. An answer that isn't overdue changes the wait in the same way under either `--overdue` setting.
9. From the same wait, an overdue answer never leaves a shorter one under `gap` than under `wait`.
10. From the same wait, an answer never leaves a longer one than it would if every gap started at the
    previous answer's own clock. Nor does it leave more than the right factor times the longer of the
    wait before it and the time since an earlier answer's timestamp, rounded up.
11. After the last sync, each device counts exactly the answers that the totals call saved or recovered.

## Other rules that a user would notice
- The factors, `--early` and `--overdue` are one setting for all the devices, fixed for a run, and
  aren't synced.
- A wait counts from what the answering device's own clock read, and not from the timestamp. So a
  right answer on a clock that's a month behind can leave a card already due.
- A clock that's far ahead is trusted. After one answer from a clock that's a year fast, timestamps
  share that reading for a year, and answers that were given apart go by their counters, not by time.
- A disk that forgets what it synced is outside the rules. If a device is restored from a backup, and
  the learner answers on it before it syncs, the devices can disagree for good.
- An answer's gap runs from the card's previous answer in timestamp order, right or wrong, to its own
  clock's time. For being early, it starts at the previous answer's own clock, and for being overdue,
  at the reading in that answer's timestamp. It's rounded down to a second, and is zero if negative.
- Under `earned`, a right answer is early if its gap is shorter than the wait before it. It adds
  (right factor − 1) × gap, rounded up to a second, up to the longest wait. A card's first answer is
  never early. An answer that arrives late can make a later one early, or stop it being early.
- Under `gap`, an answer is overdue if its gap is longer than the wait before it, so one that ties
  isn't, and nor is a card's first. An answer that arrives late can make a later one overdue, or stop
  it being overdue.
- An overdue answer's `credit` is its gap as a percentage of the wait before it, rounded down, even
  where a limit decides the wait that it leaves. So one that's barely overdue shows `100%`.
- The `Early:` total is only printed under `earned`. It counts the right answers that the first
  device holds after the last sync, so it includes one that survived the crash that interrupted it.
- Asking for a history changes nothing in a run. `--history` takes its card exactly as it's spelled,
  spaces included, and a card that nobody answered is `new`.
- An answer that a crash interrupts before it's confirmed either counts once on every device or on
  none. If the learner gives it again, that's a new answer.
- Two answers to one card on two devices both count, however close together they are.
- Of two answers with the same reading and counter, the one from the device named first comes first.
- Factors have up to three decimal places. The right one is above 1, and the wrong one is from 0 to
  below 1. Waits are whole seconds, rounded up after a right answer and down after a wrong one.
- A device refuses to start if its journal has a repeat, a damaged line before the last, or an intact
  line that it can't read. It refuses a gap only if a later line has an answer from the same device.
  A damaged last line is taken for a torn write, and is dropped. So is damage up to the end of the
  file that leaves no newline, or no sign that a second line began.
- Cards are told apart by their exact spelling, so "día" with its accent typed as a separate
  character is another card. In a script, a run of spaces counts as one.
- In a script, an answer on a device that's down is not given, and `--detail events` says so. A
  `while saving` crash stays planned through any other crash, and then comes at the restart. One
  that's replaced or called off has no event. `Skipped:` counts only these two kinds of step, and not
  a `kill` of a device that's down, or a `restart` of one that's running.
- A message counts as missed if its device is offline or down, or crashes while saving from it. The
  answer that was being saved may survive, and then isn't counted as a merge.
- In a made-up run, a device crashes at most once a day. A script can crash it more often.
- A made-up answer takes five seconds. A sitting ends early if its device crashes or the run ends.
- A run starts on 2027-01-01, and times are in UTC. Its length, a delay and a clock's error can each
  be up to 36,500 days, so that every date fits in the calendar.
