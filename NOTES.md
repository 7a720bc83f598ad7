# Notes

## Open questions about the spec
None.

## Rules that must always hold
1. Devices that hold the same answers show me exactly the same due dates and histories, under any
   settings, whatever their clocks say, and even if timestamps tie. An answer that arrives late takes
   its proper place, so the card is due just when it would have been had the answer come on time.
2. Once a device has told me that an answer is saved, it's never lost, and it reaches all my devices
   when they can talk again. No answer counts twice, however often it's sent. After the last sync,
   each device counts exactly the answers that the totals call saved or recovered.
3. A new answer comes after every answer that its device has seen, even if the clock went back or
   the device crashed.
4. A right answer lengthens a card's wait by my factor and a wrong one shortens it by my other factor.
   Neither ever does the opposite, and my settings change just this much:
   - Under `--early earned`, an early answer adds no more than its gap earns, which may be nothing.
   - Under `--overdue gap`, an overdue answer's factor multiplies its gap, and no other answer is
     affected. From the same wait, it never leaves less than `wait` would, nor more than a gap from
     the previous answer's own clock would. A wrong one still takes at least a second off the wait,
     down to the shortest.
   - Under any settings, an answer leaves at most the right factor times the longer of the wait before
     it and the time since an earlier answer's timestamp, rounded up.
5. A history's last row has the due date that its device shows.

## Other rules that a user would notice

### Waits
- The factors, `--early` and `--overdue` are the same on all the devices, are fixed for a run, and
  aren't synced.
- Factors have up to three decimal places. The right one is above 1, and the wrong one is from 0 to
  below 1. Waits are whole seconds, rounded up after a right answer and down after a wrong one.
- A gap starts at the card's previous answer in timestamp order, right or wrong. It's rounded down to
  a second, and is zero if negative. So an answer that arrives late can make a later one early or
  overdue, or stop it being so.

### Answers
- Two answers to one card on two devices both count, however close together they are.
- Of two answers with the same reading and counter, the one from the device named first comes first.
- An answer that a crash interrupts before it's confirmed either counts once on every device or on
  none. If the learner gives it again, that's a new answer.
- A device refuses to start if a journal line before the last is damaged, or if an intact line can't
  be read. Damage up to the end of the file is taken for a torn write, and is dropped, if it leaves no
  newline, or no sign that a second line began.

### Reports
- An overdue answer's `credit` comes from its gap even where a limit decides the wait that it leaves.
  One that's barely overdue shows `100%`.
- The `Early:` total is only printed under `earned`. It counts the right answers that the first
  device holds after the last sync, so it includes one that survived the crash that interrupted it.
- `--history` takes its card exactly as it's spelled, spaces included, and a card that nobody
  answered is `new`.
- A message counts as missed if its device is offline or down, or crashes while saving from it. The
  answer that was being saved may survive, and then isn't counted as a merge.

### Runs
- A run starts on 2027-01-01, and times are in UTC. Its length, a delay and a clock's error can each
  be up to 36,500 days, so that every date fits in the calendar.
- In a script, a run of spaces counts as one.
- A script's `while saving` crash stays planned through any other crash, and then comes at the
  restart. One that's skipped has no event under `--detail events`, though a skipped answer has.
- `Skipped:` doesn't count a `kill` of a device that's down, or a `restart` of one that's running.
- In a made-up run, a device crashes at most once a day. A script can crash it more often.
- A made-up answer takes five seconds. A sitting ends early if its device crashes or the run ends.
