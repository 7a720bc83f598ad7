# vocab-merge

Merges a learner's flashcard answers among devices that are often offline, so that they all agree on
due dates and no answer counts twice. It has the rules that each device follows, and a command that
runs them on a simulated network, which loses, delays and repeats messages while devices crash.

## Running it

    stet build
    tmp/main simulate                             # 3 devices, 30 made-up days
    tmp/main simulate --right 2 --wrong 0.25 --devices 5 --loss 60 --skew 3d --seed 7
    tmp/main simulate --days 4 --cards 2 --detail events
    tmp/main simulate --offline 90 --early earned --history word-01
    tmp/main simulate --sitting 1 --overdue gap --history word-01
    tmp/main play examples/late-answer.txt --right 2 --wrong 0.5
    tmp/main simulate --help                      # every option

Every run ends with a last sync: all devices come back, messages stop being lost, and each pair syncs
once. The report then has each device's due dates, some totals, and a verdict on each rule:

    Due dates after a last sync, with the number of answers counted:
    card  phone                    laptop
    gato  2027-01-05 00:00:00 (3)  2027-01-05 00:00:00 (3)

`--detail events` also prints each answer, merge and crash, with timestamps written as
`[reading +counter device]`, and `--detail messages` adds the traffic. The same options give the same
run. The exit code is 0 if every rule held, 1 if one broke, and 2 for a bad option or script. A run
can have up to 1,000 devices and 1,000,000 cards. Every device holds every answer, so a long or busy
run on many devices can still run out of memory.

An answer that a crash interrupts may still have reached the disk. If a device restarts with an answer
that it didn't hold when it went down, its next event says that it `recovers` it. The totals then read
`1 saved, 1 interrupted by a crash, 1 of them recovered`, as they do whenever an answer was interrupted.
That leaves out an answer that was recovered from a merge. Each device ends up counting just the
answers that were saved or recovered.

A script for `play` has one step on each line. Only `wait` takes time. A `#` that's a word by itself,
or that begins a line, starts a comment, which runs to the end of the line. What's before it has to
be a whole step. Any other `#` is part of its word, so `C#` and `number #1` are cards.

| Step | What it does |
|-|-|
| `devices phone laptop` | Names up to 1,000 devices, which start online. It has to come first |
| `answer phone right buenos días` | Answers a card, `right` or `wrong` |
| `wait 2d` | Lets time pass. Devices sync on each hour |
| `offline phone`, `online phone` | Disconnects or reconnects a device |
| `clock phone -3h` | Sets how far its clock is from the true time |
| `kill phone`, `cut-power phone` | Crashes it. A power cut can also lose or tear an unfinished write |
| `kill phone while saving`, `cut-power phone while saving` | Crashes it in the middle of its next save or restart |
| `restart phone` | Starts it again from its disk, if it's down |
| `show` | Prints each device's due dates |
| `history phone buenos días` | Prints what that device holds for the card now, or `down` or `new` |

An `answer` is skipped if its device is down. A crash `while saving` is skipped if another replaces
it, or if it's still to come at the last sync. If any of these was skipped, the totals end with a line
that says so, though the exit code is the same:

    Skipped:  1 of 2 answers, 2 of 3 crashes while saving

## Early answers

Devices that are apart each ask for the same card. By default (`--early full`), every right answer
multiplies the wait in full, so three on one morning count as much as three that were weeks apart.
Choose `--early earned` if your devices are often offline, or your cards run further ahead than you
can remember them. Then a right answer that comes before the wait is over adds only
(right factor − 1) × its *gap*, which is the time since the card's previous answer. A card's first
answer, a wrong one and a right one that isn't early still count in full. The totals say how many
right answers were early.

Wrong clocks distort gaps, since each time is what the answering device's own clock read. An answer
on a slow clock can earn nothing, and one on a fast clock can count in full though it came early. The
next answer's gap is then off the other way. So `earned` works best when your clocks roughly agree.

## Overdue answers

By default (`--overdue wait`), an answer's factor multiplies the card's wait, however long ago that
ran out. Choose `--overdue gap` if you take breaks or fall behind, and want the time that really
passed to count. Then an answer is *overdue* if its gap is longer than the wait before it, and its
factor multiplies the gap instead. With the default factors, after a wait of 10 days and a gap of 12,
a right answer leaves 30 days and a wrong one leaves 6. A card's first answer is never overdue. You
can use `gap` with either `--early` setting, and an answer that's neither early nor overdue counts
in full.

A wrong answer still shortens the wait. If its share of the gap would be as long as the wait or
longer, it leaves one second less than the wait, though never less than a minute. So after a wait of
10 days and a gap of 30, it leaves just under 10 days, and not 15.

Here the gap runs from the reading in the previous answer's *timestamp* to this answer's own clock.
A timestamp is never behind an answer that its device holds, so a clock that was reset to 1970
doesn't make the next answer decades overdue. That has limits:

- A fast clock is still believed. It can make its own answer look overdue, and so put the card off
  for too long. Later timestamps share its reading, so it can also stop answers being overdue, on
  any card, until the other clocks catch up.
- A slow clock is believed if its device holds no answers. Otherwise it's only brought up to the
  latest timestamp that the device holds, which may be old.

So like `earned`, `gap` works best when your clocks roughly agree.

## A card's history

To see why a card is due when it is, use the `history` step, or `--history CARD`, which prints the
first device's history after the last sync:

    History of "buenos días" on phone:
    answered             device  grade  credit  wait         due
    2027-01-01 00:00:00  phone   right  full    2d 12:00:00  2027-01-03 12:00:00
    2027-01-01 06:00:00  laptop  right  10%     2d 21:00:00  2027-01-04 03:00:00

The rows are in timestamp order, and `answered` is by the answering device's clock. An early or overdue
answer's `credit` is its gap as a percentage of the wait before it, rounded down. `wait` and `due` are
what the answer left.

## How it works

- **Order** (src/stamp.stet). Answers go by clock reading, then counter, then device.
- **Due dates** (src/schedule.stet, src/history.stet). A card's wait starts at a day, and each answer
  multiplies it by `--right` or `--wrong`, within a minute and 36,500 days. Under `earned`, an early
  one adds less, and under `gap`, an overdue one multiplies its gap. The card is due one wait after
  its last answer, by the clock of the device that gave it.
- **Sync** (src/collection.stet, src/device.stet). Each device numbers its own answers, and others
  take them only in that order. So a count for each device says just what's held. Two devices swap
  counts, and send each other what's missing, including answers that came from a third.
- **Disk** (src/journal.stet). A device appends each answer to a journal with a checksum, and syncs
  it before it shows or sends that answer. A restart rebuilds the clock and the schedule from there.
- **Simulation** (src/sim/). Disks are simulated too, so the command writes no files. Each
  restart reads and audits a whole journal, so a run's time grows as its crashes times its answers.

## What's proved

Due dates:
- Two devices with the same factors, `--early` and `--overdue` that hold the same answers have the
  same due date and history for every card, whatever their clocks say, whether timestamps tie, and in
  whatever order the answers came.
- That due date is the one that comes from running through the card's answers in timestamp order,
  so a late answer takes its proper place.
- Each answer that a device holds counts exactly once, and only for its own card.
- A new answer is stamped after every answer that its device holds. The stamp has the device's clock
  reading, unless one of those answers has a later reading.
- A history has a row for each of the card's answers, in timestamp order, with the credit, wait and
  due date that follow from the answers so far. Its last row has the card's due date.

Waits, which always stay between the shortest and the longest:
- A right answer lengthens the wait and a wrong one shortens it, unless it's already at that limit.
  The one exception is an early answer under `earned`, which may leave it as it was.
- An answer that isn't early or overdue multiplies the wait by its factor.
- An early answer under `earned` adds just what its gap earns, rounded up to a second. That's never
  more than a full answer would add.
- An overdue answer under `gap` multiplies its gap by its factor, except that a wrong one still takes
  at least a second off the wait, down to the shortest.
- From the same wait, an overdue answer never leaves a shorter one under `gap` than under `wait`, and
  any other answer leaves the same under both.
- An answer leaves at most the right factor times the longer of two times, rounded up: the wait before
  it, and the time to its own clock from the timestamp of any of the card's earlier answers. That
  holds however slow their clocks were. Within that bound, an early answer that follows one on a slow
  clock can still get credit for time before that answer's timestamp.
- From the same wait, starting an overdue gap at the previous timestamp never leaves a longer wait
  than starting it at the previous answer's own clock would. That uses the rule above that a stamp is
  never behind its own answer's clock.

Saving and syncing:
- Giving an answer adds that answer and no other. A message adds only answers that were in it. A
  running device never drops one, and only reports that it couldn't save if its disk failed.
- A device holds just the answers that it has saved in its journal. It takes one in only after the
  disk has confirmed it, and never writes over one that it has saved.
- If a device starts again after a crash, it holds every answer that it held before. If the crash lost
  an unfinished write or cut it short, and the disk works, the device does start, without that write.
- A reply has just the answers that the other device lacked when it asked, and that device takes in
  all of them if its disk works, however late or often the reply arrives. So after one sync in which
  no message is lost and no save fails, both devices hold every answer that either had.

## Where the proofs stop

- The rules about waits don't say that a due date moves the same way. A wait counts from the answering
  device's clock, so a right answer on a slow clock can make a card due sooner.
- The restart proof assumes that the disk keeps what it confirmed. That's proved of the simulated
  disk's power cut, and only tested of its writes and syncs. If a device is restored from a backup, or
  its last saved line is damaged later, it starts without a warning though answers are missing. That
  can leave devices disagreeing for good (REVIEWS.md).
- Each device numbers its answers, and the sync proofs assume that one device's number never stands
  for two different answers. It's proved that a new answer takes the next number, and that a restart
  forgets none. That this is enough for a whole run is only tested, and needs devices to have
  different ids and messages not to be forged or altered.
- Apart from the working out of one wait, nothing is proved never to panic or run out of memory.

## What's only tested

- That a card's wait starts at a day, and that the shortest is a minute and the longest 36,500 days.
- That a device still starts after a power cut that garbled its last line, and leaves that line out.
  That rests on the checksum.
- That a device refuses a journal that has a repeat, or damage that no torn write explains. It only
  notices a missing line if a later line has an answer from the same device.
- That syncs go on being tried, so that every answer reaches every device once they can talk.
- The simulator, scripts, options and report, including the printing of due dates and histories. Each
  option is tested to cause the fault that it names.
- That each device ends up counting just the answers that the totals call saved or recovered.
- That `Skipped:` counts just the answers and the crashes while saving that didn't happen.
- The total of early answers, and that asking for a history changes nothing in a run.

## What's checked as it runs

Each run checks the five rules in its verdict against its own record of what the learner did and its
own plain working of the due dates (src/sim/audit.stet). That audit is only tested. The tests tamper
with devices and disks to break each of its rules, and see that it notices. They also see that a lost
answer reaches the verdict and the exit code.
