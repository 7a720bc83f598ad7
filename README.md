# vocab-merge

This program merges a learner's flashcard answers among devices that are often offline, so that they
all agree on due dates and no answer counts twice. It has the rules that each device follows, and a
command that runs them on a simulated network, which loses, delays and repeats messages while devices
crash. You can write out a run yourself, or have the command make one up.

## Running it

A card's *wait* is the time from its last answer until it's due. It starts at a day. A right answer
multiplies it by `--right`, and a wrong one multiplies it by `--wrong`. In examples/late-answer.txt,
two devices answer one card while they can't talk:

    # The phone is offline, so its wrong answer reaches the laptop after a later right one.
    devices phone laptop
    offline phone

    answer laptop right gato
    wait 1d
    answer phone wrong gato
    wait 1d
    answer laptop right gato
    show

Build the program and play that script:

    stet build
    tmp/main play examples/late-answer.txt --right 2 --wrong 0.5

It prints this:

    Due dates at 2027-01-03 00:00:00:
    card  phone                    laptop
    gato  2027-01-02 12:00:00 (1)  2027-01-07 00:00:00 (2)

    Due dates after a last sync, with the number of answers counted:
    card  phone                    laptop
    gato  2027-01-05 00:00:00 (3)  2027-01-05 00:00:00 (3)

    Answers:  3 saved, 0 interrupted by a crash
    Merges:   3 made, 2 of them late, 3 repeats ignored
    Messages: 53 sent, 5 lost, 8 repeated, 50 missed
    Crashes:  0

    ok      devices that hold the same answers show the same due dates
    ok      no saved answer is lost, and each reaches every device
    ok      no answer counts twice
    ok      each answer is stamped after all that its device had seen
    ok      each due date follows from the card's answers in timestamp order

The first table comes from `show`, while the devices still disagree. Every run then ends with a last
sync, in which all devices come back, messages stop being lost, and each pair syncs once. Here the
phone's wrong answer takes its place between the laptop's two right ones, so both have the card due on
January 5. The report ends with some totals, and a verdict on each rule. The exit code is 0 if every
rule held, 1 if one broke, and 2 for a bad option or script.

`simulate` makes up a run, which by default has 3 devices and lasts 30 days. The same options always
give the same run, and `--help` lists them all.

    tmp/main simulate
    tmp/main simulate --right 2 --wrong 0.25 --devices 5 --loss 60 --skew 3d --seed 7
    tmp/main simulate --days 4 --cards 2 --detail events
    tmp/main simulate --help

`--detail events` also prints each answer, merge and crash, with timestamps written as
`[reading +counter device]`, and `--detail messages` adds the traffic.

## Writing a script

A script for `play` has one step on each line. Only `wait` takes time. A `#` that's a word by itself,
or that begins a line, starts a comment, which runs to the end of the line. What's before it has to
be a whole step. Any other `#` is part of its word, so `C#` and `number #1` are cards.

| Step | What it does |
|-|-|
| `devices phone laptop` | Names up to 1,000 devices, which start online. It has to come first |
| `answer phone right buenos días` | Answers a card, `right` or `wrong` |
| `wait 2d` | Lets time pass. Devices sync on each hour |
| `offline phone`, `online phone` | Disconnects or reconnects a device |
| `clock phone -3h` | Sets how far its clock is from the true time |
| `kill phone`, `cut-power phone` | Crashes it. A power cut can also lose or tear an unfinished write |
| `kill phone while saving`, `cut-power phone while saving` | Crashes it in the middle of its next save or restart |
| `restart phone` | Starts it again from its disk, if it's down |
| `show` | Prints each device's due dates |
| `history phone buenos días` | Prints what that device holds for the card now, or `down` or `new` |

## A card's history

To see why a card is due when it is, use the `history` step, or `--history CARD`, which prints the
first device's history after the last sync:

    tmp/main play examples/late-answer.txt --early earned --history gato

That report includes this table:

    History of "gato" on phone:
    answered             device  grade  credit  wait         due
    2027-01-01 00:00:00  laptop  right  full    2d 12:00:00  2027-01-03 12:00:00
    2027-01-02 00:00:00  phone   wrong  full    1d 06:00:00  2027-01-03 06:00:00
    2027-01-03 00:00:00  laptop  right  80%     2d 18:00:00  2027-01-05 18:00:00

The rows are in timestamp order, and `answered` is by the answering device's clock. `wait` and `due`
are what the answer left. An answer's `credit` is `full` unless it's early or overdue, as the next
section explains. Then it's the answer's gap as a percentage of the wait before it, rounded down.

## Early and overdue answers

An answer's *gap* is the time since the card's previous answer. By default it makes no difference, but
two settings make it count, and you can use either or both. An answer that's neither early nor overdue
counts in full, and a card's first answer is never either. Both settings work best when your clocks
roughly agree (see [Limits](#limits)).

### Early answers

Devices that are apart each ask for the same card. By default (`--early full`), every right answer
multiplies the wait in full, so three on one morning count as much as three that were weeks apart.
Choose `--early earned` if your devices are often offline, or your cards run further ahead than you
can remember them. Then a right answer is *early* if its gap is shorter than the wait before it, and
it adds only (right factor − 1) × its gap. A wrong answer is never early. The totals say how many
right answers were.

This gap runs from what the previous answer's own clock read to what this answer's clock read.

### Overdue answers

By default (`--overdue wait`), an answer's factor multiplies the card's wait, however long ago that
ran out. Choose `--overdue gap` if you take breaks or fall behind, and want the time that really
passed to count. Then an answer is *overdue* if its gap is longer than the wait before it, and its
factor multiplies the gap instead. With the default factors, after a wait of 10 days and a gap of 12,
a right answer leaves 30 days and a wrong one leaves 6.

A wrong answer still shortens the wait. If its share of the gap would be as long as the wait or
longer, it leaves one second less than the wait, though never less than a minute. So after a wait of
10 days and a gap of 30, it leaves just under 10 days, and not 15.

This gap runs from the reading in the previous answer's *timestamp* to this answer's own clock. A
timestamp is never behind an answer that its device holds, so a clock that was reset to 1970 doesn't
usually make the next answer decades overdue.

## Recovered answers and skipped steps

An answer that a crash interrupts may still have reached the disk. If a device restarts with an answer
that it didn't hold when it went down, its next event says that it `recovers` it. The totals then read
`1 saved, 1 interrupted by a crash, 1 of them recovered`, as they do whenever an answer was interrupted.
That leaves out an answer that was recovered from a merge. Each device ends up counting just the
answers that were saved or recovered.

In a script, an `answer` is skipped if its device is down. A crash `while saving` is skipped if another
replaces it, or if it's still to come at the last sync. If any of these was skipped, the totals end
with a line such as `Skipped:  1 of 2 answers, 2 of 3 crashes while saving`, though the exit code is
the same.

## Limits

**A disk that forgets can leave devices disagreeing for good, with no warning.** A device starts
without complaint if it was restored from a backup, or if its last saved line was damaged later. It
also misses a line that's gone from the middle of its journal, unless a later line has an answer from
the same device. If the learner then answers on it before it syncs, the new answer can take the number
of a forgotten one, and no sync mends that. The command's simulated disks never forget.

**A fast clock is believed.**
- After one answer on a clock that's a year fast, timestamps share that reading for a year. Answers
  that were given apart then go by their counters and not by time, on any card, so an old answer can
  be taken for the last.
- Under `earned`, its answer can count in full though it came early, and the next can earn nothing.
- Under `gap`, its answer can look overdue, and put the card off long after the clock is mended. Since
  later timestamps share its reading, it can also stop answers being overdue, on any card, until the
  other clocks catch up.

**A slow clock can bring a card forward, or give the next answer too much credit.**
- A wait counts from the answering device's own clock, so a right answer on a clock that's a month
  behind can leave a card already due.
- Under `earned`, its answer can earn nothing, and the next one's gap is then too long. So an early
  answer can get credit for time before the previous answer's timestamp.
- Under `gap`, a slow clock is believed if its device holds no answers. Otherwise it's only brought up
  to the latest timestamp that the device holds, which may be old. Either way, the next answer can
  look more overdue than it is.

**Many restarts take a long time.** Each restart reads and audits a whole journal, so a run's time
grows as its crashes times its answers. `simulate --days 1825 --cards 5000 --sitting 50` takes minutes,
and with `--crashes 0` it takes seconds.

**Two spellings of one word are two cards.** Cards are told apart by their exact spelling, so "día"
with its accent typed as a separate character gets a row of its own, which looks the same.

**A large run can run out of memory.** A run can have up to 1,000 devices and 1,000,000 cards, but
every device holds every answer, so a long or busy run on many devices may not fit.

## How it works

- **Order** (src/stamp.stet). Answers go by clock reading, then counter, then device.
- **Due dates** (src/schedule.stet, src/history.stet). Running through a card's answers in that order
  gives its wait, which stays between a minute and 36,500 days. The card is due one wait after its last
  answer, by the clock of the device that gave it.
- **Sync** (src/collection.stet, src/device.stet). Each device numbers its own answers, and others
  take them only in that order. So a count for each device says just what's held. Two devices swap
  counts, and send each other what's missing, including answers that came from a third.
- **Disk** (src/journal.stet). A device appends each answer to a journal with a checksum, and syncs
  it before it shows or sends that answer. A restart rebuilds the clock and the schedule from there.
- **Simulation** (src/sim/). A made-up learner or a script's player acts on a world of devices, while
  an audit watches. Disks are simulated too, so the command writes no files.

Each module's tests are beside it. The tests of the whole command are in src/command/, with a file for
each subject, and the scripts in test/ try the built program on large runs. Run `stet prove` to prove
the claims, and `stet test --scripts` to run all the tests.

## What's proved

These rules about due dates are proved:
- Two devices with the same factors, `--early` and `--overdue` that hold the same answers have the
  same due date and history for every card, whatever their clocks say, whether timestamps tie, and in
  whatever order the answers came.
- That due date is the one that comes from running through the card's answers in timestamp order,
  so a late answer takes its proper place.
- Each answer that a device holds counts exactly once, and only for its own card.
- A new answer is stamped after every answer that its device holds. The stamp has the device's clock
  reading, unless one of those answers has a later reading.
- A history has a row for each of the card's answers, in timestamp order, with the credit, wait and
  due date that follow from the answers so far. Its last row has the card's due date.

It's proved that a wait stays between the shortest and the longest, and that within those limits:
- A right answer lengthens the wait and a wrong one shortens it, unless it's already at that limit.
  The one exception is an early answer under `earned`, which may leave it as it was.
- An answer that isn't early or overdue multiplies the wait by its factor.
- An early answer under `earned` adds just what its gap earns, rounded up to a second. That's never
  more than a full answer would add.
- An overdue answer under `gap` multiplies its gap by its factor, except that a wrong one still takes
  at least a second off the wait, down to the shortest.
- From the same wait, an overdue answer never leaves a shorter one under `gap` than under `wait`, and
  any other answer leaves the same under both.
- An answer leaves at most the right factor times the longer of two times, rounded up: the wait before
  it, and the time to its own clock from the timestamp of any of the card's earlier answers. That
  holds however slow their clocks were. This is only a bound, and within it an early answer can still
  get credit for time before such a timestamp.
- From the same wait, starting an overdue gap at the previous timestamp never leaves a longer wait
  than starting it at the previous answer's own clock would. That uses the rule above that a stamp is
  never behind its own answer's clock.

These rules about saving and syncing are proved:
- Giving an answer adds that answer and no other. A message adds only answers that were in it. A
  running device never drops one, and only reports that it couldn't save if its disk failed.
- A device holds just the answers that it has saved in its journal. It takes one in only after the
  disk has confirmed it, and never writes over one that it has saved.
- If a device starts again after a crash, it holds every answer that it held before. If the crash lost
  an unfinished write or cut it short, and the disk works, the device does start, without that write.
- A reply has just the answers that the other device lacked when it asked, and that device takes in
  all of them if its disk works, however late or often the reply arrives. So after one sync in which
  no message is lost and no save fails, both devices hold every answer that either had.

## Where the proofs stop

- The rules about waits don't say that a due date moves the same way. On a slow clock, it may not.
- The restart proof assumes that the disk keeps what it confirmed. That's proved of the simulated
  disk's power cut, and only tested of its writes and syncs.
- Each device numbers its answers, and the sync proofs assume that one device's number never stands
  for two different answers. It's proved that a new answer takes the next number, and that a restart
  forgets none. That this is enough for a whole run is only tested, and needs devices to have
  different ids and messages not to be forged or altered.
- Apart from the working out of one wait, nothing is proved never to panic or run out of memory.

## What's only tested

- A card's wait starts at a day, the shortest is a minute, and the longest is 36,500 days.
- A device still starts after a power cut that garbled its last line, and leaves that line out. That
  rests on the checksum.
- A device refuses a journal that has a repeat, or damage that no torn write explains. It refuses one
  with a gap if a later line has an answer from the same device.
- Syncs go on being tried, so that every answer reaches every device once they can talk.
- The simulator, scripts, options and report work as this page says, including the printing of due
  dates and histories. Each option causes the fault that it names.
- Each device ends up counting just the answers that the totals call saved or recovered.
- `Skipped:` counts just the answers and the crashes while saving that didn't happen.
- The total of early answers is right, and asking for a history changes nothing in a run.

## What's checked as it runs

Each run checks the five rules in its verdict against its own record of what the learner did and its
own plain working of the due dates (src/sim/audit.stet). That audit is only tested. The tests tamper
with devices and disks to break each of its rules, and see that it notices. They also see that a lost
answer reaches the verdict and the exit code.
