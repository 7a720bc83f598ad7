# Reviews

## 2027-01-06, at 39476b5: no bug found

### What I tried
- 6,000 drawn scripts under all four pairs of `--early` and `--overdue`, with ties, gaps a millisecond
  either side of the wait, clocks 100 years out, and crashes during saves and restarts. No saved answer
  was lost or counted twice. In 5,776 of them I could tell each answer's exact time from the report,
  and every credit, wait and due date matched a separate model of README.md's rules.
- 1,200 made-up runs with a crash a day on every device, any loss from 0 to 100%, and up to 7 devices.
- The largest factor, 36,500 days, 300 devices, 100,000 cards, and delays and skews of 100 years.
- Cards that look like a journal line, a comment or an option, or have control characters or other
  scripts. Bad options. A script that's piped, linked, a folder or not UTF-8.

### For the owner to decide
README.md or NOTES.md names each of these, so I don't count them as bugs. Each could hurt a user, and
the worst is first. In the scripts, `;` separates lines, and the `devices` line is left out.

1. **A disk that loses a saved answer leaves devices disagreeing for good, with no warning.** With
   `--right 2`, a phone answers right on days 0 and 2 and syncs with a laptop. Change one byte in the
   last line of its journal, or restore its disk from day 0. It restarts without complaint, and
   answers wrong on day 3. After any number of syncs, the phone has the card due on day 4 and the
   laptop on day 6, and each lacks one of the other's answers. I saw this in a test of my own, since
   the command can't cause it.
2. **Under `--overdue gap`, forgetting a card after a break takes only a second off its wait.**
   `answer phone right gato; wait 30d; answer phone wrong gato` turns 2d 12:00:00 into 2d 11:59:59,
   with `--wrong 0.1` as with 0.5. The ticket's words give 15 days at 0.5, and `--overdue wait` gives
   1d 06:00:00. This is the open question in NOTES.md.
3. **Under `gap`, one answer on a fast clock puts a card off long after the clock is mended.**
   `answer phone right gato; clock phone 1y; answer phone right gato; clock phone 0s; wait 1d;
   answer phone wrong gato` leaves the forgotten card 456 days away. Under `wait` it's 3 days.
4. **One answer on a fast clock can misorder other cards' answers.** `clock phone 1y; answer phone
   right perro; clock phone 0s; wait 1d; offline phone; answer phone right uno; answer phone right
   gato; wait 10d; answer laptop wrong gato` puts the wrong answer before the right one from ten days
   earlier. So "gato" is due on January 3, though it was last answered on January 12.
5. **A right answer on a slow clock brings a card forward.** `answer phone right gato; wait 2d;
   clock phone -30d; answer phone right gato` moves it from 2027-01-03 to 2026-12-10.
6. **Years of study with the default crashes take minutes to simulate.** `simulate --days 1825 --cards
   5000 --sitting 50` took 157 s, and 3 s with `--crashes 0`. `simulate --days 3650 --recall 30` took
   182 s, and 1 s with `--crashes 0`. Is a full reading and audit at every restart worth that?
7. **A slip in a script changes the run without a word.** `answer phone wrong gato # forgot` answers a
   new card, "gato # forgot", and `devices phone # mine` makes three devices. An answer on a device
   that's down is in none of the totals. Two spellings of "día" give two rows that look the same.

## 2027-01-06, at 636c97c: a second look, and no bug found

### What I tried
- 3,000 made-up runs, each replayed from its `--detail messages` log by a separate model. The totals
  added up, every message was accounted for, nothing was sent or taken while offline or down, and no
  device crashed twice in a day. 346,028 stamps had just the right reading and counter. In the 1,899
  runs whose logs gave every answer's time, the due dates and `Early:` matched too.
- That `--detail` changes none of those runs, and that adding `show` and `history`, or splitting a
  wait, changes none of 1,000 drawn scripts.
- Every value of every byte in a journal's last line, for five cards, some of which imitate a line's
  start. A write that's torn over an earlier torn one.
- Two years of 80,000 answers with delays of up to 30 days, 95% loss or 95% offline, and no crashes:
  18 s at most. 1,000 devices, 10 million cards, and sittings of 100,000.
- Odd spellings and the extremes of times, factors and seeds. CRLF, Unicode spaces, devices named like
  steps' words, a script from a slow pipe, a report as a script, and output to a full disk.

### For the owner to decide
These add to the seven above, and the worst is first. README.md or NOTES.md names all but the last,
which an owner could fairly want. The scripts are written as above.

8. **Under `--overdue gap`, one answer on a clock that was reset can put a card off for a century.**
   `answer phone right gato; wait 1d; clock laptop -57y; answer laptop wrong gato; wait 1d; answer
   phone right gato` leaves "gato" due in 2126, though it was forgotten the day before. A wrong answer
   the next day only brings it to 2076. Under `wait` it's due in 3 days. This is 3 for a slow clock,
   and a flat battery that sends a clock back to 1970 is enough.
9. **A line that's missing from the middle of a journal can go unnoticed too.** NOTES.md says that a
   gap is refused, but that's only so if a later line has an answer from the same device. With
   `--right 2`, a phone answers right on days 0 and 2, and a laptop on day 3, and they sync. Remove the
   second of the three lines in the phone's journal. It restarts without complaint, and answers wrong on
   day 4. After more syncs, the phone has the card due on day 6 and the laptop on day 11. Like 1, this
   is a disk that forgets, which is outside the rules, and I saw it in a test of my own.
10. **An answer that's given again after a crash can count as two.** `kill phone while saving; answer
    phone right gato; restart phone; answer phone right gato` reports 1 saved and 1 interrupted. Both
    count, so the wait is 6d 06:00:00 and not 2d 12:00:00, and no event says that the first survived.
11. **`--help` allows sizes that can't run.** `simulate --cards 4294967295` runs out of memory at once,
    with exit code 102, and so does that many `--devices`. I stopped `simulate --devices 3000` at 5 GB.
12. **A crash that a script asks for can be dropped without a word.** In `answer laptop right gato; kill
    phone while saving`, the phone's next save is in the last sync, which calls the crash off, so the
    report has `Crashes:  0`. A second `while saving` step also replaces one that's still to come.

## Since those reviews
The owner has settled 2, which stays as it is. 8, 10, 11 and 12 are mended as the owner asked, and so
is 7, apart from the two spellings of "día". 1, 3 to 6 and 9 are still open.
