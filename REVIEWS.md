# Reviews

## 2027-01-06, at 39476b5: no bug found

### What I tried
- 6,000 drawn scripts under all four pairs of `--early` and `--overdue`, with ties, gaps a millisecond
  either side of the wait, clocks 100 years out, and crashes during saves and restarts. No saved answer
  was lost or counted twice. In 5,776 of them I could tell each answer's exact time from the report,
  and every credit, wait and due date matched a separate model of README.md's rules.
- 1,200 made-up runs with a crash a day on every device, any loss from 0 to 100%, and up to 7 devices.
- The largest factor, 36,500 days, 300 devices, 100,000 cards, and delays and skews of 100 years.
- Cards that look like a journal line, a comment or an option, or have control characters or other
  scripts. Bad options. A script that's piped, linked, a folder or not UTF-8.

### For the owner to decide
README.md or NOTES.md names each of these, so I don't count them as bugs. Each could hurt a user, and
the worst is first. In the scripts, `;` separates lines, and the `devices` line is left out.

1. **A disk that loses a saved answer leaves devices disagreeing for good, with no warning.** With
   `--right 2`, a phone answers right on days 0 and 2 and syncs with a laptop. Change one byte in the
   last line of its journal, or restore its disk from day 0. It restarts without complaint, and
   answers wrong on day 3. After any number of syncs, the phone has the card due on day 4 and the
   laptop on day 6, and each lacks one of the other's answers. I saw this in a test of my own, since
   the command can't cause it.
2. **Under `--overdue gap`, forgetting a card after a break takes only a second off its wait.**
   `answer phone right gato; wait 30d; answer phone wrong gato` turns 2d 12:00:00 into 2d 11:59:59,
   with `--wrong 0.1` as with 0.5. The ticket's words give 15 days at 0.5, and `--overdue wait` gives
   1d 06:00:00. This is the open question in NOTES.md.
3. **Under `gap`, one answer on a fast clock puts a card off long after the clock is mended.**
   `answer phone right gato; clock phone 1y; answer phone right gato; clock phone 0s; wait 1d;
   answer phone wrong gato` leaves the forgotten card 456 days away. Under `wait` it's 3 days.
4. **One answer on a fast clock can misorder other cards' answers.** `clock phone 1y; answer phone
   right perro; clock phone 0s; wait 1d; offline phone; answer phone right uno; answer phone right
   gato; wait 10d; answer laptop wrong gato` puts the wrong answer before the right one from ten days
   earlier. So "gato" is due on January 3, though it was last answered on January 12.
5. **A right answer on a slow clock brings a card forward.** `answer phone right gato; wait 2d;
   clock phone -30d; answer phone right gato` moves it from 2027-01-03 to 2026-12-10.
6. **Years of study with the default crashes take minutes to simulate.** `simulate --days 1825 --cards
   5000 --sitting 50` took 157 s, and 3 s with `--crashes 0`. `simulate --days 3650 --recall 30` took
   182 s, and 1 s with `--crashes 0`. Is a full reading and audit at every restart worth that?
7. **A slip in a script changes the run without a word.** `answer phone wrong gato # forgot` answers a
   new card, "gato # forgot", and `devices phone # mine` makes three devices. An answer on a device
   that's down is in none of the totals. Two spellings of "día" give two rows that look the same.
