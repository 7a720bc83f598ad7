# Notes

## Open questions about the spec
- **Does a device have to survive a disk that forgets what it had synced?** The spec only names
  crashes, so it doesn't. A device that's restored from a backup, or whose last saved line rots, gets
  its lost answers back at its next sync, if another device has them. But if the learner answers on
  it first, it uses a number again. The devices then keep different answers and due dates for good,
  and take themselves to be in sync. A fresh id at each start would cure that, at the price of
  messages that grow with each restart.
- **Should a device trust a clock that's far ahead?** It does, since a timestamp has to follow all
  that's been seen. After one answer from a clock that's a year fast, all timestamps share that
  reading for a year, and answers that were given apart go by their counters and not by time. So a
  wrong answer can be put before a right one from ten days earlier. The alternative is to hold back
  an answer that's too far ahead, which needs a limit from the owner.
- **What is a wait counted from?** The spec only says that timestamps give the order. A wait starts
  at what the answering device's own clock read, and not at the timestamp. One clock that's a year
  fast drags every device's timestamps a year ahead, and that would put off every card for a year.
  This way it only puts off the cards that were last answered on that device. But a slow clock brings
  its cards forward: a right answer on one that's a month behind can leave a card already overdue.
- **May the factors differ between devices, or change?** Then the same answers would give different
  due dates. So they're one setting for all the devices, fixed for a run, and aren't synced.
- **Is there a shortest or a longest wait?** The spec gives none, but without them a wait would
  round to nothing or outgrow the calendar. A wait stays between a minute and 36,500 days.

## Rules that must always hold
1. Devices that hold the same answers show me exactly the same due dates, whatever their clocks say,
   and even if timestamps tie.
2. Once a device has told me that an answer is saved, it's never lost, and it reaches all my devices
   when they can talk again.
3. No answer counts twice, however often it's sent.
4. A new answer comes after every answer that its device has seen, even if the clock went back or
   the device crashed.
5. An answer that arrives late takes its proper place, and the card is due just when it would have
   been had the answer come on time.
6. A right answer lengthens a card's wait by my factor and a wrong one shortens it by my other
   factor. Neither ever does the opposite.

## Other rules that a user would notice
- An answer that a crash interrupts before it's confirmed either counts once on every device or on
  none. If the learner gives it again, that's a new answer.
- Two answers to one card on two devices both count, however close together they are.
- Of two answers with the same reading and counter, the one from the device named first comes first.
- Factors have up to three decimal places. The right one is above 1, and the wrong one is from 0 to
  below 1. Waits are whole seconds, rounded up after a right answer and down after a wrong one.
- A device refuses to start if its journal has a gap, a repeat, a damaged line before the last, or an
  intact line that it can't read. A damaged last line is taken for a torn write, and is dropped. So
  is damage up to the end of the file that leaves no newline, or no sign that a second line began.
- Cards are told apart by their exact spelling, so "día" with its accent typed as a separate
  character is another card. In a script, a run of spaces counts as one, and a `#` after the start of
  a line is part of the card or name.
- In a script, an answer on a device that's down is not given, and `--detail events` says so.
- A message counts as missed if its device is offline or down, or crashes while saving from it. The
  answer that was being saved may survive, and then isn't counted as a merge.
- In a made-up run, a device crashes at most once a day. A script can crash it more often.
- A made-up answer takes five seconds. A sitting ends early if its device crashes or the run ends.
- A run starts on 2027-01-01, and times are in UTC. Its length, a delay and a clock's error can each
  be up to 36,500 days, so that every date fits in the calendar.
