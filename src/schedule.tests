const usual = Policy { right: 2.5, wrong: 0.5 }

// A card's first answer has no times to measure a gap between.
const first: Times? = none

test "a right answer lengthens the wait, and a wrong one shortens it" {
  expect usual.next_wait(1000, :right, first) == 2500
  expect usual.next_wait(1000, :wrong, first) == 500
}

test "a factor that's close to 1 still moves a short wait" {
  gentle = Policy { right: 1.001, wrong: 0.999 }
  expect gentle.next_wait(100, :right, first) == 101
  expect gentle.next_wait(100, :wrong, first) == 99
}

test "a wait stays between a minute and 36,500 days" {
  extreme = Policy { right: 9_000_000_000_000_000, wrong: 0 }
  expect extreme.next_wait(each(60, longest_wait), :right, first) == 3_153_600_000
  expect extreme.next_wait(each(60, longest_wait), :wrong, first) == 60
}

test "a gap is rounded down to whole seconds, and is never negative" {
  previous = Moment.from_ms(10_900)
  expect gap_between(previous, previous + 999ms) == 0
  expect gap_between(previous, previous + 2200ms) == 2
  expect gap_between(previous, previous - each(0s, 1ms, 48h)) == 0
}

fn with_gaps(from_clock: Gap, from_stamp: Gap) -> Times {
  clock = Moment.epoch()
  Times { previous_clock: clock - 1s * from_clock, previous_stamp: clock - 1s * from_stamp, clock }
}

// The times of an answer that follows one whose stamp has its own clock's reading.
fn after(seconds: Gap) -> Times? { with_gaps(from_clock: seconds, from_stamp: seconds) }

const earned = Policy { ..usual, early: :earned }

test "an early right answer adds what its gap earns, rounded up" {
  expect earned.next_wait(1000, :right, after(0)) == 1000
  expect earned.next_wait(1000, :right, after(1)) == 1002
  expect earned.next_wait(1000, :right, after(100)) == 1150
  expect earned.next_wait(1000, :right, after(999)) == 2499
}

test "any other answer counts in full" {
  expect earned.next_wait(1000, :right, first) == 2500
  expect earned.next_wait(1000, :right, after(each(1000, 1001, 1_000_000))) == 2500
  expect earned.next_wait(1000, :wrong, after(each(0, 999, 1000))) == 500
  expect usual.next_wait(1000, :right, after(each(0, 999))) == 2500
}

test "an early answer stops at the longest wait" {
  extreme = Policy { ..earned, right: 9_000_000_000_000_000 }
  expect extreme.next_wait(60, :right, after(0)) == 60
  expect extreme.next_wait(60, :right, after(1)) == 3_153_600_000
  expect extreme.next_wait(longest_wait, :right, after(longest_wait - 1)) == 3_153_600_000
}

const by_gap = Policy { ..usual, overdue: :gap }

test "an overdue answer's factor multiplies its gap, with the usual rounding" {
  policy = Policy { ..by_gap, early: each(EarlyRule.all) }
  expect policy.next_wait(1000, :right, after(1200)) == 3000
  expect policy.next_wait(1000, :wrong, after(1200)) == 600
  expect policy.next_wait(1000, :right, after(1001)) == 2503
  expect policy.next_wait(1000, :wrong, after(1003)) == 501
}

test "an answer that isn't overdue changes the wait as it does under the other rule" {
  times = each(first, after(0), after(999), after(1000))
  expect by_gap.next_wait(1000, :right, times) == 2500
  expect by_gap.next_wait(1000, :wrong, times) == 500
  expect Policy { ..by_gap, early: :earned }.next_wait(1000, :right, after(100)) == 1150
}

test "a wrong answer shortens the wait, however overdue it is" {
  expect by_gap.next_wait(1000, :wrong, after(1997)) == 998
  expect by_gap.next_wait(1000, :wrong, after(each(1998, 2000, 2002, 1_000_000))) == 999
  expect by_gap.next_wait(60, :wrong, after(1_000_000)) == 60
}

test "an overdue answer's wait stays between a minute and 36,500 days" {
  extreme = Policy { ..by_gap, right: 9_000_000_000_000_000, wrong: 0 }
  wait = each(60, longest_wait)
  expect extreme.next_wait(wait, :right, after(longest_wait + 1)) == 3_153_600_000
  expect extreme.next_wait(wait, :wrong, after(longest_wait + 1)) == 60

  // No two moments are as far apart as the largest Gap.
  expect extreme.after_overdue(wait, :right, 1 << 56) == 3_153_600_000
  expect extreme.after_overdue(wait, :wrong, 1 << 56) == 60
  expect Policy { ..by_gap, wrong: 0.999 }.after_overdue(longest_wait, :wrong, 1 << 56)
    == 3_153_599_999
}

test "only the gap from the stamp makes an answer overdue, and only the other makes it early" {
  policy = Policy { ..by_gap, early: :earned }
  expect policy.next_wait(1000, :right, with_gaps(from_clock: 9000, from_stamp: 1200)) == 3000
  expect policy.next_wait(1000, :wrong, with_gaps(from_clock: 9000, from_stamp: 1200)) == 600
  expect policy.next_wait(1000, :right, with_gaps(from_clock: 100, from_stamp: 0)) == 1150

  neither = with_gaps(from_clock: each(1000, 9000), from_stamp: each(0, 999, 1000))
  expect policy.next_wait(1000, :right, neither) == 2500
  expect policy.next_wait(1000, :wrong, neither) == 500
}
