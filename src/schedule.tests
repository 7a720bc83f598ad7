const usual = Factors { right: 2.5, wrong: 0.5 }

test "a right answer lengthens the wait, and a wrong one shortens it" {
  expect usual.next_wait(1000, :right, none) == 2500
  expect usual.next_wait(1000, :wrong, none) == 500
}

test "a factor that's close to 1 still moves a short wait" {
  gentle = Factors { right: 1.001, wrong: 0.999 }
  expect gentle.next_wait(100, :right, none) == 101
  expect gentle.next_wait(100, :wrong, none) == 99
}

test "a wait stays between a minute and 36,500 days" {
  extreme = Factors { right: 9_000_000_000_000_000, wrong: 0 }
  expect extreme.next_wait(each(60, longest_wait), :right, none) == 3_153_600_000
  expect extreme.next_wait(each(60, longest_wait), :wrong, none) == 60
}

test "a gap is rounded down to whole seconds, and is never negative" {
  previous = Moment.from_ms(10_900)
  expect gap_between(previous, previous + 999ms) == 0
  expect gap_between(previous, previous + 2200ms) == 2
  expect gap_between(previous, previous - each(0s, 1ms, 48h)) == 0
}

const earned = Factors { ..usual, early: :earned }

test "an early right answer adds what its gap earns, rounded up" {
  expect earned.next_wait(1000, :right, 0) == 1000
  expect earned.next_wait(1000, :right, 1) == 1002
  expect earned.next_wait(1000, :right, 100) == 1150
  expect earned.next_wait(1000, :right, 999) == 2499
}

test "any other answer counts in full" {
  expect earned.next_wait(1000, :right, none) == 2500
  expect earned.next_wait(1000, :right, each(1000, 1001, 1_000_000)) == 2500
  expect earned.next_wait(1000, :wrong, each(0, 999, 1000)) == 500
  expect usual.next_wait(1000, :right, each(0, 999)) == 2500
}

test "an early answer stops at the longest wait" {
  extreme = Factors { ..earned, right: 9_000_000_000_000_000 }
  expect extreme.next_wait(60, :right, 0) == 60
  expect extreme.next_wait(60, :right, 1) == 3_153_600_000
  expect extreme.next_wait(longest_wait, :right, longest_wait - 1) == 3_153_600_000
}

const by_gap = Factors { ..usual, overdue: :gap }

test "an overdue answer's factor multiplies its gap, with the usual rounding" {
  factors = Factors { ..by_gap, early: each(EarlyRule.all) }
  expect factors.next_wait(1000, :right, 1200) == 3000
  expect factors.next_wait(1000, :wrong, 1200) == 600
  expect factors.next_wait(1000, :right, 1001) == 2503
  expect factors.next_wait(1000, :wrong, 1003) == 501
}

test "an answer that isn't overdue changes the wait as it does under the other rule" {
  gap: Gap? = each(none, 0, 999, 1000)
  expect by_gap.next_wait(1000, :right, gap) == 2500
  expect by_gap.next_wait(1000, :wrong, gap) == 500
  expect Factors { ..by_gap, early: :earned }.next_wait(1000, :right, 100) == 1150
}

test "a wrong answer shortens the wait, however overdue it is" {
  expect by_gap.next_wait(1000, :wrong, 1997) == 998
  expect by_gap.next_wait(1000, :wrong, each(1998, 2000, 2002, 1_000_000)) == 999
  expect by_gap.next_wait(60, :wrong, 1_000_000) == 60
}

test "an overdue answer's wait stays between a minute and 36,500 days" {
  gap: Gap = each(longest_wait + 1, 1 << 56)
  extreme = Factors { ..by_gap, right: 9_000_000_000_000_000, wrong: 0 }
  expect extreme.next_wait(each(60, longest_wait), :right, gap) == 3_153_600_000
  expect extreme.next_wait(each(60, longest_wait), :wrong, gap) == 60
  expect Factors { ..by_gap, wrong: 0.999 }.next_wait(longest_wait, :wrong, 1 << 56)
    == 3_153_599_999
}
