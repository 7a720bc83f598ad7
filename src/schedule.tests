const usual = Factors { right: 2.5, wrong: 0.5 }

test "a right answer lengthens the wait, and a wrong one shortens it" {
  expect usual.next_wait(1000, :right) == 2500
  expect usual.next_wait(1000, :wrong) == 500
}

test "a factor that's close to 1 still moves a short wait" {
  gentle = Factors { right: 1.001, wrong: 0.999 }
  expect gentle.next_wait(100, :right) == 101
  expect gentle.next_wait(100, :wrong) == 99
}

test "a wait stays between a minute and 36,500 days" {
  extreme = Factors { right: 9_000_000_000_000_000, wrong: 0 }
  expect extreme.next_wait(each(60, longest_wait), :right) == 3_153_600_000
  expect extreme.next_wait(each(60, longest_wait), :wrong) == 60
}
