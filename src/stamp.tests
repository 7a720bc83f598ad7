fn at(second: u16, counter: Size, device: DeviceId) -> Stamp {
  Stamp { reading: Moment.from_seconds(second), counter, device }
}

test "stamps are ordered by reading, then counter, then device" {
  expect at(1, 9, 9).is_before(at(2, 0, 0))
  expect at(1, 0, 9).is_before(at(1, 1, 0))
  expect at(1, 1, 0).is_before(at(1, 1, 1))
  expect not at(1, 1, 1).is_before(at(1, 1, 1))
}

test "the counter starts again when the clock has moved on" {
  expect Stamp.next(none, Moment.from_seconds(5), 1) == at(5, 0, 1)
  expect Stamp.next(at(4, 7, 2), Moment.from_seconds(5), 1) == at(5, 0, 1)
}

test "the counter advances when the clock stands still or is behind" {
  expect Stamp.next(at(5, 7, 2), Moment.from_seconds(each(5, 4, 0)), 1) == at(5, 8, 1)
}
