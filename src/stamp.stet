// Hybrid logical timestamps, which put all the answers of all the devices in one order.

pub type DeviceId = Size

pub data Stamp {
  // The latest clock reading that the device knew of, which may be another device's.
  reading: Moment,
  // Orders the stamps that share a reading.
  counter: Size,
  // Breaks the tie when two devices choose the same reading and counter.
  device: DeviceId,
}

pub fn Stamp.is_before(self, other: Stamp) -> Bool {
  claim result == ((@reading, @counter, @device) < (other.reading, other.counter, other.device))

  if @reading != other.reading { return @reading < other.reading }
  if @counter != other.counter { return @counter < other.counter }
  @device < other.device
}

// No two different stamps tie, so every device puts them in the same order.
pub proof fn order_is_total(a: Stamp, b: Stamp, c: Stamp) {
  claim a == b or a.is_before(b) or b.is_before(a)
  claim not (a.is_before(b) and b.is_before(a))
  claim if a.is_before(b) and b.is_before(c) { a.is_before(c) }
}

// Returns the stamp for a new answer, given the latest stamp that the device has seen.
pub fn Stamp.next(latest: Stamp?, now: Moment, device: DeviceId) -> Stamp {
  claim result.device == device
  claim if latest is some(seen) { seen.is_before(result) }

  // A stamp keeps up with the clock, and only runs ahead of it as far as it has to.
  claim result.reading == if latest is some(seen) { max(seen.reading, now) } else { now }

  if latest is some(seen) and now <= seen.reading {
    return Stamp { reading: seen.reading, counter: seen.counter + 1, device }
  }

  Stamp { reading: now, counter: 0, device }
}
