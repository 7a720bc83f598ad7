import ./journal { Storage, StorageFailed }
import ./samples { day, doubling }
import ./schedule { Grade }
import ./sim/disk { Disk }

// A device with its own disk.
type Rig { device: Device, disk: Disk }

fn Rig.new(id: DeviceId) -> Rig {
  var disk = Disk()
  device = with Storage = edit disk { Device.start(id, doubling) }
  Rig { device, disk }
}

fn Rig.restart(edit self) {
  @device = with Storage = edit @disk { Device.start(@device.id, doubling) }
}

fn Rig.answer(edit self, grade: Grade, answered_at: Moment) -> Answer {
  with Storage = edit @disk { @device.answer(Review { card: "gato", grade, answered_at }) }
}

fn Rig.receive(edit self, message: Message) -> Receipt {
  with Storage = edit @disk { @device.receive(message) }
}

fn Rig.due(self) -> Moment? { @device.collection.due("gato") }

fn sync(edit a: Rig, edit b: Rig) {
  offer = b.receive(a.device.hello()).reply else return
  rest = a.receive(offer).reply else return
  expect b.receive(rest).reply is none
}

test "one sync swaps answers both ways, and the next has nothing to say" {
  var phone = Rig(0), laptop = Rig(1)
  _ = phone.answer(:right, day(0))
  _ = laptop.answer(:wrong, day(1))
  _ = phone.answer(:right, day(2))
  sync(edit phone, edit laptop)
  expect phone.due() == day(4) and laptop.due() == day(4)
  expect laptop.receive(phone.device.hello()).reply is none
}

test "an answer travels through a device that didn't give it" {
  var phone = Rig(0), laptop = Rig(1), tablet = Rig(2)
  _ = phone.answer(:right, day(0))
  sync(edit phone, edit laptop)
  sync(edit tablet, edit laptop)
  expect tablet.due() == day(2)
}

test "a repeated message changes nothing, even after a restart" {
  var phone = Rig(0), laptop = Rig(1)
  answer = phone.answer(:right, day(0))
  expect laptop.receive(:rest([answer, answer])).merged == [Merged { answer, later_answers: 0 }]
  if each(false, true) { laptop.restart() }
  expect laptop.receive(:rest([answer])).merged.is_empty()
  expect laptop.due() == day(2)
}

test "an answer that would leave a gap comes with the next sync" {
  var phone = Rig(0), laptop = Rig(1)
  _ = phone.answer(:right, day(0))
  expect laptop.receive(:rest([phone.answer(:right, day(2))])).merged.is_empty()
  sync(edit laptop, edit phone)
  expect laptop.due() == day(6)
}

test "a slow clock's answer follows what its device has seen, even after a restart" {
  var phone = Rig(0), laptop = Rig(1)
  _ = laptop.answer(:right, day(9))
  sync(edit phone, edit laptop)
  if each(false, true) { phone.restart() }
  expect phone.answer(:wrong, day(1)).stamp == Stamp { reading: day(9), counter: 1, device: 0 }
  expect phone.answer(:wrong, day(0)).stamp == Stamp { reading: day(9), counter: 2, device: 0 }
}

test "an answer that couldn't be saved isn't shown or sent" {
  var phone = Rig(0), laptop = Rig(1)
  phone.disk.planned_crash = :kill
  expect phone.answer(:right, day(0)) fails StorageFailed {}
  phone.disk.planned_crash = none
  sync(edit laptop, edit phone)
  expect phone.due() is none and laptop.due() is none
}

test "a device won't start from a journal whose next answer from a device skips or repeats a number"
    with Storage = Disk() {
  var phone = Rig(0), journal = Journal.open().0
  first = phone.answer(:right, day(0))
  journal.append(first)
  journal.append(Answer { ..phone.answer(:right, day(1)), number: each(0, 2) })
  expect Device.start(0, doubling) fails Damaged { line_number: 2 }
}
