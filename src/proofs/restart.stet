// Why a restart can add the answers of a journal in the order that they were saved.
part of device

proof fn replays_in_order(earlier: Device, rebuilt: Collection, index: Int) {
  spec saved = earlier.journal.answers

  require 0 <= index < saved.size
  require every held: Answer { rebuilt.holds(held) == saved[..index].has(held) }

  claim rebuilt.is_next(saved[index])

  answer = saved[index]
  device = answer.stamp.device
  count = rebuilt.count_from(device)
  prove earlier.collection.holds(answer)
  if count > 0 {
    last = rebuilt.by_device[device][count - 1]
    prove rebuilt.holds(last)
    prove saved[..index].has(last)
    prove last.number < answer.number
    prove earlier.collection.holds(last)
    prove last.stamp.is_before(answer.stamp)
  }

  prove count <= answer.number
  next = earlier.collection.by_device[device][count]
  prove earlier.collection.holds(next)
  prove saved.has(next) and not rebuilt.holds(next)
  prove count == answer.number
}
