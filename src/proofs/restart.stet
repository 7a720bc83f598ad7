// Why a restart can add the answers of a journal in the order that they were saved.
part of device

proof fn replays_in_order(earlier: Device, rebuilt: Collection, index: Int) {
  spec saved = earlier.journal.answers

  require 0 <= index < saved.size
  require every held: Answer { rebuilt.holds(held) == saved[..index].has(held) }

  claim rebuilt.is_next(saved[index])

  answer = saved[index]
  device = answer.stamp.device
  count = rebuilt.count_from(device)
  prove earlier.collection.holds(answer)

  // The answer's number isn't below the count, since the last one added was saved before it.
  if count > 0 {
    last = rebuilt.by_device[device][count - 1]
    prove rebuilt.holds(last)
    prove last.number < answer.number
  }

  // Nor is it above, since the one with that number is in the journal and hasn't been added yet.
  next = earlier.collection.by_device[device][count]
  prove saved.has(next) and not rebuilt.holds(next)
}
