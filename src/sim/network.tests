const start = Moment.epoch()

// Sends a thousand messages at once, each from a device of its own, and lists what arrives.
fn arrivals(faults: Faults) -> List<Arrival> {
  var network = Network(faults), rng = random.new(1), arrived = List<Arrival>()
  for from in 0..1000 {
    _ = network.send(Packet { from, to: 0, message: :rest([]) }, start, edit rng)
  }

  while network.take_arrival(start + faults.max_delay) is some(arrival) { arrived.push(arrival) }
  expect network.next_arrival_time() is none
  arrived
}

test "messages are lost and repeated about as often as was asked" {
  expect arrivals(Faults { loss: 0, repeats: 0, max_delay: 0s }).size == 1000
  expect arrivals(Faults { loss: 100, repeats: 100, max_delay: 0s }).size == 0
  expect arrivals(Faults { loss: 0, repeats: 100, max_delay: 0s }).size == 2000
  expect 650 < arrivals(Faults { loss: 30, repeats: 0, max_delay: 0s }).size < 750
  expect 1250 < arrivals(Faults { loss: 0, repeats: 30, max_delay: 0s }).size < 1350
}

test "delays reorder messages, which arrive in order of time" {
  arrived = arrivals(Faults { loss: 0, repeats: 0, max_delay: 1h })
  senders = arrived.map(arrival => arrival.packet.from)
  expect arrived.map(arrival => arrival.at).is_sorted()
  expect not senders.is_sorted()
  expect senders.sorted() == List.filled_by(1000, i => i)
}

test "a message doesn't arrive early" {
  var network = Network(Faults { loss: 0, repeats: 0, max_delay: 1h }), rng = random.new(1)
  expect network.send(Packet { from: 0, to: 1, message: :rest([]) }, start, edit rng) == :sent
  due = network.next_arrival_time() else panic("a message was sent")
  expect network.take_arrival(due - 1ms) is none
  expect network.take_arrival(due)?.at == due
}
