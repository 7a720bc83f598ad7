// A simulated network that loses, delays and repeats messages. Delays also reorder them.
import random { Rng }
import /src/device { Message }
import /src/stamp { DeviceId }

pub type Percent = Int where 0 <= it <= 100

// Every length of time in a run is limited to this, so that its dates fit in the calendar.
pub const longest_span = 36_500 * 24h
pub type Span = Duration where 0s <= it <= longest_span, "has to be from 0s to 100y"

pub data Faults { loss: Percent, repeats: Percent, max_delay: Span }

pub data Packet { from: DeviceId, to: DeviceId, message: Message }
pub data Arrival { at: Moment, packet: Packet }
pub type Fate = sent | repeated | lost

pub type Network { faults: Faults, in_flight: Heap<Arrival> }

pub fn Network.new(faults: Faults) -> Network { Network { faults, in_flight: Heap() } }

pub fn happens(edit rng: Rng, chance: Percent) -> Bool { rng.below(100) < chance }

fn is_earlier(a: Arrival, b: Arrival) -> Bool { a.at < b.at }

pub fn Network.send(edit self, take packet: Packet, now: Moment, edit rng: Rng) -> Fate {
  if happens(edit rng, @faults.loss) { return :lost }

  is_repeated = happens(edit rng, @faults.repeats)
  if is_repeated { @dispatch(packet, now, edit rng) }
  @dispatch(packet, now, edit rng)
  if is_repeated { :repeated } else { :sent }
}

fn Network.dispatch(edit self, take packet: Packet, now: Moment, edit rng: Rng) {
  delay = Duration.from_ms(rng.between(0, @faults.max_delay.ms()))
  @in_flight.push(Arrival { at: now + delay, packet }, is_earlier)
}

pub fn Network.next_arrival_time(self) -> Moment? { @in_flight.peek()?.at }

// Takes the earliest message, unless it arrives after the deadline.
pub fn Network.take_arrival(edit self, deadline: Moment) -> Arrival? {
  if (try @next_arrival_time()) > deadline { return none }
  @in_flight.pop(is_earlier)
}

// Messages are still delayed and repeated after this.
pub fn Network.stop_losing(edit self) { @faults.loss = 0 }
