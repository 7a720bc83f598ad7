// Makes up a run from a seed: a learner who studies on whichever device is at hand, while devices
// go offline, crash and have their clocks changed.
import random { Rng }
import /src/schedule { Grade }
import /src/stamp { DeviceId }
import ./disk { Crash }
import ./network { Percent, Span, happens }
import ./world { World }

// A plan holds the name of every card.
pub type CardCount = Int where 1 <= it <= 1_000_000

pub fn card_names(count: CardCount) -> List<Text> {
  digits = "{count}".size
  List.filled_by(count, i => "word-{(i + 1).zero_pad(digits)}")
}

// The most cards that the learner answers in one sitting.
pub type SittingSize = Int where 1 <= it <= 4_294_967_295

pub data Plan {
  days: Size,
  cards: List<Text>,
  sitting: SittingSize,
  // How many of the learner's answers are right.
  recall: Percent,
  // How much of the time a device is offline.
  offline: Percent,
  // The chance that a device crashes in a day.
  crashes: Percent,
  // How far a clock may be ahead or behind.
  skew: Span,
}

// The average number of hours between such events.
const hours_between_sittings = 8
const hours_between_connection_changes = 48
const hours_between_clock_changes = 240
const hours_before_restart = 2

const time_per_answer = 5s

// The cards that the learner has yet to answer in a sitting, which may go on for hours.
data Sitting { id: DeviceId = 0, cards: List<Text> = [] }

// The world needs at least one device.
pub fn run(edit simulated: World, plan: Plan, seed: Int) {
  var rng = random.stream(seed, 1), sitting = Sitting {}
  for hour in 0..plan.days * 24 {
    for id in 0..simulated.device_count() { disturb(edit simulated, id, plan, hour, edit rng) }
    if sitting.cards.is_empty() and one_in(hours_between_sittings, edit rng) {
      sitting = sit_down(simulated, rng.below(simulated.device_count()), plan, edit rng)
    }

    end_of_hour = world.start_time + 1h * (hour + 1)
    while simulated.now + time_per_answer <= end_of_hour and sitting.cards.pop() is some(card) {
      grade = if happens(edit rng, plan.recall) { Grade.right } else { Grade.wrong }
      simulated.answer(sitting.id, card, grade)
      if simulated.device(sitting.id) is none { sitting.cards.clear() }
      simulated.wait_until(simulated.now + time_per_answer)
    }

    simulated.wait_until(end_of_hour)
  }
}

fn one_in(count: Int, edit rng: Rng) -> Bool { rng.below(count) == 0 }

fn disturb(edit simulated: World, id: DeviceId, plan: Plan, hour: Int, edit rng: Rng) {
  is_first_hour = hour == 0
  if is_first_hour or one_in(hours_between_connection_changes, edit rng) {
    simulated.set_online(id, not happens(edit rng, plan.offline))
  }

  if plan.skew > 0s and (is_first_hour or one_in(hours_between_clock_changes, edit rng)) {
    skew = plan.skew.seconds()
    simulated.set_clock(id, Duration.from_seconds(rng.between(-skew, skew)))
  }

  if one_in(hours_before_restart, edit rng) { simulated.restart(id) }

  // The day's crash comes in the middle of a save, or else at an hour that's chosen evenly.
  hours_left_today = 24 - hour % 24
  if hours_left_today == 24 and happens(edit rng, plan.crashes) {
    simulated.plan_crash(id, Crash.all[rng.below(Crash.all.size)])
  }

  if one_in(hours_left_today, edit rng) { simulated.hasten_crash(id) }
}

// The learner answers the cards that this device says are due, so a device that's behind asks again
// for cards that were answered on another.
fn sit_down(simulated: World, id: DeviceId, plan: Plan, edit rng: Rng) -> Sitting {
  device = simulated.device(id) else return Sitting {}
  now = simulated.clock(id)
  due = plan.cards.filter(card => (device.collection.due(card) else now) <= now)
  Sitting { id, cards: rng.sample(due, plan.sitting) }
}
