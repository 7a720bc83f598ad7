// Makes up a run from a seed: a learner who studies on whichever device is at hand, while devices
// go offline, crash and have their clocks changed.
import random { Rng }
import /src/stamp { DeviceId }
import ./network { Percent, Span, happens }
import ./world { Crash, World }

pub data Plan {
  days: Size,
  cards: List<Text>,
  // The most cards that the learner answers in one sitting.
  sitting: Size,
  // How many of the learner's answers are right.
  recall: Percent,
  // How much of the time a device is offline.
  offline: Percent,
  // The chance that a device crashes in a day.
  crashes: Percent,
  // How far a clock may be ahead or behind.
  skew: Span,
}

// The average number of hours between such events.
const hours_between_sittings = 8
const hours_between_connection_changes = 48
const hours_between_clock_changes = 240
const hours_before_restart = 2

const time_per_answer = 5s

// The world needs at least one device.
pub fn run(edit simulated: World, plan: Plan, seed: Int) {
  var rng = random.stream(seed, 1)
  for hour in 0..plan.days * 24 {
    for id in 0..simulated.device_count() { disturb(edit simulated, id, plan, hour, edit rng) }
    if one_in(hours_between_sittings, edit rng) {
      study(edit simulated, rng.below(simulated.device_count()), plan, edit rng)
    }

    simulated.wait_until(world.start_time + 1h * (hour + 1))
  }
}

fn one_in(count: Int, edit rng: Rng) -> Bool { rng.below(count) == 0 }

fn disturb(edit simulated: World, id: DeviceId, plan: Plan, hour: Int, edit rng: Rng) {
  is_first_hour = hour == 0
  if is_first_hour or one_in(hours_between_connection_changes, edit rng) {
    simulated.set_online(id, not happens(edit rng, plan.offline))
  }

  if plan.skew > 0s and (is_first_hour or one_in(hours_between_clock_changes, edit rng)) {
    skew = plan.skew.seconds()
    simulated.set_clock(id, Duration.from_seconds(rng.between(-skew, skew)))
  }

  if one_in(hours_before_restart, edit rng) { simulated.restart(id) }

  // The day's crash comes in the middle of a save, or else at an hour that's chosen evenly.
  hours_left_today = 24 - hour % 24
  if hours_left_today == 24 and happens(edit rng, plan.crashes) {
    simulated.plan_crash(id, Crash.all[rng.below(Crash.all.size)])
  }

  if one_in(hours_left_today, edit rng) { simulated.hasten_crash(id) }
}

// The learner answers the cards that this device says are due, so a device that's behind asks again
// for cards that were answered on another.
fn study(edit simulated: World, id: DeviceId, plan: Plan, edit rng: Rng) {
  device = simulated.device(id) else return
  now = simulated.clock(id)
  due = plan.cards.filter(card => (device.collection.due(card) else now) <= now)
  for card in rng.sample(due, plan.sitting) {
    simulated.answer(id, card, if happens(edit rng, plan.recall) { :right } else { :wrong })
    if simulated.device(id) is none { return }
    simulated.wait_until(simulated.now + time_per_answer)
  }
}
