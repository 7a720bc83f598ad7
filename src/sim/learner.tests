import /src/samples { doubling }
import /src/schedule { EarlyRule, OverdueRule, Policy }
import ./helpers { Events, faultless_world }
import ./network { Faults }
import ./world { Observer, Settings }

with Observer = Events {}

const stormy = Plan {
  days: 10,
  cards: ["gato", "perro", "pez", "ave"],
  sitting: 3,
  recall: 40,
  offline: 50,
  crashes: 100,
  skew: 48h,
}

// One card, which is always remembered, on devices that nothing disturbs.
const calm = Plan {
  ..stormy,
  days: 2,
  cards: ["gato"],
  recall: 100,
  offline: 0,
  crashes: 0,
  skew: 0s,
}

fn settled(plan: Plan, seed: Int, early: EarlyRule = :full, overdue: OverdueRule = :wait) -> World {
  var simulated = World(4, Settings {
    seed,
    policy: Policy { right: 1.3, wrong: 0.3, early, overdue },
    faults: Faults { loss: 30, repeats: 30, max_delay: 12h },
  })

  run(edit simulated, plan, seed)
  _ = simulated.settle()
  simulated
}

test "every rule holds in a made-up run" (seed: Int) {
  (early, overdue) = (each(EarlyRule.all), each(OverdueRule.all))
  expect settled(stormy, seed, early, overdue).audit.violations.keys() == []
}

test "a made-up run reaches each kind of trouble" {
  expect settled(Plan { ..stormy, days: 60 }, 1).audit.violations.keys() == []

  events = Observer.all
  expect events.any(event => event is :sent(_, _, :lost))
  expect events.any(event => event is :sent(_, :offer(_, _), :repeated))
  expect events.any(event => event is :missed(_, _))
  expect events.any(event => event is :interrupted(_))

  // More than one for each of the four devices means that these go on after the first hour.
  expect events.count(event => event is :went_offline) > 4
  expect events.count(event => event is :clock_set(_)) > 4

  expect events.any(event => event is :crashed(:kill))
  expect events.any(event => event is :crashed(:power_cut))
  expect events.any(event => event is :answered(answer) and answer.stamp.counter > 0)
  expect events.any(
    event => event is :received(_, _, merged) and merged.any(m => m.later_answers > 0)
  )
}

test "the learner leaves a card alone until it's due" {
  var simulated = faultless_world(1)
  run(edit simulated, calm, 1)
  expect Observer.all.count(event => event is :answered(_)) == 1
}

test "the learner goes by the due date that the setting gives" {
  // Three answers at once put the card off for eight days in full, but only earn two.
  (early, answers) = each((EarlyRule.full, 3), (EarlyRule.earned, 4))
  var simulated = faultless_world(1, policy: Policy { ..doubling, early })
  for _ in 0..3 { simulated.answer(0, "gato", :right) }
  run(edit simulated, Plan { ..calm, days: 5 }, 1)
  expect Observer.all.count(event => event is :answered(_)) == answers
}

test "the learner leaves a card for longer after an overdue answer under the gap rule" {
  // An answer after ten days puts the card off for four by its wait, and for twenty by its gap.
  (overdue, answers) = each((OverdueRule.wait, 3), (OverdueRule.gap, 2))
  var simulated = faultless_world(1, policy: Policy { ..doubling, overdue })
  for clock_error in [-240h, 0s] {
    simulated.set_clock(0, clock_error)
    simulated.answer(0, "gato", :right)
  }

  run(edit simulated, Plan { ..calm, days: 7 }, 1)
  expect Observer.all.count(event => event is :answered(_)) == answers
}

test "a certain crash comes to each device each day, whatever there is to save" (
  seed: Int,
  recall: Percent,
  offline: Percent,
) {
  _ = settled(Plan { ..stormy, days: 5, recall, offline }, seed)
  for id in 0..4 {
    for day in 0..5 {
      expect Observer.crash_days.has((id, world.start_time + 24h * day))
    }
  }

  expect Observer.crash_days.size == 4 * 5
}

test "a device crashes on the share of its days that the plan gives" {
  crashes = each(5, 20, 50, 80)
  _ = settled(Plan { ..stormy, days: 250, recall: 100, crashes }, 1)

  // The four devices have 1,000 days between them.
  expect (Observer.crash_days.size - 10 * crashes).abs() <= 40
}

// The longest of these takes three hours.
type DrawnSize = Int where 1 <= it <= 2160

test "a run lasts just its days, however long a sitting is" (seed: Int, size: DrawnSize) {
  set_time_limit(120s)
  cards = List.filled_by(3 * size, i => "word-{i}")
  var simulated = faultless_world(1)
  run(edit simulated, Plan { ..stormy, days: 1, cards, sitting: size, crashes: 0 }, seed)
  expect simulated.now == world.start_time + 24h
}

test "a sitting goes on past the end of the hour" {
  cards = List.filled_by(1000, i => "word-{i}")
  var simulated = faultless_world(1)
  run(edit simulated, Plan { ..stormy, days: 2, cards, sitting: 1000, crashes: 0, skew: 0s }, 1)

  times = Observer.all.filter_map(event => if event is :answered(a) {
    a.review.answered_at
  } else {
    none
  })

  expect times[999] - times[0] == time_per_answer * 999
}
