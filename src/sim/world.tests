import /src/samples { doubling }
import /src/schedule { EarlyRule, OverdueRule }
import /src/stamp { Stamp }
import ./audit { Rule }
import ./helpers { Events, faultless_world }
import ./network { Percent }

with Observer = Events {}

fn World.wait(edit self, time: Duration) { @wait_until(@now + time) }

fn World.due(self, id: DeviceId) -> Moment? { (try @device(id)).collection.due("gato") }

test "an offline device neither sends nor receives, and catches up when it's back" {
  var world = faultless_world(2)
  world.set_online(0, false)
  world.answer(0, "gato", :right)
  world.wait(24h)
  world.answer(1, "gato", :wrong)
  world.wait(24h)
  expect world.due(0) == start_time + 48h and world.due(1) == start_time + 36h

  world.set_online(0, true)
  world.wait(1h)
  expect world.due(0) == start_time + 48h and world.due(1) == start_time + 48h
}

test "an answer that a power cut interrupts survives on every device or on none" {
  var outcomes = Set<Int>()
  for seed in 0..20 {
    var world = faultless_world(2, seed)
    world.plan_crash(0, :power_cut)
    world.answer(0, "gato", :right)
    expect world.device(0) is none
    views = world.settle()
    expect views[0] == views[1] and world.audit.violations.is_empty()
    outcomes.add(views[0].size)
  }

  expect outcomes == Set.of([0, 1])
}

test "a device that's down can't be killed again" {
  var world = faultless_world(1)
  world.crash(0, :kill)
  world.crash(0, :kill)
  expect Observer.all == [:crashed(:kill)]
}

test "a planned crash also comes in the middle of a merge or a restart" {
  var world = faultless_world(2)
  crash = each(Crash.all)
  world.answer(0, "gato", :right)
  world.plan_crash(1, crash)
  world.wait(1h)
  expect world.device(1) is none

  second_crash = each(Crash.all)
  world.plan_crash(1, second_crash)
  world.restart(1)
  expect world.device(1) is none
  expect Observer.all.filter(event => event is :crashed(_) | :restarted)
    == [:crashed(crash), :crashed(second_crash)]

  views = world.settle()
  expect views[1]["gato"].answers.size == 1 and world.audit.violations.is_empty()
}

test "a crash that's hastened comes once, and isn't said to be called off" {
  var world = faultless_world(1)
  crash = each(Crash.all)
  world.plan_crash(0, crash)
  world.hasten_crash(0)
  world.hasten_crash(0)
  _ = world.settle()
  expect Observer.all == [:crashed(crash), :restarted]
}

test "any two devices sync while the others are away" {
  var world = faultless_world(4)
  other = each(1, 2, 3)
  for id in 1..4 { world.set_online(id, id == other) }
  world.answer(0, "gato", :right)
  world.wait(24h)
  expect world.due(other) == start_time + 48h
}

type Id = Int where 0 <= it <= 2
type Card = gato | perro
type Hours = Int where -30 <= it <= 30

type Step =
  | answer(Id, Card, Grade)
  | all_answer_at_once(Card, Grade, Grade, Grade)
  | wait(minutes: u8)
  | set_online(Id, Bool)
  | set_clock(Id, Hours)
  | crash(Id, Crash)
  | plan_crash(Id, Crash)
  | restart(Id)

fn World.take_step(edit self, step: Step) {
  match step {
    :answer(id, card, grade) => @answer(id, card.name, grade)
    :all_answer_at_once(card, a, b, c) => for id, grade in [a, b, c] {
      @answer(id, card.name, grade)
    }
    :wait(minutes) => @wait(1m * minutes)
    :set_online(id, is_online) => @set_online(id, is_online)
    :set_clock(id, hours) => @set_clock(id, 1h * hours)
    :crash(id, crash) => @crash(id, crash)
    :plan_crash(id, crash) => @plan_crash(id, crash)
    :restart(id) => @restart(id)
  }
}

test "every rule holds, whatever happens" (
  steps: List<Step>,
  seed: Int,
  loss: Percent,
  repeats: Percent,
) {
  var world = World(3, Settings {
    seed,
    policy: Policy { ..doubling, early: each(EarlyRule.all), overdue: each(OverdueRule.all) },
    faults: Faults { loss, repeats, max_delay: 3h },
  })

  for step in steps {
    world.take_step(step)
    _ = world.inspect()
    for id in 0..3 {
      running = world.device(id) else continue
      for card in Card.all {
        expect running.collection.rows(card.name).last()?.due == running.collection.due(card.name)
      }
    }
  }

  views = world.settle()
  for card in Card.all {
    histories = [0, 1, 2].map(id => world.device(id)?.collection.rows(card.name))
    expect histories[0] == histories[1] == histories[2]
  }

  expect world.audit.violations.keys() == []
  for event in Observer.all {
    if event is :answered(answer) {
      expect views.all(view => view[answer.review.card].answers.count(held => held == answer) == 1)
    }
  }
}

type YearsBehind = Int where 0 <= it <= 100
data SlowAnswer { id: Id, grade: Grade, behind: YearsBehind, minutes_later: u8 }

test "slow clocks never earn a card more than the time that really passed" (
  answers: List<SlowAnswer>,
) {
  policy = Policy { ..doubling, early: each(EarlyRule.all), overdue: :gap }
  var world = faultless_world(3, policy: policy)

  // A slow clock is believed if its device holds no answers, so each begins with one on time.
  for id in 0..3 { world.answer(id, "perro", :right) }
  for answer in answers {
    world.wait(1m * answer.minutes_later)
    world.set_clock(answer.id, -8760h * answer.behind)
    world.answer(answer.id, "gato", answer.grade)
  }

  passed = (world.now - start_time).seconds()
  _ = world.settle()
  var before = 86_400
  for row in world.device(0)?.collection.rows("gato") else [] {
    expect row.wait <= 2 * max(before, passed)
    before = row.wait
  }
}

// ---- Sound devices never break a rule, so these tamper with one to show that the audit is
// watching

fn World.broken(self) -> List<(Rule, DeviceId)> {
  @audit.violations.map(violation => (violation.rule, violation.device))
}

// Swaps a running device for one that holds just these answers, without telling the audit.
fn World.tamper(edit self, id: DeviceId, answers: List<Answer>, policy: Policy = doubling) {
  edit node = @nodes[id]
  node.disk = Disk()
  with Storage = edit node.disk {
    var impostor = Device.start(id, policy)
    _ = impostor.receive(:rest(answers))
    node.status = :running(impostor)
  }
}

fn World.held(self, id: DeviceId) -> List<Answer> {
  (@device(id) else panic("it's running")).collection.missing_from(Map())
}

fn world_with_one_answer(device_count: DeviceCount) -> World {
  var world = faultless_world(device_count)
  world.answer(0, "gato", :right)
  world
}

test "the last sync notices a saved answer that no device has" {
  var world = world_with_one_answer(2)
  world.tamper(0, [])
  _ = world.settle()
  expect world.broken() == [(:kept, 0), (:kept, 1)]
}

test "the last sync notices devices that disagree" {
  var world = world_with_one_answer(2)
  world.tamper(1, [], Policy { ..doubling, right: 3 })
  _ = world.settle()
  expect world.broken() == [(:replayed, 1), (:agreed, 1)]
}

test "a restart that loses an answer is noticed, even if a sync brings it back" {
  var world = world_with_one_answer(2)
  world.wait(1h)
  id = each(0, 1)
  world.crash(id, each(Crash.all))
  world.nodes[id].disk = Disk()
  if each(false, true) { world.restart(id) }
  views = world.settle()
  expect views[id]["gato"].answers.size == 1
  expect world.broken() == [(:kept, id)]
}

test "a stamp that's behind an answer that was given or received is noticed" {
  var world = world_with_one_answer(2)
  world.wait(1h)
  id = each(0, 1)
  world.tamper(id, [])
  world.set_clock(id, -2h)
  world.answer(id, "perro", :right)
  expect world.broken() == [(:ordered, id)]
}

test "a stamp that's behind an answer that a restart recovered is noticed" {
  var world = faultless_world(1)
  world.plan_crash(0, :kill)
  world.answer(0, "gato", :right)
  world.restart(0)
  world.tamper(0, [])
  world.set_clock(0, -2h)
  world.answer(0, "perro", :right)
  expect world.broken() == [(:ordered, 0)]
}

test "a wrong due date is noticed when it's shown, or before a crash hides it" {
  var world = world_with_one_answer(1)
  world.tamper(0, world.held(0), Policy { ..doubling, right: 3 })
  if each(false, true) { _ = world.inspect() } else { world.crash(0, :kill) }
  expect world.broken() == [(:replayed, 0)]
}

test "an answer that's copied under a new stamp is noticed" {
  var world = world_with_one_answer(2)
  given = world.held(0)[0]
  world.tamper(1, [Answer { ..given, stamp: Stamp { ..given.stamp, device: 1 } }])
  _ = world.settle()
  expect world.broken() == [(:counted_once, 0), (:counted_once, 1)]
}
