import random
import ./samples { answer_on, day, doubling }
import ./schedule { EarlyRule, OverdueRule }

fn history_of(
  answers: [Answer],
  early: EarlyRule = :full,
  overdue: OverdueRule = :wait,
) -> History {
  // A history is never given two answers with one stamp, since its collection turns repeats away.
  require Set.of(answers.map(answer => answer.stamp)).size == answers.size

  var history = History(Policy { ..doubling, early, overdue })
  for answer in answers { _ = history.insert(answer) }
  history
}

test "a card is due one wait after its last answer" {
  expect history_of([]).due() is none
  expect history_of([answer_on(0, 0, :right)]).due() == day(2)
  expect history_of([answer_on(0, 0, :right), answer_on(2, 0, :right)]).due() == day(6)
  expect history_of([answer_on(0, 0, :wrong)]).due() == day(0) + 12h
}

test "a late answer takes its place, and the schedule is recomputed from there" {
  var history = history_of([answer_on(0, 0, :right), answer_on(2, 0, :right)])
  expect history.insert(answer_on(1, 1, :wrong)) == 1
  expect history.waits == [2 * 86_400, 86_400, 2 * 86_400]
  expect history.due() == day(4)
}

test "when timestamps tie, the device with the lower id comes first" {
  first = answer_on(0, 0, :right)
  second = answer_on(0, 1, :wrong)
  expect history_of([first, second]).answers == [first, second]
  expect history_of([second, first]).answers == [first, second]
}

test "a timestamp that another clock dragged ahead doesn't put the card off" {
  dragged = Answer { ..answer_on(365, 0, :right), review: answer_on(1, 0, :right).review }
  expect history_of([dragged]).due() == day(3)
}

test "a late answer can make a later one early" {
  var history = history_of([answer_on(0, 0, :right), answer_on(2, 0, :right)], :earned)
  expect history.due() == day(6)
  _ = history.insert(answer_on(1, 1, :right))
  expect history.waits == [2 * 86_400, 3 * 86_400, 4 * 86_400]
}

test "a late answer can stop a later one being early" {
  var history = history_of([answer_on(0, 0, :right), answer_on(1, 0, :right)], :earned)
  expect history.due() == day(4)
  _ = history.insert(answer_on(0, 1, :wrong))
  expect history.waits == [2 * 86_400, 86_400, 2 * 86_400]
}

test "a late answer can make a later one overdue" {
  var history = history_of([answer_on(0, 0, :right), answer_on(2, 0, :right)], overdue: :gap)
  expect history.waits == [2 * 86_400, 4 * 86_400]
  _ = history.insert(answer_on(0, 1, :wrong))
  expect history.waits == [2 * 86_400, 86_400, 4 * 86_400]
}

test "a late answer can stop a later one being overdue" {
  var history = history_of([answer_on(0, 0, :right), answer_on(5, 0, :right)], overdue: :gap)
  expect history.waits == [2 * 86_400, 10 * 86_400]
  _ = history.insert(answer_on(2, 1, :right))
  expect history.waits == [2 * 86_400, 4 * 86_400, 8 * 86_400]
}

test "a card's first answer is never overdue" {
  expect history_of([answer_on(365, 0, :right)], overdue: :gap).due() == day(367)
}

test "a gap ends at the device's own clock, and not at the timestamp" {
  dragged = Answer { ..answer_on(365, 0, :right), review: answer_on(1, 0, :right).review }
  expect history_of([answer_on(0, 0, :right), dragged], :earned).due() == day(4)
  expect history_of([answer_on(0, 0, :right), dragged], overdue: :gap).due() == day(5)
}

test "a gap from a timestamp is rounded down, so less than a second over the wait isn't overdue" {
  (over, credit) = each((999ms, Credit.full), (1s, Credit.overdue(100)))
  slow = Answer { ..answer_on(10, 0, :right), review: answer_on(0, 0, :right).review }
  next = Answer {
    ..answer_on(13, 0, :right),
    review: Review { ..slow.review, answered_at: day(12) + over },
  }

  expect history_of([slow, next], :earned, :gap).rows()[1].credit == credit
}

test "each row has an answer's credit, and the wait and due date that it left" {
  answers = [answer_on(0, 0, :right), answer_on(1, 0, :right), answer_on(3, 0, :right)]
  expect history_of(answers, :earned).rows() == [
    Row { answer: answers[0], credit: :full, wait: 2 * 86_400, due: day(2) },
    Row { answer: answers[1], credit: :early(50), wait: 3 * 86_400, due: day(4) },
    Row { answer: answers[2], credit: :early(66), wait: 5 * 86_400, due: day(8) },
  ]

  expect history_of(answers, :full).rows().all(row => row.credit is :full)
}

test "an overdue answer's credit is its gap as a percentage of the wait, rounded down" {
  // The last gap is so long that the wrong answer only takes a second off the wait.
  answers = [
    (0, Grade.right),
    (1, Grade.right),
    (5, Grade.wrong),
    (7, Grade.right),
    (47, Grade.wrong),
  ].map(((day_number, grade)) => answer_on(day_number, 0, grade))
  expect history_of(answers, :earned, :gap).rows().map(row => (row.credit, row.wait)) == [
    (Credit.full, 2 * 86_400),
    (Credit.early(50), 3 * 86_400),
    (Credit.overdue(133), 2 * 86_400),
    (Credit.full, 4 * 86_400),
    (Credit.overdue(1000), 4 * 86_400 - 1),
  ]

  expect history_of(answers, :full, :wait).rows().all(row => row.credit is :full)
}

test "any order of arrival gives the same history" (
  grades: List<Grade>,
  seed: Int,
  early: EarlyRule,
  overdue: OverdueRule,
) {
  // Three devices answer at the same time each day.
  on_time = List.filled_by(grades.size, i => answer_on(i / 3, i % 3, grades[i]))
  var shuffled = copy on_time, rng = random.new(seed)
  rng.shuffle(edit shuffled)
  merged = history_of(shuffled, early, overdue)
  expect merged.answers == on_time
  expect merged.due() == history_of(on_time, early, overdue).due()
  expect merged.rows() == history_of(on_time, early, overdue).rows()
}
