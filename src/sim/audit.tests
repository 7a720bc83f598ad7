// An audit that passed everything would hide any bug, so these show it a breach of each rule.
import /src/samples { answer_on, day, doubling }
import /src/schedule { EarlyRule, OverdueRule }
import /src/stamp { Stamp }

const first = answer_on(0, 0, :right)
const second = answer_on(1, 1, :wrong)

fn showing(answers: List<Answer>, due_day: Int) -> View {
  Map.of_pairs([("gato", CardView { answers, due: day(due_day) })])
}

fn audit_of(saved: [Answer], early: EarlyRule = :full, overdue: OverdueRule = :wait) -> Audit {
  var audit = Audit(Policy { ..doubling, early, overdue })
  for answer in saved {
    audit.note_attempt(answer.review)
    audit.note_saved(answer.stamp.device, answer.review, answer)
  }

  audit
}

fn Audit.broken(self) -> List<Rule> {
  Rule.all.filter(rule => @violations.any(violation => violation.rule == rule))
}

fn broken_at_end(saved: [Answer], views: [View]) -> List<Rule> {
  var audit = audit_of(saved)
  audit.check_settled(views)
  audit.broken()
}

test "devices that did everything right pass" {
  view = showing([first, second], 2)
  expect broken_at_end([first, second], [view, view]) == []
}

test "a due date that follows the order of arrival is caught" {
  expect broken_at_end([first, second], [showing([second, first], 1)]) == [:replayed]
}

test "a due date that follows the other rule for early answers is caught" {
  answers = [first, answer_on(1, 1, :right)]
  (shown_by, due_day) = each((EarlyRule.full, 5), (EarlyRule.earned, 4))
  early = each(EarlyRule.all)
  var audit = audit_of(answers, early)
  audit.check_settled([showing(answers, due_day)])
  expect audit.broken() == if early == shown_by { List<Rule>() } else { [Rule.replayed] }
}

test "a due date that follows the other rule for overdue answers is caught" {
  answers = [first, answer_on(3, 1, :right)]
  (shown_by, due_day) = each((OverdueRule.wait, 7), (OverdueRule.gap, 9))
  overdue = each(OverdueRule.all)
  var audit = audit_of(answers, each(EarlyRule.all), overdue)
  audit.check_settled([showing(answers, due_day)])
  expect audit.broken() == if overdue == shown_by { List<Rule>() } else { [Rule.replayed] }
}

test "an overdue gap that starts at a slow clock, and not at its timestamp, is caught" {
  slow = Answer { ..answer_on(10, 0, :right), review: first.review }
  answers = [slow, answer_on(13, 1, :right)]
  due_day = each(19, 39)
  var audit = audit_of(answers, each(EarlyRule.all), :gap)
  audit.check_settled([showing(answers, due_day)])
  expect audit.broken() == if due_day == 19 { List<Rule>() } else { [Rule.replayed] }
}

test "an overdue wrong answer that doesn't shorten the wait is caught" {
  answers = [first, answer_on(30, 1, :wrong)]
  var audit = audit_of(answers, overdue: :gap)
  audit.check_settled([showing(answers, each(32, 45))])
  expect audit.broken() == [:replayed]
}

test "devices that disagree are caught" {
  views = [showing([first, second], 2), showing([first, second], 3)]
  expect broken_at_end([first, second], views) == [:agreed, :replayed]
}

test "an answer that never arrived is caught" {
  expect broken_at_end([first, second], [showing([first], 2)]) == [:kept]
  expect broken_at_end([first], [showing([first], 2), View()]) == [:agreed, :kept]
}

test "an answer that counts twice is caught, even under a new stamp" {
  again = Answer { ..first, stamp: Stamp { ..first.stamp, counter: each(0, 1) } }
  expect broken_at_end([first], [showing([first, again], 4)]) == [:counted_once]
}

test "an answer that a crash interrupted may survive or not" {
  var audit = audit_of([first])
  audit.note_attempt(second.review)
  audit.check_settled([each(showing([first], 2), showing([first, second], 2))])
  expect audit.broken() == []
}

test "an answer that a restart forgot is caught" {
  var audit = audit_of([first, second])
  audit.check_restart(0, showing([first, second], 2), each(showing([first], 2), View()))
  expect audit.broken() == [:kept]
}

test "a stamp that's behind what its device had seen is caught" {
  var audit = audit_of([second])
  audit.note_seen(0, second)
  audit.note_saved(0, first.review, first)
  expect audit.broken() == [:ordered]
}

test "a stamp that only ties with the latest seen, or beats an older one, is caught" {
  var audit = audit_of([])
  audit.note_seen(0, answer_on(2, 0, :right))
  audit.note_seen(0, first)
  answer = answer_on(each(1, 2), 0, :wrong)
  audit.note_saved(0, answer.review, answer)
  expect audit.broken() == [:ordered]
}

test "an answer that counts for another card is caught" {
  view: View = Map.of_pairs([("perro", CardView { answers: [first], due: day(2) })])
  expect broken_at_end([first], [view]) == [:replayed]
}

test "of two answers that look alike, losing one or counting one twice is caught" {
  twin = Answer { ..first, stamp: Stamp { ..first.stamp, counter: 1 }, number: 1 }
  expect broken_at_end([first, twin], [showing([first, twin], 4)]) == []
  expect broken_at_end([first, twin], [showing([first], 2)]) == [:kept]
  expect broken_at_end([first, twin], [showing([first, first], 4)]) == [:counted_once]
}

test "an interrupted answer that survives on only one device is caught" {
  var audit = audit_of([]), views = [View(), showing([first], 2)]
  if each(false, true) { views.reverse() }
  audit.note_attempt(first.review)
  audit.check_settled(views)
  expect audit.broken() == [:agreed]
}

test "a restart that changes a due date is caught" {
  var audit = audit_of([first])
  audit.check_restart(0, showing([first], 2), showing([first], 3))
  expect audit.broken() == [:replayed]
}
