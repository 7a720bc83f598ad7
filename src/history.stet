// One card's answers in timestamp order, and the due date that follows from them.
import json { Json }
import ./schedule { Grade, Policy, Times, Wait }
import ./stamp { Stamp }

// What the learner did.
pub data Review {
  card: Text,
  grade: Grade,
  // What the device's own clock read, which may be earlier than the reading in the answer's stamp.
  answered_at: Moment,
}

pub data Answer {
  review: Review,
  stamp: Stamp,
  // How many answers were given on the same device before this one.
  number: Size,
}

pub Answer is Json { is_saved = true }

spec fn last_times(answers: [Answer]) -> Times? {
  [.., previous, last] = answers else return none
  Times {
    previous_clock: previous.review.answered_at,
    previous_stamp: previous.stamp.reading,
    clock: last.review.answered_at,
  }
}

// The wait that's left by running through these answers from the first.
pub spec fn wait_after(answers: [Answer], policy: Policy) -> Wait {
  last = answers.last() else return schedule.new_card_wait
  before = wait_after(answers[..answers.size - 1], policy)
  policy.next_wait(before, last.review.grade, last_times(answers))
}

pub spec fn in_order(answers: [Answer]) -> Bool {
  answers.strictly_sorted((a, b) => a.stamp.is_before(b.stamp))
}

pub type History {
  pub readonly policy: Policy,
  pub readonly answers: List<Answer>,
  // The wait after each answer, so that a late one only recomputes those that follow it.
  waits: List<Wait>,
}
  claim in_order(@answers)
  claim @waits.size == @answers.size
  claim every i, wait in @waits { wait == wait_after(@answers[..i + 1], @policy) }

pub fn History.new(policy: Policy) -> History {
  claim result.policy == policy and result.answers.is_empty()

  History { policy, answers: [], waits: [] }
}

// Returns none for a card's first answer.
fn times_at(answers: [Answer], index: Size) -> Times? {
  if index == 0 { return none }
  previous = answers[index - 1]
  Times {
    previous_clock: previous.review.answered_at,
    previous_stamp: previous.stamp.reading,
    clock: answers[index].review.answered_at,
  }
}

// Puts an answer in its place, and recomputes the schedule from there. Returns how many answers
// come after it, which is 0 unless it's late.
pub fn History.insert(edit self, answer: Answer) -> Size {
  proved require every held in @answers { held.stamp != answer.stamp }

  claim @policy == old @policy
  claim result <= (old @answers).size
  claim @answers.size == (old @answers).size + 1
  claim every any_answer: Answer {
    @answers.has(any_answer) == (any_answer == answer or (old @answers).has(any_answer))
  }

  place = @answers.partition_point(held => held.stamp.is_before(answer.stamp))
  @answers.insert(place, answer)
  @waits.truncate(place)
  for i in place..@answers.size {
    invariant @waits.size == i

    // The waits before this answer are up to date.
    invariant every j, wait in @waits { wait == wait_after(@answers[..j + 1], @policy) }

    previous = @waits.last() else schedule.new_card_wait
    @waits.push(@policy.next_wait(previous, @answers[i].review.grade, times_at(@answers, i)))
  }

  @answers.size - 1 - place
}

// Returns none for a card that has never been answered.
pub fn History.due(self) -> Moment? {
  claim if @answers.last() is some(last) {
    result == last.review.answered_at + Duration.from_seconds(wait_after(@answers, @policy))
  } else {
    result is none
  }

  last = try @answers.last()
  last.review.answered_at + Duration.from_seconds(@waits[@waits.size - 1])
}

// An early or overdue answer has its gap as a percentage of the wait before it.
pub type Credit = full | early(Int) | overdue(Int)

// One answer, and what it did to the card's schedule.
pub data Row { answer: Answer, credit: Credit, wait: Wait, due: Moment }

// The row for the last of these answers.
pub spec fn last_row(answers: [Answer], policy: Policy) -> Row {
  require not answers.is_empty()

  answer = answers[answers.size - 1]
  before = wait_after(answers[..answers.size - 1], policy)
  times = last_times(answers)
  from_clock = times.map(at => schedule.gap_between(at.previous_clock, at.clock)) else before
  from_stamp = times.map(at => schedule.gap_between(at.previous_stamp, at.clock)) else before
  is_early = policy.early is :earned and answer.review.grade is :right and from_clock < before
  is_overdue = policy.overdue is :gap and from_stamp > before
  percent = (100 * if is_early { from_clock } else { from_stamp }).floor_div(before)
  wait = wait_after(answers, policy)
  Row {
    answer,
    credit: if is_early { :early(percent) } else if is_overdue { :overdue(percent) } else { :full },
    wait,
    due: answer.review.answered_at + Duration.from_seconds(wait),
  }
}

fn History.row(self, index: Size) -> Row {
  proved require index < @answers.size

  claim result == last_row(@answers[..index + 1], @policy)

  answer = @answers[index]
  before = if index == 0 { schedule.new_card_wait } else { @waits[index - 1] }
  credit: Credit = match @policy.timing(before, answer.review.grade, times_at(@answers, index)) {
    :early(gap) => :early(100 * gap / before)
    :overdue(gap) => :overdue(100 * gap / before)
    :ordinary => :full
  }

  Row {
    answer,
    credit,
    wait: @waits[index],
    due: answer.review.answered_at + Duration.from_seconds(@waits[index]),
  }
}

pub fn History.rows(self) -> List<Row> {
  claim result.size == @answers.size
  claim every i, row in result { row == last_row(@answers[..i + 1], @policy) }
  claim result.last()?.due == @due()

  List.filled_by(@answers.size, i => @row(i))
}

pub proof fn arrival_order_is_ignored(a: History, b: History) {
  require a.policy == b.policy
  require every answer in a.answers { b.answers.has(answer) }
  require every answer in b.answers { a.answers.has(answer) }

  claim a.due() == b.due()
  claim a.rows() == b.rows()

  same_members_sorted(a.answers, b.answers, (x, y) => x.stamp.is_before(y.stamp))
}

// An earlier answer's slow clock can't put a card off for long. An answer leaves at most the right
// factor times the longer of the wait before it and the time since that answer's timestamp.
pub proof fn stamps_bound_the_next_wait(past: History, earlier: Size, later: Size) {
  require earlier < later < past.answers.size

  spec since = schedule.gap_between(
    past.answers[earlier].stamp.reading,
    past.answers[later].review.answered_at,
  )
  spec longest = max(past.rows()[later - 1].wait, since)

  claim past.rows()[later].wait <= (longest * past.policy.right.units).ceil_div(1000)

  before = past.rows()[later - 1].wait
  times = last_times(past.answers[..later + 1])

  // Readings never fall along a history, so the gap from the previous stamp is the shortest.
  prove past.answers[earlier].stamp.reading <= past.answers[later - 1].stamp.reading
  prove times is some(at) and schedule.gap_between(at.previous_stamp, at.clock) <= since
  prove past.rows()[later].wait
    == past.policy.next_wait(before, past.answers[later].review.grade, times)
}

// Measuring from the previous stamp never leaves a longer wait than measuring from the previous
// clock would. Device.answer proves that no stamp is behind its own answer's clock.
pub proof fn stamps_never_lengthen_a_wait(
  policy: Policy,
  wait: Wait,
  previous: Answer,
  answer: Answer,
) {
  require previous.stamp.reading >= previous.review.answered_at

  spec by_clocks = policy.next_wait(wait, answer.review.grade, Times {
    previous_clock: previous.review.answered_at,
    previous_stamp: previous.review.answered_at,
    clock: answer.review.answered_at,
  })

  claim policy.next_wait(wait, answer.review.grade, last_times([previous, answer])) <= by_clocks
}
