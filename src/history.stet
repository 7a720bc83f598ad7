// One card's answers in timestamp order, and the due date that follows from them.
import json { Json }
import ./schedule { Factors, Gap, Grade, Wait }
import ./stamp { Stamp }

// What the learner did.
pub data Review {
  card: Text,
  grade: Grade,
  // What the device's own clock read, which may be earlier than the reading in the answer's stamp.
  answered_at: Moment,
}

pub data Answer {
  review: Review,
  stamp: Stamp,
  // How many answers were given on the same device before this one.
  number: Size,
}

pub Answer is Json { is_saved = true }

spec fn last_gap(answers: [Answer]) -> Gap? {
  [.., previous, last] = answers else return none
  schedule.gap_between(previous.review.answered_at, last.review.answered_at)
}

// The wait that's left by running through these answers from the first.
pub spec fn wait_after(answers: [Answer], factors: Factors) -> Wait {
  last = answers.last() else return schedule.new_card_wait
  before = wait_after(answers[..answers.size - 1], factors)
  factors.next_wait(before, last.review.grade, last_gap(answers))
}

pub spec fn in_order(answers: [Answer]) -> Bool {
  answers.strictly_sorted((a, b) => a.stamp.is_before(b.stamp))
}

pub type History {
  pub readonly factors: Factors,
  pub readonly answers: List<Answer>,
  // The wait after each answer, so that a late one only recomputes those that follow it.
  waits: List<Wait>,
}
  claim in_order(@answers)
  claim @waits.size == @answers.size
  claim every i, wait in @waits { wait == wait_after(@answers[..i + 1], @factors) }

pub fn History.new(factors: Factors) -> History {
  claim result.factors == factors and result.answers.is_empty()

  History { factors, answers: [], waits: [] }
}

fn gap_at(answers: [Answer], index: Size) -> Gap? {
  if index == 0 { return none }
  schedule.gap_between(answers[index - 1].review.answered_at, answers[index].review.answered_at)
}

// Puts an answer in its place, and recomputes the schedule from there. Returns how many answers
// come after it, which is 0 unless it's late.
pub fn History.insert(edit self, answer: Answer) -> Size {
  proved require every held in @answers { held.stamp != answer.stamp }

  claim @factors == old @factors
  claim result <= (old @answers).size
  claim @answers.size == (old @answers).size + 1
  claim every any_answer: Answer {
    @answers.has(any_answer) == (any_answer == answer or (old @answers).has(any_answer))
  }

  place = @answers.partition_point(held => held.stamp.is_before(answer.stamp))
  @answers.insert(place, answer)
  @waits.truncate(place)
  for i in place..@answers.size {
    invariant @waits.size == i

    // The waits before this answer are up to date.
    invariant every j, wait in @waits { wait == wait_after(@answers[..j + 1], @factors) }

    // Working out gaps slows a merge of many late answers, so it's left to the rules that use them.
    uses_gaps = @factors.early is :earned or @factors.overdue is :gap
    gap = if uses_gaps { gap_at(@answers, i) } else { none }
    previous = @waits.last() else schedule.new_card_wait
    @waits.push(@factors.next_wait(previous, @answers[i].review.grade, gap))
  }

  @answers.size - 1 - place
}

// Returns none for a card that has never been answered.
pub fn History.due(self) -> Moment? {
  claim if @answers.last() is some(last) {
    result == last.review.answered_at + Duration.from_seconds(wait_after(@answers, @factors))
  } else {
    result is none
  }

  last = try @answers.last()
  last.review.answered_at + Duration.from_seconds(@waits[@waits.size - 1])
}

// An early or overdue answer has its gap as a percentage of the wait before it.
pub type Credit = full | early(Int) | overdue(Int)

// One answer, and what it did to the card's schedule.
pub data Row { answer: Answer, credit: Credit, wait: Wait, due: Moment }

// The row for the last of these answers.
pub spec fn last_row(answers: [Answer], factors: Factors) -> Row {
  require not answers.is_empty()

  answer = answers[answers.size - 1]
  before = wait_after(answers[..answers.size - 1], factors)
  gap = last_gap(answers) else before
  is_early = factors.early is :earned and answer.review.grade is :right and gap < before
  is_overdue = factors.overdue is :gap and gap > before
  percent = (100 * gap).floor_div(before)
  wait = wait_after(answers, factors)
  Row {
    answer,
    credit: if is_early { :early(percent) } else if is_overdue { :overdue(percent) } else { :full },
    wait,
    due: answer.review.answered_at + Duration.from_seconds(wait),
  }
}

fn History.row(self, index: Size) -> Row {
  proved require index < @answers.size

  claim result == last_row(@answers[..index + 1], @factors)

  answer = @answers[index]
  before = if index == 0 { schedule.new_card_wait } else { @waits[index - 1] }
  gap = gap_at(@answers, index)
  credit: Credit = if @factors.early_gap(before, answer.review.grade, gap) is some(seconds) {
    :early(100 * seconds / before)
  } else if @factors.overdue_gap(before, gap) is some(seconds) {
    :overdue(100 * seconds / before)
  } else {
    :full
  }

  Row {
    answer,
    credit,
    wait: @waits[index],
    due: answer.review.answered_at + Duration.from_seconds(@waits[index]),
  }
}

pub fn History.rows(self) -> List<Row> {
  claim result.size == @answers.size
  claim every i, row in result { row == last_row(@answers[..i + 1], @factors) }
  claim result.last()?.due == @due()

  List.filled_by(@answers.size, i => @row(i))
}

pub proof fn arrival_order_is_ignored(a: History, b: History) {
  require a.factors == b.factors
  require every answer in a.answers { b.answers.has(answer) }
  require every answer in b.answers { a.answers.has(answer) }

  claim a.due() == b.due()
  claim a.rows() == b.rows()

  same_members_sorted(a.answers, b.answers, (x, y) => x.stamp.is_before(y.stamp))
}

// A clock that went back can't put a card off. An answer is never given credit for time from before
// an earlier answer's timestamp, whatever that answer's own clock read.
pub proof fn no_credit_for_time_before_a_stamp(past: History, earlier: Size, later: Size) {
  require earlier < later < past.answers.size

  spec since = schedule.gap_between(
    past.answers[earlier].stamp.reading,
    past.answers[later].review.answered_at,
  )
  spec longest = max(past.rows()[later - 1].wait, since)

  claim past.rows()[later].wait <= (longest * past.factors.right.units).ceil_div(1000)
}
