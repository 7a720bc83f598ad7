// How one answer changes a card's wait. There are no floats here, so every device rounds alike.

pub type Grade = right | wrong

pub type Factor = Decimal(3)
const units_in_one = 1000

pub type RightFactor = Factor where it > 1, "has to be more than 1"
pub type WrongFactor = Factor where 0 <= it < 1, "has to be at least 0 and less than 1"

// What a right answer counts for if it comes before the card's wait is over.
pub type EarlyRule = full | earned

// What an answer's factor multiplies if it comes after the card's wait is over.
pub type OverdueRule = wait | gap

// All that the learner chooses about waits. Every device of a run has the same one.
pub data Policy {
  right: RightFactor,
  wrong: WrongFactor,
  early: EarlyRule = :full,
  overdue: OverdueRule = :wait,
}

// Waits are whole seconds.
pub const shortest_wait = 60
pub const new_card_wait = 86_400
pub const longest_wait = 36_500 * 86_400

pub type Wait = Int where shortest_wait <= it <= longest_wait

// The whole seconds from a card's previous answer to this one.
pub type Gap = Size

// When a card's previous answer was given, and when this one was.
pub data Times {
  // What the previous answer's own clock read. An early answer's gap starts here.
  previous_clock: Moment,
  // The reading in its stamp, which a slow clock doesn't drag back. An overdue gap starts here.
  previous_stamp: Moment,
  // What this answer's own clock read. Both gaps end here.
  clock: Moment,
}

// The times may come from different clocks, so the later answer may have the earlier time.
pub fn gap_between(previous: Moment, answered_at: Moment) -> Gap {
  claim result == max((answered_at.micros() - previous.micros()).floor_div(1_000_000), 0)

  max((answered_at - previous).seconds(), 0)
}

// How a policy treats an answer, with the gap that makes it early or overdue.
pub type Timing = early(Gap) | overdue(Gap) | ordinary

// `times` is none for a card's first answer. Working out a gap slows a merge of many late answers,
// so each is left until its setting asks for it.
pub fn Policy.timing(self, wait: Wait, grade: Grade, times: Times?) -> Timing {
  Times { previous_clock, previous_stamp, clock } = times else return :ordinary
  if @early is :earned and grade is :right {
    gap = gap_between(previous_clock, clock)
    if gap < wait { return :early(gap) }
  }

  if @overdue is :gap {
    gap = gap_between(previous_stamp, clock)
    if gap > wait { return :overdue(gap) }
  }

  :ordinary
}

pub fn Policy.next_wait(self, wait: Wait, grade: Grade, times: Times?) -> Wait {
  spec from_clock = if times is some(at) { gap_between(at.previous_clock, at.clock) } else { wait }
  spec from_stamp = if times is some(at) { gap_between(at.previous_stamp, at.clock) } else { wait }
  spec is_early = @early is :earned and grade is :right and from_clock < wait
  spec is_overdue = @overdue is :gap and not is_early and from_stamp > wait

  claim never panics

  // An early answer adds what its gap earns, and an overdue one multiplies its gap by its factor.
  // Any other multiplies the wait by its factor, and rounds it away from what it was.
  claim if is_early {
    result == min(wait + (from_clock * (@right.units - 1000)).ceil_div(1000), longest_wait)
  } else if is_overdue and grade is :right {
    result == min((from_stamp * @right.units).ceil_div(1000), longest_wait)
  } else if is_overdue {
    result == max(min((from_stamp * @wrong.units).floor_div(1000), wait - 1), shortest_wait)
  } else if grade is :right {
    result == min((wait * @right.units).ceil_div(1000), longest_wait)
  } else {
    result == max((wait * @wrong.units).floor_div(1000), shortest_wait)
  }

  // Neither rounding nor a long gap ever cancels an answer or turns it around.
  claim if grade is :right and not is_early { result > wait or result == longest_wait }
  claim if grade is :wrong { result < wait or result == shortest_wait }

  // Answering early never costs any of the wait, and never gains more than answering on time.
  claim if grade is :right { wait <= result }
  claim if grade is :right and not is_overdue { result <= (wait * @right.units).ceil_div(1000) }

  // Nor does it gain a whole second more than its gap earns, so an instant repeat gains nothing.
  claim if is_early {
    (result - wait - 1) * 1000 < from_clock * (@right.units - 1000)
  }

  // A card that was just remembered after a long gap is trusted for longer than that gap.
  claim if grade is :right and is_overdue { result > from_stamp or result == longest_wait }

  match @timing(wait, grade, times) {
    :early(gap) => @after_early(wait, gap)
    :overdue(gap) => @after_overdue(wait, grade, gap)
    :ordinary => @after_ordinary(wait, grade)
  }
}

fn Policy.after_early(self, wait: Wait, gap: Gap) -> Wait {
  Wait(min(wait + multiply_rounding_up(gap, @right.units - units_in_one), longest_wait))
}

fn Policy.after_overdue(self, wait: Wait, grade: Grade, gap: Gap) -> Wait {
  match grade {
    :right => Wait(min(multiply_rounding_up(gap, @right.units), longest_wait))
    // A share of a long gap can be more than the wait, but forgetting a card has to shorten that.
    :wrong => Wait(max(min(i128(gap) * @wrong.units / units_in_one, wait - 1), shortest_wait))
  }
}

// This stays apart from after_overdue, whose i128 would slow a merge of many late wrong answers.
fn Policy.after_ordinary(self, wait: Wait, grade: Grade) -> Wait {
  match grade {
    :right => Wait(min(multiply_rounding_up(wait, @right.units), longest_wait))
    :wrong => max(wait * @wrong.units / units_in_one, shortest_wait)
  }
}

fn multiply_rounding_up(seconds: Size, units: Int) -> i128 {
  (i128(seconds) * units + units_in_one - 1) / units_in_one
}

// Choosing `gap` only changes what an overdue answer leaves, and never makes that shorter.
pub proof fn gap_only_adds_to_overdue_answers(
  policy: Policy,
  wait: Wait,
  grade: Grade,
  times: Times?,
) {
  spec by_wait = Policy { ..policy, overdue: :wait }.next_wait(wait, grade, times)
  spec by_gap = Policy { ..policy, overdue: :gap }.next_wait(wait, grade, times)

  claim if times is some(at) and gap_between(at.previous_stamp, at.clock) > wait {
    by_gap >= by_wait
  } else {
    by_gap == by_wait
  }
}
