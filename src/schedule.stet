// How one answer changes a card's wait. There are no floats here, so every device rounds alike.

pub type Grade = right | wrong

pub type Factor = Decimal(3)
const units_in_one = 1000

pub type RightFactor = Factor where it > 1, "has to be more than 1"
pub type WrongFactor = Factor where 0 <= it < 1, "has to be at least 0 and less than 1"

// What a right answer counts for if it comes before the card's wait is over.
pub type EarlyRule = full | earned

// What an answer's factor multiplies if it comes after the card's wait is over.
pub type OverdueRule = wait | gap

// All that the learner chooses about waits. Every device of a run has the same one.
pub data Policy {
  right: RightFactor,
  wrong: WrongFactor,
  early: EarlyRule = :full,
  overdue: OverdueRule = :wait,
}

// Waits are whole seconds.
pub const shortest_wait = 60
pub const new_card_wait = 86_400
pub const longest_wait = 36_500 * 86_400

pub type Wait = Int where shortest_wait <= it <= longest_wait

// The whole seconds from a card's previous answer to this one.
pub type Gap = Size

// Both gaps end at what the answering device's own clock read. A card's first answer has neither.
pub data Gaps {
  // From the previous answer's own clock. This says whether an answer is early.
  from_clock: Gap? = none,
  // From the reading in the previous answer's stamp, which a slow clock doesn't drag back. This
  // says whether an answer is overdue.
  from_stamp: Gap? = none,
}

// The times may come from different clocks, so the later answer may have the earlier time.
pub fn gap_between(previous: Moment, answered_at: Moment) -> Gap {
  claim result == max((answered_at.micros() - previous.micros()).floor_div(1_000_000), 0)

  max((answered_at - previous).seconds(), 0)
}

// Returns the gap of an answer that's early, or none for any other.
pub fn Policy.early_gap(self, wait: Wait, grade: Grade, gaps: Gaps) -> Gap? {
  if @early is :earned and grade is :right and gaps.from_clock is some(seconds) and seconds < wait {
    seconds
  } else {
    none
  }
}

// Returns the gap of an answer that's overdue, or none for any other.
pub fn Policy.overdue_gap(self, wait: Wait, gaps: Gaps) -> Gap? {
  if @overdue is :gap and gaps.from_stamp is some(seconds) and seconds > wait {
    seconds
  } else {
    none
  }
}

pub fn Policy.next_wait(self, wait: Wait, grade: Grade, gaps: Gaps) -> Wait {
  spec from_clock = gaps.from_clock else wait
  spec from_stamp = gaps.from_stamp else wait
  spec is_early = @early is :earned and grade is :right and from_clock < wait
  spec is_overdue = @overdue is :gap and not is_early and from_stamp > wait

  claim never panics

  // An early answer adds what its gap earns, and an overdue one multiplies its gap by its factor.
  // Any other multiplies the wait by its factor, and rounds it away from what it was.
  claim if is_early {
    result == min(wait + (from_clock * (@right.units - 1000)).ceil_div(1000), longest_wait)
  } else if is_overdue and grade is :right {
    result == min((from_stamp * @right.units).ceil_div(1000), longest_wait)
  } else if is_overdue {
    result == max(min((from_stamp * @wrong.units).floor_div(1000), wait - 1), shortest_wait)
  } else if grade is :right {
    result == min((wait * @right.units).ceil_div(1000), longest_wait)
  } else {
    result == max((wait * @wrong.units).floor_div(1000), shortest_wait)
  }

  // Neither rounding nor a long gap ever cancels an answer or turns it around.
  claim if grade is :right and not is_early { result > wait or result == longest_wait }
  claim if grade is :wrong { result < wait or result == shortest_wait }

  // Answering early never costs any of the wait, and never gains more than answering on time.
  claim if grade is :right { wait <= result }
  claim if grade is :right and not is_overdue { result <= (wait * @right.units).ceil_div(1000) }

  // Nor does it gain a whole second more than its gap earns, so an instant repeat gains nothing.
  claim if is_early {
    (result - wait - 1) * 1000 < from_clock * (@right.units - 1000)
  }

  // A card that was just remembered after a long gap is trusted for longer than that gap.
  claim if grade is :right and is_overdue { result > from_stamp or result == longest_wait }

  overdue_gap = @overdue_gap(wait, gaps)
  match grade {
    :right if @early_gap(wait, grade, gaps) is some(waited) => {
      added = (i128(waited) * (@right.units - units_in_one) + units_in_one - 1) / units_in_one
      Wait(min(wait + added, longest_wait))
    }
    :right => {
      longer = (i128(overdue_gap else wait) * @right.units + units_in_one - 1) / units_in_one
      Wait(min(longer, longest_wait))
    }
    :wrong if overdue_gap is some(waited) => {
      // A share of a long gap can be more than the wait, but forgetting a card has to shorten that.
      shorter = min(i128(waited) * @wrong.units / units_in_one, wait - 1)
      Wait(max(shorter, shortest_wait))
    }
    // This stays apart from the arm above, whose i128 would slow a merge of many late answers.
    :wrong => max(wait * @wrong.units / units_in_one, shortest_wait)
  }
}

// Choosing `gap` only changes what an overdue answer leaves, and never makes that shorter.
pub proof fn gap_only_adds_to_overdue_answers(
  policy: Policy,
  wait: Wait,
  grade: Grade,
  gaps: Gaps,
) {
  spec by_wait = Policy { ..policy, overdue: :wait }.next_wait(wait, grade, gaps)
  spec by_gap = Policy { ..policy, overdue: :gap }.next_wait(wait, grade, gaps)

  claim if gaps.from_stamp is some(seconds) and seconds > wait {
    by_gap >= by_wait
  } else {
    by_gap == by_wait
  }
}
