// How one answer changes a card's wait. There are no floats here, so every device rounds alike.

pub type Grade = right | wrong

pub type Factor = Decimal(3)
const units_in_one = 1000

pub type RightFactor = Factor where it > 1, "has to be more than 1"
pub type WrongFactor = Factor where 0 <= it < 1, "has to be at least 0 and less than 1"
pub data Factors { right: RightFactor, wrong: WrongFactor }

// Waits are whole seconds.
pub const shortest_wait = 60
pub const new_card_wait = 86_400
pub const longest_wait = 36_500 * 86_400

pub type Wait = Int where shortest_wait <= it <= longest_wait

pub fn Factors.next_wait(self, wait: Wait, grade: Grade) -> Wait {
  claim never panics

  // The wait is multiplied by the factor, and rounded away from what it was.
  claim if grade is :right {
    result == min((wait * @right.units).ceil_div(1000), longest_wait)
  } else {
    result == max((wait * @wrong.units).floor_div(1000), shortest_wait)
  }

  // However close to 1 a factor is, rounding never cancels an answer or turns it around.
  claim if grade is :right { result > wait or result == longest_wait }
  claim if grade is :wrong { result < wait or result == shortest_wait }

  match grade {
    :right => {
      longer = (i128(wait) * @right.units + units_in_one - 1) / units_in_one
      Wait(min(longer, longest_wait))
    }
    :wrong => max(wait * @wrong.units / units_in_one, shortest_wait)
  }
}
