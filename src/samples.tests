// A policy, days and answers for the tests of several modules.
import ./history { Answer, Review }
import ./schedule { Grade, Policy }
import ./stamp { DeviceId, Stamp }

pub const doubling = Policy { right: 2, wrong: 0.5 }

pub fn day(n: Int) -> Moment { Moment.epoch() + 24h * n }

// An answer whose stamp has its own clock's reading.
pub fn answer_on(
  day_number: Int,
  device: DeviceId,
  grade: Grade,
  card: Str = "gato",
  number: Size = 0,
) -> Answer {
  Answer {
    review: Review { card, grade, answered_at: day(day_number) },
    stamp: Stamp { reading: day(day_number), counter: 0, device },
    number,
  }
}
