// All the answers that one device holds, listed both by the device that gave them and by card.
import ./history { Answer, History, Row }
import ./schedule { Policy }
import ./stamp { DeviceId, Stamp }

// How many answers a collection holds from each device. It holds a device's answers from the first
// on with no gaps, so this says exactly which ones it has.
pub type Counts = Map<DeviceId, Size>

pub type Collection {
  pub readonly policy: Policy,
  pub readonly by_device: Map<DeviceId, List<Answer>>,
  pub readonly by_card: Map<Text, History>,
  // This is the device's hybrid logical clock.
  pub readonly latest: Stamp?,
}
  // A device's answers are numbered with no gaps, and their stamps rise.
  claim every device, answers in @by_device {
    history.in_order(answers)
      and every i, answer in answers { answer.stamp.device == device and answer.number == i }
  }

  // Each answer is in its own card's history, and nothing else is in any history.
  claim every _, answers in @by_device {
    every answer in answers {
      @by_card.get(answer.review.card) is some(past) and past.answers.has(answer)
    }
  }

  claim every card, past in @by_card {
    past.policy == @policy
      and every answer in past.answers { answer.review.card == card and lists(@by_device, answer) }
  }

  // The clock is never behind an answer that's held.
  claim every _, answers in @by_device {
    every answer in answers { @latest is some(stamp) and not stamp.is_before(answer.stamp) }
  }

  // Nor does it run ahead of them all.
  claim if @latest is some(stamp) {
    @by_device.get(stamp.device) is some(answers) and answers.last()?.stamp == stamp
  }

spec fn lists(by_device: Map<DeviceId, List<Answer>>, answer: Answer) -> Bool {
  by_device.get(answer.stamp.device) is some(answers)
    and answer.number < answers.size
    and answers[answer.number] == answer
}

pub spec fn Collection.holds(self, answer: Answer) -> Bool { lists(@by_device, answer) }

pub spec fn Collection.has_reading(self, reading: Moment) -> Bool {
  any answer: Answer { @holds(answer) and answer.stamp.reading == reading }
}

pub spec fn Collection.holds_all(self, other: Collection) -> Bool {
  every answer: Answer {
    if other.holds(answer) { @holds(answer) }
  }
}

// Where both hold an answer with the same device and number, it's the same answer. That could only
// be false if two devices shared an id, or one forgot an answer and used its number again.
pub spec fn Collection.agrees_with(self, other: Collection) -> Bool {
  every ours: Answer {
    if @holds(ours) and ours.number < other.count_from(ours.stamp.device) { other.holds(ours) }
  }
}

pub fn Collection.new(policy: Policy) -> Collection {
  claim result.policy == policy
  claim every answer: Answer { not result.holds(answer) }

  Collection { policy, by_device: Map(), by_card: Map(), latest: none }
}

pub fn Collection.count_from(self, device: DeviceId) -> Size { @by_device.get(device)?.size else 0 }

// Whether this is the answer that follows the last one held from its device. A repeat isn't.
pub fn Collection.is_next(self, answer: Answer) -> Bool {
  claim if @holds(answer) { not result }

  device = answer.stamp.device
  if answer.number != @count_from(device) { return false }
  answer.number == 0 or @by_device[device][answer.number - 1].stamp.is_before(answer.stamp)
}

// Returns how many of the card's answers come after this one.
pub fn Collection.add(edit self, answer: Answer) -> Size {
  proved require @is_next(answer)

  claim @policy == old @policy
  claim every device: DeviceId {
    @count_from(device)
      == (old self).count_from(device) + if device == answer.stamp.device { 1 } else { 0 }
  }

  claim every other: Answer {
    @holds(other) == (other == answer or (old self).holds(other))
  }

  if @latest is not some(stamp) or stamp.is_before(answer.stamp) { @latest = answer.stamp }
  @by_device.get_or_insert(answer.stamp.device, []).push(answer)
  @by_card.get_or_insert(answer.review.card, History(@policy)).insert(answer)
}

// Returns none for a card that has never been answered.
pub fn Collection.due(self, card: Str) -> Moment? {
  claim if @by_card.get(card) is some(past) and past.answers.last() is some(last) {
    result
      == last.review.answered_at + Duration.from_seconds(history.wait_after(past.answers, @policy))
  } else {
    result is none
  }

  (try @by_card.get(card)).due()
}

pub proof fn same_answers_give_same_due_dates(a: Collection, b: Collection, card: Text) {
  require a.policy == b.policy
  require every answer: Answer { a.holds(answer) == b.holds(answer) }

  claim a.due(card) == b.due(card)

  if a.by_card.get(card) is some(first) and b.by_card.get(card) is some(second) {
    history.arrival_order_is_ignored(first, second)
  }
}

// Returns a card's history, which has no rows if it has never been answered.
pub fn Collection.rows(self, card: Str) -> List<Row> {
  claim if @by_card.get(card) is some(past) { result == past.rows() } else { result.is_empty() }
  claim result.last()?.due == @due(card)

  past = @by_card.get(card) else return []
  past.rows()
}

pub proof fn same_answers_give_same_histories(a: Collection, b: Collection, card: Text) {
  require a.policy == b.policy
  require every answer: Answer { a.holds(answer) == b.holds(answer) }

  claim a.rows(card) == b.rows(card)

  if a.by_card.get(card) is some(first) and b.by_card.get(card) is some(second) {
    history.arrival_order_is_ignored(first, second)
  }
}

pub proof fn each_answer_counts_once(collection: Collection, card: Text, answer: Answer) {
  claim if collection.holds(answer) and answer.review.card == card {
    collection.by_card.get(card) is some(past) and past.answers.count_of(answer) == 1
  } else {
    collection.by_card.get(card) is not some(past) or not past.answers.has(answer)
  }
}

spec fn count_in(counts: Counts, device: DeviceId) -> Int { counts.get(device) else 0 }

pub spec fn is_beyond(counts: Counts, answer: Answer) -> Bool {
  answer.number >= count_in(counts, answer.stamp.device)
}

// Whether these are just the counts of what's held.
pub spec fn Collection.has_counts(self, counts: Counts) -> Bool {
  every device: DeviceId { count_in(counts, device) == @count_from(device) }
}

// Whether it holds at least as many answers from each device as these counts say.
pub spec fn Collection.has_reached(self, counts: Counts) -> Bool {
  every device: DeviceId { count_in(counts, device) <= @count_from(device) }
}

pub fn Collection.counts(self) -> Counts {
  claim @has_counts(result)
  claim every answer: Answer {
    if @holds(answer) { not is_beyond(result, answer) }
  }

  var counts = Counts()
  for device, answers in @by_device { counts[device] = answers.size }
  counts
}

// Each answer is the first that the counts lack from its device, or follows the one before it.
pub spec fn has_no_gaps(answers: [Answer], counts: Counts) -> Bool {
  every i, answer in answers {
    answer.number == count_in(counts, answer.stamp.device)
      or i > 0
        and answers[i - 1].stamp.device == answer.stamp.device
        and answers[i - 1].number + 1 == answer.number
  }
}

// Whether these answers are just what a collection with these counts lacks from this one, in an
// order that it can add them.
pub spec fn Collection.is_catch_up(self, answers: [Answer], counts: Counts) -> Bool {
  has_no_gaps(answers, counts)
    and (every answer in answers { @holds(answer) and is_beyond(counts, answer) })
    and every answer: Answer {
      if @holds(answer) and is_beyond(counts, answer) { answers.has(answer) }
    }
}

pub fn Collection.missing_from(self, counts: Counts) -> List<Answer> {
  claim @is_catch_up(result, counts)

  var missing = List<Answer>()
  for device, answers in @by_device {
    // So far, it's a catch-up for the devices that have been visited.
    invariant has_no_gaps(missing, counts)
    invariant every answer in missing { @holds(answer) and is_beyond(counts, answer) }
    invariant every answer: Answer {
      if @holds(answer) and is_beyond(counts, answer) and not _rest.has(answer.stamp.device) {
        missing.has(answer)
      }
    }

    known = counts.get(device) else 0
    if known < answers.size { missing.extend(answers[known..]) }
  }

  missing
}

// Whether these answers are the sender's reply to counts that this collection has had, now or at
// any time before.
pub spec fn Collection.is_owed(
  self,
  answers: [Answer],
  sender: Collection,
  counts: Counts,
) -> Bool {
  sender.is_catch_up(answers, counts) and @has_reached(counts) and @agrees_with(sender)
}
