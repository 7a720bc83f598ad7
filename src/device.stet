// The rules that each device follows. It's told the time and handed its messages, and the only
// thing that it reaches by itself is its Storage.
//
// An answer is saved before it's held, and only answers that are held are shown or sent. Otherwise
// a crash could make a device forget an answer that it had sent, and use its number again.
part proofs/restart, proofs/sync

import ./collection { Collection, Counts }
import ./history { Answer, Review }
import ./journal { Damaged, Journal, Storage }
import ./schedule { Policy }
import ./stamp { DeviceId, Stamp }

pub type Device { pub readonly id: DeviceId, pub readonly collection: Collection, journal: Journal }
  // It holds just the answers that are saved in its journal.
  claim every answer: Answer { @collection.holds(answer) == @journal.answers.has(answer) }

  // They're saved once each, in an order that a restart can add them in.
  claim every later, answer in @journal.answers {
    every i in 0..later {
      @journal.answers[i].stamp.device != answer.stamp.device
        or @journal.answers[i].number < answer.number
    }
  }

// A sync is up to three messages, in this order. Each says all that's needed to act on it, so
// devices remember nothing about each other, and a sync that breaks off is made up for by the next.
pub type Message =
  | hello(Counts)                // This is what I have.
  | offer(Counts, List<Answer>)  // This is what I have, and here is what you lack.
  | rest(List<Answer>)           // And here is what you lack.

pub fn Message.answers(self) -> [Answer] {
  match self {
    :hello(_) => []
    :offer(_, answers) | :rest(answers) => answers
  }
}

pub data Merged {
  answer: Answer,
  // How many of the card's answers come after this one, and so were run through again.
  later_answers: Size,
}

pub data Receipt { merged: List<Merged>, reply: Message? }

spec fn has_disk_failed() -> Bool { Storage.write_from failed _ or Storage.sync failed _ }

// Starts a device from what's in its Storage, which is nothing the first time.
pub fn Device.start(id: DeviceId, policy: Policy) -> Device {
  claim if succeeds { result.id == id and result.collection.policy == policy }

  // Its journal is the one on the disk, and it holds every answer that it held before a crash.
  claim if succeeds { result.journal.has_survived() }
  claim every earlier: Device {
    if succeeds and earlier.journal.has_survived() {
      result.collection.holds_all(earlier.collection)
    }
  }

  // If the disk works, a write that was lost or cut short doesn't stop it from starting.
  claim every earlier: Device {
    if earlier.journal.is_all_there_is() and not has_disk_failed() {
      succeeds and earlier.collection.holds_all(result.collection)
    }
  }

  (journal, saved) = Journal.open()
  var collection = Collection(policy)
  for index, answer in saved {
    invariant collection.policy == policy
    invariant every held: Answer { collection.holds(held) == saved[..index].has(held) }

    invariant every later, one in saved[..index] {
      every i in 0..later {
        saved[i].stamp.device != one.stamp.device or saved[i].number < one.number
      }
    }

    // A journal that a device wrote has no gap or repeat.
    prove every earlier: Device {
      if earlier.journal.answers == saved { collection.is_next(answer) }
    } by {
      if earlier.journal.answers == saved { replays_in_order(earlier, collection, index) }
    }

    if not collection.is_next(answer) { fail Damaged { line_number: index + 1 } }
    _ = collection.add(answer)
  }

  Device { id, collection, journal }
}

// Saves an answer that the learner gave on this device.
pub fn Device.answer(edit self, review: Review) -> Answer {
  claim if succeeds {
    result.review == review and @collection.holds(result) and not (old @collection).holds(result)
  }

  claim if succeeds {
    every seen: Answer {
      if (old @collection).holds(seen) { seen.stamp.is_before(result.stamp) }
    }
  }

  // Its stamp has the clock's reading, unless an answer that it had seen has a later one.
  claim if succeeds {
    result.stamp.reading == review.answered_at
      or result.stamp.reading > review.answered_at
        and (old @collection).has_reading(result.stamp.reading)
  }

  // It adds that one answer, under this device's next number, and drops none.
  claim if succeeds {
    result.stamp.device == @id and result.number == (old @collection).count_from(@id)
  }

  claim if succeeds {
    every held: Answer {
      @collection.holds(held) == (held == result or (old @collection).holds(held))
    }
  }

  claim if fails { identical(self, old self) }
  claim @id == old @id and @collection.policy == old @collection.policy
  claim (old @journal.saved).is_prefix_of(@journal.saved)
  claim before Storage.write_from(offset, _) { offset >= (old @journal.saved).size }
  claim fails == has_disk_failed()
  claim before Collection.add(_, added) { Journal.append(_, added) returned _ }

  answer = Answer {
    review,
    stamp: Stamp.next(@collection.latest, review.answered_at, @id),
    number: @collection.count_from(@id),
  }

  _ = @take_in(answer)
  answer
}

// Saves an answer and then holds it. Returns how many of the card's answers come after it.
fn Device.take_in(edit self, answer: Answer) -> Size {
  proved require @collection.is_next(answer)

  claim if succeeds {
    every held: Answer {
      @collection.holds(held) == (held == answer or (old @collection).holds(held))
    }
  }

  claim if fails { identical(self, old self) }
  claim fails == has_disk_failed()
  claim @id == old @id and @collection.policy == old @collection.policy
  claim (old @journal.saved).is_prefix_of(@journal.saved)

  @journal.append(answer)
  @collection.add(answer)
}

// Returns the message that begins a sync.
pub fn Device.hello(self) -> Message {
  claim result is :hello(counts) and @collection.has_counts(counts)

  :hello(@collection.counts())
}

// Whether a device that holds this collection replies with all that the other side lacks. It only
// keeps quiet if there's nothing to send, and after a hello, nothing to ask for either.
spec fn is_full_reply(reply: Message?, message: Message, held: Collection) -> Bool {
  match message {
    :hello(theirs) => {
      reply is some(:offer(ours, answers))
          and held.has_counts(ours)
          and held.is_catch_up(answers, theirs)
        or reply is none and held.has_counts(theirs)
    }
    :offer(theirs, _) => {
      reply is some(:rest(answers)) and held.is_catch_up(answers, theirs)
        or reply is none and held.is_catch_up([], theirs)
    }
    :rest(_) => reply is none
  }
}

pub fn Device.receive(edit self, message: Message) -> Receipt {
  claim @id == old @id and @collection.policy == old @collection.policy
  claim every held: Answer {
    if (old @collection).holds(held) { @collection.holds(held) }
  }

  claim every held: Answer {
    if @collection.holds(held) { (old @collection).holds(held) or message.answers().has(held) }
  }

  // One message is enough to catch up with its sender, however late or often it arrives.
  claim every sender: Collection, counts: Counts {
    if succeeds and (old @collection).is_owed(message.answers(), sender, counts) {
      @collection.holds_all(sender)
    }
  }

  // The receipt lists just the answers that are new, which is how the audit learns of them.
  claim if succeeds {
    every held: Answer {
      result.merged.any(one => one.answer == held)
        == (@collection.holds(held) and not (old @collection).holds(held))
    }
  }

  claim if message.answers().is_empty() { identical(self, old self) }
  claim if succeeds { is_full_reply(result.reply, message, @collection) }
  claim (old @journal.saved).is_prefix_of(@journal.saved)
  claim before Storage.write_from(offset, _) { offset >= (old @journal.saved).size }
  claim fails == has_disk_failed()
  claim before Collection.add(_, added) { Journal.append(_, added) returned _ }

  merged = @merge(message.answers())
  Receipt { merged, reply: @reply_to(message) }
}

fn Device.merge(edit self, answers: [Answer]) -> List<Merged> {
  claim (old @journal.saved).is_prefix_of(@journal.saved)
  claim fails == has_disk_failed()
  claim if answers.is_empty() { identical(self, old self) }
  claim @id == old @id and @collection.policy == old @collection.policy
  claim every held: Answer {
    if (old @collection).holds(held) { @collection.holds(held) }
  }

  claim every held: Answer {
    if @collection.holds(held) { (old @collection).holds(held) or answers.has(held) }
  }

  claim every sender: Collection, counts: Counts {
    if succeeds and (old @collection).is_owed(answers, sender, counts) {
      @collection.holds_all(sender)
    }
  }

  claim if succeeds {
    every held: Answer {
      result.any(one => one.answer == held)
        == (@collection.holds(held) and not (old @collection).holds(held))
    }
  }

  var merged = List<Merged>()
  for at, answer in answers {
    // If these answers are owed, all so far are held, so this one can't leave a gap.
    invariant every sender: Collection, counts: Counts {
      if (old @collection).is_owed(answers, sender, counts) {
        every i in 0..at { @collection.holds(answers[i]) }
      }
    }

    prove every sender: Collection, counts: Counts {
      if (old @collection).is_owed(answers, sender, counts) {
        @collection.holds(answer) or @collection.is_next(answer)
      }
    } by {
      if (old @collection).is_owed(answers, sender, counts) {
        none_is_refused(old @collection, @collection, answers, at, sender, counts)
      }
    }

    // Any other is a repeat, or would leave a gap and will be sent again after what it follows.
    if @collection.is_next(answer) {
      merged.push(Merged { answer, later_answers: @take_in(answer) })
    }
  }

  merged
}

fn Device.reply_to(self, message: Message) -> Message? {
  claim is_full_reply(result, message, @collection)

  match message {
    :hello(theirs) => {
      ours = @collection.counts()
      if ours == theirs { none } else { :offer(ours, @collection.missing_from(theirs)) }
    }
    :offer(theirs, _) => {
      missing = @collection.missing_from(theirs)
      if missing.is_empty() { none } else { :rest(missing) }
    }
    :rest(_) => none
  }
}
