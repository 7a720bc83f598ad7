// What follows from the claims on each message, for a whole sync. The program calls none of this.
part of device

// Hands each message of one sync straight to the other device, which `a` begins.
pub fn one_sync_is_enough(edit a: Device, edit b: Device) {
  spec do_agree = (old a.collection).agrees_with(old b.collection)

  // Unless a save fails, both end up with just the answers that either had.
  claim if succeeds and do_agree {
    every answer: Answer {
      a.collection.holds(answer)
          == ((old a.collection).holds(answer) or (old b.collection).holds(answer))
        and b.collection.holds(answer) == a.collection.holds(answer)
    }
  }

  claim if succeeds and do_agree and a.collection.policy == b.collection.policy {
    every card: Text { a.collection.due(card) == b.collection.due(card) }
  }

  spec first = a.collection
  spec second = b.collection
  hello = a.hello()
  offer = b.receive(hello).reply
  prove hello is :hello(counts) and first.has_reached(counts)
  if offer is some(message) {
    // The offer has all that `a` lacks.
    prove hello is :hello(counts) and second.is_catch_up(message.answers(), counts)
    rest = a.receive(message).reply
    prove if do_agree { a.collection.holds_all(b.collection) }

    if rest is some(last) {
      // And the rest has all that `b` lacks.
      prove if do_agree {
        message is :offer(counts, _) and b.collection.is_owed(last.answers(), a.collection, counts)
      }

      _ = b.receive(last)
    }
  }

  prove if do_agree {
    a.collection.holds_all(b.collection) and b.collection.holds_all(a.collection)
  }

  prove every card: Text {
    if do_agree and a.collection.policy == b.collection.policy {
      a.collection.due(card) == b.collection.due(card)
    }
  } by {
    if do_agree and a.collection.policy == b.collection.policy {
      collection.same_answers_give_same_due_dates(a.collection, b.collection, card)
    }
  }
}

// A device drops no answer, so a reply is still owed to it after whatever happened meanwhile.
pub proof fn a_reply_can_be_late(asker: Collection, counts: Counts, later: Collection) {
  require asker.has_counts(counts)
  require later.holds_all(asker)

  claim later.has_reached(counts)

  prove every device: DeviceId { asker.count_from(device) <= later.count_from(device) } by {
    a_count_never_falls(asker, later, device)
  }
}

// Partway through the answers that it's owed, a device either has the next one or can add it.
proof fn none_is_refused(
  start: Collection,
  now: Collection,
  answers: [Answer],
  at: Int,
  sender: Collection,
  counts: Counts,
) {
  require 0 <= at < answers.size, start.is_owed(answers, sender, counts)
  require now.holds_all(start)
  require every held: Answer {
    if now.holds(held) { start.holds(held) or answers.has(held) }
  }

  require every i in 0..at { now.holds(answers[i]) }

  claim now.holds(answers[at]) or now.is_next(answers[at])

  // The counts or the answer before it rule out a gap, and agreement rules out a clash.
  answer = answers[at]
  device = answer.stamp.device
  a_count_never_falls(start, now, device)
  prove sender.holds(answer)
  prove answer.number <= now.count_from(device)
}

proof fn a_count_never_falls(earlier: Collection, later: Collection, device: DeviceId) {
  require later.holds_all(earlier)

  claim earlier.count_from(device) <= later.count_from(device)

  count = earlier.count_from(device)
  if count > 0 { prove earlier.holds(earlier.by_device[device][count - 1]) }
}
