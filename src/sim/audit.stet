// Watches a run from outside, and checks what the devices show against what the learner did.
//
// It orders answers and works out due dates in its own plain way. Don't share that code with the
// devices, or one slip would change both.
import /src/history { Answer, Review }
import /src/schedule { Policy }
import /src/stamp { DeviceId }

pub table Rule | text: Str {
  agreed       | "devices that hold the same answers show the same due dates"
  kept         | "no saved answer is lost, and each reaches every device"
  counted_once | "no answer counts twice"
  ordered      | "each answer is stamped after all that its device had seen"
  replayed     | "each due date follows from the card's answers in timestamp order"
}

pub data Violation { rule: Rule, device: DeviceId, card: Text }

// What a device shows for one card, and the answers that it counted.
pub data CardView { answers: List<Answer>, due: Moment? }
pub type View = Map<Text, CardView>

type Position = (Moment, Size, DeviceId)

pub type Audit {
  policy: Policy,
  // How many times the learner made each review, and how many of those were confirmed as saved.
  // One that a crash interrupted is allowed to survive, but doesn't have to.
  attempted: Map<Review, Int> = Map(),
  confirmed: Map<Review, Int> = Map(),
  latest_seen: Map<DeviceId, Position> = Map(),
  pub readonly violations: Set<Violation> = Set(),
}

pub fn Audit.new(policy: Policy) -> Audit { Audit { policy } }

fn position(answer: Answer) -> Position {
  (answer.stamp.reading, answer.stamp.counter, answer.stamp.device)
}

fn Audit.check(edit self, holds: Bool, rule: Rule, device: DeviceId, card: Str) {
  if not holds { @violations.add(Violation { rule, device, card }) }
}

pub fn Audit.note_attempt(edit self, review: Review) { @attempted.increment(review) }

pub fn Audit.note_saved(edit self, device: DeviceId, review: Review, answer: Answer) {
  @confirmed.increment(review)
  is_latest = @latest_seen.get(device) is not some(latest) or latest < position(answer)
  @check(is_latest, :ordered, device, review.card)
  @note_seen(device, answer)
}

pub fn Audit.note_seen(edit self, device: DeviceId, answer: Answer) {
  edit latest = @latest_seen.get_or_insert(device, position(answer))
  if latest < position(answer) { latest = position(answer) }
}

fn replay(answers: [Answer], policy: Policy) -> Moment? {
  var seconds: i128 = 24 * 60 * 60, due: Moment? = none
  var clock: Moment? = none, reading: Moment? = none  // These are the previous answer's.
  for answer in answers.sorted_by(position) {
    gap = clock.map(at => i128(max(answer.review.answered_at - at, 0s) / 1s))
    since_stamp = reading.map(at => i128((answer.review.answered_at - at) / 1s))
    counted = if policy.overdue is :gap { max(seconds, since_stamp else 0) } else { seconds }
    seconds = match answer.review.grade {
      :right if policy.early is :earned and gap is some(waited) and waited < seconds => {
        min(seconds + (waited * (policy.right.units - 1000) + 999) / 1000, 36_500 * 24 * 60 * 60)
      }
      :right => min((counted * policy.right.units + 999) / 1000, 36_500 * 24 * 60 * 60)
      :wrong => max(min(counted * policy.wrong.units / 1000, seconds - 1), 60)
    }

    due = answer.review.answered_at + Duration.from_seconds(Int(seconds))
    clock = answer.review.answered_at
    reading = answer.stamp.reading
  }

  due
}

fn count_reviews(view: View) -> Map<Review, Int> {
  var counts = Map<Review, Int>()
  for _, shown in view {
    for answer in shown.answers { counts.increment(answer.review) }
  }

  counts
}

// Checks what has to hold of a device at any time.
pub fn Audit.check_device(edit self, device: DeviceId, view: View) {
  for card, shown in view {
    is_own = shown.answers.all(answer => answer.review.card == card)
    @check(is_own and shown.due == replay(shown.answers, @policy), :replayed, device, card)
    @check(
      Set.of(shown.answers.map(position)).size == shown.answers.size,
      :counted_once,
      device,
      card,
    )
  }

  for review, count in count_reviews(view) {
    @check(count <= (@attempted.get(review) else 0), :counted_once, device, review.card)
  }
}

pub fn Audit.check_restart(edit self, device: DeviceId, before: View, after: View) {
  @check_device(device, after)
  for card, shown in before {
    is_kept = after.get(card) is some(now) and Set.of(now.answers).has_all(Set.of(shown.answers))
    @check(is_kept, :kept, device, card)
  }

  for _, shown in after {
    for answer in shown.answers { @note_seen(device, answer) }
  }
}

// Checks every device's view, once they've all had the chance to sync.
pub fn Audit.check_settled(edit self, views: [View]) {
  for device, view in views {
    @check_device(device, view)
    held = count_reviews(view)
    for review, count in copy @confirmed {
      @check((held.get(review) else 0) >= count, :kept, device, review.card)
    }

    for card in view.keys() + views[0].keys() {
      @check(view.get(card) == views[0].get(card), :agreed, device, card)
    }
  }
}
