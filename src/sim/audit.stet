// Watches a run from outside, and checks what the devices show against what the learner did.
//
// It orders answers and works out due dates in its own plain way. Don't share that code with the
// devices, or one slip would change both.
import /src/history { Answer, Review }
import /src/schedule { Policy }
import /src/stamp { DeviceId }

pub table Rule | text: Str {
  agreed       | "devices that hold the same answers show the same due dates"
  kept         | "no saved answer is lost, and each reaches every device"
  counted_once | "no answer counts twice"
  ordered      | "each answer is stamped after all that its device had seen"
  replayed     | "each due date follows from the card's answers in timestamp order"
}

pub data Violation { rule: Rule, device: DeviceId, card: Text }

// What a device shows for one card, and the answers that it counted.
pub data CardView { answers: List<Answer>, due: Moment? }
pub type View = Map<Text, CardView>

type Position = (Moment, Size, DeviceId)

pub type Audit {
  policy: Policy,
  // How many times the learner made each review, and how many of those were confirmed as saved.
  // One that a crash interrupted is allowed to survive, but doesn't have to.
  attempted: Map<Review, Int> = Map(),
  confirmed: Map<Review, Int> = Map(),
  latest_seen: Map<DeviceId, Position> = Map(),
  pub readonly violations: Set<Violation> = Set(),
}

pub fn Audit.new(policy: Policy) -> Audit { Audit { policy } }

fn position(answer: Answer) -> Position {
  (answer.stamp.reading, answer.stamp.counter, answer.stamp.device)
}

fn Audit.check(edit self, holds: Bool, rule: Rule, device: DeviceId, card: Str) {
  if not holds { @violations.add(Violation { rule, device, card }) }
}

pub fn Audit.note_attempt(edit self, review: Review) { @attempted.increment(review) }

pub fn Audit.note_saved(edit self, device: DeviceId, review: Review, answer: Answer) {
  @confirmed.increment(review)
  is_latest = @latest_seen.get(device) is not some(latest) or latest < position(answer)
  @check(is_latest, :ordered, device, review.card)
  @note_seen(device, answer)
}

pub fn Audit.note_seen(edit self, device: DeviceId, answer: Answer) {
  edit latest = @latest_seen.get_or_insert(device, position(answer))
  if latest < position(answer) { latest = position(answer) }
}

// Waits and gaps are whole seconds, and a factor's `units` are thousandths.
const first_wait = 24 * 60 * 60
const shortest_wait = 60
const longest_wait = 36_500 * 24 * 60 * 60

// Runs through a card's answers in timestamp order. It's due one wait after the last.
fn replay(answers: [Answer], policy: Policy) -> Moment? {
  in_order = answers.sorted_by(position)
  var wait: i128 = first_wait
  for i, answer in in_order {
    wait =
      wait_left_by(answer, in_order.get(i - 1), wait, policy).clamp(shortest_wait, longest_wait)
  }

  (try in_order.last()).review.answered_at + Duration.from_seconds(Int(wait))
}

fn wait_left_by(answer: Answer, previous: read Answer?, wait: i128, policy: Policy) -> i128 {
  (right, wrong) = (policy.right.units, policy.wrong.units)
  is_right = answer.review.grade is :right

  // A card's first answer is neither early nor overdue.
  if previous is some(before) {
    // An early right answer adds just what its gap earns.
    since_clock = seconds_between(before.review.answered_at, answer.review.answered_at)
    is_early = policy.early is :earned and is_right and since_clock < wait
    if is_early { return wait + rounded_up(since_clock * (right - 1000)) }

    // An overdue answer multiplies its gap, but a wrong one still takes a second off the wait.
    since_stamp = seconds_between(before.stamp.reading, answer.review.answered_at)
    is_overdue = policy.overdue is :gap and since_stamp > wait
    if is_overdue and is_right { return rounded_up(since_stamp * right) }
    if is_overdue { return min(rounded_down(since_stamp * wrong), wait - 1) }
  }

  // Any other answer multiplies the wait.
  if is_right { rounded_up(wait * right) } else { rounded_down(wait * wrong) }
}

fn seconds_between(start: Moment, end: Moment) -> i128 { max(end - start, 0s) / 1s }

fn rounded_up(thousandths: i128) -> i128 { (thousandths + 999) / 1000 }

fn rounded_down(thousandths: i128) -> i128 { thousandths / 1000 }

fn count_reviews(view: View) -> Map<Review, Int> {
  var counts = Map<Review, Int>()
  for _, shown in view {
    for answer in shown.answers { counts.increment(answer.review) }
  }

  counts
}

// Checks what has to hold of a device at any time.
pub fn Audit.check_device(edit self, device: DeviceId, view: View) {
  for card, shown in view {
    is_own = shown.answers.all(answer => answer.review.card == card)
    @check(is_own and shown.due == replay(shown.answers, @policy), :replayed, device, card)
    @check(
      Set.of(shown.answers.map(position)).size == shown.answers.size,
      :counted_once,
      device,
      card,
    )
  }

  for review, count in count_reviews(view) {
    @check(count <= (@attempted.get(review) else 0), :counted_once, device, review.card)
  }
}

pub fn Audit.check_restart(edit self, device: DeviceId, before: View, after: View) {
  @check_device(device, after)
  for card, shown in before {
    is_kept = after.get(card) is some(now) and Set.of(now.answers).has_all(Set.of(shown.answers))
    @check(is_kept, :kept, device, card)
  }

  for _, shown in after {
    for answer in shown.answers { @note_seen(device, answer) }
  }
}

// Checks every device's view, once they've all had the chance to sync.
pub fn Audit.check_settled(edit self, views: [View]) {
  for device, view in views {
    @check_device(device, view)
    held = count_reviews(view)
    for review, count in copy @confirmed {
      @check((held.get(review) else 0) >= count, :kept, device, review.card)
    }

    for card in view.keys() + views[0].keys() {
      @check(view.get(card) == views[0].get(card), :agreed, device, card)
    }
  }
}
