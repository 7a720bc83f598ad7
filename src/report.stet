// Puts a run into words: a line for each event, the totals, the due dates, a card's history
// and the verdict.
import printf
import time
import unicode
import ./device { Message }
import ./history { Answer, Review, Row }
import ./schedule { Wait }
import ./script { Script }
import ./sim/audit { Rule, View, Violation }
import ./sim/world { Event, Observer, World }
import ./stamp { DeviceId }
import ./totals { Totals }

pub type Detail = totals | events | messages

// Counts a run's events, and prints as many of them as `detail` asks for.
pub type Reporter { names: List<Text>, detail: Detail, totals: Totals = Totals() }

pub fn Reporter.new(take names: List<Text>, detail: Detail) -> Reporter {
  Reporter { names, detail }
}

pub Reporter is Observer {
  fn note(edit self, at: Moment, id: DeviceId, event: Event) {
    @totals.count(id, event)
    if @detail is :totals { return }
    for line in @describe(event) {
      Console.print(printf.replace_control_chars("{date_and_time(at)}  {@names[id]} {line}"))
    }
  }
}

fn Reporter.describe(self, event: Event) -> List<Text> {
  match event {
    :answered(answer) => ["saves {@answer_text(answer)}"]
    :interrupted(review) => ["is interrupted while saving {review_text(review)}"]
    :not_answered(review) => ["is down, and can't take {review_text(review)}"]
    :sent(to, message, fate) => @traffic(
      "sends {message_text(message)} to {@names[to]}" + match fate {
        :sent => ""
        :lost => ", which is lost"
        :repeated => ", which is repeated"
      }
    )
    :received(from, message, merged) => {
      @traffic("gets {message_text(message)} from {@names[from]}") + merged.map(one => {
        later = one.later_answers.with_noun("later answer", "later answers")
        "merges {@answer_text(one.answer)}"
          + if one.later_answers > 0 { ", before {later}" } else { "" }
      })
    }
    :missed(from, message) => @traffic("misses {message_text(message)} from {@names[from]}")
    :merge_interrupted(from, message) => {
      ["is interrupted while merging {message_text(message)} from {@names[from]}"]
    }
    :went_online => ["goes online"]
    :went_offline => ["goes offline"]
    :clock_set(error) => {
      direction = if error < 0s { "behind" } else { "ahead" }
      ["has its clock set {time.format_duration(error.abs())} {direction}"]
    }
    :crashed(:kill) => ["crashes"]
    :crashed(:power_cut) => ["loses power"]
    :crash_called_off => []
    :restarted => ["restarts"]
    :recovered(answer) => ["recovers {@answer_text(answer)}"]
  }
}

fn Reporter.traffic(self, take line: Text) -> List<Text> {
  if @detail is :messages { [line] } else { [] }
}

fn date_and_time(at: Moment) -> Text { "{time.date(at)} {time.time_of_day(at.round_down(1s))}" }

fn review_text(review: Review) -> Text { "\"{review.card}\" {review.grade}" }

fn Reporter.answer_text(self, answer: Answer) -> Text {
  at = answer.stamp
  "{review_text(answer.review)} [{date_and_time(at.reading)} +{at.counter} {@names[at.device]}]"
}

fn message_text(message: Message) -> Text {
  answers = message.answers().size.with_noun("answer", "answers")
  match message {
    :hello(_) => "a hello"
    :offer(_, _) => "an offer of {answers}"
    :rest(_) => "a reply of {answers}"
  }
}

// Prints what follows the last sync, which left the devices showing these views.
pub fn Reporter.print_ending(
  self,
  settled: World,
  views: [View],
  history_card: Text?,
  played: Script?,
) {
  first = settled.device(0) else panic("the last sync restarts every device")
  if @detail is not :totals { Console.print("") }
  Console.print("Due dates after a last sync, with the number of answers counted:")
  Console.print(due_table(@names, views.map(view => some(view))))
  if history_card is some(card) { print_history(@names, settled, 0, card) }
  for line in @totals.lines(first.collection, played) { Console.print(line) }
  Console.print("")
  Console.print(verdict(@names, settled.audit.violations.keys()))
}

pub fn print_due_dates(names: [Text], at: Moment, views: [View?]) {
  Console.print("Due dates at {date_and_time(at)}:")
  Console.print(due_table(names, views))
}

// Has a row for each card and a column for each device. A device that's down has no view.
fn due_table(names: [Text], views: [View?]) -> Text {
  var cards = Set<Text>()
  for view in views {
    if view is some(shown) { cards.extend(shown.keys()) }
  }

  var rows: List<List<Text>> = [["card"] + copy names]
  for card in cards.keys().sorted() { rows.push([card] + views.map(view => due_cell(view, card))) }
  unicode.format_table(rows, [])
}

fn due_cell(view: View?, card: Str) -> Text {
  cards = view else return "down"
  shown = cards.get(card) else return "new"
  due = shown.due else return "new"
  "{date_and_time(due)} ({shown.answers.size})"
}

// This only reads the world and doesn't audit it, so asking for a history can't change a run.
pub fn print_history(names: [Text], simulated: World, id: DeviceId, card: Str) {
  Console.print(history_table(names, id, card, simulated.device(id)?.collection.rows(card)))
}

// Has a line for each of the card's answers. A device that's down has no rows to give.
fn history_table(names: [Text], id: DeviceId, card: Str, rows: List<Row>?) -> Text {
  title = printf.replace_control_chars("History of \"{card}\" on {names[id]}:")
  held = rows else return "{title}\ndown\n"
  if held.is_empty() { return "{title}\nnew\n" }

  var cells: List<List<Text>> = [["answered", "device", "grade", "credit", "wait", "due"]]
  for row in held {
    cells.push([
      date_and_time(row.answer.review.answered_at),
      names[row.answer.stamp.device],
      row.answer.review.grade.name,
      if row.credit is :early(percent) | :overdue(percent) { "{percent}%" } else { "full" },
      wait_text(row.wait),
      date_and_time(row.due),
    ])
  }

  "{title}\n{unicode.format_table(cells, [])}"
}

fn wait_text(wait: Wait) -> Text {
  (days, hours, minutes, seconds) = (wait / 86_400, wait / 3600 % 24, wait / 60 % 60, wait % 60)
  "{days}d {hours.zero_pad(2)}:{minutes.zero_pad(2)}:{seconds.zero_pad(2)}"
}

// Has a line for each rule, which names the first place that it was broken.
fn verdict(names: [Text], violations: [Violation]) -> Text {
  Rule.all
    .map(rule => {
      first = violations.first_where(violation => violation.rule == rule)
        else return "ok      {rule.text}"
      printf.replace_control_chars("BROKEN  {rule.text}: \"{first.card}\" on {names[first.device]}")
    })
    .join("\n")
}
