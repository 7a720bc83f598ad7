// Counts what happens in a run, for the totals near the end of its report.
import ./collection { Collection }
import ./script { Script }
import ./sim/world { Event }
import ./stamp { DeviceId }

pub type Totals {
  saved: Int = 0,
  interrupted: Int = 0,
  recovered: Int = 0,
  merged: Int = 0,
  late: Int = 0,
  repeats_ignored: Int = 0,
  sent: Int = 0,
  lost: Int = 0,
  repeated: Int = 0,
  missed: Int = 0,
  crashes: Int = 0,
  not_answered: Int = 0,
  crashes_called_off: Int = 0,
}

pub fn Totals.new() -> Totals { Totals {} }

pub fn Totals.count(edit self, id: DeviceId, event: Event) {
  match event {
    :answered(_) => @saved += 1
    :interrupted(_) => @interrupted += 1
    // Any other was in an interrupted merge, and is counted for the device that it was given on.
    :recovered(answer) => if answer.stamp.device == id { @recovered += 1 }
    :sent(_, _, fate) => {
      @sent += 1
      if fate is :lost { @lost += 1 }
      if fate is :repeated { @repeated += 1 }
    }
    :received(_, message, merged) => {
      @merged += merged.size
      @late += merged.count(one => one.later_answers > 0)
      @repeats_ignored += message.answers().size - merged.size
    }
    :missed(_, _) | :merge_interrupted(_, _) => @missed += 1
    :crashed(_) => @crashes += 1
    :not_answered(_) => @not_answered += 1
    :crash_called_off => @crashes_called_off += 1
    :went_online | :went_offline | :clock_set(_) | :restarted => {}
  }
}

// `held` is what a device holds after the last sync, and `played` is none for a made-up run.
pub fn Totals.lines(self, held: Collection, played: Script?) -> List<Text> {
  recovered = if @interrupted > 0 { ", {@recovered} of them recovered" } else { "" }
  var lines: List<Text> = [
    "Answers:  {@saved} saved, {@interrupted} interrupted by a crash{recovered}",
    "Merges:   {@merged} made, {@late} of them late, {@repeats_ignored} repeats ignored",
    "Messages: {@sent} sent, {@lost} lost, {@repeated} repeated, {@missed} missed",
    "Crashes:  {@crashes}",
  ]

  if held.policy.early is :earned {
    (early, right) = count_early_and_right(held)
    lines.push("Early:    {early} of {right} right answers")
  }

  if played is some(written) and (@not_answered > 0 or @crashes_called_off > 0) {
    answers = written.steps.count(step => step is :answer(_, _, _))
    crashes = written.steps.count(step => step is :crash_while_saving(_, _))
    lines.push(
      "Skipped:  {@not_answered} of {answers} answers, "
        + "{@crashes_called_off} of {crashes} crashes while saving"
    )
  }

  lines
}

fn count_early_and_right(held: Collection) -> (Int, Int) {
  var early = 0, right = 0
  for _, past in held.by_card {
    rows = past.rows()
    early += rows.count(row => row.credit is :early(_))
    right += rows.count(row => row.answer.review.grade is :right)
  }

  (early, right)
}
