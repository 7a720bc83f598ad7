// Whatever happens in a drawn run, the totals account for each answer and each planned crash.
import server/scenarios
import /src/main { play_script, simulated_output, total_of, with_tool }
import /src/sim/disk { Crash }

type Name = phone | laptop

type ScriptStep =
  | answer(Name)
  | wait_an_hour
  | set_online(Name, Bool)
  | crash(Name, Crash)
  | crash_while_saving(Name, Crash)
  | restart(Name)

type ScriptSteps = List<ScriptStep> where it.size <= 40

table crash_word(crash: Crash) -> Str {
  :kill      => "kill"
  :power_cut => "cut-power"
}

// Returns the events and the report of these steps, on a network with faults.
fn played_output(steps: [ScriptStep], seed: Int) -> Text {
  lines: List<Text> = steps.map(step => match step {
    :answer(name) => "answer {name} right gato"
    :wait_an_hour => "wait 1h"
    :set_online(name, is_online) => if is_online { "online {name}" } else { "offline {name}" }
    :crash(name, crash) => "{crash_word(crash)} {name}"
    :crash_while_saving(name, crash) => "{crash_word(crash)} {name} while saving"
    :restart(name) => "restart {name}"
  })

  text = "devices phone laptop\n" + lines.join("\n")
  result = play_script(text, "--detail events --seed {seed}", network: "--delay 20m")
  expect result.exit_code == 0
  result.stdout
}

const brackets = ascii_set("()")

// Expects the totals, and each device's events, to tell of just the answers that it counts.
fn expect_answers_are_accounted_for(output: Str) {
  recovered = if output.contains(" of them recovered") {
    total_of("of them recovered", output)
  } else {
    0
  }

  for name in Name.all {
    // Each cell of the due dates ends with its count, as in "(3)".
    counted = output.lines()
      .filter(line => line.starts_with("gato ") or line.starts_with("word-"))
      .sum(
        row => row.words().list()[3 + 3 * Int(name)].trim_chars(brackets).to_int()
          else panic("it's a count")
      )
    expect counted == total_of("saved", output) + recovered
    expect counted == ["saves", "merges", "recovers"].sum(verb => output.count("  {name} {verb} "))
  }
}

test "each device counts just the answers that a script's report tells of" (
  steps: ScriptSteps,
  seed: Int,
) with scenarios {
  with_tool(() => expect_answers_are_accounted_for(played_output(steps, seed)))
}

test "each device counts just the answers that a made-up run's report tells of" (seed: Int)
    with scenarios {
  options = "--devices 2 --days 5 --crashes 100 --recall 30 --detail events --seed {seed}"
  with_tool(() => expect_answers_are_accounted_for(simulated_output(options)))
}

test "each answer and each crash while saving either happens or is counted as skipped" (
  drawn: ScriptSteps,
  seed: Int,
) with scenarios {
  // The script's other crashes are of the other kind, so that the events tell them apart.
  (planned, other, event) = each(
    (Crash.kill, Crash.power_cut, " crashes\n"),
    (Crash.power_cut, Crash.kill, " loses power\n"),
  )
  steps: List<ScriptStep> = drawn.map(step => match step {
    :crash(name, _) => :crash(name, other)
    :crash_while_saving(name, _) => :crash_while_saving(name, planned)
    else => step
  })

  answers = steps.count(step => step is :answer(_))
  crashes = steps.count(step => step is :crash_while_saving(_, _))
  with_tool(() => {
    output = played_output(steps, seed)
    not_given = answers - total_of("saved", output) - total_of("interrupted", output)
    never_came = crashes - output.count(event)
    if not_given == 0 and never_came == 0 {
      expect not output.contains("Skipped:")
    } else {
      expect output.contains(
        "\nSkipped:  {not_given} of {answers} answers, {never_came} of {crashes} crashes while saving\n"
      )
    }
  })
}
