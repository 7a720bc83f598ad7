// What the tests in src/command/ share. They run the real main on a simulated machine.
import server/scenarios { CommandResult, run_command, write_file }
import ./sim/world { Crash }

pub fn with_tool(scene: fn()) { scenarios.run(main, autostart: false, scene) }

// On this network, a script's results can be worked out by hand.
const no_faults = "--loss 0 --repeats 0 --delay 0s"

// Leaves the network's options as they are by default.
pub const default_faults = ""

pub fn play_script(text: [u8], options: Str = "", network: Str = no_faults) -> CommandResult {
  write_file("script", text)
  run_command("play script {options} {network}")
}

pub const sound_verdict = """
  ok      devices that hold the same answers show the same due dates
  ok      no saved answer is lost, and each reaches every device
  ok      no answer counts twice
  ok      each answer is stamped after all that its device had seen
  ok      each due date follows from the card's answers in timestamp order

  """

// The result of a run that prints this, and then finds that every rule held.
pub fn sound_run(printed: Str) -> CommandResult {
  CommandResult { stdout: "{printed}\n\n{sound_verdict}" }
}

// Returns what a made-up run prints, and expects every rule to hold in it.
pub fn simulated_output(options: Str) -> Text {
  result = run_command("simulate {options}")
  expect result.exit_code == 0
  result.stdout
}

// Returns the number before a word in the totals, such as the 3 in "3 lost".
pub fn total_of(label: Str, output: Str) -> Int {
  totals = output.cut_text("\nAnswers:").1 else panic("a report has totals")
  before = totals.cut_text(" {label}").0
  before.words().last()?.to_int() else panic("no total is called {label}")
}

test "the trace tells of a crash in the middle of a save" with scenarios {
  text = """
    devices a b
    offline b
    clock a -90m
    kill a while saving
    answer a right gato
    answer a wrong perro
    show
    restart a
    cut-power a
    """

  with_tool(() => {
    expect play_script(text, "--detail messages").stdout.starts_with("""
      2027-01-01 00:00:00  b goes offline
      2027-01-01 00:00:00  a has its clock set 1h30m0s behind
      2027-01-01 00:00:00  a is interrupted while saving "gato" right
      2027-01-01 00:00:00  a crashes
      2027-01-01 00:00:00  a is down, and can't take "perro" wrong
      Due dates at 2027-01-01 00:00:00:
      card  a  b

      2027-01-01 00:00:00  a restarts
      2027-01-01 00:00:00  a recovers "gato" right [2026-12-31 22:30:00 +0 a]
      2027-01-01 00:00:00  a loses power
      2027-01-01 00:00:00  a restarts
      2027-01-01 00:00:00  b goes online
      2027-01-01 00:00:00  a sends a hello to b
      2027-01-01 00:00:00  b gets a hello from a
      2027-01-01 00:00:00  b sends an offer of 0 answers to a
      2027-01-01 00:00:00  a gets an offer of 0 answers from b
      2027-01-01 00:00:00  a sends a reply of 1 answer to b
      2027-01-01 00:00:00  b gets a reply of 1 answer from a
      2027-01-01 00:00:00  b merges "gato" right [2026-12-31 22:30:00 +0 a]
      """)
  })
}

test "the trace tells of a crash in the middle of a merge" with scenarios {
  text = """
    devices a b
    answer a right gato
    kill b while saving
    wait 1h
    """

  with_tool(() => {
    expect play_script(text, "--detail events").stdout.contains("""
      2027-01-01 01:00:00  b is interrupted while merging an offer of 1 answer from a
      2027-01-01 01:00:00  b crashes
      """)
  })
}

// ---- Answers that survive a crash

test "a restart says which answer it recovered, from a merge or from a save" with scenarios {
  text = """
    devices phone laptop
    answer phone right gato
    kill laptop while saving
    wait 1h
    restart laptop
    kill phone while saving
    answer phone right perro
    restart phone
    answer phone right perro
    """

  with_tool(() => {
    result = play_script(text, "--detail events")
    expect result == sound_run("""
      2027-01-01 00:00:00  phone saves "gato" right [2027-01-01 00:00:00 +0 phone]
      2027-01-01 01:00:00  laptop is interrupted while merging an offer of 1 answer from phone
      2027-01-01 01:00:00  laptop crashes
      2027-01-01 01:00:00  laptop restarts
      2027-01-01 01:00:00  laptop recovers "gato" right [2027-01-01 00:00:00 +0 phone]
      2027-01-01 01:00:00  phone is interrupted while saving "perro" right
      2027-01-01 01:00:00  phone crashes
      2027-01-01 01:00:00  phone restarts
      2027-01-01 01:00:00  phone recovers "perro" right [2027-01-01 01:00:00 +0 phone]
      2027-01-01 01:00:00  phone saves "perro" right [2027-01-01 01:00:00 +1 phone]
      2027-01-01 01:00:00  laptop merges "perro" right [2027-01-01 01:00:00 +0 phone]
      2027-01-01 01:00:00  laptop merges "perro" right [2027-01-01 01:00:00 +1 phone]

      Due dates after a last sync, with the number of answers counted:
      card   phone                    laptop
      gato   2027-01-03 12:00:00 (1)  2027-01-03 12:00:00 (1)
      perro  2027-01-07 07:00:00 (2)  2027-01-07 07:00:00 (2)

      Answers:  2 saved, 1 interrupted by a crash, 1 of them recovered
      Merges:   2 made, 0 of them late, 0 repeats ignored
      Messages: 8 sent, 0 lost, 0 repeated, 2 missed
      Crashes:  2
      """)
  })
}

test "a restart for the last sync says what it recovered, and only the first to find it does"
    with scenarios {
  text = """
    devices phone
    kill phone while saving
    answer phone right gato
    kill phone while saving
    restart phone
    """

  with_tool(() => {
    output = play_script(text + each("", "\nrestart phone\nkill phone"), "--detail events").stdout
    expect output.count(" recovers ") == 1 and output.contains("""
      2027-01-01 00:00:00  phone restarts
      2027-01-01 00:00:00  phone recovers "gato" right [2027-01-01 00:00:00 +0 phone]
      """)
    expect output.contains("\nAnswers:  0 saved, 1 interrupted by a crash, 1 of them recovered\n")
  })
}

test "the totals say whether an answer survived a power cut, even if it didn't" with scenarios {
  text = "devices phone\ncut-power phone while saving\nanswer phone right gato"
  with_tool(() => {
    var outcomes = Set<Int>()
    for seed in 0..12 {
      output = play_script(text, "--seed {seed}").stdout
      counted = output.count("\ngato ")
      expect output.contains(" 1 interrupted by a crash, {counted} of them recovered\n")
      outcomes.add(counted)
    }

    expect outcomes == Set.of([0, 1])
  })
}

type Name = phone | laptop

type ScriptStep =
  | answer(Name)
  | wait_an_hour
  | set_online(Name, Bool)
  | crash(Name, Crash)
  | crash_while_saving(Name, Crash)
  | restart(Name)

type ScriptSteps = List<ScriptStep> where it.size <= 40

table crash_word(crash: Crash) -> Str {
  :kill      => "kill"
  :power_cut => "cut-power"
}

// Returns the events and the report of these steps, on a network with faults.
fn played_output(steps: [ScriptStep], seed: Int) -> Text {
  lines: List<Text> = steps.map(step => match step {
    :answer(name) => "answer {name} right gato"
    :wait_an_hour => "wait 1h"
    :set_online(name, is_online) => if is_online { "online {name}" } else { "offline {name}" }
    :crash(name, crash) => "{crash_word(crash)} {name}"
    :crash_while_saving(name, crash) => "{crash_word(crash)} {name} while saving"
    :restart(name) => "restart {name}"
  })

  text = "devices phone laptop\n" + lines.join("\n")
  result = play_script(text, "--detail events --seed {seed}", network: "--delay 20m")
  expect result.exit_code == 0
  result.stdout
}

// Expects the totals, and each device's events, to tell of just the answers that it counts.
fn expect_answers_are_accounted_for(output: Str) {
  recovered = if output.contains(" of them recovered") {
    total_of("of them recovered", output)
  } else {
    0
  }

  for name in Name.all {
    // Each cell of the due dates ends with its count, as in "(3)".
    counted = output.lines()
      .filter(line => line.starts_with("gato ") or line.starts_with("word-"))
      .sum(
        row => row.words().list()[3 + 3 * Int(name)].trim_chars(brackets).to_int()
          else panic("it's a count")
      )
    expect counted == total_of("saved", output) + recovered
    expect counted == ["saves", "merges", "recovers"].sum(verb => output.count("  {name} {verb} "))
  }
}

const brackets = ascii_set("()")

test "each device counts just the answers that a script's report tells of" (
  steps: ScriptSteps,
  seed: Int,
) with scenarios {
  with_tool(() => expect_answers_are_accounted_for(played_output(steps, seed)))
}

test "each device counts just the answers that a made-up run's report tells of" (seed: Int)
    with scenarios {
  options = "--devices 2 --days 5 --crashes 100 --recall 30 --detail events --seed {seed}"
  with_tool(() => expect_answers_are_accounted_for(simulated_output(options)))
}

// ---- Skipped steps

test "the totals end with the steps that were skipped" with scenarios {
  text = """
    devices phone laptop
    kill phone
    answer phone right gato
    restart phone
    cut-power laptop while saving
    kill laptop while saving
    answer laptop right gato
    kill phone while saving
    """

  with_tool(() => {
    result = play_script(text, "--early earned")
    expect result == sound_run("""
      Due dates after a last sync, with the number of answers counted:
      card  phone                    laptop
      gato  2027-01-03 12:00:00 (1)  2027-01-03 12:00:00 (1)

      Answers:  0 saved, 1 interrupted by a crash, 1 of them recovered
      Merges:   1 made, 0 of them late, 0 repeats ignored
      Messages: 2 sent, 0 lost, 0 repeated, 0 missed
      Crashes:  2
      Early:    0 of 1 right answers
      Skipped:  1 of 2 answers, 2 of 3 crashes while saving
      """)
  })
}

test "the total of skipped steps keeps its words, whichever kind was skipped" with scenarios {
  (steps, counts) = each(
    ("answer laptop right gato\nkill phone while saving", "0 of 1 answers, 1 of 1"),
    ("kill phone\nanswer phone right gato", "1 of 1 answers, 0 of 0"),
    ("kill phone while saving\nkill phone", "0 of 0 answers, 1 of 1"),
  )

  with_tool(() => {
    result = play_script("devices phone laptop\n{steps}")
    expect result.exit_code == 0
    expect result.stdout.contains("\nSkipped:  {counts} crashes while saving\n\nok ")
  })
}

test "a made-up run has no steps to skip" with scenarios {
  with_tool(() => {
    expect not simulated_output("--days 10 --crashes 100").contains("Skipped:")
  })
}

test "each answer and each crash while saving either happens or is counted as skipped" (
  drawn: ScriptSteps,
  seed: Int,
) with scenarios {
  // The script's other crashes are of the other kind, so that the events tell them apart.
  (planned, other, event) = each(
    (Crash.kill, Crash.power_cut, " crashes\n"),
    (Crash.power_cut, Crash.kill, " loses power\n"),
  )
  steps: List<ScriptStep> = drawn.map(step => match step {
    :crash(name, _) => :crash(name, other)
    :crash_while_saving(name, _) => :crash_while_saving(name, planned)
    else => step
  })

  answers = steps.count(step => step is :answer(_))
  crashes = steps.count(step => step is :crash_while_saving(_, _))
  with_tool(() => {
    output = played_output(steps, seed)
    not_given = answers - total_of("saved", output) - total_of("interrupted", output)
    never_came = crashes - output.count(event)
    if not_given == 0 and never_came == 0 {
      expect not output.contains("Skipped:")
    } else {
      expect output.contains(
        "\nSkipped:  {not_given} of {answers} answers, {never_came} of {crashes} crashes while saving\n"
      )
    }
  })
}
