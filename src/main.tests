// What the tests in src/command/ share. They run the real main on a simulated machine.
import server/scenarios { CommandResult, run_command, write_file }

pub fn with_tool(scene: fn()) { scenarios.run(main, autostart: false, scene) }

// On this network, a script's results can be worked out by hand.
const no_faults = "--loss 0 --repeats 0 --delay 0s"

// Leaves the network's options as they are by default.
pub const default_faults = ""

pub fn play_script(text: [u8], options: Str = "", network: Str = no_faults) -> CommandResult {
  write_file("script", text)
  run_command("play script {options} {network}")
}

pub const sound_verdict = """
  ok      devices that hold the same answers show the same due dates
  ok      no saved answer is lost, and each reaches every device
  ok      no answer counts twice
  ok      each answer is stamped after all that its device had seen
  ok      each due date follows from the card's answers in timestamp order

  """

// The result of a run that prints this, and then finds that every rule held.
pub fn sound_run(printed: Str) -> CommandResult {
  CommandResult { stdout: "{printed}\n\n{sound_verdict}" }
}

// Returns what a made-up run prints, and expects every rule to hold in it.
pub fn simulated_output(options: Str) -> Text {
  result = run_command("simulate {options}")
  expect result.exit_code == 0
  result.stdout
}

// Returns the number before a word in the totals, such as the 3 in "3 lost".
pub fn total_of(label: Str, output: Str) -> Int {
  totals = output.cut_text("\nAnswers:").1 else panic("a report has totals")
  before = totals.cut_text(" {label}").0
  before.words().last()?.to_int() else panic("no total is called {label}")
}
