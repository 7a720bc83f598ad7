// The command, which sets up a simulated run and prints its report.
import cli
import io
import ./journal { Journal, Storage }
import ./report { Detail, Reporter }
import ./schedule { EarlyRule, OverdueRule, Policy, RightFactor, WrongFactor }
import ./script { Script }
import ./sim/learner { CardCount, Plan, SittingSize }
import ./sim/network { Faults, Percent, Span }
import ./sim/player
import ./sim/world { DeviceCount, Observer, Settings, World }

// The journal's claims would say little if other code could write its file.
claim never uses Storage.write_from except [Journal.append]

// Merges flashcard reviews among simulated devices, and checks that they agree on due dates.
data Options {
  right: RightFactor = 2.5,      // multiply a card's wait by this after a right answer
  wrong: WrongFactor = 0.5,      // multiply it by this after a wrong answer
  early: EarlyRule = :full,      // what a right answer counts for before its card is due
  overdue: OverdueRule = :wait,  // what a factor multiplies after its card was due
  loss: Percent = 20,            // lose this percentage of messages
  repeats: Percent = 10,         // deliver this percentage of the rest twice
  delay: Span = 2h,              // delay each message by up to this long
  seed: Int = 1,                 // the same seed and options give the same run
  detail: Detail = :totals,      // how much to print as the run goes
  history: Text?,                // print the first device's history of this card at the end
  command: Command,
}

type Command =
  | simulate(Simulate)      // make up a learner's days, with crashes and wrong clocks
  | play(script: cli.File)  // follow the steps in a script

type Days = Int where 0 <= it <= 36_500

data Simulate {
  devices: DeviceCount = 3,   // how many devices the learner has
  cards: CardCount = 12,      // how many cards there are
  days: Days = 30,            // how long the run is
  sitting: SittingSize = 10,  // the most cards that are answered in one sitting
  recall: Percent = 70,       // the percentage of answers that are right
  offline: Percent = 50,      // the percentage of the time that a device is offline
  crashes: Percent = 20,      // the percent chance that a device crashes in a day
  skew: Span = 6h,            // how far a clock may be ahead or behind
}

Options is cli.Cli {
  early as "--early",
  overdue as "--overdue",
  detail as "--detail",
  history as "--history CARD",
  command as "COMMAND"
}

Simulate is cli.Cli

// What happens to the devices in a run.
type Story = made_up(Plan) | scripted(Script)

fn Story.act_out(self, edit simulated: World, seed: Int) {
  match self {
    :made_up(plan) => learner.run(edit simulated, plan, seed)
    :scripted(written) => player.run(edit simulated, written)
  }
}

fn Story.script(self) -> read Script? {
  if self is :scripted(written) { written } else { none }
}

const first_device_names: List<Text> = ["phone", "laptop", "tablet"]

fn simulate(options: Options, chosen: Simulate) -> u8 {
  names = List.filled_by(chosen.devices, i => copy first_device_names.get(i) else "device-{i + 1}")
  plan = Plan {
    days: chosen.days,
    cards: learner.card_names(chosen.cards),
    sitting: chosen.sitting,
    recall: chosen.recall,
    offline: chosen.offline,
    crashes: chosen.crashes,
    skew: chosen.skew,
  }

  run(options, names, :made_up(plan))
}

fn play(options: Options, file: cli.File) -> u8 {
  text = io.read_text(file.path()) catch e { return io.report(2, "vocab-merge: {e}") }
  parsed = script.parse(text) catch e {
    return io.report(2, "vocab-merge: line {e.line_number}: {e.problem.message}")
  }

  run(options, parsed.names, :scripted(parsed))
}

fn Options.settings(self) -> Settings {
  Settings {
    seed: @seed,
    policy: Policy { right: @right, wrong: @wrong, early: @early, overdue: @overdue },
    faults: Faults { loss: @loss, repeats: @repeats, max_delay: @delay },
  }
}

// Acts out the story in a new world, settles it and prints the report. Returns the exit code.
fn run(options: Options, names: [Text], story: Story) -> u8 {
  var simulated = World(names.size, options.settings()), reporter = Reporter(names, options.detail)
  views = with Observer = edit reporter {
    story.act_out(edit simulated, options.seed)
    simulated.settle()
  }

  reporter.print_ending(simulated, views, options.history, story.script())
  if simulated.audit.violations.is_empty() { 0 } else { 1 }
}

fn main() -> u8 {
  options = cli.read<Options>("vocab-merge") catch e { return cli.report(e) }
  match options.command {
    :simulate(chosen) => simulate(options, chosen)
    :play(file) => play(options, file)
  }
}
