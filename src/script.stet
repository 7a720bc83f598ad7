// Reads a run that someone wrote out by hand, with a step on each line. README.md lists the steps.
import time
import ./schedule { Grade }
import ./sim/disk { Crash }
import ./sim/network { longest_span }
import ./sim/world { DeviceCount }
import ./stamp { DeviceId }

pub type Step =
  | answer(DeviceId, Grade, card: Text)
  | wait(Duration)
  | set_online(DeviceId, Bool)
  | set_clock(DeviceId, Duration)
  | crash(DeviceId, Crash)
  | crash_while_saving(DeviceId, Crash)
  | restart(DeviceId)
  | show
  | history(DeviceId, card: Text)

// A step's DeviceId is a position in `names`.
pub type Script { pub readonly names: List<Text>, pub readonly steps: List<Step> }

pub table Problem | message: LogLine {
  no_devices      | "a script has to begin with `devices` and at least one name"
  many_devices    | "a script can have up to 1,000 devices"
  repeated_device | "two devices have the same name"
  unknown_device  | "no device has that name"
  unknown_step    | "expected a step, such as `answer phone right gato`, `wait 2d` or `show`"
  bad_answer      | "expected `answer`, a device, `right` or `wrong`, and a card"
  bad_history     | "expected `history`, a device and a card"
  bad_wait        | "expected a length of time, such as 90m or 2d"
  bad_clock       | "expected a time from -100y to 100y, such as 3h or -2d"
  too_long        | "the waits add up to more than 100y"
}

pub data Invalid { line_number: Int, problem: Problem }

const byte_order_mark = "\u{feff}"

pub fn parse(text: Str) -> Script {
  var names = List<Text>(), steps = List<Step>(), length = 0s
  for index, line in text.trim_prefix(byte_order_mark).lines() {
    words = words_before_comment(line)
    if words.is_empty() { continue }

    {
      if names.is_empty() {
        names = parse_devices(words)
      } else {
        step = parse_step(words, names)
        if step is :wait(pause) { length += pause }
        if length > longest_span { fail Problem.too_long }
        steps.push(step)
      }
    } catch problem {
      fail Invalid { line_number: index + 1, problem }
    }
  }

  if names.is_empty() { fail Invalid { line_number: 1, problem: :no_devices } }
  Script { names, steps }
}

// A comment begins at a `#` that's a word by itself, or that begins the line.
fn words_before_comment(line: Str) -> List<Str> {
  var words = List<Str>()
  for word in line.words() {
    if word == "#" or words.is_empty() and word.starts_with("#") { break }
    words.push(word)
  }

  words
}

fn parse_devices(words: [Str]) -> List<Text> {
  ["devices", _, ..] = words else fail Problem.no_devices
  names = words[1..].map(word => Text(word))
  if DeviceCount.of(names.size) is none { fail Problem.many_devices }
  if Set.of(names).size < names.size { fail Problem.repeated_device }
  names
}

fn parse_step(words: [Str], names: [Text]) -> Step {
  match words {
    ["answer", name, grade, _, ..] => {
      :answer(
        find(name, names),
        Grade.from_name(grade) else fail Problem.bad_answer,
        words[3..].join(" "),
      )
    }
    ["answer", ..] => fail Problem.bad_answer
    ["wait", pause] => :wait(parse_wait(pause))
    ["online", name] => :set_online(find(name, names), true)
    ["offline", name] => :set_online(find(name, names), false)
    ["clock", name, error] => :set_clock(find(name, names), parse_clock_error(error))
    ["kill", name] => :crash(find(name, names), :kill)
    ["kill", name, "while", "saving"] => :crash_while_saving(find(name, names), :kill)
    ["cut-power", name] => :crash(find(name, names), :power_cut)
    ["cut-power", name, "while", "saving"] => :crash_while_saving(find(name, names), :power_cut)
    ["restart", name] => :restart(find(name, names))
    ["show"] => :show
    ["history", name, _, ..] => :history(find(name, names), words[2..].join(" "))
    ["history", ..] => fail Problem.bad_history
    else => fail Problem.unknown_step
  }
}

fn find(name: Str, names: [Text]) -> DeviceId {
  names.find_where(known => known == name) else fail Problem.unknown_device
}

fn parse_wait(word: Str) -> Duration {
  if time.parse_duration(word) is some(pause) and pause >= 0s { return pause }
  fail Problem.bad_wait
}

fn parse_clock_error(word: Str) -> Duration {
  if time.parse_duration(word) is some(error) and error.abs() <= longest_span { return error }
  fail Problem.bad_clock
}
