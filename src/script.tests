test "each kind of step is read, and comments and blank lines are skipped" {
  script = parse("""
    # Two devices.
    devices phone laptop

    answer laptop wrong buenos   días
      wait 1d12h
    offline phone
    online phone
    clock phone -3h
    clock laptop +2d
    kill phone
    kill laptop while saving
    cut-power laptop
    cut-power phone while saving
    restart laptop
    show
    history laptop buenos   días
    """)

  expect script.names == ["phone", "laptop"]
  expect script.steps == [
    :answer(1, :wrong, "buenos días"),
    :wait(36h),
    :set_online(0, false),
    :set_online(0, true),
    :set_clock(0, -3h),
    :set_clock(1, 48h),
    :crash(0, :kill),
    :crash_while_saving(1, :kill),
    :crash(1, :power_cut),
    :crash_while_saving(0, :power_cut),
    :restart(1),
    :show,
    :history(1, "buenos días"),
  ]
}

fn mistake_in(text: Str) -> (Int, Problem)? {
  _ = parse(text) catch invalid { return (invalid.line_number, invalid.problem) }
  none
}

test mistake_in {
  ""                               => (1, :no_devices)
  "\ndevices"                      => (2, :no_devices)
  "show\ndevices a"                => (1, :no_devices)
  "devices a a"                    => (1, :repeated_device)
  "devices a\nkill b"              => (2, :unknown_device)
  "devices a\nkill a now"          => (2, :unknown_step)
  "devices a\ndevices b"           => (2, :unknown_step)
  "devices a\nanswer a right"      => (2, :bad_answer)
  "devices a\nanswer a gato right" => (2, :bad_answer)
  "devices a\nhistory"             => (2, :bad_history)
  "devices a\nhistory a"           => (2, :bad_history)
  "devices a\nhistory b gato"      => (2, :unknown_device)
  "devices a\nwait -1s"            => (2, :bad_wait)
  "devices a\nwait soon"           => (2, :bad_wait)
  "devices a\nclock a -101y"       => (2, :bad_clock)
  "devices a\nwait 100y\nwait 1s"  => (3, :too_long)
  "devices a\r\nwait 100y\r\n"     => none
}

const sample_lines: List<Text> = [
  "devices a b",
  "answer a right gato",
  "answer b wrong buenos días",
  "wait 2d",
  "offline a",
  "online a",
  "clock a -3h",
  "kill a",
  "kill a while saving",
  "cut-power b",
  "cut-power b while saving",
  "restart a",
  "show",
  "history a buenos días",
]

fn meaning_of(text: Str) -> (Script?, Invalid?) {
  script = parse(text) catch invalid { return (none, invalid) }
  (script, none)
}

test "a line means just what it would without its comment, even if that's a mistake" (
  remark: Text,
) {
  words = sample_lines[each(0..sample_lines.size)].words().list()
  kept = each(0..=words.size)
  first_line = each("", "devices a b\n")
  text = first_line + words[..kept].join(" ")

  // The comment may hold the rest of the step, or any other text.
  for comment in ["", " " + words[kept..].join(" "), "\t" + remark.replace("\n", " ")] {
    expect meaning_of("{text} #{comment}\nshow") == meaning_of("{text}\nshow")
  }
}

test "a # in a longer word is part of a name or a card, unless it begins the line" {
  word = each("C#", "#1", "##", "a#b")
  script = parse("#devices b\ndevices {word}\n  #show\nanswer {word} right number {word}")
  expect script.names == [word] and script.steps == [:answer(0, :right, "number {word}")]
}
