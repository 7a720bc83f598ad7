// README.md's examples run as they're shown.
import server/scenarios { run_command, write_file }
import /src/main { with_tool }

const readme: [u8] = embed "../../README.md"
const late_answer: [u8] = embed "../../examples/late-answer.txt"

// Whether the page has these lines as an indented block.
fn is_shown(text: Str) -> Bool {
  block: List<Text> = text.lines().map(line => if line.is_empty() { "" } else { "    {line}" })
  readme.contains("\n" + block.join("\n") + "\n\n")
}

fn output_of_shown(arguments: Str) -> Text {
  expect is_shown("tmp/main {arguments}")
  write_file("examples/late-answer.txt", late_answer)
  run_command(arguments).stdout
}

test "the sample script gives the sample report" with scenarios {
  with_tool(() => {
    expect is_shown(late_answer.utf8_lossy())
    expect is_shown(output_of_shown("play examples/late-answer.txt --right 2 --wrong 0.5"))
  })
}

test "the sample history is the one that its command prints" with scenarios {
  with_tool(() => {
    output = output_of_shown("play examples/late-answer.txt --early earned --history gato")
    expect output.split_text("\n\n").any(part => part.starts_with("History of ") and is_shown(part))
  })
}
