// These tests run the real main on a simulated machine.
import server/scenarios { CommandResult, run_command, write_file }
import ./journal { Storage }

fn with_tool(scene: fn()) { scenarios.run(main, autostart: false, scene) }

test "a run repeats exactly from its seed" with scenarios {
  with_tool(() => {
    first = run_command("simulate --days 5 --seed 7 --detail messages")
    expect first.exit_code == 0 and first.stdout.count("\nok ") == 5
    expect run_command("simulate --days 5 --seed 7 --detail messages") == first
    expect run_command("simulate --days 5 --seed 8 --detail messages").stdout != first.stdout
  })
}

test "every rule holds at the ends of the options' ranges" with scenarios {
  extreme = each(
    "--devices 1",
    "--devices 6 --cards 1 --recall 0 --wrong 0",
    "--loss 100",
    "--loss 0 --repeats 100 --delay 0s",
    "--delay 100y --skew 100y",
    "--offline 100 --crashes 100",
    "--right 9000000000000000 --recall 100",
  )

  with_tool(() => {
    expect run_command("simulate --days 5 {extreme}").exit_code == 0
  })
}

test "an option that's out of range is refused by name" with scenarios {
  (option, value) = each(
    ("--right", "1"),
    ("--right", "1.0001"),
    ("--wrong", "1"),
    ("--wrong", "-0.5"),
    ("--loss", "101"),
    ("--delay", "-1s"),
    ("--skew", "101y"),
    ("--devices", "0"),
    ("--days", "36501"),
  )

  with_tool(() => {
    result = run_command("simulate {option} {value}")
    expect result.exit_code == 2 and result.stdout == "" and result.stderr.contains(option)
  })
}

const late_answer: [u8] = embed "../examples/late-answer.txt"

// Plays a script on a network with no faults, so that the results can be worked out by hand.
fn play_script(text: [u8], options: Str = "") -> CommandResult {
  write_file("script", text)
  run_command("play script --right 2 --wrong 0.5 --loss 0 --repeats 0 --delay 0s {options}".trim())
}

test "the example's late answer takes its place" with scenarios {
  with_tool(() => {
    expect play_script(late_answer) == CommandResult {
      stdout: """
        Due dates at 2027-01-03 00:00:00:
        card  phone                    laptop
        gato  2027-01-02 12:00:00 (1)  2027-01-07 00:00:00 (2)

        Due dates after a last sync, with the number of answers counted:
        card  phone                    laptop
        gato  2027-01-05 00:00:00 (3)  2027-01-05 00:00:00 (3)

        Answers:  3 saved, 0 interrupted by a crash
        Merges:   3 made, 2 of them late, 0 repeats ignored
        Messages: 51 sent, 0 lost, 0 repeated, 48 missed
        Crashes:  0

        ok      devices that hold the same answers show the same due dates
        ok      no saved answer is lost, and each reaches every device
        ok      no answer counts twice
        ok      each answer is stamped after all that its device had seen
        ok      each due date follows from the card's answers in timestamp order

        """,
    }
  })
}

test "devices whose timestamps tie agree on which answer was last" with scenarios {
  // Both follow c's stamp, so they tie. Then b's answer is last, and its clock is a day behind.
  text = """
    devices a b c
    clock c 10d
    clock b -1d
    answer c right pez
    wait 1d
    answer b wrong gato
    answer a right gato
    """

  with_tool(() => {
    output = play_script(text, "--detail events").stdout
    expect output.contains(`a saves "gato" right [2027-01-11 00:00:00 +1 a]`)
    expect output.contains(`b saves "gato" wrong [2027-01-11 00:00:00 +1 b]`)
    expect output.count("2027-01-02 00:00:00 (2)") == 3
  })
}

test "the trace tells of a crash in the middle of a save" with scenarios {
  text = """
    devices a b
    offline b
    clock a -90m
    kill a while saving
    answer a right gato
    answer a wrong perro
    show
    restart a
    cut-power a
    """

  with_tool(() => {
    expect play_script(text, "--detail messages").stdout.starts_with("""
      2027-01-01 00:00:00  b goes offline
      2027-01-01 00:00:00  a has its clock set 1h30m0s behind
      2027-01-01 00:00:00  a is interrupted while saving "gato" right
      2027-01-01 00:00:00  a crashes
      2027-01-01 00:00:00  a is down, and can't take "perro" wrong
      Due dates at 2027-01-01 00:00:00:
      card  a  b

      2027-01-01 00:00:00  a restarts
      2027-01-01 00:00:00  a loses power
      2027-01-01 00:00:00  a restarts
      2027-01-01 00:00:00  b goes online
      2027-01-01 00:00:00  a sends a hello to b
      2027-01-01 00:00:00  b gets a hello from a
      2027-01-01 00:00:00  b sends an offer of 0 answers to a
      2027-01-01 00:00:00  a gets an offer of 0 answers from b
      2027-01-01 00:00:00  a sends a reply of 1 answer to b
      2027-01-01 00:00:00  b gets a reply of 1 answer from a
      2027-01-01 00:00:00  b merges "gato" right [2026-12-31 22:30:00 +0 a]
      """)
  })
}

test "a script's control characters don't reach the terminal" with scenarios {
  with_tool(() => {
    result = play_script("\u{feff}devices a\u{1b}\nanswer a\u{1b} right \u{1b}", "--detail events")
    expect result.exit_code == 0 and not result.stdout.contains("\u{1b}")
  })
}

test "a script that can't be read or has a mistake isn't run at all" with scenarios {
  with_tool(() => {
    expect run_command("play x")
      == CommandResult { exit_code: 2, stderr: "vocab-merge: \"x\": no such file or folder\n" }
    expect play_script("devices a\nshow\nkill b")
      == CommandResult { exit_code: 2, stderr: "vocab-merge: line 3: no device has that name\n" }
  })
}

// Makes the next starts of a device find an empty disk, whatever was saved on it.
fn blank_disk_for(starts: Size) {
  for _ in 0..starts { Storage.read.answer_next([]) }
}

test "a script's run that breaks a rule says which, and exits with 1" with scenarios {
  with_tool(() => {
    blank_disk_for(starts: 2)
    result = play_script("devices phone\nanswer phone right gato\nkill phone")
    expect result.exit_code == 1 and result.stderr == ""
    expect result.stdout.ends_with("""
      ok      devices that hold the same answers show the same due dates
      BROKEN  no saved answer is lost, and each reaches every device: "gato" on phone
      ok      no answer counts twice
      ok      each answer is stamped after all that its device had seen
      ok      each due date follows from the card's answers in timestamp order

      """)
  })
}

test "a made-up run that breaks a rule exits with 1" with scenarios {
  with_tool(() => {
    blank_disk_for(starts: 5)
    result = run_command("simulate --devices 1 --crashes 100")
    expect result.exit_code == 1 and result.stdout.contains("BROKEN  no saved answer is lost")
  })
}
