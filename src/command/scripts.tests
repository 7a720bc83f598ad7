// What the command makes of a script's text.
import server/scenarios { CommandResult, run_command }
import /src/main { play_script, sound_run, with_tool }

// ---- Bad scripts

test "a script that can't be read or has a mistake isn't run at all" with scenarios {
  with_tool(() => {
    expect run_command("play x")
      == CommandResult { exit_code: 2, stderr: "vocab-merge: \"x\": no such file or folder\n" }
    expect play_script("devices a\nshow\nkill b")
      == CommandResult { exit_code: 2, stderr: "vocab-merge: line 3: no device has that name\n" }
  })
}

test "a history step with no card is a bad script" with scenarios {
  text = "devices phone\nanswer phone right gato\nhistory phone gato\nhistory phone\n"
  with_tool(() => {
    expect play_script(text, "--early earned") == CommandResult {
      exit_code: 2,
      stderr: "vocab-merge: line 4: expected `history`, a device and a card\n",
    }
  })
}

test "a step that a comment cuts short is a bad script" with scenarios {
  with_tool(() => {
    expect play_script("devices phone\nanswer phone right # gato\n") == CommandResult {
      exit_code: 2,
      stderr: "vocab-merge: line 2: expected `answer`, a device, `right` or `wrong`, and a card\n",
    }
  })
}

test "a script whose waits are too long is refused at the line that goes over" with scenarios {
  with_tool(() => {
    expect play_script("devices phone\nwait 100y\n# too far\nwait 1s\n") == CommandResult {
      exit_code: 2,
      stderr: "vocab-merge: line 4: the waits add up to more than 100y\n",
    }
  })
}

test "a script can name 1,000 devices and no more" with scenarios {
  (count, mistake) = each(
    (1000, "line 2: no device has that name"),
    (1001, "line 1: a script can have up to 1,000 devices"),
  )
  names = List.filled_by(count, i => "d{i}").join(" ")
  with_tool(() => {
    expect play_script("devices {names} # and a comment\nkill nobody")
      == CommandResult { exit_code: 2, stderr: "vocab-merge: {mistake}\n" }
  })
}

// ---- Comments and odd characters

test "a comment after a step is no part of its card or its devices" with scenarios {
  text = """
    devices phone # mine
    answer phone right gato
    answer phone right C#
    answer phone right number #1 # a card
    wait 1d # the next day
    answer phone wrong gato # forgot # again
    history phone gato #
    """

  with_tool(() => {
    result = play_script(text)
    expect result == sound_run("""
      History of "gato" on phone:
      answered             device  grade  credit  wait         due
      2027-01-01 00:00:00  phone   right  full    2d 12:00:00  2027-01-03 12:00:00
      2027-01-02 00:00:00  phone   wrong  full    1d 06:00:00  2027-01-03 06:00:00

      Due dates after a last sync, with the number of answers counted:
      card       phone
      C#         2027-01-03 12:00:00 (1)
      gato       2027-01-03 06:00:00 (2)
      number #1  2027-01-03 12:00:00 (1)

      Answers:  4 saved, 0 interrupted by a crash
      Merges:   0 made, 0 of them late, 0 repeats ignored
      Messages: 0 sent, 0 lost, 0 repeated, 0 missed
      Crashes:  0
      """)
  })
}

test "a script's control characters don't reach the terminal" with scenarios {
  text = "\u{feff}devices a\u{1b}\nanswer a\u{1b} right \u{1b}\nhistory a\u{1b} \u{1b}"
  with_tool(() => {
    result = play_script(text, "--detail events")
    expect result.exit_code == 0 and not result.stdout.contains("\u{1b}")
  })
}
