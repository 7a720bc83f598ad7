// The command line: what it refuses, its limits, the factors and the seed.
import server/scenarios { CommandResult, run_command }
import /src/main { default_faults, play_script, simulated_output, with_tool }

// ---- Limits

test "an option that's out of range is refused by name" with scenarios {
  (option, value) = each(
    ("--right", "1"),
    ("--right", "1.0001"),
    ("--wrong", "1"),
    ("--wrong", "-0.5"),
    ("--early", "half"),
    ("--overdue", "earned"),
    ("--loss", "101"),
    ("--delay", "-1s"),
    ("--skew", "101y"),
    ("--devices", "0"),
    ("--devices", "1001"),
    ("--devices", "100000000"),
    ("--cards", "1000001"),
    ("--cards", "4294967295"),
    ("--days", "36501"),
  )

  with_tool(() => {
    result = run_command("simulate {option} {value}")
    expect result.exit_code == 2 and result.stdout == "" and result.stderr.contains(option)
  })
}

test "the help gives the most devices and cards" with scenarios {
  with_tool(() => {
    help = run_command("simulate --help").stdout
    expect help.contains("how many devices the learner has (1 to 1000)")
    expect help.contains("how many cards there are (1 to 1000000)")
  })
}

test "every rule holds at the ends of the options' ranges" with scenarios {
  extreme = each(
    "--devices 1",
    "--devices 6 --cards 1 --recall 0 --wrong 0",
    "--loss 100",
    "--loss 0 --repeats 100 --delay 0s",
    "--delay 100y --skew 100y",
    "--offline 100 --crashes 100",
    "--right 9000000000000000 --recall 100",
  )

  with_tool(() => {
    expect run_command("simulate --days 5 {extreme}").exit_code == 0
    expect run_command("simulate --days 5 --early earned {extreme}").exit_code == 0
    expect run_command("simulate --days 5 --overdue gap {extreme}").exit_code == 0
    expect run_command("simulate --days 5 --early earned --overdue gap {extreme}").exit_code == 0
  })
}

// ---- The factors

test "--right and --wrong each set their own factor" with scenarios {
  text = "devices a\nanswer a right gato\nanswer a wrong pez"
  with_tool(() => {
    expect play_script(text, "--right 3 --wrong 0.25", default_faults).stdout
      .contains("gato  2027-01-04 00:00:00 (1)\npez   2027-01-01 06:00:00 (1)\n")
  })
}

// ---- The seed

test "a run repeats exactly from its seed" with scenarios {
  with_tool(() => {
    first = run_command("simulate --days 5 --seed 7 --detail messages")
    expect first.exit_code == 0 and first.stdout.count("\nok ") == 5
    expect run_command("simulate --days 5 --seed 7 --detail messages") == first
    expect run_command("simulate --days 5 --seed 8 --detail messages").stdout != first.stdout
  })
}

test "--seed changes both the learner's days and the network's faults" with scenarios {
  with_tool(() => {
    // A lone device that never crashes leaves nothing to chance but the learner.
    alone = "--days 3 --devices 1 --crashes 0 --detail events"
    expect simulated_output("{alone} --seed 1") != simulated_output("{alone} --seed 2")

    text = "devices a b\nwait 1d"
    expect play_script(text, "--detail messages --seed 1", default_faults).stdout
      != play_script(text, "--detail messages --seed 2", default_faults).stdout
  })
}
