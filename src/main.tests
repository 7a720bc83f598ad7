// These tests run the real main on a simulated machine.
import server/scenarios { CommandResult, run_command }

fn with_tool(scene: fn()) { scenarios.run(main, autostart: false, scene) }

test "a run repeats exactly from its seed" with scenarios {
  with_tool(() => {
    first = run_command("simulate --days 5 --seed 7 --detail messages")
    expect first.exit_code == 0 and first.stdout.count("\nok ") == 5
    expect run_command("simulate --days 5 --seed 7 --detail messages") == first
    expect run_command("simulate --days 5 --seed 8 --detail messages").stdout != first.stdout
  })
}

test "every rule holds at the ends of the options' ranges" with scenarios {
  extreme = each(
    "--devices 1",
    "--devices 6 --cards 1 --recall 0 --wrong 0",
    "--loss 100",
    "--loss 0 --repeats 100 --delay 0s",
    "--delay 100y --skew 100y",
    "--offline 100 --crashes 100",
    "--right 9000000000000000 --recall 100",
  )

  with_tool(() => {
    expect run_command("simulate --days 5 {extreme}").exit_code == 0
  })
}

test "an option that's out of range is refused by name" with scenarios {
  (option, value) = each(
    ("--right", "1"),
    ("--right", "1.0001"),
    ("--wrong", "1"),
    ("--wrong", "-0.5"),
    ("--loss", "101"),
    ("--delay", "-1s"),
    ("--skew", "101y"),
    ("--devices", "0"),
    ("--days", "36501"),
  )

  with_tool(() => {
    result = run_command("simulate {option} {value}")
    expect result.exit_code == 2 and result.stdout == "" and result.stderr.contains(option)
  })
}
