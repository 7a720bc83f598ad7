// The command line: what it refuses, its limits, the factors and the seed.
import server/scenarios { run_command }
import /src/main { default_faults, play_script, simulated_output, sound_run, with_tool }

// ---- Limits

test "an option that's out of range is refused by name" with scenarios {
  (option, value) = each(
    ("--right", "1"),
    ("--right", "1.0001"),
    ("--wrong", "1"),
    ("--wrong", "-0.5"),
    ("--early", "half"),
    ("--overdue", "earned"),
    ("--loss", "101"),
    ("--delay", "-1s"),
    ("--skew", "101y"),
    ("--devices", "0"),
    ("--devices", "1001"),
    ("--devices", "100000000"),
    ("--cards", "1000001"),
    ("--cards", "4294967295"),
    ("--days", "36501"),
  )

  with_tool(() => {
    result = run_command("simulate {option} {value}")
    expect result.exit_code == 2 and result.stdout == "" and result.stderr.contains(option)
  })
}

test "the help gives the most devices and cards" with scenarios {
  with_tool(() => {
    help = run_command("simulate --help").stdout
    expect help.contains("how many devices the learner has (1 to 1000)")
    expect help.contains("how many cards there are (1 to 1000000)")
  })
}

test "every rule holds at the ends of the options' ranges" with scenarios {
  extreme = each(
    "--devices 1",
    "--devices 6 --cards 1 --recall 0 --wrong 0",
    "--loss 100",
    "--loss 0 --repeats 100 --delay 0s",
    "--delay 100y --skew 100y",
    "--offline 100 --crashes 100",
    "--right 9000000000000000 --recall 100",
  )

  with_tool(() => {
    expect run_command("simulate --days 5 {extreme}").exit_code == 0
    expect run_command("simulate --days 5 --early earned {extreme}").exit_code == 0
    expect run_command("simulate --days 5 --overdue gap {extreme}").exit_code == 0
    expect run_command("simulate --days 5 --early earned --overdue gap {extreme}").exit_code == 0
  })
}

// ---- The factors

test "--right and --wrong each set their own factor" with scenarios {
  text = "devices a\nanswer a right gato\nanswer a wrong pez"
  with_tool(() => {
    expect play_script(text, "--right 3 --wrong 0.25", default_faults).stdout
      .contains("gato  2027-01-04 00:00:00 (1)\npez   2027-01-01 06:00:00 (1)\n")
  })
}

// ---- The seed

test "a run repeats exactly from its seed" with scenarios {
  with_tool(() => {
    first = run_command("simulate --days 5 --seed 7 --detail messages")
    expect first.exit_code == 0 and first.stdout.count("\nok ") == 5
    expect run_command("simulate --days 5 --seed 7 --detail messages") == first
    expect run_command("simulate --days 5 --seed 8 --detail messages").stdout != first.stdout
  })
}

test "--seed changes both the learner's days and the network's faults" with scenarios {
  with_tool(() => {
    // A lone device that never crashes leaves nothing to chance but the learner.
    alone = "--days 3 --devices 1 --crashes 0 --detail events"
    expect simulated_output("{alone} --seed 1") != simulated_output("{alone} --seed 2")

    text = "devices a b\nwait 1d"
    expect play_script(text, "--detail messages --seed 1", default_faults).stdout
      != play_script(text, "--detail messages --seed 2", default_faults).stdout
  })
}

test "a seed always gives a script the same faults" with scenarios {
  text = """
    devices phone laptop
    answer phone right gato
    answer laptop wrong gato
    wait 90m
    offline laptop
    cut-power phone while saving
    answer phone right perro
    wait 1h
    """

  with_tool(() => {
    result = play_script(text, "--detail messages --seed 3", "--loss 30 --repeats 30 --delay 20m")
    expect result == sound_run("""
      2027-01-01 00:00:00  phone saves "gato" right [2027-01-01 00:00:00 +0 phone]
      2027-01-01 00:00:00  laptop saves "gato" wrong [2027-01-01 00:00:00 +0 laptop]
      2027-01-01 01:00:00  phone sends a hello to laptop, which is repeated
      2027-01-01 01:00:00  laptop sends a hello to phone, which is lost
      2027-01-01 01:08:29  laptop gets a hello from phone
      2027-01-01 01:08:29  laptop sends an offer of 1 answer to phone
      2027-01-01 01:10:40  laptop gets a hello from phone
      2027-01-01 01:10:40  laptop sends an offer of 1 answer to phone
      2027-01-01 01:12:23  phone gets an offer of 1 answer from laptop
      2027-01-01 01:12:23  phone merges "gato" wrong [2027-01-01 00:00:00 +0 laptop]
      2027-01-01 01:12:23  phone sends a reply of 1 answer to laptop
      2027-01-01 01:14:36  laptop gets a reply of 1 answer from phone
      2027-01-01 01:14:36  laptop merges "gato" right [2027-01-01 00:00:00 +0 phone], before 1 later answer
      2027-01-01 01:23:34  phone gets an offer of 1 answer from laptop
      2027-01-01 01:23:34  phone sends a reply of 1 answer to laptop, which is lost
      2027-01-01 01:30:00  laptop goes offline
      2027-01-01 01:30:00  phone is interrupted while saving "perro" right
      2027-01-01 01:30:00  phone loses power
      2027-01-01 02:30:00  phone restarts
      2027-01-01 02:30:00  laptop goes online
      2027-01-01 02:30:00  phone sends a hello to laptop, which is repeated
      2027-01-01 02:48:16  laptop gets a hello from phone
      2027-01-01 02:49:36  laptop gets a hello from phone

      Due dates after a last sync, with the number of answers counted:
      card  phone                    laptop
      gato  2027-01-02 06:00:00 (2)  2027-01-02 06:00:00 (2)

      Answers:  2 saved, 1 interrupted by a crash, 0 of them recovered
      Merges:   2 made, 1 of them late, 1 repeats ignored
      Messages: 7 sent, 2 lost, 2 repeated, 0 missed
      Crashes:  1
      """)
  })
}

test "a seed always makes up the same run" with scenarios {
  with_tool(() => {
    result =
      run_command("simulate --days 2 --devices 2 --cards 2 --crashes 100 --seed 5 --detail events")
    expect result == sound_run("""
      2027-01-01 00:00:00  phone goes offline
      2027-01-01 00:00:00  phone has its clock set 3h38m3s ahead
      2027-01-01 00:00:00  laptop goes offline
      2027-01-01 00:00:00  laptop has its clock set 1h13m21s ahead
      2027-01-01 02:00:00  laptop crashes
      2027-01-01 03:00:00  phone crashes
      2027-01-01 03:00:00  laptop restarts
      2027-01-01 05:00:00  phone restarts
      2027-01-01 05:00:00  laptop saves "word-1" right [2027-01-01 06:13:21 +0 laptop]
      2027-01-01 05:00:05  laptop saves "word-2" wrong [2027-01-01 06:13:26 +0 laptop]
      2027-01-01 13:00:00  phone saves "word-1" right [2027-01-01 16:38:03 +0 phone]
      2027-01-01 13:00:05  phone saves "word-2" right [2027-01-01 16:38:08 +0 phone]
      2027-01-01 19:00:00  phone goes online
      2027-01-01 20:00:00  laptop saves "word-2" right [2027-01-01 21:13:21 +0 laptop]
      2027-01-02 10:00:00  phone loses power
      2027-01-02 11:00:00  phone restarts
      2027-01-02 17:00:00  phone goes offline
      2027-01-02 17:00:00  laptop crashes
      2027-01-03 00:00:00  phone goes online
      2027-01-03 00:00:00  laptop restarts
      2027-01-03 00:00:00  laptop goes online
      2027-01-03 01:18:57  phone merges "word-1" right [2027-01-01 06:13:21 +0 laptop], before 1 later answer
      2027-01-03 01:18:57  phone merges "word-2" wrong [2027-01-01 06:13:26 +0 laptop], before 1 later answer
      2027-01-03 01:18:57  phone merges "word-2" right [2027-01-01 21:13:21 +0 laptop]
      2027-01-03 01:39:21  laptop merges "word-1" right [2027-01-01 16:38:03 +0 phone]
      2027-01-03 01:39:21  laptop merges "word-2" right [2027-01-01 16:38:08 +0 phone], before 1 later answer

      Due dates after a last sync, with the number of answers counted:
      card    phone                    laptop
      word-1  2027-01-07 22:38:03 (2)  2027-01-07 22:38:03 (2)
      word-2  2027-01-05 00:13:21 (3)  2027-01-05 00:13:21 (3)

      Answers:  5 saved, 0 interrupted by a crash
      Merges:   5 made, 3 of them late, 2 repeats ignored
      Messages: 24 sent, 4 lost, 2 repeated, 18 missed
      Crashes:  4
      """)
  })
}
