// Right answers that come before the wait is over, under each --early setting.
import server/scenarios
import /src/main { play_script, sound_run, with_tool }

test "--early sets what an early right answer earns, and is full unless it's given" with scenarios {
  text = "devices a\nanswer a right gato\nwait 6h\nanswer a right gato"
  with_tool(() => {
    earned = play_script(text, "--right 2 --early earned")
    expect earned.exit_code == 0 and earned.stdout.contains("gato  2027-01-03 12:00:00 (2)\n")
    expect play_script(text, "--right 2").stdout.contains("gato  2027-01-05 06:00:00 (2)\n")
    expect play_script(text, "--right 2 --early full") == play_script(text, "--right 2")
  })
}

test "answers that were given apart earn only what their gaps do" with scenarios {
  text = """
    devices phone laptop tablet
    offline phone
    offline laptop
    offline tablet
    answer phone right buenos días
    answer tablet right buenos días
    wait 6h
    answer laptop right buenos días
    """

  with_tool(() => {
    result = play_script(text, "--early earned --history 'buenos días'")
    expect result == sound_run("""
      Due dates after a last sync, with the number of answers counted:
      card         phone                    laptop                   tablet
      buenos días  2027-01-04 03:00:00 (3)  2027-01-04 03:00:00 (3)  2027-01-04 03:00:00 (3)

      History of "buenos días" on phone:
      answered             device  grade  credit  wait         due
      2027-01-01 00:00:00  phone   right  full    2d 12:00:00  2027-01-03 12:00:00
      2027-01-01 00:00:00  tablet  right  0%      2d 12:00:00  2027-01-03 12:00:00
      2027-01-01 06:00:00  laptop  right  10%     2d 21:00:00  2027-01-04 03:00:00

      Answers:  3 saved, 0 interrupted by a crash
      Merges:   6 made, 4 of them late, 1 repeats ignored
      Messages: 9 sent, 0 lost, 0 repeated, 0 missed
      Crashes:  0
      Early:    2 of 3 right answers
      """)
  })
}

test "by default, each of those answers has full credit" with scenarios {
  text = """
    devices phone laptop tablet
    offline phone
    offline laptop
    offline tablet
    answer phone right buenos días
    answer tablet right buenos días
    wait 6h
    answer laptop right buenos días
    """

  with_tool(() => {
    result = play_script(text, "--history 'buenos días'")
    expect result == sound_run("""
      Due dates after a last sync, with the number of answers counted:
      card         phone                    laptop                   tablet
      buenos días  2027-01-16 21:00:00 (3)  2027-01-16 21:00:00 (3)  2027-01-16 21:00:00 (3)

      History of "buenos días" on phone:
      answered             device  grade  credit  wait          due
      2027-01-01 00:00:00  phone   right  full    2d 12:00:00   2027-01-03 12:00:00
      2027-01-01 00:00:00  tablet  right  full    6d 06:00:00   2027-01-07 06:00:00
      2027-01-01 06:00:00  laptop  right  full    15d 15:00:00  2027-01-16 21:00:00

      Answers:  3 saved, 0 interrupted by a crash
      Merges:   6 made, 4 of them late, 1 repeats ignored
      Messages: 9 sent, 0 lost, 0 repeated, 0 missed
      Crashes:  0
      """)
  })
}

test "a history shows a late answer making a later one early, or stopping it being early"
    with scenarios {
  text = """
    devices phone laptop
    offline phone
    answer laptop right gato
    answer laptop right perro
    wait 6h
    answer phone wrong perro
    wait 18h
    answer laptop right perro
    wait 18h
    answer phone wrong gato
    wait 6h
    answer laptop right gato
    history laptop gato
    history laptop perro
    online phone
    wait 1h
    history laptop gato
    history laptop perro
    """

  with_tool(() => {
    result = play_script(text, "--right 2 --wrong 0.25 --early earned")
    expect result == sound_run("""
      History of "gato" on laptop:
      answered             device  grade  credit  wait         due
      2027-01-01 00:00:00  laptop  right  full    2d 00:00:00  2027-01-03 00:00:00
      2027-01-03 00:00:00  laptop  right  full    4d 00:00:00  2027-01-07 00:00:00

      History of "perro" on laptop:
      answered             device  grade  credit  wait         due
      2027-01-01 00:00:00  laptop  right  full    2d 00:00:00  2027-01-03 00:00:00
      2027-01-02 00:00:00  laptop  right  50%     3d 00:00:00  2027-01-05 00:00:00

      History of "gato" on laptop:
      answered             device  grade  credit  wait         due
      2027-01-01 00:00:00  laptop  right  full    2d 00:00:00  2027-01-03 00:00:00
      2027-01-02 18:00:00  phone   wrong  full    0d 12:00:00  2027-01-03 06:00:00
      2027-01-03 00:00:00  laptop  right  50%     0d 18:00:00  2027-01-03 18:00:00

      History of "perro" on laptop:
      answered             device  grade  credit  wait         due
      2027-01-01 00:00:00  laptop  right  full    2d 00:00:00  2027-01-03 00:00:00
      2027-01-01 06:00:00  phone   wrong  full    0d 12:00:00  2027-01-01 18:00:00
      2027-01-02 00:00:00  laptop  right  full    1d 00:00:00  2027-01-03 00:00:00

      Due dates after a last sync, with the number of answers counted:
      card   phone                    laptop
      gato   2027-01-03 18:00:00 (3)  2027-01-03 18:00:00 (3)
      perro  2027-01-03 00:00:00 (3)  2027-01-03 00:00:00 (3)

      Answers:  6 saved, 0 interrupted by a crash
      Merges:   6 made, 4 of them late, 6 repeats ignored
      Messages: 55 sent, 0 lost, 0 repeated, 48 missed
      Crashes:  0
      Early:    1 of 4 right answers
      """)
  })
}

test "a history shows how gaps, credits and waits are rounded" with scenarios {
  text = """
    devices phone
    answer phone right gato
    wait 86486s
    answer phone right gato
    wait 86574s
    answer phone right gato
    wait 1s
    answer phone right gato
    wait 30d
    answer phone right gato
    answer phone wrong gato
    wait 45s
    answer phone right gato
    """

  with_tool(() => {
    result = play_script(text, "--right 1.001 --wrong 0 --early earned --history gato")
    expect result == sound_run("""
      Due dates after a last sync, with the number of answers counted:
      card  phone
      gato  2027-02-02 00:06:07 (7)

      History of "gato" on phone:
      answered             device  grade  credit  wait         due
      2027-01-01 00:00:00  phone   right  full    1d 00:01:27  2027-01-02 00:01:27
      2027-01-02 00:01:26  phone   right  99%     1d 00:02:54  2027-01-03 00:04:20
      2027-01-03 00:04:20  phone   right  full    1d 00:04:21  2027-01-04 00:08:41
      2027-01-03 00:04:21  phone   right  0%      1d 00:04:22  2027-01-04 00:08:43
      2027-02-02 00:04:21  phone   right  full    1d 00:05:49  2027-02-03 00:10:10
      2027-02-02 00:04:21  phone   wrong  full    0d 00:01:00  2027-02-02 00:05:21
      2027-02-02 00:05:06  phone   right  75%     0d 00:01:01  2027-02-02 00:06:07

      Answers:  7 saved, 0 interrupted by a crash
      Merges:   0 made, 0 of them late, 0 repeats ignored
      Messages: 0 sent, 0 lost, 0 repeated, 0 missed
      Crashes:  0
      Early:    3 of 6 right answers
      """)
  })
}

// ---- Wrong clocks

test "a history shows how wrong clocks distort gaps" with scenarios {
  text = """
    devices phone laptop
    answer laptop right gato
    wait 1d
    clock phone -2d
    answer phone right gato
    wait 1h
    clock phone 365d
    answer phone right gato
    wait 23h
    answer laptop right gato
    wait 1d
    answer laptop right gato
    wait 5d
    answer laptop right gato
    """

  with_tool(() => {
    result = play_script(text, "--right 2 --early earned --history gato")
    expect result == sound_run("""
      Due dates after a last sync, with the number of answers counted:
      card  phone                    laptop
      gato  2027-01-19 00:00:00 (6)  2027-01-19 00:00:00 (6)

      History of "gato" on phone:
      answered             device  grade  credit  wait          due
      2027-01-01 00:00:00  laptop  right  full    2d 00:00:00   2027-01-03 00:00:00
      2026-12-31 00:00:00  phone   right  0%      2d 00:00:00   2027-01-02 00:00:00
      2028-01-02 01:00:00  phone   right  full    4d 00:00:00   2028-01-06 01:00:00
      2027-01-03 00:00:00  laptop  right  0%      4d 00:00:00   2027-01-07 00:00:00
      2027-01-04 00:00:00  laptop  right  25%     5d 00:00:00   2027-01-09 00:00:00
      2027-01-09 00:00:00  laptop  right  full    10d 00:00:00  2027-01-19 00:00:00

      Answers:  6 saved, 0 interrupted by a crash
      Merges:   6 made, 0 of them late, 5 repeats ignored
      Messages: 401 sent, 0 lost, 0 repeated, 0 missed
      Crashes:  0
      Early:    3 of 6 right answers
      """)
  })
}

test "after a slow clock, an early answer gets credit for time before that answer's timestamp"
    with scenarios {
  // No time passes, but the second "gato" comes a day after what the slow clock read.
  text = """
    devices phone
    answer phone right perro
    clock phone -1d
    answer phone right gato
    clock phone 0s
    answer phone right gato
    """

  with_tool(() => {
    result = play_script(text, "--early earned --overdue gap --history gato")
    expect result == sound_run("""
      Due dates after a last sync, with the number of answers counted:
      card   phone
      gato   2027-01-05 00:00:00 (2)
      perro  2027-01-03 12:00:00 (1)

      History of "gato" on phone:
      answered             device  grade  credit  wait         due
      2026-12-31 00:00:00  phone   right  full    2d 12:00:00  2027-01-02 12:00:00
      2027-01-01 00:00:00  phone   right  40%     4d 00:00:00  2027-01-05 00:00:00

      Answers:  3 saved, 0 interrupted by a crash
      Merges:   0 made, 0 of them late, 0 repeats ignored
      Messages: 0 sent, 0 lost, 0 repeated, 0 missed
      Crashes:  0
      Early:    1 of 3 right answers
      """)
  })
}

// ---- The total of early answers

test "the total of early answers keeps its words, and is only there under earned" with scenarios {
  (steps, counts) = each(("", "0 of 0"), ("answer a right gato\nanswer a wrong gato", "0 of 1"))
  with_tool(() => {
    expect play_script("devices a b\n{steps}", "--early earned").stdout
      .contains("\nCrashes:  0\nEarly:    {counts} right answers\n\nok ")
    expect not play_script("devices a b\n{steps}").stdout.contains("Early:")
  })
}

test "the total of early answers counts one that survived a crash, and each just once"
    with scenarios {
  text = """
    devices a b c
    answer a right pez
    answer b right gato
    kill b while saving
    answer b right gato
    answer b right gato
    """

  with_tool(() => {
    output = play_script(text, "--early earned").stdout
    expect output.contains("\nAnswers:  2 saved, 1 interrupted by a crash, 1 of them recovered\n")
    expect output.contains("\nEarly:    1 of 3 right answers\n")
  })
}
