// Answers that come after the wait is over, under each --overdue setting.
import server/scenarios
import /src/main { play_script, sound_run, with_tool }

test "--overdue sets what an overdue answer multiplies, and is wait unless it's given"
    with scenarios {
  text = "devices a\nanswer a right gato\nwait 3d\nanswer a right gato"
  with_tool(() => {
    by_gap = play_script(text, "--right 2 --overdue gap")
    expect by_gap.exit_code == 0 and by_gap.stdout.contains("gato  2027-01-10 00:00:00 (2)\n")
    expect play_script(text, "--right 2").stdout.contains("gato  2027-01-08 00:00:00 (2)\n")
    expect play_script(text, "--right 2 --overdue wait") == play_script(text, "--right 2")
  })
}

test "under the wait rule, an answer after the wait is over has full credit" with scenarios {
  text = """
    devices phone
    answer phone right gato
    wait 216001s
    answer phone right gato
    wait 30d
    answer phone right gato
    """

  with_tool(() => {
    result = play_script(text, "--overdue wait --early earned --history gato")
    expect result == sound_run("""
      Due dates after a last sync, with the number of answers counted:
      card  phone
      gato  2027-02-18 03:00:01 (3)

      History of "gato" on phone:
      answered             device  grade  credit  wait          due
      2027-01-01 00:00:00  phone   right  full    2d 12:00:00   2027-01-03 12:00:00
      2027-01-03 12:00:01  phone   right  full    6d 06:00:00   2027-01-09 18:00:01
      2027-02-02 12:00:01  phone   right  full    15d 15:00:00  2027-02-18 03:00:01

      Answers:  3 saved, 0 interrupted by a crash
      Merges:   0 made, 0 of them late, 0 repeats ignored
      Messages: 0 sent, 0 lost, 0 repeated, 0 missed
      Crashes:  0
      Early:    0 of 3 right answers
      """)
  })
}

test "a card that's remembered after a month is trusted for longer than that" with scenarios {
  text = """
    devices phone
    answer phone right gato
    wait 30d
    answer phone right gato
    answer phone right perro
    """

  with_tool(() => {
    result = play_script(text, "--overdue gap --history gato")
    expect result == sound_run("""
      Due dates after a last sync, with the number of answers counted:
      card   phone
      gato   2027-04-16 00:00:00 (2)
      perro  2027-02-02 12:00:00 (1)

      History of "gato" on phone:
      answered             device  grade  credit  wait          due
      2027-01-01 00:00:00  phone   right  full    2d 12:00:00   2027-01-03 12:00:00
      2027-01-31 00:00:00  phone   right  1200%   75d 00:00:00  2027-04-16 00:00:00

      Answers:  3 saved, 0 interrupted by a crash
      Merges:   0 made, 0 of them late, 0 repeats ignored
      Messages: 0 sent, 0 lost, 0 repeated, 0 missed
      Crashes:  0
      """)
  })
}

test "forgetting a card after a long break still shortens its wait" with scenarios {
  text = "devices phone\nanswer phone right gato\nwait 30d\nanswer phone wrong gato"
  with_tool(() => {
    result = play_script(text, "--overdue gap --history gato")
    expect result.exit_code == 0 and result.stdout.contains("""
      2027-01-01 00:00:00  phone   right  full    2d 12:00:00  2027-01-03 12:00:00
      2027-01-31 00:00:00  phone   wrong  1200%   2d 11:59:59  2027-02-02 11:59:59
      """)
  })
}

test "an overdue answer, right or wrong, multiplies its gap, and still does after a restart"
    with scenarios {
  text = """
    devices phone
    answer phone right gato
    answer phone right perro
    wait 4d
    answer phone right gato
    answer phone right perro
    wait 12d
    answer phone right gato
    answer phone wrong perro
    cut-power phone
    restart phone
    history phone perro
    """

  with_tool(() => {
    result = play_script(text, "--overdue gap --history gato")
    expect result == sound_run("""
      History of "perro" on phone:
      answered             device  grade  credit  wait          due
      2027-01-01 00:00:00  phone   right  full    2d 12:00:00   2027-01-03 12:00:00
      2027-01-05 00:00:00  phone   right  160%    10d 00:00:00  2027-01-15 00:00:00
      2027-01-17 00:00:00  phone   wrong  120%    6d 00:00:00   2027-01-23 00:00:00

      Due dates after a last sync, with the number of answers counted:
      card   phone
      gato   2027-02-16 00:00:00 (3)
      perro  2027-01-23 00:00:00 (3)

      History of "gato" on phone:
      answered             device  grade  credit  wait          due
      2027-01-01 00:00:00  phone   right  full    2d 12:00:00   2027-01-03 12:00:00
      2027-01-05 00:00:00  phone   right  160%    10d 00:00:00  2027-01-15 00:00:00
      2027-01-17 00:00:00  phone   right  120%    30d 00:00:00  2027-02-16 00:00:00

      Answers:  6 saved, 0 interrupted by a crash
      Merges:   0 made, 0 of them late, 0 repeats ignored
      Messages: 0 sent, 0 lost, 0 repeated, 0 missed
      Crashes:  1
      """)
  })
}

test "a history shows when an answer is barely overdue, and how its wait is rounded"
    with scenarios {
  text = """
    devices phone
    answer phone right gato
    wait 216000999ms
    answer phone right gato
    wait 540001s
    answer phone right gato
    wait 1350005s
    answer phone wrong gato
    wait 1d
    answer phone right gato
    """

  with_tool(() => {
    result = play_script(text, "--overdue gap --history gato")
    expect result == sound_run("""
      Due dates after a last sync, with the number of answers counted:
      card  phone
      gato  2027-02-14 21:45:11 (5)

      History of "gato" on phone:
      answered             device  grade  credit  wait          due
      2027-01-01 00:00:00  phone   right  full    2d 12:00:00   2027-01-03 12:00:00
      2027-01-03 12:00:00  phone   right  full    6d 06:00:00   2027-01-09 18:00:00
      2027-01-09 18:00:01  phone   right  100%    15d 15:00:03  2027-01-25 09:00:04
      2027-01-25 09:00:06  phone   wrong  100%    7d 19:30:02   2027-02-02 04:30:08
      2027-01-26 09:00:06  phone   right  full    19d 12:45:05  2027-02-14 21:45:11

      Answers:  5 saved, 0 interrupted by a crash
      Merges:   0 made, 0 of them late, 0 repeats ignored
      Messages: 0 sent, 0 lost, 0 repeated, 0 missed
      Crashes:  0
      """)
  })
}

test "an overdue answer's credit has no limit, though its wait does" with scenarios {
  text = """
    devices phone
    answer phone wrong gato
    wait 50d
    answer phone right gato
    """

  with_tool(() => {
    result = play_script(text, "--right 900 --wrong 0 --overdue gap --history gato")
    expect result == sound_run("""
      Due dates after a last sync, with the number of answers counted:
      card  phone
      gato  2127-01-27 00:00:00 (2)

      History of "gato" on phone:
      answered             device  grade  credit    wait             due
      2027-01-01 00:00:00  phone   wrong  full      0d 00:01:00      2027-01-01 00:01:00
      2027-02-20 00:00:00  phone   right  7200000%  36500d 00:00:00  2127-01-27 00:00:00

      Answers:  2 saved, 0 interrupted by a crash
      Merges:   0 made, 0 of them late, 0 repeats ignored
      Messages: 0 sent, 0 lost, 0 repeated, 0 missed
      Crashes:  0
      """)
  })
}

test "a history shows a late answer making a later one overdue, or stopping it being overdue"
    with scenarios {
  text = """
    devices phone laptop
    offline laptop
    answer phone right gato
    answer phone right perro
    wait 1d
    answer laptop wrong perro
    wait 1d
    answer phone right perro
    answer laptop right gato
    wait 3d
    answer phone right gato
    history phone gato
    history phone perro
    online laptop
    wait 1h
    history phone gato
    history laptop perro
    """

  with_tool(() => {
    result = play_script(text, "--right 2 --wrong 0.25 --early earned --overdue gap")
    expect result == sound_run("""
      History of "gato" on phone:
      answered             device  grade  credit  wait          due
      2027-01-01 00:00:00  phone   right  full    2d 00:00:00   2027-01-03 00:00:00
      2027-01-06 00:00:00  phone   right  250%    10d 00:00:00  2027-01-16 00:00:00

      History of "perro" on phone:
      answered             device  grade  credit  wait         due
      2027-01-01 00:00:00  phone   right  full    2d 00:00:00  2027-01-03 00:00:00
      2027-01-03 00:00:00  phone   right  full    4d 00:00:00  2027-01-07 00:00:00

      History of "gato" on phone:
      answered             device  grade  credit  wait         due
      2027-01-01 00:00:00  phone   right  full    2d 00:00:00  2027-01-03 00:00:00
      2027-01-03 00:00:00  laptop  right  full    4d 00:00:00  2027-01-07 00:00:00
      2027-01-06 00:00:00  phone   right  75%     7d 00:00:00  2027-01-13 00:00:00

      History of "perro" on laptop:
      answered             device  grade  credit  wait         due
      2027-01-01 00:00:00  phone   right  full    2d 00:00:00  2027-01-03 00:00:00
      2027-01-02 00:00:00  laptop  wrong  full    0d 12:00:00  2027-01-02 12:00:00
      2027-01-03 00:00:00  phone   right  200%    2d 00:00:00  2027-01-05 00:00:00

      Due dates after a last sync, with the number of answers counted:
      card   phone                    laptop
      gato   2027-01-13 00:00:00 (3)  2027-01-13 00:00:00 (3)
      perro  2027-01-05 00:00:00 (3)  2027-01-05 00:00:00 (3)

      Answers:  6 saved, 0 interrupted by a crash
      Merges:   6 made, 4 of them late, 6 repeats ignored
      Messages: 127 sent, 0 lost, 0 repeated, 120 missed
      Crashes:  0
      Early:    1 of 5 right answers
      """)
  })
}

// ---- Wrong clocks

test "a fast clock can make an answer look overdue" with scenarios {
  text = """
    devices phone laptop
    answer phone right gato
    clock laptop 9d
    wait 1d
    answer laptop right gato
    wait 1d
    answer phone right gato
    """

  with_tool(() => {
    result = play_script(text, "--right 2 --overdue gap --history gato")
    expect result == sound_run("""
      Due dates after a last sync, with the number of answers counted:
      card  phone                    laptop
      gato  2027-02-12 00:00:00 (3)  2027-02-12 00:00:00 (3)

      History of "gato" on phone:
      answered             device  grade  credit  wait          due
      2027-01-01 00:00:00  phone   right  full    2d 00:00:00   2027-01-03 00:00:00
      2027-01-11 00:00:00  laptop  right  500%    20d 00:00:00  2027-01-31 00:00:00
      2027-01-03 00:00:00  phone   right  full    40d 00:00:00  2027-02-12 00:00:00

      Answers:  3 saved, 0 interrupted by a crash
      Merges:   3 made, 0 of them late, 2 repeats ignored
      Messages: 105 sent, 0 lost, 0 repeated, 0 missed
      Crashes:  0
      """)
  })
}

test "an answer on a clock that was reset doesn't make the next one decades overdue"
    with scenarios {
  text = """
    devices phone laptop
    answer phone right gato
    wait 1d
    clock laptop -57y
    answer laptop wrong gato
    wait 1d
    answer phone right gato
    """

  with_tool(() => {
    result = play_script(text, "--overdue gap --history gato")
    expect result == sound_run("""
      Due dates after a last sync, with the number of answers counted:
      card  phone                    laptop
      gato  2027-01-08 00:00:00 (3)  2027-01-08 00:00:00 (3)

      History of "gato" on phone:
      answered             device  grade  credit  wait         due
      2027-01-01 00:00:00  phone   right  full    2d 12:00:00  2027-01-03 12:00:00
      1970-01-16 00:00:00  laptop  wrong  full    1d 06:00:00  1970-01-17 06:00:00
      2027-01-03 00:00:00  phone   right  160%    5d 00:00:00  2027-01-08 00:00:00

      Answers:  3 saved, 0 interrupted by a crash
      Merges:   3 made, 0 of them late, 2 repeats ignored
      Messages: 105 sent, 0 lost, 0 repeated, 0 missed
      Crashes:  0
      """)
  })
}

test "an overdue gap starts at the previous timestamp, and an early one at the previous clock"
    with scenarios {
  text = """
    devices phone laptop
    answer phone right perro
    wait 1d
    clock laptop -57y
    answer laptop right gato
    wait 1d
    answer phone right gato
    history phone gato
    clock phone 1y
    answer phone right pez
    clock phone 0s
    answer phone right perro
    wait 30d
    answer phone right perro
    """

  with_tool(() => {
    result = play_script(text, "--early earned --overdue gap --history perro")
    expect result == sound_run("""
      History of "gato" on phone:
      answered             device  grade  credit  wait         due
      1970-01-16 00:00:00  laptop  right  full    2d 12:00:00  1970-01-18 12:00:00
      2027-01-03 00:00:00  phone   right  full    6d 06:00:00  2027-01-09 06:00:00

      Due dates after a last sync, with the number of answers counted:
      card   phone                    laptop
      gato   2027-01-09 06:00:00 (2)  2027-01-09 06:00:00 (2)
      perro  2027-02-15 18:00:00 (3)  2027-02-15 18:00:00 (3)
      pez    2028-01-05 12:00:00 (1)  2028-01-05 12:00:00 (1)

      History of "perro" on phone:
      answered             device  grade  credit  wait          due
      2027-01-01 00:00:00  phone   right  full    2d 12:00:00   2027-01-03 12:00:00
      2027-01-03 00:00:00  phone   right  80%     5d 12:00:00   2027-01-08 12:00:00
      2027-02-02 00:00:00  phone   right  full    13d 18:00:00  2027-02-15 18:00:00

      Answers:  6 saved, 0 interrupted by a crash
      Merges:   6 made, 0 of them late, 5 repeats ignored
      Messages: 1548 sent, 0 lost, 0 repeated, 0 missed
      Crashes:  0
      Early:    1 of 6 right answers
      """)
  })
}

test "a slow clock is believed if its device holds no answers" with scenarios {
  text = """
    devices phone laptop
    clock laptop -30d
    answer laptop right gato
    answer laptop right perro
    wait 1h
    answer phone right gato
    answer phone wrong perro
    history phone perro
    """

  with_tool(() => {
    result = play_script(text, "--overdue gap --history gato")
    expect result == sound_run("""
      History of "perro" on phone:
      answered             device  grade  credit  wait         due
      2026-12-02 00:00:00  laptop  right  full    2d 12:00:00  2026-12-04 12:00:00
      2027-01-01 01:00:00  phone   wrong  1201%   2d 11:59:59  2027-01-03 12:59:59

      Due dates after a last sync, with the number of answers counted:
      card   phone                    laptop
      gato   2027-03-17 03:30:00 (2)  2027-03-17 03:30:00 (2)
      perro  2027-01-03 12:59:59 (2)  2027-01-03 12:59:59 (2)

      History of "gato" on phone:
      answered             device  grade  credit  wait          due
      2026-12-02 00:00:00  laptop  right  full    2d 12:00:00   2026-12-04 12:00:00
      2027-01-01 01:00:00  phone   right  1201%   75d 02:30:00  2027-03-17 03:30:00

      Answers:  4 saved, 0 interrupted by a crash
      Merges:   4 made, 0 of them late, 2 repeats ignored
      Messages: 8 sent, 0 lost, 0 repeated, 0 missed
      Crashes:  0
      """)
  })
}
