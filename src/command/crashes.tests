// What the report says of crashes, of the answers that survive them and of the steps that they
// skip.
import server/scenarios
import /src/main { play_script, simulated_output, sound_run, with_tool }

// ---- Events

test "the trace tells of a crash in the middle of a save" with scenarios {
  text = """
    devices a b
    offline b
    clock a -90m
    kill a while saving
    answer a right gato
    answer a wrong perro
    show
    restart a
    cut-power a
    """

  with_tool(() => {
    expect play_script(text, "--detail messages").stdout.starts_with("""
      2027-01-01 00:00:00  b goes offline
      2027-01-01 00:00:00  a has its clock set 1h30m0s behind
      2027-01-01 00:00:00  a is interrupted while saving "gato" right
      2027-01-01 00:00:00  a crashes
      2027-01-01 00:00:00  a is down, and can't take "perro" wrong
      Due dates at 2027-01-01 00:00:00:
      card  a  b

      2027-01-01 00:00:00  a restarts
      2027-01-01 00:00:00  a recovers "gato" right [2026-12-31 22:30:00 +0 a]
      2027-01-01 00:00:00  a loses power
      2027-01-01 00:00:00  a restarts
      2027-01-01 00:00:00  b goes online
      2027-01-01 00:00:00  a sends a hello to b
      2027-01-01 00:00:00  b gets a hello from a
      2027-01-01 00:00:00  b sends an offer of 0 answers to a
      2027-01-01 00:00:00  a gets an offer of 0 answers from b
      2027-01-01 00:00:00  a sends a reply of 1 answer to b
      2027-01-01 00:00:00  b gets a reply of 1 answer from a
      2027-01-01 00:00:00  b merges "gato" right [2026-12-31 22:30:00 +0 a]
      """)
  })
}

test "the trace tells of a crash in the middle of a merge" with scenarios {
  text = """
    devices a b
    answer a right gato
    kill b while saving
    wait 1h
    """

  with_tool(() => {
    expect play_script(text, "--detail events").stdout.contains("""
      2027-01-01 01:00:00  b is interrupted while merging an offer of 1 answer from a
      2027-01-01 01:00:00  b crashes
      """)
  })
}

test "a planned crash outlasts other crashes, and comes at the restart" with scenarios {
  text = """
    devices phone
    answer phone right gato
    kill phone while saving
    cut-power phone
    kill phone
    restart phone
    show
    restart phone
    restart phone
    answer phone wrong gato
    """

  with_tool(() => {
    result = play_script(text, "--detail events")
    expect result == sound_run("""
      2027-01-01 00:00:00  phone saves "gato" right [2027-01-01 00:00:00 +0 phone]
      2027-01-01 00:00:00  phone loses power
      2027-01-01 00:00:00  phone crashes
      Due dates at 2027-01-01 00:00:00:
      card  phone

      2027-01-01 00:00:00  phone restarts
      2027-01-01 00:00:00  phone saves "gato" wrong [2027-01-01 00:00:00 +1 phone]

      Due dates after a last sync, with the number of answers counted:
      card  phone
      gato  2027-01-02 06:00:00 (2)

      Answers:  2 saved, 0 interrupted by a crash
      Merges:   0 made, 0 of them late, 0 repeats ignored
      Messages: 0 sent, 0 lost, 0 repeated, 0 missed
      Crashes:  2
      """)
  })
}

// ---- Answers that survive a crash

test "a restart says which answer it recovered, from a merge or from a save" with scenarios {
  text = """
    devices phone laptop
    answer phone right gato
    kill laptop while saving
    wait 1h
    restart laptop
    kill phone while saving
    answer phone right perro
    restart phone
    answer phone right perro
    """

  with_tool(() => {
    result = play_script(text, "--detail events")
    expect result == sound_run("""
      2027-01-01 00:00:00  phone saves "gato" right [2027-01-01 00:00:00 +0 phone]
      2027-01-01 01:00:00  laptop is interrupted while merging an offer of 1 answer from phone
      2027-01-01 01:00:00  laptop crashes
      2027-01-01 01:00:00  laptop restarts
      2027-01-01 01:00:00  laptop recovers "gato" right [2027-01-01 00:00:00 +0 phone]
      2027-01-01 01:00:00  phone is interrupted while saving "perro" right
      2027-01-01 01:00:00  phone crashes
      2027-01-01 01:00:00  phone restarts
      2027-01-01 01:00:00  phone recovers "perro" right [2027-01-01 01:00:00 +0 phone]
      2027-01-01 01:00:00  phone saves "perro" right [2027-01-01 01:00:00 +1 phone]
      2027-01-01 01:00:00  laptop merges "perro" right [2027-01-01 01:00:00 +0 phone]
      2027-01-01 01:00:00  laptop merges "perro" right [2027-01-01 01:00:00 +1 phone]

      Due dates after a last sync, with the number of answers counted:
      card   phone                    laptop
      gato   2027-01-03 12:00:00 (1)  2027-01-03 12:00:00 (1)
      perro  2027-01-07 07:00:00 (2)  2027-01-07 07:00:00 (2)

      Answers:  2 saved, 1 interrupted by a crash, 1 of them recovered
      Merges:   2 made, 0 of them late, 0 repeats ignored
      Messages: 8 sent, 0 lost, 0 repeated, 2 missed
      Crashes:  2
      """)
  })
}

test "a restart for the last sync says what it recovered, and only the first to find it does"
    with scenarios {
  text = """
    devices phone
    kill phone while saving
    answer phone right gato
    kill phone while saving
    restart phone
    """

  with_tool(() => {
    output = play_script(text + each("", "\nrestart phone\nkill phone"), "--detail events").stdout
    expect output.count(" recovers ") == 1 and output.contains("""
      2027-01-01 00:00:00  phone restarts
      2027-01-01 00:00:00  phone recovers "gato" right [2027-01-01 00:00:00 +0 phone]
      """)
    expect output.contains("\nAnswers:  0 saved, 1 interrupted by a crash, 1 of them recovered\n")
  })
}

test "the totals say whether an answer survived a power cut, even if it didn't" with scenarios {
  text = "devices phone\ncut-power phone while saving\nanswer phone right gato"
  with_tool(() => {
    var outcomes = Set<Int>()
    for seed in 0..12 {
      output = play_script(text, "--seed {seed}").stdout
      counted = output.count("\ngato ")
      expect output.contains(" 1 interrupted by a crash, {counted} of them recovered\n")
      outcomes.add(counted)
    }

    expect outcomes == Set.of([0, 1])
  })
}

// ---- Skipped steps

test "the totals end with the steps that were skipped" with scenarios {
  text = """
    devices phone laptop
    kill phone
    answer phone right gato
    restart phone
    cut-power laptop while saving
    kill laptop while saving
    answer laptop right gato
    kill phone while saving
    """

  with_tool(() => {
    result = play_script(text, "--early earned")
    expect result == sound_run("""
      Due dates after a last sync, with the number of answers counted:
      card  phone                    laptop
      gato  2027-01-03 12:00:00 (1)  2027-01-03 12:00:00 (1)

      Answers:  0 saved, 1 interrupted by a crash, 1 of them recovered
      Merges:   1 made, 0 of them late, 0 repeats ignored
      Messages: 2 sent, 0 lost, 0 repeated, 0 missed
      Crashes:  2
      Early:    0 of 1 right answers
      Skipped:  1 of 2 answers, 2 of 3 crashes while saving
      """)
  })
}

test "the total of skipped steps keeps its words, whichever kind was skipped" with scenarios {
  (steps, counts) = each(
    ("answer laptop right gato\nkill phone while saving", "0 of 1 answers, 1 of 1"),
    ("kill phone\nanswer phone right gato", "1 of 1 answers, 0 of 0"),
    ("kill phone while saving\nkill phone", "0 of 0 answers, 1 of 1"),
  )

  with_tool(() => {
    result = play_script("devices phone laptop\n{steps}")
    expect result.exit_code == 0
    expect result.stdout.contains("\nSkipped:  {counts} crashes while saving\n\nok ")
  })
}

test "a made-up run has no steps to skip" with scenarios {
  with_tool(() => {
    expect not simulated_output("--days 10 --crashes 100").contains("Skipped:")
  })
}
