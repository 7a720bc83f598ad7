// Asking for a card's history, by a script's step or by --history.
import server/scenarios { run_command }
import /src/main { default_faults, play_script, simulated_output, sound_run, with_tool }
import /src/schedule { EarlyRule }

test "a history tells apart a device that's down and a card that's new" with scenarios {
  text = """
    devices phone laptop
    offline laptop
    answer phone right gato
    wait 1d
    answer phone right gato
    cut-power phone
    history phone gato
    history laptop gato
    restart phone
    history phone gato
    show
    """

  with_tool(() => {
    result = play_script(text, "--early earned --history perro")
    expect result == sound_run("""
      History of "gato" on phone:
      down

      History of "gato" on laptop:
      new

      History of "gato" on phone:
      answered             device  grade  credit  wait         due
      2027-01-01 00:00:00  phone   right  full    2d 12:00:00  2027-01-03 12:00:00
      2027-01-02 00:00:00  phone   right  40%     4d 00:00:00  2027-01-06 00:00:00

      Due dates at 2027-01-02 00:00:00:
      card  phone                    laptop
      gato  2027-01-06 00:00:00 (2)  new

      Due dates after a last sync, with the number of answers counted:
      card  phone                    laptop
      gato  2027-01-06 00:00:00 (2)  2027-01-06 00:00:00 (2)

      History of "perro" on phone:
      new

      Answers:  2 saved, 0 interrupted by a crash
      Merges:   2 made, 0 of them late, 0 repeats ignored
      Messages: 27 sent, 0 lost, 0 repeated, 24 missed
      Crashes:  1
      Early:    1 of 2 right answers
      """)
  })
}

test "a made-up run can end with a history" with scenarios {
  with_tool(() => {
    result = run_command(
      "simulate --devices 1 --days 10 --cards 2 --crashes 0 --skew 0s --early earned --history word-1"
    )
    expect result == sound_run("""
      Due dates after a last sync, with the number of answers counted:
      card    phone
      word-1  2027-01-12 04:52:30 (6)
      word-2  2027-01-15 20:30:00 (4)

      History of "word-1" on phone:
      answered             device  grade  credit  wait         due
      2027-01-01 11:00:05  phone   wrong  full    0d 12:00:00  2027-01-01 23:00:05
      2027-01-03 02:00:00  phone   wrong  full    0d 06:00:00  2027-01-03 08:00:00
      2027-01-03 09:00:00  phone   right  full    0d 15:00:00  2027-01-04 00:00:00
      2027-01-04 04:00:00  phone   right  full    1d 13:30:00  2027-01-05 17:30:00
      2027-01-06 08:00:00  phone   right  full    3d 21:45:00  2027-01-10 05:45:00
      2027-01-10 06:00:00  phone   wrong  full    1d 22:52:30  2027-01-12 04:52:30

      Answers:  10 saved, 0 interrupted by a crash
      Merges:   0 made, 0 of them late, 0 repeats ignored
      Messages: 0 sent, 0 lost, 0 repeated, 0 missed
      Crashes:  0
      Early:    0 of 6 right answers
      """)
  })
}

test "--history takes its card as it's spelled, even with a #" with scenarios {
  with_tool(() => {
    expect play_script("devices a\nanswer a right gato # mine", "--history 'gato # mine'").stdout
      .contains("History of \"gato # mine\" on a:\nnew\n")
  })
}

// Returns a report without its histories, each of which ends with an empty line.
fn without_histories(output: Str) -> Text {
  (before, some(rest)) = output.cut_text("History of ") else return output
  before + without_histories(rest.cut_text("\n\n").1 else panic("an empty line follows"))
}

test "asking for a history changes nothing in a run" (seed: Int) with scenarios {
  steps = ["answer a right gato", "kill b while saving", "wait 5h", "restart b", "wait 5h", "show"]
  options = "--seed {seed} --early {each(EarlyRule.all)} --detail messages"
  plain = "devices a b\n" + steps.join("\n")
  asking = "devices a b\n" + steps.join("\nhistory a gato\nhistory b gato\n")
  with_tool(() => {
    asked = play_script(asking, "{options} --history gato", default_faults).stdout
    expect asked.count("History of ") == 11
    expect without_histories(asked) == play_script(plain, options, default_faults).stdout

    made_up = "--days 2 {options}"
    expect without_histories(simulated_output("{made_up} --history word-01"))
      == simulated_output(made_up)
  })
}
