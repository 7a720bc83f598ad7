// Answers take the same order on every device, however they arrive.
import server/scenarios
import /src/main { play_script, sound_run, with_tool }

const late_answer: [u8] = embed "../../examples/late-answer.txt"

test "the example's late answer takes its place" with scenarios {
  with_tool(() => {
    expect play_script(late_answer, "--right 2 --wrong 0.5") == sound_run("""
      Due dates at 2027-01-03 00:00:00:
      card  phone                    laptop
      gato  2027-01-02 12:00:00 (1)  2027-01-07 00:00:00 (2)

      Due dates after a last sync, with the number of answers counted:
      card  phone                    laptop
      gato  2027-01-05 00:00:00 (3)  2027-01-05 00:00:00 (3)

      Answers:  3 saved, 0 interrupted by a crash
      Merges:   3 made, 2 of them late, 0 repeats ignored
      Messages: 51 sent, 0 lost, 0 repeated, 48 missed
      Crashes:  0
      """)
  })
}

test "devices whose timestamps tie agree on which answer was last" with scenarios {
  // Both follow c's stamp, so they tie. Then b's answer is last, and its clock is a day behind.
  text = """
    devices a b c
    clock c 10d
    clock b -1d
    answer c right pez
    wait 1d
    answer b wrong gato
    answer a right gato
    """

  with_tool(() => {
    output = play_script(text, "--right 2 --detail events").stdout
    expect output.contains(`a saves "gato" right [2027-01-11 00:00:00 +1 a]`)
    expect output.contains(`b saves "gato" wrong [2027-01-11 00:00:00 +1 b]`)
    expect output.count("2027-01-02 00:00:00 (2)") == 3
  })
}
