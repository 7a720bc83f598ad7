// Answers take the same order on every device, however they arrive.
import server/scenarios
import /src/main { play_script, sound_run, with_tool }

const late_answer: [u8] = embed "../../examples/late-answer.txt"

test "the example's late answer takes its place" with scenarios {
  with_tool(() => {
    expect play_script(late_answer, "--right 2 --wrong 0.5") == sound_run("""
      Due dates at 2027-01-03 00:00:00:
      card  phone                    laptop
      gato  2027-01-02 12:00:00 (1)  2027-01-07 00:00:00 (2)

      Due dates after a last sync, with the number of answers counted:
      card  phone                    laptop
      gato  2027-01-05 00:00:00 (3)  2027-01-05 00:00:00 (3)

      Answers:  3 saved, 0 interrupted by a crash
      Merges:   3 made, 2 of them late, 0 repeats ignored
      Messages: 51 sent, 0 lost, 0 repeated, 48 missed
      Crashes:  0
      """)
  })
}

test "devices whose timestamps tie agree on which answer was last" with scenarios {
  // Both follow c's stamp, so they tie. Then b's answer is last, and its clock is a day behind.
  text = """
    devices a b c
    clock c 10d
    clock b -1d
    answer c right pez
    wait 1d
    answer b wrong gato
    answer a right gato
    """

  with_tool(() => {
    output = play_script(text, "--right 2 --detail events").stdout
    expect output.contains(`a saves "gato" right [2027-01-11 00:00:00 +1 a]`)
    expect output.contains(`b saves "gato" wrong [2027-01-11 00:00:00 +1 b]`)
    expect output.count("2027-01-02 00:00:00 (2)") == 3
  })
}

test "a tie goes by the order that the devices were named in, and not by their names"
    with scenarios {
  text = """
    devices tablet phone
    clock tablet 10d
    answer tablet right pez
    wait 1h
    clock tablet -1d
    answer phone wrong gato
    answer tablet right gato
    """

  with_tool(() => {
    result = play_script(text, "--history gato")
    expect result == sound_run("""
      Due dates after a last sync, with the number of answers counted:
      card  tablet                   phone
      gato  2027-01-02 07:00:00 (2)  2027-01-02 07:00:00 (2)
      pez   2027-01-13 12:00:00 (1)  2027-01-13 12:00:00 (1)

      History of "gato" on tablet:
      answered             device  grade  credit  wait         due
      2026-12-31 01:00:00  tablet  right  full    2d 12:00:00  2027-01-02 13:00:00
      2027-01-01 01:00:00  phone   wrong  full    1d 06:00:00  2027-01-02 07:00:00

      Answers:  3 saved, 0 interrupted by a crash
      Merges:   3 made, 1 of them late, 1 repeats ignored
      Messages: 8 sent, 0 lost, 0 repeated, 0 missed
      Crashes:  0
      """)
  })
}
