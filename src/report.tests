import ./sim/audit { CardView }

test "the table tells apart a due card, a new card and a device that's down" {
  studied: View = Map.of_pairs([("niño", CardView { answers: [], due: Moment.from_ms(61_500) })])
  expect due_table(["a", "b", "c"], [studied, View(), none]) == """
    card  a                        b    c
    niño  1970-01-01 00:01:01 (0)  new  down

    """
}

test "the verdict says where a rule was broken" {
  lines = verdict(["phone", "laptop"], [Violation { rule: :counted_once, device: 1, card: "pez" }])
  expect lines.lines().filter(line => not line.starts_with("ok "))
    == [`BROKEN  no answer counts twice: "pez" on laptop`]
}

test wait_text {
  60            => "0d 00:01:00"
  86_399        => "0d 23:59:59"
  86_400        => "1d 00:00:00"
  3_153_600_000 => "36500d 00:00:00"
}
