// The options that say how a made-up learner studies.
import server/scenarios
import /src/main { simulated_output, with_tool }

test "the learner's options set what's answered, and on how many devices" with scenarios {
  (recall, grade) = each((0, "wrong"), (100, "right"))
  with_tool(() => {
    options = "--days 10 --devices 4 --cards 5 --sitting 1 --recall {recall} --detail events"
    output = simulated_output(options)
    saves = output.lines().filter(line => line.contains(" saves "))
    expect saves.size > 1 and saves.all(line => line.contains("\" {grade} ["))

    // A sitting begins on the hour, and a second answer would come five seconds later.
    expect saves.all(line => line[13..19] == ":00:00")
    expect output.lines().filter_map(line => line.strip_prefix("word-")?.first_bytes(1))
      == ["1", "2", "3", "4", "5"]
    expect output.lines()
      .any(line => line.words().list() == ["card", "phone", "laptop", "tablet", "device-4"])
  })
}

test "--sitting and --days set how much is answered, and for how long" with scenarios {
  with_tool(() => {
    output =
      simulated_output("--days 40 --devices 1 --cards 900 --sitting 3 --crashes 0 --detail events")
    saves = output.lines().filter(line => line.contains(" saves "))
    expect saves.chunks_by(line => line[..13]).all(sitting => sitting.size == 3)
    expect saves.last()?.first_bytes(10) is some(day) and "2027-02-08" <= day <= "2027-02-09"
  })
}

test "a long sitting doesn't make the run longer than --days" with scenarios {
  set_time_limit(120s)
  with_tool(() => {
    options = "--days 1 --devices 1 --cards 20000 --sitting 20000 --crashes 0 --detail events"
    saves = simulated_output(options).lines().filter(line => line.contains(" saves "))
    expect saves.last()?.first_bytes(10) == "2027-01-01"
  })
}
