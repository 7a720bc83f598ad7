// A run that left out a fault would still end with "ok", so these look for each one.
import time
import server/scenarios
import /src/main { play_script, simulated_output, total_of, with_tool }
import /src/sim/world

// ---- The network

test "--loss and --repeats each set their own fault" with scenarios {
  (loss, repeats) = each((0, 0), (100, 0), (0, 100), (60, 25))
  with_tool(() => {
    output = simulated_output("--days 10 --offline 0 --crashes 0 --loss {loss} --repeats {repeats}")

    // Three devices say hello each hour. The last sync has three more hellos, and loses nothing.
    (sent, lost) = (total_of("sent", output), total_of("lost", output))
    repeated = total_of("repeated", output)
    expect sent >= 3 * 24 * 10 + 3
    match (loss, repeats) {
      (0, 0) => expect lost == 0 and repeated == 0
      (100, 0) => expect lost == 3 * 24 * 10 and repeated == 0
      (0, 100) => expect lost == 0 and repeated == sent
      else => expect 55 <= 100 * lost / sent <= 65 and 20 <= 100 * repeated / (sent - lost) <= 30
    }
  })
}

test "the report accounts for every message that isn't lost" (seed: Int) with scenarios {
  with_tool(() => {
    output = simulated_output("--days 3 --offline 20 --crashes 100 --detail messages --seed {seed}")
    arrivals = output.lines().filter(line => line.contains(" from ") and not line.starts_with("ok"))
    expect arrivals.size
      == total_of("sent", output) - total_of("lost", output) + total_of("repeated", output)
    expect arrivals.size == output.count(" gets ") + total_of("missed", output)
  })
}

test "--delay sets how late a message can be" with scenarios {
  delay = each(0s, 10m, 72h)
  with_tool(() => {
    // With no time before it, the last sync's 45 hellos are all sent at the start.
    options = "--days 0 --devices 10 --delay {time.format_duration(delay)} --detail messages"
    arrivals = simulated_output(options).lines().filter(line => line.contains(" gets a hello "))
    last = arrivals.last() else panic("the last sync loses nothing")
    arrived_at = time.parse("{last[..10]}T{last[11..19]}Z") else panic("a line begins with a time")
    expect delay * 9 / 10 <= arrived_at - world.start_time <= delay
  })
}

// ---- The devices

test "--crashes sets how often devices crash" with scenarios {
  // There are 100 days of a device in the run.
  (percent, fewest, most) = each((0, 0, 0), (20, 10, 30), (100, 100, 100))
  with_tool(() => {
    output = simulated_output("--days 25 --devices 4 --crashes {percent} --detail events")
    crashes = output.count(" crashes\n") + output.count(" loses power\n")
    expect fewest <= crashes <= most and output.contains("\nCrashes:  {crashes}\n")
  })
}

test "at --crashes 100, a device crashes every day" with scenarios {
  with_tool(() => {
    output = simulated_output("--days 20 --devices 1 --crashes 100 --detail events")
    crashes = output.lines().filter(line => line.ends_with("crashes") or line.ends_with("power"))
    expect crashes.chunks_by(line => line[..10]).size == 20
  })
}

test "--offline sets how many devices are offline" with scenarios {
  (percent, fewest, most) = each((0, 0, 0), (25, 5, 15), (100, 40, 40))
  with_tool(() => {
    output = simulated_output("--days 1 --devices 40 --offline {percent} --detail events")
    at_start = output.lines().filter(line => line.starts_with("2027-01-01 00:00:00"))
    expect fewest <= at_start.count(line => line.ends_with(" goes offline")) <= most
  })
}

test "a script's reconnection and power cut happen, and are in the totals" with scenarios {
  text = """
    devices a b
    offline b
    answer a right gato
    wait 1h
    online b
    wait 1h
    cut-power b while saving
    answer b right pez
    """

  with_tool(() => {
    output = play_script(text, "--detail events", "--loss 0 --repeats 100 --delay 0s").stdout
    expect output.contains(`2027-01-01 02:00:00  b merges "gato" right`)
    expect output.contains("2027-01-01 02:00:00  b loses power\n")
    expect total_of("interrupted", output) == 1

    // Every message is doubled, so the answer comes in 4 offers and 8 replies, and counts once.
    expect total_of("made", output) == 1 and total_of("repeats ignored", output) == 11
  })
}

// Returns how far ahead a line of the trace sets a clock, or none if it's about something else.
fn clock_error_in(line: Str) -> Duration? {
  (amount, direction) = (try line.cut_text(" has its clock set ").1).cut(' ')
  error = time.parse_duration(amount) else panic("a clock is set by a length of time")
  if direction == "behind" { -error } else { error }
}

test "--skew sets how far clocks are ahead and behind" with scenarios {
  skew = each(0s, 10m, 72h)
  with_tool(() => {
    options = "--days 1 --devices 20 --skew {time.format_duration(skew)} --detail events"
    errors = simulated_output(options).lines().filter_map(line => clock_error_in(line))
    expect -skew <= (errors.min() else 0s) <= -skew / 2
    expect skew / 2 <= (errors.max() else 0s) <= skew
  })
}
