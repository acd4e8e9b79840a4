// Plays writes, each a second and a path, and returns what settles when. It takes 3 s to settle.
fn play(writes: [(Int, Text)]) -> List<Text> {
  start = Clock.monotonic()
  var bursts = Bursts.new(3s), story = List<Text>()
  for second in 0..300 {
    now = start + 1s * second
    for (when, path) in writes {
      if when == second { bursts.note(path, now) }
    }

    is_due = bursts.deadline() is some(deadline) and deadline <= now
    settled = bursts.take_settled(now)
    expect is_due == (settled != Settled {})
    if not settled.together.is_empty() { story.push("{second}: {settled.together.join(" ")}") }
    for path in settled.apart { story.push("{second}: restless {path}") }
  }

  expect bursts.deadline() is none
  story
}

test "a burst settles as a whole, after its last write" {
  expect play([(0, "a"), (2, "b"), (4, "b"), (8, "c")]) == ["7: a b", "11: c"]
}

test "a file that never rests is left out of bursts" {
  ticks = List.filled_by(100, second => (second, copy "clock"))
  expect play(ticks + [(5, "a"), (50, "b")]) == ["30: a", "53: b", "102: restless clock"]
}

test "a stream of new files can't hold a save up for ever" {
  cache = List.filled_by(100, second => (second, "shader{second}"))
  expect play([(0, "a")] + cache)[0].starts_with("33: a ")
}

test "whatever is written settles in the end, and not too soon" (writes: List<(u8, Bool)>) {
  named = writes.map(((second, is_a)) => (Int(second), copy if is_a { "A" } else { "B" }))
  story = play(named)
  for (second, path) in named {
    times = story.filter(line => line.contains(path)).filter_map(line => line.cut(':').0.to_int())
    expect times.first_where(time => time >= second) is some(time) and time >= second + 3
  }
}

test "a change to a folder unsettles what's in it" {
  var bursts = Bursts.new(3s)
  bursts.note("slot", Clock.monotonic())
  expect bursts.is_unsettled("slot/deep/a") and not bursts.is_unsettled("slot2/a")
}
