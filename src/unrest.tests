// Plays writes, each a second and a path, to a game whose one slot is a and maps/b. Returns when it
// was found to be restless, and when it was ready. It takes 3 s to settle.
fn play(writes: [(Int, Text)]) -> List<Text> {
  start = Clock.monotonic()
  var unrest = Unrest.new(3s), story = List<Text>()
  for tenth in 0..2000 {
    now = start + 100ms * tenth
    for (second, path) in writes {
      if second * 10 == tenth { unrest.note(path, now) }
    }

    unrest.forget_rested(now)
    for _ in unrest.review([["a", "maps/b"]], now) { story.push("restless at {now - start}") }
    for slot in unrest.ready(now) {
      expect unrest.deadline() is some(deadline) and deadline <= now
      story.push("ready at {now - start}")
      unrest.put_off(slot, now + 30s)
    }
  }

  expect unrest.deadline() is none
  story
}

fn every_other_second(from: Int, to: Int, paths: [Text]) -> List<(Int, Text)> {
  List.filled_by((to - from) / 2 + 1, at => (from + at * 2, copy paths[at % paths.size]))
}

test "a slot is restless even if its files and folders take turns" {
  paths: List<Text> = each(["a"], ["a", "maps/b"], ["a", "maps"])
  expect play(every_other_second(0, 32, paths)) == ["restless at 30s", "ready at 30.3s"]
}

test "another slot's writes don't count" {
  expect play(every_other_second(0, 100, ["a", "c"])) == []
}

test "a rest starts the count again" {
  expect play(every_other_second(0, 28, ["a"]) + every_other_second(31, 59, ["a"])) == []
  story = play(every_other_second(0, 70, ["a"]) + every_other_second(74, 104, ["a"]))
  expect story.count(line => line.starts_with("restless")) == 2 and story.size == 5
}
