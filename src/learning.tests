import random

// Each burst is some names with spaces between them.
fn taught(bursts: [Str], unchanging: [Str] = []) -> Learner {
  var learner = Learner.new()
  for name in unchanging { learner.notice(name, 1) }
  for burst in bursts {
    names = burst.words().map(name => copy name)
    for name in names { learner.notice(name, 1) }
    learner.learn_burst(names)
  }

  learner
}

fn Learner.summary(self) -> Text {
  @slots().map(slot => slot.files.join(" ") + if slot.is_learned { "" } else { "?" }).join(", ")
}

test "files that change together are a slot, and the rest wait together" {
  expect taught(["a b", "c d", "b a"], unchanging: ["x", "y"]).summary() == "a b, c d, x y?"
}

test "a save that's cut short doesn't split its slot" {
  expect taught(["a b", "a"]).summary() == "a b"
}

test "a coincidence wears off" {
  expect taught(["a b c d", "a b", "c d"]).summary() == "a b c d"
  expect taught(["a b c d", "a b", "c d", "a b", "c d"]).summary() == "a b, c d"
}

test "a file that changed once doesn't tie two slots together" {
  expect taught(["a", "a", "c", "c", "a c x"]).summary() == "a x, c"
}

test "a world's rarely changed regions stay with the file that always changes" {
  bursts = List.filled_by(8, region => "level r{region}")
  expect taught(bursts.map(burst => burst[..])).summary() == "level r0 r1 r2 r3 r4 r5 r6 r7"
}

test "numbered saves that replace each other are one slot" {
  expect taught(["s1", "s1 s2", "s2 s3", "s3 s4"]).summary() == "s1 s2 s3 s4"
}

test "a database and its journal are never apart" {
  expect taught(["a.db-wal"], unchanging: ["a.db", "x"]).summary() == "a.db a.db-wal, x?"
}

test "what's remembered doesn't grow with time" {
  var learner = taught(List.filled(100, "a b"[..]))
  expect learner.bursts.size == bursts_remembered
  learner.forget_all_but(Set.of(["b"]))
  expect learner.summary() == "b"
}

table Name {
  a
  b
  c
  d
  e
}

test "every file is in exactly one slot, with any that it always changes with" (
  bursts: List<List<Name>>,
) {
  lines = bursts.map(
    burst => Set.of(burst.flat_map(name => [name.name, "{name.name}2"])).keys().join(" ")
  )
  slots = taught(lines.map(line => line[..])).slots()
  for name in bursts.flat_map(burst => copy burst) {
    holders = slots.filter(slot => slot.files.has(name.name))
    expect holders is [slot] and slot.files.has("{name.name}2")
  }
}

// Each save is in the next of the worlds, and changes some of its regions, chosen at random.
fn played(worlds: Int, regions: Size, changed: Size, saves: Int, has_level: Bool) -> Learner {
  var learner = Learner.new(), rng = random.new(1)
  for save in 0..saves * worlds {
    world = save % worlds
    var burst = Set.of(List.filled_by(changed, _ => "{world}/r{rng.below(regions)}")).keys()
    if has_level { burst.push("{world}/level.dat") }
    for name in burst { learner.notice(name, 1) }
    learner.bursts.push(burst.sorted())
  }

  learner.drop_stale_bursts()
  learner
}

test "a large world is sorted quickly after many saves" {
  set_time_limit(30s)
  expect played(1, regions: 40_000, changed: 9_000, saves: 30, has_level: true).slots().size == 1
}
