import random

// Each burst is some names with spaces between them.
fn taught(bursts: [Str], unchanging: [Str] = []) -> Learner {
  var learner = Learner.new()
  for name in unchanging { learner.notice(name, 1) }
  for burst in bursts {
    names = burst.words().map(name => copy name)
    for name in names { learner.notice(name, 1) }
    learner.learn_burst(names)
  }

  learner
}

fn Learner.summary(self) -> Text {
  @slots()
    .map(slot => slot.files.join(" ") + if slot.learned.is_empty() { "?" } else { "" })
    .join(", ")
}

test "files that change together are a slot, and the rest wait together" {
  expect taught(["a b", "c d", "b a"], unchanging: ["x", "y"]).summary() == "a b, c d, x y?"
}

test "a save that's cut short doesn't split its slot" {
  expect taught(["a b", "a"]).summary() == "a b"
}

test "a coincidence wears off" {
  expect taught(["a b c d", "a b", "c d"]).summary() == "a b c d"
  expect taught(["a b c d", "a b", "c d", "a b", "c d"]).summary() == "a b, c d"
}

test "a file that changed once doesn't tie two slots together" {
  expect taught(["a", "a", "c", "c", "a c x"]).summary() == "a x, c"
}

test "a world's rarely changed regions stay with the file that always changes" {
  bursts = List.filled_by(8, region => "level r{region}")
  expect taught(bursts.map(burst => burst[..])).summary() == "level r0 r1 r2 r3 r4 r5 r6 r7"
}

test "numbered saves that replace each other are one slot" {
  expect taught(["s1", "s1 s2", "s2 s3", "s3 s4"]).summary() == "s1 s2 s3 s4"
}

test "a database and its journal are never apart" {
  expect taught(["a.db"], unchanging: ["a.db-wal", "x"]).summary() == "a.db a.db-wal, x?"
  expect taught(["a.db-wal"], unchanging: ["a.db", "x"]).summary() == "a.db a.db-wal x?"
  expect taught(["a.db", "a.db-wal b"], unchanging: ["x"]).summary() == "a.db a.db-wal b, x?"
}

test "what's remembered doesn't grow with time" {
  var learner = taught(List.filled(100, "a b"[..]))
  expect learner.bursts.size == bursts_remembered
  learner.forget_all_but(Set.of(["b"]))
  expect learner.summary() == "b"
}

table Name {
  a
  b
  c
  d
  e
}

test "every file is in exactly one slot, with any that it always changes with" (
  bursts: List<List<Name>>,
) {
  lines = bursts.map(
    burst => Set.of(burst.flat_map(name => [name.name, "{name.name}2"])).keys().join(" ")
  )
  slots = taught(lines.map(line => line[..])).slots()
  for name in bursts.flat_map(burst => copy burst) {
    holders = slots.filter(slot => slot.files.has(name.name))
    expect holders is [slot] and slot.files.has("{name.name}2")
  }
}

// Each save is in the next of the worlds, and changes some of its regions, chosen at random.
fn played(worlds: Int, regions: Size, changed: Size, saves: Int, has_level: Bool) -> Learner {
  var learner = Learner.new(), rng = random.new(1)
  for save in 0..saves * worlds {
    world = save % worlds
    var burst = Set.of(List.filled_by(changed, _ => "{world}/r{rng.below(regions)}")).keys()
    if has_level { burst.push("{world}/level.dat") }
    for name in burst { learner.notice(name, 1) }
    learner.bursts.push(burst.sorted())
  }

  learner.drop_stale_bursts()
  learner
}

test "a large world is sorted quickly after many saves" {
  set_time_limit(30s)
  expect played(1, regions: 40_000, changed: 9_000, saves: 30, has_level: true).slots().size == 1
}

test "large worlds are sorted quickly, however many there are and however much of each changes" {
  set_time_limit(30s)
  (worlds, regions, changed, saves) =
    each((1, 20_000, 10_000, 20), (1, 20_000, 500, 200), (2, 10_000, 2_000, 40))
  expect played(worlds, regions, changed, saves, has_level: each(false, true)).slots().size
    == worlds
}

// Whether the rule in NOTES.md puts `other` with `name`.
fn is_companion(bursts: [List<Text>], name: Str, other: Str) -> Bool {
  latest = bursts.filter(burst => burst.has(name))
  if latest is [only] {
    repeated = only.filter(file => bursts.count(burst => burst.has(file)) > 1)
    return other == (repeated.first() else only[0])
  }

  five = latest.last_items(5)
  not five.is_empty() and five.count(burst => burst.has(other)) * 2 >= five.size
}

type Sparseness = Int where 2 <= it <= 8
type BurstCount = Int where 1 <= it <= 30

test "the slots are just what the rule gives, pair by pair" (
  seed: u32,
  sparseness: Sparseness,
  count: BurstCount,
) {
  var rng = random.new(seed)
  names = "abcdefghijkl".char_list().map(letter => "{letter}")
  bursts = List.filled_by(count, _ => names.filter(_ => rng.below(sparseness) == 0))
  lines = bursts.map(burst => burst.join(" "))
  var labels = Map.of(bursts.flat_map(burst => copy burst), name => (copy name, copy name))
  for name in labels.keys() {
    for other in labels.keys().filter(other => is_companion(bursts, name, other)) {
      (kept, merged) = (copy labels[name], copy labels[other])
      for _, edit label in labels {
        if label == merged { label = kept }
      }
    }
  }

  expect taught(lines.map(line => line[..])).slots().map(slot => copy slot.files)
    == labels.keys().sorted().group_by(name => copy labels[name]).values()
}

type Names = List<Name> where it.size <= 3

test "a journal parts no files, whatever it changes with" (bursts: List<(Names, Names)>) {
  files = Name.all.map(name => name.name)
  plain = bursts.map(((names, _)) => Set.of(names.map(name => copy name.name)).keys().join(" "))
  journaled = List.filled_by(bursts.size, at => {
    "{plain[at]} {Set.of(bursts[at].1.map(name => "{name.name}-wal")).keys().join(" ")}"
  })

  slots = taught(journaled.map(line => line[..]), files).slots()
  for slot in taught(plain.map(line => line[..]), files).slots() {
    expect slots.any(whole => slot.files.all(name => whole.files.has(name)))
  }
}
