import ../helpers { file_set }

test "shrinkage pins the capture before it" {
  history = history_of(["level 1", "level 2", "lev"])
  expect history.summary() == "1 2* 3?"
  expect history.captures[2].warnings == [Warning { file: "a", reason: :shrank }]
}

test "a damaged save stays suspicious until it has grown back, and the pin outlasts that" {
  expect history_of(["level 9", "l", "le", "level 1"]).summary() == "1* 2? 3? 4"
}

test "a new game that's still suspicious is pinned when it's lost in its turn" {
  expect history_of(["a long adventure", "new", "newer", ""]).summary() == "1* 2? 3?* 4?"
}

test "a file that's lost raises an alarm even if it has never been in a trusted capture" {
  var history = history_of(["level 1"])
  history.save([("a", ""), ("b", "level 1")])
  history.save([("a", "level 2"), ("b", "")])
  expect history.summary() == "1* 2?* 3?"
  expect history.captures[2].warnings == [Warning { file: "b", reason: :blank }]
}

test "one bad file makes the whole capture suspicious, and leaves other slots alone" {
  var history = History.new()
  history.save([("a", "first"), ("b", "first")])
  history.save([("c", "other")])
  history.save([("a", "second"), ("b", none)])
  history.save([("c", "other too")])
  expect history.summary() == "1* 2 3? 4"
}

test "a database's journal may come and go" {
  var history = History.new()
  history.save([("a.db", "level 1"), ("a.db-wal", "level 2")])
  history.save([("a.db", "level 2"), ("a.db-wal", none)])
  expect history.summary() == "1 2"
}

test "a save that's only named like a database's journal is protected" {
  var history = History.new()
  history.save([("quest-journal", "level 1")])
  history.save([("quest-journal", "")])
  expect history.summary() == "1* 2?"
}

test "being unsettled pins nothing, but a loss before or after it does" {
  var history = history_of(["level 1"])
  history.save_unsettled("a long adventure")
  expect history.summary() == "1 2~"
  history.save_unsettled("level 3")
  expect history.summary() == "1 2~* 3?"
  history.save_unsettled("")
  expect history.summary() == "1* 2~* 3?* 4?"
}

test "a loss in a pause makes the capture at rest suspicious, unless the file has recovered" {
  (at_rest, expected) = each(("", "1~* 4?"), ("new", "1~* 4?"), ("a long journey", "1~* 3~ 4"))
  var history = History.new()
  for text in ["a long adventure", "", " "] {
    history.save_unsettled(text)
    history.make_room(1)
  }

  history.save([("a", "{at_rest} ")])
  history.make_room(1)
  expect history.summary() == expected
}

test "a loss in a pause is over once the player has trusted it" {
  var history = History.new()
  for text in ["a long adventure", "new"] { history.save_unsettled(text) }
  history.trust(2)
  history.save([("a", "now")])
  expect history.summary() == "1~* 2 3"
}

test "a save that moves on to the next number hasn't vanished, unless the new one is small" {
  (next, expected) = each(("level 2", "1 2"), ("l", "1* 2?"))
  var history = History.new()
  history.save([("auto-9.sav", "level 1")])
  history.save([("auto-9.sav", none), ("auto-10.sav", next)])
  expect history.summary() == expected
}

test "a save from another slot is no successor, however it's numbered" {
  var history = History.new()
  names: [Str; 2] = each(["game1.sav", "game2.sav"], ["game2.sav", "game1.sav"])
  for name in names { history.save([(name, "level 1")]) }
  history.save([("game1.sav", none), ("game2.sav", "level 2")])
  expect history.captures[2].warnings == [Warning { file: "game1.sav", reason: :vanished }]
}

test "a numbered folder may have a file that's the same in every save" {
  var history = History.new()
  history.save([("1/game", "level 1"), ("1/version", "v1")])
  history.save([("1/game", none), ("1/version", none), ("2/game", "level 2"), ("2/version", "v1")])
  expect history.summary() == "1 2"
}

test "a game may keep numbered backups of its earlier saves, and drop the oldest" {
  var history = History.new()
  history.save([("save", "level 2"), ("backup-1", "level 1")])
  history.save([("save", "level 3"), ("backup-1", none), ("backup-2", "level 2")])
  expect history.summary() == "1 2"
}

test "one new numbered save doesn't stand in for two that vanish" {
  var history = History.new()
  history.save([("game1.sav", "level 1")])
  history.save([("game2.sav", "level 2")])
  history.save([("game1.sav", none), ("game2.sav", none), ("game3.sav", "level 3")])
  expect not history.captures[2].is_trusted() and not history.pinned.is_empty()
}

test "numbered saves may go round in a circle" {
  var history = History.new()
  for turn in 0..7 {
    history.save([
      ("auto-{turn % 3}", none),
      ("auto-{(turn + 1) % 3}", "level {turn + 1}"),
      ("auto-{(turn + 2) % 3}", "level {turn + 2}"),
    ])
  }

  expect history.summary() == "1 2 3 4 5 6 7"
}

type Length = short | medium | long

type Lengths = List<Length> where it.size <= 6

// Each length is over twice the one before, so a save that's a length shorter has shrunk.
fn numbered_saves(first_number: Int, lengths: [Length]) -> FileSet {
  var files: FileSet = Map()
  for at, length in lengths {
    text = "level {first_number + at}".repeat(3.pow(Int(length)))
    files["auto-{first_number + at}.sav"] = :present(contents.measure(text))
  }

  files
}

test "numbered saves are trusted if and only if as many of each length are left" (
  kept: Lengths,
  gone: Lengths,
  new: Lengths,
  were_captured_apart: Bool,
) {
  var history = History.new(), was = numbered_saves(10, kept + gone)
  if were_captured_apart {
    for name, version in was {
      _ = history.add(Moment.epoch(), Map.of_pairs([(name, version)]))
    }
  } else {
    _ = history.add(Moment.epoch(), was)
  }

  var now = numbered_saves(30, new)
  for name, _ in was { now[name] = :absent }
  for name, version in numbered_saves(10, kept) { now[name] = version }
  _ = history.add(Moment.epoch(), now)
  has_enough = Length.all.all(least => {
    new.count(length => Int(length) >= Int(least))
      >= gone.count(length => Int(length) >= Int(least))
  })

  expect history.captures.last()?.is_trusted() == has_enough
  expect history.pinned.is_empty() == has_enough
}

test "a save that was only renamed to a backup has vanished" {
  var history = History.new()
  history.save([("a.sav", "level 1")])
  history.save([("a.sav", none), ("a.bak", "level 1")])
  expect history.summary() == "1* 2?"
}

test "a save that was only renamed to a numbered backup has vanished" {
  var history = History.new()
  history.save([("save.dat", "level 1")])
  history.save([("save.dat", none), ("save1.dat", "level 1")])
  expect history.summary() == "1* 2?"
}

table Place | file: Str   | text: Str {
  current   | "save.dat"  | "level 4"
  first     | "save1.dat" | "level 3"
  second    | "save2.dat" | "level 2"
  third     | "save3.dat" | "level 1"
  backup    | "save.bak"  | "level 0"
}

test "a game that has only moved its files about has lost any that's no longer there" (
  used: List<Place>,
  moves: List<(Place, Place)>,
) {
  var history = History.new()
  was = file_set(used.map(place => (place.file, place.text)))
  _ = history.add(Moment.epoch(), was)
  var now = copy was
  for (from, to) in moves {
    if now.get(from.file) is some(:present(_)) {
      now[to.file] = replace(edit now[from.file], :absent)
    }
  }

  _ = history.add(Moment.epoch(), now)
  is_any_gone = used.any(place => now[place.file] is :absent)
  expect history.summary() == if is_any_gone { "1* 2?" } else { "1 2" }
}

test "a numbered save that vanishes in a pause needs a successor of its own by the time it rests" {
  (second, third, is_trusted) = each<(Str?, Str?, Bool)>(
    ("level 2", "level 3", true),
    ("level 2", none, false),
    (none, "level 3", false),
  )
  var history = History.new()
  for first in [some("level 1"), none] {
    _ = history.add(Moment.epoch(), file_set([("1", first), ("2", "level 2")]), is_settled: false)
  }

  history.save([("1", none), ("2", second), ("3", third)])
  expect history.captures[2].is_trusted() == is_trusted
}
