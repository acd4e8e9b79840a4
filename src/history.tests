import ./helpers { file_set }

fn History.save(edit self, files: [(Str, Str?)]) { _ = @add(Moment.epoch(), file_set(files)) }

// Returns the captures' numbers, with ? after one that's suspicious, ~ after one that's unsettled
// and * after one that's pinned.
fn History.summary(self) -> Text {
  @captures
    .map(capture => {
      doubt = if capture.is_suspicious() { "?" } else if capture.is_trusted() { "" } else { "~" }
      pin = if @pinned.has(capture.number) { "*" } else { "" }
      "{capture.number}{doubt}{pin}"
    })
    .join(" ")
}

fn history_of(saves: [Str]) -> History {
  var history = History.new()
  for text in saves { history.save([("a", text)]) }
  history
}

test "shrinkage pins the capture before it" {
  history = history_of(["level 1", "level 2", "lev"])
  expect history.summary() == "1 2* 3?"
  expect history.captures[2].warnings == [Warning { file: "a", reason: :shrank }]
}

test "a damaged save stays suspicious until it has grown back, and the pin outlasts that" {
  expect history_of(["level 9", "l", "le", "level 1"]).summary() == "1* 2? 3? 4"
}

test "a new game that's still suspicious is pinned when it's lost in its turn" {
  expect history_of(["a long adventure", "new", "newer", ""]).summary() == "1* 2? 3?* 4?"
}

test "a file that's lost raises an alarm even if it has never been in a trusted capture" {
  var history = history_of(["level 1"])
  history.save([("a", ""), ("b", "level 1")])
  history.save([("a", "level 2"), ("b", "")])
  expect history.summary() == "1* 2?* 3?"
  expect history.captures[2].warnings == [Warning { file: "b", reason: :blank }]
}

test "one bad file makes the whole capture suspicious, and leaves other slots alone" {
  var history = History.new()
  history.save([("a", "first"), ("b", "first")])
  history.save([("c", "other")])
  history.save([("a", "second"), ("b", none)])
  history.save([("c", "other too")])
  expect history.summary() == "1* 2 3? 4"
}

test "a save that moves on to the next number hasn't vanished, unless the new one is small" {
  (next, expected) = each(("level 2", "1 2"), ("l", "1* 2?"))
  var history = History.new()
  history.save([("auto-9.sav", "level 1")])
  history.save([("auto-9.sav", none), ("auto-10.sav", next)])
  expect history.summary() == expected
}

test "a save from another slot is no successor, however it's numbered" {
  var history = History.new()
  names: [Str; 2] = each(["game1.sav", "game2.sav"], ["game2.sav", "game1.sav"])
  for name in names { history.save([(name, "level 1")]) }
  history.save([("game1.sav", none), ("game2.sav", "level 2")])
  expect history.captures[2].warnings == [Warning { file: "game1.sav", reason: :vanished }]
}

test "a numbered folder may have a file that's the same in every save" {
  var history = History.new()
  history.save([("1/game", "level 1"), ("1/version", "v1")])
  history.save([("1/game", none), ("1/version", none), ("2/game", "level 2"), ("2/version", "v1")])
  expect history.summary() == "1 2"
}

test "a game may keep numbered backups of its earlier saves, and drop the oldest" {
  var history = History.new()
  history.save([("save", "level 2"), ("backup-1", "level 1")])
  history.save([("save", "level 3"), ("backup-1", none), ("backup-2", "level 2")])
  expect history.summary() == "1 2"
}

test "one new numbered save doesn't stand in for two that vanish" {
  var history = History.new()
  history.save([("game1.sav", "level 1")])
  history.save([("game2.sav", "level 2")])
  history.save([("game1.sav", none), ("game2.sav", none), ("game3.sav", "level 3")])
  expect not history.captures[2].is_trusted() and not history.pinned.is_empty()
}

test "numbered saves may go round in a circle" {
  var history = History.new()
  for turn in 0..7 {
    history.save([
      ("auto-{turn % 3}", none),
      ("auto-{(turn + 1) % 3}", "level {turn + 1}"),
      ("auto-{(turn + 2) % 3}", "level {turn + 2}"),
    ])
  }

  expect history.summary() == "1 2 3 4 5 6 7"
}

type Length = short | medium | long

type Lengths = List<Length> where it.size <= 6

// Each length is over twice the one before, so a save that's a length shorter has shrunk.
fn numbered_saves(first_number: Int, lengths: [Length]) -> FileSet {
  var files: FileSet = Map()
  for at, length in lengths {
    text = "level {first_number + at}".repeat(3.pow(Int(length)))
    files["auto-{first_number + at}.sav"] = :present(contents.measure(text))
  }

  files
}

test "numbered saves are trusted if and only if as many of each length are left" (
  kept: Lengths,
  gone: Lengths,
  new: Lengths,
  were_captured_apart: Bool,
) {
  var history = History.new(), was = numbered_saves(10, kept + gone)
  if were_captured_apart {
    for name, version in was {
      _ = history.add(Moment.epoch(), Map.of_pairs([(name, version)]))
    }
  } else {
    _ = history.add(Moment.epoch(), was)
  }

  var now = numbered_saves(30, new)
  for name, _ in was { now[name] = :absent }
  for name, version in numbered_saves(10, kept) { now[name] = version }
  _ = history.add(Moment.epoch(), now)
  has_enough = Length.all.all(least => {
    new.count(length => Int(length) >= Int(least))
      >= gone.count(length => Int(length) >= Int(least))
  })

  expect history.captures.last()?.is_trusted() == has_enough
  expect history.pinned.is_empty() == has_enough
}

test "a save that was only renamed to a backup has vanished" {
  var history = History.new()
  history.save([("a.sav", "level 1")])
  history.save([("a.sav", none), ("a.bak", "level 1")])
  expect history.summary() == "1* 2?"
}

test "a save that was only renamed to a numbered backup has vanished" {
  var history = History.new()
  history.save([("save.dat", "level 1")])
  history.save([("save.dat", none), ("save1.dat", "level 1")])
  expect history.summary() == "1* 2?"
}

table Place | file: Str   | text: Str {
  current   | "save.dat"  | "level 4"
  first     | "save1.dat" | "level 3"
  second    | "save2.dat" | "level 2"
  third     | "save3.dat" | "level 1"
  backup    | "save.bak"  | "level 0"
}

test "a game that has only moved its files about has lost any that's no longer there" (
  used: List<Place>,
  moves: List<(Place, Place)>,
) {
  var history = History.new()
  was = file_set(used.map(place => (place.file, place.text)))
  _ = history.add(Moment.epoch(), was)
  var now = copy was
  for (from, to) in moves {
    if now.get(from.file) is some(:present(_)) {
      now[to.file] = replace(edit now[from.file], :absent)
    }
  }

  _ = history.add(Moment.epoch(), now)
  is_any_gone = used.any(place => now[place.file] is :absent)
  expect history.summary() == if is_any_gone { "1* 2?" } else { "1 2" }
}

test "a database's journal may come and go" {
  var history = History.new()
  history.save([("a.db", "level 1"), ("a.db-wal", "level 2")])
  history.save([("a.db", "level 2"), ("a.db-wal", none)])
  expect history.summary() == "1 2"
}

test "a save that's only named like a database's journal is protected" {
  var history = History.new()
  history.save([("quest-journal", "level 1")])
  history.save([("quest-journal", "")])
  expect history.summary() == "1* 2?"
}

test "a slot is up to date only if one capture has all of it" {
  var history = History.new()
  history.save([("a", "1"), ("b", "1")])
  expect history.is_up_to_date(file_set([("a", "1")]))
  expect not history.is_up_to_date(file_set([("a", "1"), ("b", "2")]))
  history.save([("c", "1")])
  expect not history.is_up_to_date(file_set([("a", "1"), ("c", "1")]))
}

fn history_keeping(keep: Keep, saves: [Str]) -> History {
  var history = History.new()
  for text in saves {
    history.save([("a", text)])
    history.make_room(keep)
  }

  history
}

test "trusted and suspicious captures each have their own room" {
  expect history_keeping(2, ["level 1", "level 2", "level 3"]).summary() == "2 3"
  expect history_keeping(2, ["level 1", "level 2", "a", "b", "c", "d"]).summary() == "1 2* 5? 6?"
}

test "a pinned capture outlasts any number of healthy ones" {
  expect history_keeping(1, ["level 9", "", "level 1", "level 2"]).summary() == "1* 2? 4"
}

test "a busy slot doesn't push out a quiet one" {
  var history = History.new()
  history.save([("quiet", "level 1")])
  for level in 1..=5 {
    history.save([("busy", "level {level}")])
    history.make_room(2)
  }

  expect history.summary() == "1 5 6"
}

test "numbered saves don't pile up" {
  var history = History.new()
  for number in 1..=20 {
    history.save([("auto-{number - 1}", none), ("auto-{number}", "level {number}")])
    history.make_room(1)
  }

  expect history.captures.size <= 2
}

table Save | file: Str | text: Str? {
  big_a    | "a"       | "a long adventure"
  small_a  | "a"       | "new"
  blank_a  | "a"       | ""
  gone_a   | "a"       | none
  big_b    | "b"       | "a long adventure"
  blank_b  | "b"       | ""
}

test "a long adventure can always be restored, and the newest save is always listed" (
  bursts: List<(Save, Save)>,
) {
  var history = history_of(["a long adventure"])
  for (first, second) in bursts {
    history.save([(first.file, first.text), (second.file, second.text)])
    history.make_room(1)
    at = history.last(:trusted, "a") else panic("nothing is trusted")
    expect history.captures[at].contents_of("a") == contents.measure("a long adventure")
    expect history.find(history.next_number - 1) is not none
  }
}

// Says that a file had this text as one capture was taken.
fn seen_at(number: Int, name: Str, text: Str) -> Stillness {
  var seen = Stillness.new()
  seen.note(name, :present(contents.measure(text)), none)
  seen.witness(name, none, number)
  seen
}

test "when a file joins a slot, the pin protects the whole of the last good set" {
  var history = History.new()
  history.save([("a", "level 1"), ("b", "level 1")])
  history.save([("a", "level 2")])
  history.widen(["a", "b"], seen_at(2, "b", "level 1"))
  history.save([("a", "level 3"), ("b", "")])
  expect history.summary() == "1 2* 3?"
  expect history.captures[1].files == file_set([("a", "level 2"), ("b", "level 1")])
}

test "a file isn't added to a capture unless it's known to have been the same then" {
  (number, text) = each((1, "level 1"), (3, "level 1"), (2, "level 2"))
  var history = History.new()
  history.save([("a", "level 1"), ("b", "level 1")])
  history.save([("a", "level 2")])
  history.widen(["a", "b"], seen_at(number, "b", text))
  expect history.captures[1].files == file_set([("a", "level 2")])
}

test "a suspicious file isn't carried into a trusted capture" {
  var history = history_of(["level 1", ""])
  history.save([("b", "level 1")])
  history.widen(["a", "b"], seen_at(3, "a", ""))
  expect history.last(:trusted, "a") == 0
}

test "a restore pins what it replaces, and a smaller save that's chosen is trusted" {
  var history = history_of(["new", "a long adventure"])
  source = copy history.captures[0]
  _ = history.begin_restore(Moment.epoch(), history.captures[1].files, 1, source.files)
  history.finish_restore(Moment.epoch(), source, source.files)
  history.save([("a", "now")])
  expect history.summary() == "1* 2 3* 4 5"
}

test "restoring a suspicious save doesn't make it trusted" {
  var history = history_of(["level 1", "", "level 2"])
  source = copy history.captures[1]
  _ = history.begin_restore(Moment.epoch(), history.captures[2].files, 2, source.files)
  history.finish_restore(Moment.epoch(), source, source.files)
  expect history.summary() == "1* 2?* 3 4* 5?"
}

test "nothing is trusted while a restore is unfinished" {
  var history = history_of(["level 1", "level 2"])
  _ = history.begin_restore(Moment.epoch(), history.captures[1].files, 1, history.captures[0].files)
  history.save([("a", "level 1")])
  expect history.captures[3].warnings == [Warning { file: "a", reason: :half_restored }]
}

test "restoring the mix that an unfinished restore left doesn't make it trusted" {
  var history = history_of(["level 1", "level 2"])
  _ = history.begin_restore(Moment.epoch(), history.captures[1].files, 1, history.captures[0].files)
  history.save([("a", "level ?")])
  mix = copy history.captures[3]
  _ = history.begin_restore(Moment.epoch(), mix.files, 4, mix.files)
  history.finish_restore(Moment.epoch(), mix, mix.files)
  expect history.summary() == "1* 2 3* 4?* 5?* 6?"
}

test "a sound slot that's restored from a suspicious capture is judged by itself" {
  var history = History.new()
  history.save([("a", "level 1"), ("b", "level 1")])
  history.save([("a", "level 2"), ("b", "")])
  source = copy history.captures[1]
  targets = file_set([("a", "level 2")])
  _ = history.begin_restore(Moment.epoch(), targets, 2, targets)
  history.finish_restore(Moment.epoch(), source, targets)
  expect history.summary() == "1* 2?* 3* 4"
}

test "trusting what was there before a restore doesn't vouch for what the restore left" {
  var history = history_of(["level 1", "new"])
  _ = history.begin_restore(Moment.epoch(), history.captures[1].files, 1, history.captures[0].files)
  history.trust(3)
  history.save([("a", "level ?")])
  expect history.summary() == "1* 2? 3* 4?"
}

test "trusting the newest capture since an unfinished restore ends it, and an older one doesn't" {
  (number, expected) = each((3, "1* 2* 3 4? 5?"), (4, "1* 2* 3? 4 5"))
  var history = history_of(["level 1"])
  _ = history.begin_restore(
    Moment.epoch(),
    file_set([("a", "level 2")]),
    1,
    history.captures[0].files,
  )
  history.save([("a", "level 3")])
  history.save([("a", "level 4")])
  history.trust(number)
  history.save([("a", "level 5")])
  expect history.summary() == expected
}

fn History.save_unsettled(edit self, text: Str) {
  _ = @add(Moment.epoch(), file_set([("a", text)]), is_settled: false)
}

test "being unsettled pins nothing, but a loss before or after it does" {
  var history = history_of(["level 1"])
  history.save_unsettled("a long adventure")
  expect history.summary() == "1 2~"
  history.save_unsettled("level 3")
  expect history.summary() == "1 2~* 3?"
  history.save_unsettled("")
  expect history.summary() == "1* 2~* 3?* 4?"
}

test "unsettled captures share their room with suspicious ones" {
  var history = history_of(["level 1", "level 2", "", "level 3"])
  for level in 4..=6 {
    history.save_unsettled("level {level}")
    history.make_room(2)
  }

  expect history.summary() == "1 2* 4 6~ 7~"
}

test "an unsettled save is captured again once it rests, unless the player has trusted it" {
  var history = History.new()
  history.save_unsettled("level 1")
  files = file_set([("a", "level 1")])
  expect history.is_up_to_date(files, is_settled: false) and not history.is_up_to_date(files)
  history.trust(1)
  expect history.summary() == "1" and history.is_up_to_date(files)
}

test "an unsettled save that's restored stays unsettled, until the game changes it" {
  var history = history_of(["level 1"])
  history.save_unsettled("level 2")
  source = copy history.captures[1]
  _ = history.begin_restore(Moment.epoch(), file_set([("a", "level 3")]), 2, source.files)
  history.finish_restore(Moment.epoch(), source, source.files)
  expect history.is_up_to_date(source.files)

  // The slot may have another file, which the restore left alone.
  history.save([("a", "level 2"), ("b", "level 1")])
  expect history.is_up_to_date(file_set([("a", "level 2"), ("b", "level 1")]))
  history.save([("a", "level 4"), ("b", "level 1")])
  expect history.summary() == "1 2~* 3* 4~ 5~ 6"
}

test "preserving an unsettled save that was restored doesn't make it trusted" {
  var history = history_of(["level 1"])
  history.save_unsettled("level 2")
  for number in [2, 1] {
    source = copy history.captures[number - 1]
    current = copy history.captures[history.captures.size - 1].files
    _ = history.begin_restore(Moment.epoch(), current, number, source.files)
    history.finish_restore(Moment.epoch(), source, source.files)
  }

  expect history.summary().ends_with("4~ 5~* 6")
}

test "a loss in a pause makes the capture at rest suspicious, unless the file has recovered" {
  (at_rest, expected) = each(("", "1~* 4?"), ("new", "1~* 4?"), ("a long journey", "1~* 3~ 4"))
  var history = History.new()
  for text in ["a long adventure", "", " "] {
    history.save_unsettled(text)
    history.make_room(1)
  }

  history.save([("a", "{at_rest} ")])
  history.make_room(1)
  expect history.summary() == expected
}

test "a loss in a pause is over once the player has trusted it" {
  var history = History.new()
  for text in ["a long adventure", "new"] { history.save_unsettled(text) }
  history.trust(2)
  history.save([("a", "now")])
  expect history.summary() == "1~* 2 3"
}

test "a numbered save that vanishes in a pause needs a successor of its own by the time it rests" {
  (second, third, is_trusted) = each<(Str?, Str?, Bool)>(
    ("level 2", "level 3", true),
    ("level 2", none, false),
    (none, "level 3", false),
  )
  var history = History.new()
  for first in [some("level 1"), none] {
    _ = history.add(Moment.epoch(), file_set([("1", first), ("2", "level 2")]), is_settled: false)
  }

  history.save([("1", none), ("2", second), ("3", third)])
  expect history.captures[2].is_trusted() == is_trusted
}

// Puts back one file, and keeps the others as they are in the newest capture.
fn History.restore_only(edit self, number: Int, name: Str) {
  source = copy @find(number) else panic("there's no such capture")
  newest = copy @captures[@captures.size - 1]
  targets = source.files.filter((file, _) => file == name)
  kept = newest.files.filter((file, _) => file != name)
  _ = @begin_restore(Moment.epoch(), newest.files, number, targets, newest.rest is not :restless)
  @finish_restore(Moment.epoch(), source, targets, kept: kept)
}

fn history_of_pairs(saves: [(Str?, Str?)]) -> History {
  var history = History.new()
  for (a, b) in saves { history.save([("a", a), ("b", b)]) }
  history
}

test "one file that's put back beside a newer one is unsettled, until the game saves" {
  var history = history_of_pairs([("level 1", "level 1"), ("", "level 2")])
  history.restore_only(1, "a")
  files = file_set([("a", "level 1"), ("b", "level 2")])
  expect history.captures[3].files == files and history.is_up_to_date(files)
  history.save([("a", "level 1"), ("b", "level 3")])
  expect history.summary() == "1* 2? 3?* 4~ 5"
}

test "putting back one file is trusted if a trusted capture has the slot just so" {
  var history = history_of_pairs([("level 1", "level 1"), ("level 1", "level 2"), ("", "level 2")])
  history.restore_only(each(1, 2), "a")
  expect history.captures[4].is_trusted()
}

test "putting back one file doesn't excuse another's loss" {
  (now, reason) = each<(Str?, Reason)>(("", :blank), ("l", :shrank), (none, :vanished))
  var history = history_of_pairs([("level 1", "level 1"), ("", now)])
  history.restore_only(1, "a")
  expect history.captures[3].warnings == [Warning { file: "b", reason }]
  history.restore_only(1, "b")
  expect history.summary() == "1* 2? 3?* 4? 5?* 6"
}

test "a file that's put back has its own warning, and not another's" {
  (name, warnings) =
    each<(Str, List<Warning>)>(("a", [Warning { file: "a", reason: :blank }]), ("b", []))
  var history = history_of_pairs([("level 1", "level 1"), ("", "level 2"), ("level 3", "level 3")])
  history.restore_only(2, name)
  expect history.captures[4].warnings == warnings and not history.captures[4].is_trusted()
}

test "putting back one file doesn't finish the restore of another" {
  var history = history_of_pairs([("level 1", "level 1"), ("level 2", "level 2")])
  _ = history.begin_restore(Moment.epoch(), history.captures[1].files, 1, history.captures[0].files)
  history.restore_only(2, "a")
  expect history.captures[4].warnings == [Warning { file: "b", reason: :half_restored }]
  expect history.restoring.keys() == ["b"]
}

test "putting back one file doesn't forget another's loss in a pause" {
  var history = history_of(["level 1"])
  for text in ["a long adventure", ""] {
    _ = history.add(Moment.epoch(), file_set([("a", "level 2"), ("b", text)]), is_settled: false)
  }

  history.restore_only(1, "a")
  history.save([("a", "level 1"), ("b", "new")])
  expect history.summary() == "1* 2~* 3? 4~* 5? 6?"
}

test "later saves are compared with a file that's put back from a trusted capture" {
  (chosen, next, expected) = each(
    ("new", "now", "1* 2 3* 4~ 5 6"),
    ("new", "", "1* 2 3* 4~* 5? 6?"),
    ("a very long adventure indeed", "an adventure", "1* 2 3* 4~* 5? 6?"),
  )
  var history = history_of_pairs([(chosen, "level 1")])
  history.save([("a", "an adventure"), ("b", "level 2")])
  history.trust(2)
  history.restore_only(1, "a")
  for level in 3..=4 { history.save([("a", next), ("b", "level {level}")]) }
  expect history.summary() == expected
}

test "later saves aren't compared with a file that's put back from an unsettled capture" {
  var history = History.new()
  _ = history.add(Moment.epoch(), file_set([("a", "new"), ("b", "level 1")]), is_settled: false)
  history.save([("a", "a long adventure"), ("b", "level 2")])
  history.restore_only(1, "a")
  history.save([("a", "now"), ("b", "level 3")])
  expect history.summary() == "1~* 2 3* 4? 5?"
}

test "the capture of a smaller file that was put back stays until that's in a trusted one" {
  var history =
    history_of_pairs([("new", "level 1"), ("an adventure", "level 2"), ("an adventure", "")])
  history.restore_only(1, "a")
  for b in ["l", "le", "level 3", ""] {
    history.save([("a", "new"), ("b", b)])
    history.make_room(1)
    if b == "level 3" { expect history.summary() == "1* 2* 4?* 5? 7? 8" }
  }

  expect history.summary() == "1* 2* 4?* 8* 9?"
}

test "the warnings on files that are put back and kept are in order of name" {
  var history = history_of_pairs([("level 1", "level 1"), ("", "")])
  history.restore_only(2, each("a", "b"))
  expect history.captures[3].warnings.map(warning => copy warning.file) == ["a", "b"]
}
