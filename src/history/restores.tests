import ../helpers { file_set }

test "a restore pins what it replaces, and a smaller save that's chosen is trusted" {
  var history = history_of(["new", "a long adventure"])
  source = copy history.captures[0]
  _ = history.begin_restore(Moment.epoch(), history.captures[1].files, 1, source.files)
  history.finish_restore(Moment.epoch(), source, source.files)
  history.save([("a", "now")])
  expect history.summary() == "1* 2 3* 4 5"
}

test "restoring a suspicious save doesn't make it trusted" {
  var history = history_of(["level 1", "", "level 2"])
  source = copy history.captures[1]
  _ = history.begin_restore(Moment.epoch(), history.captures[2].files, 2, source.files)
  history.finish_restore(Moment.epoch(), source, source.files)
  expect history.summary() == "1* 2?* 3 4* 5?"
}

test "nothing is trusted while a restore is unfinished" {
  var history = history_of(["level 1", "level 2"])
  _ = history.begin_restore(Moment.epoch(), history.captures[1].files, 1, history.captures[0].files)
  history.save([("a", "level 1")])
  expect history.captures[3].warnings == [Warning { file: "a", reason: :half_restored }]
}

test "restoring the mix that an unfinished restore left doesn't make it trusted" {
  var history = history_of(["level 1", "level 2"])
  _ = history.begin_restore(Moment.epoch(), history.captures[1].files, 1, history.captures[0].files)
  history.save([("a", "level ?")])
  mix = copy history.captures[3]
  _ = history.begin_restore(Moment.epoch(), mix.files, 4, mix.files)
  history.finish_restore(Moment.epoch(), mix, mix.files)
  expect history.summary() == "1* 2 3* 4?* 5?* 6?"
}

test "a sound slot that's restored from a suspicious capture is judged by itself" {
  var history = History.new()
  history.save([("a", "level 1"), ("b", "level 1")])
  history.save([("a", "level 2"), ("b", "")])
  source = copy history.captures[1]
  targets = file_set([("a", "level 2")])
  _ = history.begin_restore(Moment.epoch(), targets, 2, targets)
  history.finish_restore(Moment.epoch(), source, targets)
  expect history.summary() == "1* 2?* 3* 4"
}

test "trusting what was there before a restore doesn't vouch for what the restore left" {
  var history = history_of(["level 1", "new"])
  _ = history.begin_restore(Moment.epoch(), history.captures[1].files, 1, history.captures[0].files)
  history.trust(3)
  history.save([("a", "level ?")])
  expect history.summary() == "1* 2? 3* 4?"
}

test "trusting the newest capture since an unfinished restore ends it, and an older one doesn't" {
  (number, expected) = each((3, "1* 2* 3 4? 5?"), (4, "1* 2* 3? 4 5"))
  var history = history_of(["level 1"])
  _ = history.begin_restore(
    Moment.epoch(),
    file_set([("a", "level 2")]),
    1,
    history.captures[0].files,
  )
  history.save([("a", "level 3")])
  history.save([("a", "level 4")])
  history.trust(number)
  history.save([("a", "level 5")])
  expect history.summary() == expected
}

test "an unsettled save that's restored stays unsettled, until the game changes it" {
  var history = history_of(["level 1"])
  history.save_unsettled("level 2")
  source = copy history.captures[1]
  _ = history.begin_restore(Moment.epoch(), file_set([("a", "level 3")]), 2, source.files)
  history.finish_restore(Moment.epoch(), source, source.files)
  expect history.is_up_to_date(source.files)

  // The slot may have another file, which the restore left alone.
  history.save([("a", "level 2"), ("b", "level 1")])
  expect history.is_up_to_date(file_set([("a", "level 2"), ("b", "level 1")]))
  history.save([("a", "level 4"), ("b", "level 1")])
  expect history.summary() == "1 2~* 3* 4~ 5~ 6"
}

test "preserving an unsettled save that was restored doesn't make it trusted" {
  var history = history_of(["level 1"])
  history.save_unsettled("level 2")
  for number in [2, 1] {
    source = copy history.captures[number - 1]
    current = copy history.captures[history.captures.size - 1].files
    _ = history.begin_restore(Moment.epoch(), current, number, source.files)
    history.finish_restore(Moment.epoch(), source, source.files)
  }

  expect history.summary().ends_with("4~ 5~* 6")
}

// Puts back one file, and keeps the others as they are in the newest capture.
fn History.restore_only(edit self, number: Int, name: Str) {
  source = copy @find(number) else panic("there's no such capture")
  newest = copy @captures[@captures.size - 1]
  targets = source.files.filter((file, _) => file == name)
  unnamed = newest.files.keys().filter(file => file != name)
  _ = @begin_restore(Moment.epoch(), newest.files, number, targets, newest.rest is not :restless)
  @finish_restore(Moment.epoch(), source, targets, :partial(unnamed), newest.files)
}

fn history_of_pairs(saves: [(Str?, Str?)]) -> History {
  var history = History.new()
  for (a, b) in saves { history.save([("a", a), ("b", b)]) }
  history
}

test "one file that's put back beside a newer one is unsettled, until the game saves" {
  var history = history_of_pairs([("level 1", "level 1"), ("", "level 2")])
  history.restore_only(1, "a")
  files = file_set([("a", "level 1"), ("b", "level 2")])
  expect history.captures[3].files == files and history.is_up_to_date(files)
  history.save([("a", "level 1"), ("b", "level 3")])
  expect history.summary() == "1* 2? 3?* 4~ 5"
}

test "putting back one file is trusted if a trusted capture has the slot just so" {
  var history = history_of_pairs([("level 1", "level 1"), ("level 1", "level 2"), ("", "level 2")])
  history.restore_only(each(1, 2), "a")
  expect history.captures[4].is_trusted()
}

test "putting back one file doesn't excuse another's loss" {
  (now, reason) = each<(Str?, Reason)>(("", :blank), ("l", :shrank), (none, :vanished))
  var history = history_of_pairs([("level 1", "level 1"), ("", now)])
  history.restore_only(1, "a")
  expect history.captures[3].warnings == [Warning { file: "b", reason }]
  history.restore_only(1, "b")
  expect history.summary() == "1* 2? 3?* 4? 5?* 6"
}

test "a file that's put back has its own warning, and not another's" {
  (name, warnings) =
    each<(Str, List<Warning>)>(("a", [Warning { file: "a", reason: :blank }]), ("b", []))
  var history = history_of_pairs([("level 1", "level 1"), ("", "level 2"), ("level 3", "level 3")])
  history.restore_only(2, name)
  expect history.captures[4].warnings == warnings and not history.captures[4].is_trusted()
}

test "putting back one file doesn't finish the restore of another" {
  var history = history_of_pairs([("level 1", "level 1"), ("level 2", "level 2")])
  _ = history.begin_restore(Moment.epoch(), history.captures[1].files, 1, history.captures[0].files)
  history.restore_only(2, "a")
  expect history.captures[4].warnings == [Warning { file: "b", reason: :half_restored }]
  expect history.restoring.keys() == ["b"]
}

test "putting back one file doesn't forget another's loss in a pause" {
  var history = history_of(["level 1"])
  for text in ["a long adventure", ""] {
    _ = history.add(Moment.epoch(), file_set([("a", "level 2"), ("b", text)]), is_settled: false)
  }

  history.restore_only(1, "a")
  history.save([("a", "level 1"), ("b", "new")])
  expect history.summary() == "1* 2~* 3? 4~* 5? 6?"
}

test "later saves are compared with a file that's put back from a trusted capture" {
  (chosen, next, expected) = each(
    ("new", "now", "1* 2 3* 4~ 5 6"),
    ("new", "", "1* 2 3* 4~* 5? 6?"),
    ("a very long adventure indeed", "an adventure", "1* 2 3* 4~* 5? 6?"),
  )
  var history = history_of_pairs([(chosen, "level 1")])
  history.save([("a", "an adventure"), ("b", "level 2")])
  history.trust(2)
  history.restore_only(1, "a")
  for level in 3..=4 { history.save([("a", next), ("b", "level {level}")]) }
  expect history.summary() == expected
}

test "later saves aren't compared with a file that's put back from an unsettled capture" {
  var history = History.new()
  _ = history.add(Moment.epoch(), file_set([("a", "new"), ("b", "level 1")]), is_settled: false)
  history.save([("a", "a long adventure"), ("b", "level 2")])
  history.restore_only(1, "a")
  history.save([("a", "now"), ("b", "level 3")])
  expect history.summary() == "1~* 2 3* 4? 5?"
}

test "the capture of a smaller file that was put back stays until that's in a trusted one" {
  var history =
    history_of_pairs([("new", "level 1"), ("an adventure", "level 2"), ("an adventure", "")])
  history.restore_only(1, "a")
  for b in ["l", "le", "level 3", ""] {
    history.save([("a", "new"), ("b", b)])
    history.make_room(1)
    if b == "level 3" { expect history.summary() == "1* 2* 4?* 5? 7? 8" }
  }

  expect history.summary() == "1* 2* 4?* 8* 9?"
}

test "the warnings on files that are put back and kept are in order of name" {
  var history = history_of_pairs([("level 1", "level 1"), ("", "")])
  history.restore_only(2, each("a", "b"))
  expect history.captures[3].warnings.map(warning => copy warning.file) == ["a", "b"]
}
