fn history_keeping(keep: Keep, saves: [Str]) -> History {
  var history = History.new()
  for text in saves {
    history.save([("a", text)])
    history.make_room(keep)
  }

  history
}

test "trusted and suspicious captures each have their own room" {
  expect history_keeping(2, ["level 1", "level 2", "level 3"]).summary() == "2 3"
  expect history_keeping(2, ["level 1", "level 2", "a", "b", "c", "d"]).summary() == "1 2* 5? 6?"
}

test "a pinned capture outlasts any number of healthy ones" {
  expect history_keeping(1, ["level 9", "", "level 1", "level 2"]).summary() == "1* 2? 4"
}

test "a busy slot doesn't push out a quiet one" {
  var history = History.new()
  history.save([("quiet", "level 1")])
  for level in 1..=5 {
    history.save([("busy", "level {level}")])
    history.make_room(2)
  }

  expect history.summary() == "1 5 6"
}

test "numbered saves don't pile up" {
  var history = History.new()
  for number in 1..=20 {
    history.save([("auto-{number - 1}", none), ("auto-{number}", "level {number}")])
    history.make_room(1)
  }

  expect history.captures.size <= 2
}

table Save | file: Str | text: Str? {
  big_a    | "a"       | "a long adventure"
  small_a  | "a"       | "new"
  blank_a  | "a"       | ""
  gone_a   | "a"       | none
  big_b    | "b"       | "a long adventure"
  blank_b  | "b"       | ""
}

test "a long adventure can always be restored, and the newest save is always listed" (
  bursts: List<(Save, Save)>,
) {
  var history = history_of(["a long adventure"])
  for (first, second) in bursts {
    history.save([(first.file, first.text), (second.file, second.text)])
    history.make_room(1)
    at = history.last(:trusted, "a") else panic("nothing is trusted")
    expect history.captures[at].contents_of("a") == contents.measure("a long adventure")
    expect history.find(history.next_number - 1) is not none
  }
}

test "unsettled captures share their room with suspicious ones" {
  var history = history_of(["level 1", "level 2", "", "level 3"])
  for level in 4..=6 {
    history.save_unsettled("level {level}")
    history.make_room(2)
  }

  expect history.summary() == "1 2* 4 6~ 7~"
}
