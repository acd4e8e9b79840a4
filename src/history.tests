import ./helpers { file_set }

fn History.save(edit self, files: [(Str, Str?)]) { _ = @add(Moment.epoch(), file_set(files)) }

// Returns the captures' numbers, with ? after one that's suspicious and * after one that's pinned.
fn History.summary(self) -> Text {
  @captures
    .map(capture => {
      doubt = if capture.is_trusted() { "" } else { "?" }
      pin = if @pinned.has(capture.number) { "*" } else { "" }
      "{capture.number}{doubt}{pin}"
    })
    .join(" ")
}

fn history_of(saves: [Str]) -> History {
  var history = History.new()
  for text in saves { history.save([("a", text)]) }
  history
}

test "shrinkage pins the capture before it" {
  history = history_of(["level 1", "level 2", "lev"])
  expect history.summary() == "1 2* 3?"
  expect history.captures[2].warnings == [Warning { file: "a", loss: :shrank }]
}

test "a damaged save stays suspicious until it has grown back, and the pin outlasts that" {
  expect history_of(["level 9", "l", "le", "level 1"]).summary() == "1* 2? 3? 4"
}

test "a new game that's still suspicious is pinned when it's lost in its turn" {
  expect history_of(["a long adventure", "new", "newer", ""]).summary() == "1* 2? 3?* 4?"
}

test "one bad file makes the whole capture suspicious, and leaves other slots alone" {
  var history = History.new()
  history.save([("a", "first"), ("b", "first")])
  history.save([("c", "other")])
  history.save([("a", "second"), ("b", none)])
  history.save([("c", "other too")])
  expect history.summary() == "1* 2 3? 4"
}

test "a save that moves on to the next number hasn't vanished, unless the new one is small" {
  (next, expected) = each(("level 2", "1 2"), ("l", "1* 2?"))
  var history = History.new()
  history.save([("auto-9.sav", "level 1")])
  history.save([("auto-9.sav", none), ("auto-10.sav", next)])
  expect history.summary() == expected
}

test "a save that was only renamed to a backup has vanished" {
  var history = History.new()
  history.save([("a.sav", "level 1")])
  history.save([("a.sav", none), ("a.bak", "level 1")])
  expect history.summary() == "1* 2?"
}

test "a database's journal may come and go" {
  var history = History.new()
  history.save([("a.db", "level 1"), ("a.db-wal", "level 2")])
  history.save([("a.db", "level 2"), ("a.db-wal", none)])
  expect history.summary() == "1 2"
}

test "a slot is up to date only if one capture has all of it" {
  var history = History.new()
  history.save([("a", "1"), ("b", "1")])
  expect history.is_up_to_date(file_set([("a", "1")]))
  expect not history.is_up_to_date(file_set([("a", "1"), ("b", "2")]))
  history.save([("c", "1")])
  expect not history.is_up_to_date(file_set([("a", "1"), ("c", "1")]))
}
