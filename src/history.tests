import ./helpers { file_set }

fn History.save(edit self, files: [(Str, Str?)]) { _ = @add(Moment.epoch(), file_set(files)) }

fn History.save_unsettled(edit self, text: Str) {
  _ = @add(Moment.epoch(), file_set([("a", text)]), is_settled: false)
}

// Returns the captures' numbers, with ? after one that's suspicious, ~ after one that's unsettled
// and * after one that's pinned.
fn History.summary(self) -> Text {
  @captures
    .map(capture => {
      doubt = if capture.is_suspicious() { "?" } else if capture.is_trusted() { "" } else { "~" }
      pin = if @pinned.has(capture.number) { "*" } else { "" }
      "{capture.number}{doubt}{pin}"
    })
    .join(" ")
}

fn history_of(saves: [Str]) -> History {
  var history = History.new()
  for text in saves { history.save([("a", text)]) }
  history
}

test "a slot is up to date only if one capture has all of it" {
  var history = History.new()
  history.save([("a", "1"), ("b", "1")])
  expect history.is_up_to_date(file_set([("a", "1")]))
  expect not history.is_up_to_date(file_set([("a", "1"), ("b", "2")]))
  history.save([("c", "1")])
  expect not history.is_up_to_date(file_set([("a", "1"), ("c", "1")]))
}

// Says that a file had this text as one capture was taken.
fn seen_at(number: Int, name: Str, text: Str) -> Stillness {
  var seen = Stillness.new()
  seen.note(name, :present(contents.measure(text)), none)
  seen.witness(name, none, number)
  seen
}

test "when a file joins a slot, the pin protects the whole of the last good set" {
  var history = History.new()
  history.save([("a", "level 1"), ("b", "level 1")])
  history.save([("a", "level 2")])
  history.widen(["a", "b"], seen_at(2, "b", "level 1"))
  history.save([("a", "level 3"), ("b", "")])
  expect history.summary() == "1 2* 3?"
  expect history.captures[1].files == file_set([("a", "level 2"), ("b", "level 1")])
}

test "a file isn't added to a capture unless it's known to have been the same then" {
  (number, text) = each((1, "level 1"), (3, "level 1"), (2, "level 2"))
  var history = History.new()
  history.save([("a", "level 1"), ("b", "level 1")])
  history.save([("a", "level 2")])
  history.widen(["a", "b"], seen_at(number, "b", text))
  expect history.captures[1].files == file_set([("a", "level 2")])
}

test "a suspicious file isn't carried into a trusted capture" {
  var history = history_of(["level 1", ""])
  history.save([("b", "level 1")])
  history.widen(["a", "b"], seen_at(3, "a", ""))
  expect history.last(:trusted, "a") == 0
}

test "an unsettled save is captured again once it rests, unless the player has trusted it" {
  var history = History.new()
  history.save_unsettled("level 1")
  files = file_set([("a", "level 1")])
  expect history.is_up_to_date(files, is_settled: false) and not history.is_up_to_date(files)
  history.trust(1)
  expect history.summary() == "1" and history.is_up_to_date(files)
}
