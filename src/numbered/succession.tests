// Each name in `gone` has given way to one in `new`. Returns the new ones' patterns.
fn patterns(gone: Str, new: Str) -> Text {
  was = Map.of(gone.words().list(), name => (copy name, contents.measure("level 1")))
  var now: FileSet = Map()
  for name, _ in was { now[name] = :absent }
  for name in new.words() { now[name] = :present(contents.measure("level 2")) }
  between(was, now)
    .map(pair => pattern_of(pair.successor, pair.places).replace("\u{0}", "#").utf8_lossy())
    .join(" ")
}

test "only the number that has changed counts" {
  expect patterns("slot2-auto-9.sav", "slot2-auto-10.sav") == "slot2-auto-#.sav"
  expect patterns("save1/r1 save1/r2", "save2/r1 save2/r2") == "save#/r1 save#/r2"
  expect patterns("2027-01-09_18-59", "2027-01-09_19-04") == "2027-01-09_#-#"
}

test "two players who save at once aren't taken for each other" {
  expect patterns("p1-3 p2-4", "p1-4 p2-5") == "p1-# p2-#"
  expect patterns("p1-3-7 p2-4-8", "p1-4-9 p2-5-6") == "p1-#-# p2-#-#"
}

test "a name that gains or loses a number isn't numbered by it" {
  expect patterns("save", "save1") == "" and patterns("save1", "save") == ""
}
