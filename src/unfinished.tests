import ./helpers { file_set }

// `--only` has begun on a.db, which brings its journal, and on b.
fn interrupted() -> Unfinished {
  var unfinished = Unfinished.new()
  targets = file_set([("a.db", "1"), ("a.db-wal", none), ("b", "1")])
  unfinished.begin(1, targets, Set.of(["a.db", "b"]))
  unfinished
}

test "a later restore takes over how its own files were asked for" {
  var unfinished = interrupted()
  unfinished.begin(2, file_set([("b", "2"), ("c", "2")]), Set())
  expect unfinished.sources.map((name, source) => (source, unfinished.how_asked(name)))
    == [(1, :by_name), (1, :with_its_database), (2, :with_its_slot), (2, :with_its_slot)]
}

test "a name is forgotten as soon as its file and its journals are finished" {
  var unfinished = interrupted()
  unfinished.end(Set.of(["a.db", "b"]))
  expect unfinished.named == Set.of(["a.db"])
  unfinished.end(Set.of(["a.db-wal"]))
  expect unfinished == Unfinished.new()
}
