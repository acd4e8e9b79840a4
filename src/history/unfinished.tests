import ../helpers { file_set }

// `--only` has begun on a.db, which brings its journal, and on b.
fn interrupted() -> History {
  var history = History.new()
  targets = file_set([("a.db", "1"), ("a.db-wal", none), ("b", "1")])
  history.start_restoring(1, targets, Set.of(["a.db", "b"]))
  history
}

test "a later restore takes over how its own files were asked for" {
  var history = interrupted()
  history.start_restoring(2, file_set([("b", "2"), ("c", "2")]), Set())
  expect history.restoring.map((name, source) => (source, history.how_asked(name)))
    == [(1, :by_name), (1, :with_its_database), (2, :with_its_slot), (2, :with_its_slot)]
}

test "a name is forgotten as soon as its file and its journals are finished, or trusted" {
  var history = interrupted()
  history.save([("a.db", "1"), ("b", "1")])
  history.trust(1)
  expect history.named == Set.of(["a.db"])
  history.finish_restore(Moment.epoch(), history.captures[0], file_set([("a.db-wal", none)]))
  expect history.restoring.is_empty() and history.named.is_empty()
}
