// Keeps track of the restores that have begun and haven't finished, file by file.
//
// `restoring` alone says which files are waiting. `named` only words the list's advice, and no
// other part touches it. They're two fields because catalogs have them so. To read them as one
// record, with `format.Flat`, takes a second pass over all of the captures, which slows every
// command.
part of history

// How a file was asked for, which is how it has to be asked for again.
pub type Asked =
  | with_its_slot
  | by_name
  | with_its_database  // it's a journal, and `--only` named its database

pub fn History.how_asked(self, name: Str) -> Asked {
  if @named.has(name) { return :by_name }
  is_database_named = journals.database_of(name) is some(database) and @named.has(database)
  if is_database_named { :with_its_database } else { :with_its_slot }
}

// A restore has begun to replace `targets`, and takes them over from any earlier one. `named` is
// empty unless it's an `--only`.
fn History.start_restoring(edit self, source: Int, targets: FileSet, named: Set<Text>) {
  claim identical(self, History { ..old self, restoring: @restoring, named: @named })
  claim every name: Text {
    @restoring.has(name) == ((old @restoring).has(name) or targets.has(name))
  }

  // A catalog from an earlier build may still have the names of a restore that has finished.
  @named.retain(name => @restoring.has(name) and not targets.has(name))
  @named.add_all(named)
  for name, _ in targets { @restoring[name] = source }
}

// Call this when files have left `restoring`. A database's name stays while a journal of it waits.
fn History.forget_finished_names(edit self) {
  claim identical(self, History { ..old self, named: @named })

  databases = Set.of(@restoring.filter_map((name, _) => copy journals.database_of(name)))
  @named.retain(name => @restoring.has(name) or databases.has(name))
}
