// Keeps track of the restores that have begun and haven't finished, file by file.
import json { Json }
import ./contents { FileSet }
import ./journals

pub type Unfinished {
  // The files that a restore has begun to replace, each with the capture that it comes from.
  pub readonly sources: Map<Text, Int> = Map(),
  // The names that `--only` was given for them. An earlier build's catalog may have stale ones too.
  named: Set<Text> = Set(),
}

pub Unfinished is Json { sources as "restoring" }

pub fn Unfinished.new() -> Unfinished { Unfinished {} }

pub fn Unfinished.has(self, name: Str) -> Bool { @sources.has(name) }

// How a file was asked for, which is how it has to be asked for again.
pub type Asked =
  | with_its_slot
  | by_name
  | with_its_database  // it's a journal, and `--only` named its database

pub fn Unfinished.how_asked(self, name: Str) -> Asked {
  if @named.has(name) { return :by_name }
  is_database_named = journals.database_of(name) is some(database) and @named.has(database)
  if is_database_named { :with_its_database } else { :with_its_slot }
}

// A restore has begun to replace `targets`, and takes them over from any earlier one. `named` is
// empty unless it's an `--only`.
pub fn Unfinished.begin(edit self, source: Int, targets: FileSet, named: Set<Text>) {
  claim every name: Text { @has(name) == ((old self).has(name) or targets.has(name)) }

  @named.retain(name => @sources.has(name) and not targets.has(name))
  @named.add_all(named)
  for name, _ in targets { @sources[name] = source }
}

// These files no longer wait for a restore. Their names go too, unless a journal is still waiting
// under its database's name.
pub fn Unfinished.end(edit self, names: Set<Text>) {
  claim every name: Text { @has(name) == ((old self).has(name) and not names.has(name)) }

  @sources.retain((name, _) => not names.has(name))
  databases = Set.of(@sources.filter_map((name, _) => copy journals.database_of(name)))
  @named.retain(name => @sources.has(name) or databases.has(name))
}
