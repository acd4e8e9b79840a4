// Recognizes a database's journals, such as world.db-wal beside world.db. They go wherever it does.

// SQLite replays these beside a database, whichever version of it they came from.
const endings: List<Text> = ["-wal", "-shm", "-journal"]

// Returns the name that a file's database would have, if it's a journal.
pub fn database_of(name: Str) -> Str? {
  ending = try endings.first_where(ending => name.ends_with(ending))
  name.strip_suffix(ending)
}
