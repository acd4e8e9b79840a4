// Where one game's captures are kept: a folder with catalog.json, spare.json and copies/.
//
// Each copy is named by its digest, so captures share the files that didn't change. A capture
// exists only once the catalog names it, and the catalog is saved last, so a crash never leaves
// half of one.
//
// The two files are records of the same catalog, so either can stand in for the other. A crash
// between their saves leaves one a revision behind, and then the newer one counts.
import error
import io
import json { Json }
import ./contents { Contents }
import ./game
import ./history { History }
import ./learning { Learner }
import ./paths { last_name }
import ./records { Record }
import ./stillness { Stillness }
import ./writes { Writes }

pub data Catalog {
  game: Text,
  history: History,
  learner: Learner,
  stillness: Stillness = Stillness.new(),
  writes: Writes = Writes.new(),
}

pub Catalog is Json { is_saved = true }

const catalog_name = "catalog.json"
const spare_name = "spare.json"

// One run's turn at a game's vault. Other runs wait until it's dropped.
pub type Vault {
  folder: io.Folder,
  place: Text,  // the folder's own name
  _lock: io.Lock,
  revision: Int,
  saved: List<u8>?,  // the catalog, if both records are known to have it
  damaged: List<Text>,
  pub catalog: Catalog,
}

// The digest tells apart the many games whose folder is called "saves".
fn folder_name(game_path: Str) -> Text {
  "{last_name(game_path).first_bytes(60)}-{contents.measure(game_path).digest.first_bytes(12)}"
}

fn copy_name(held: Contents) -> Text { "copies/{held.digest}" }

fn make_folder(top: Path, game_path: Str) -> Path {
  path: Path = "{top}/{folder_name(game_path)}"
  if not io.exists("{path}/copies") {
    io.make_private_folders(top)
    io.make_private_folders(path)
  }

  path
}

// Two watchers of one game would each teach every burst.
pub fn lock_for_watching(top: Path, game_path: Str) -> io.Lock {
  io.lock("{make_folder(top, game_path)}/watching.lock", 0s) catch io.Error { reason: :busy, .. } {
    fail error.other("another guardian is watching it")
  }
}

pub fn Vault.open(top: Path, game_path: Str) -> Vault {
  // It removes nothing, and never writes over a catalog.
  claim before io.Folder.save(_, name, _, _, _) { last io.Folder.exists(_, name) returned false }
  claim never uses files except [
    files.read,
    make_folder,
    io.Folder.open_to_edit,
    io.Folder.lock,
    io.Folder.save,
    io.Folder.make_folders,
    io.Folder.sync,
  ]

  folder = io.Folder.open_to_edit(make_folder(top, game_path))
  place = folder_name(game_path)
  lock = folder.lock()
  if not folder.exists("copies") {
    empty = Catalog { game: game_path, history: History.new(), learner: Learner.new() }
    first = read_records(folder, place)?.record
      else Record { revision: 0, catalog: json.encode(empty).into_bytes() }
    for name in [spare_name, catalog_name] {
      if not folder.exists(name) {
        folder.save(name, records.seal(place, first.revision, first.catalog))
      }
    }

    folder.make_folders("copies")
  }

  // The run that saved the catalog may have been killed before that was durable.
  folder.sync()

  found = read_records(folder, place) else fail missing(place)
  found.report_damage()
  Reading { catalog, record, are_in_step, damaged, .. } = take found
  saved = if are_in_step { some(record.catalog) } else { none }
  Vault { folder, place, _lock: lock, revision: record.revision, saved, damaged, catalog }
}

fn missing(place: Str) -> error.Error { error.other("the catalog in {place} is missing") }

fn decode(saved: [u8]) -> Catalog {
  claim if succeeds { result.history.is_in_order() }

  catalog = json.decode_saved<Catalog>(saved) catch e { fail error.other("{e}") }
  if not catalog.history.is_well_numbered() { fail error.other("its captures are misnumbered") }
  catalog
}

// What one of the two files holds. An earlier build wrote a bare catalog.json, and no spare.
type Stored = sound(Record) | bare(Record) | damaged(error.Error) | missing

fn Stored.record(self) -> read Record? {
  match self {
    :sound(record) | :bare(record) => record
    :damaged(_) | :missing => none
  }
}

fn load(folder: io.Folder, place: Str, name: Str) -> Stored {
  bytes = folder.read(name) catch e {
    return if e.reason is :missing { :missing } else { :damaged(error.other("{e}")) }
  }

  if records.unseal(place, bytes) is some(record) { return :sound(record) }
  if name == spare_name or records.looks_sealed(bytes) {
    return :damaged(error.other("it doesn't match its checksum"))
  }

  _ = decode(bytes) catch e { return :damaged(e) }
  :bare(Record { revision: 0, catalog: bytes })
}

// A game's catalog, and the state of its two records.
pub type Reading {
  pub readonly catalog: Catalog,
  place: Text,
  record: Record,
  are_in_step: Bool,
  damaged: List<Text>,
}

pub fn Reading.report_damage(self) {
  for name in @damaged {
    Log.line(
      "guardian: {name} in {@place} is damaged or missing. Nothing is lost, and the next change repairs it"
    )
  }
}

// Returns none for a vault that hasn't got a catalog yet. With copies/ there, that's damage, since
// to start afresh would discard the copies.
fn read_records(folder: io.Folder, place: Str) -> Reading? {
  claim if succeeds and result is some(found) { found.catalog.history.is_in_order() }

  // These are read in the opposite order to how they're made, since `list` doesn't take a turn.
  has_copies = folder.exists("copies")
  main = load(folder, place, catalog_name)
  spare = load(folder, place, spare_name)
  record = match (main.record(), spare.record()) {
    (some(one), some(other)) => if one.revision > other.revision { one } else { other }
    (some(only), none) | (none, some(only)) => only
    (none, none) => {
      if main is :damaged(cause) { fail past_repair(place, cause) }
      if spare is :damaged(cause) { fail past_repair(place, cause) }
      if has_copies { fail missing(place) }
      return none
    }
  }

  var damaged = List<Text>()
  for (name, stored) in [(catalog_name, main), (spare_name, spare)] {
    if stored is :damaged(_) or (stored is :missing and has_copies and main is not :bare(_)) {
      damaged.push(name)
    }
  }

  catalog = decode(record.catalog) catch e { fail past_repair(place, e) }
  are_in_step = main is :sound(one) and spare is :sound(other) and one == other
  Reading { catalog, place, record, are_in_step, damaged }
}

fn past_repair(place: Str, cause: error.Error) -> error.Error {
  error.other("the catalog in {place} is damaged: {cause}")
}

fn read_catalog(top: Path, name: Str) -> Reading? {
  folder = io.Folder.open_to_read("{top}/{name}") catch io.Error {
    reason: :missing | :not_folder,
    ..,
  } {
    return none
  }

  read_records(folder, name)
}

// Reads a game's catalog without taking a turn. Returns none if the vault doesn't know the game.
pub fn catalog_at(top: Path, place: Path) -> Reading? {
  if io.stat(place) is not none { return read_catalog(top, folder_name(io.real_path(place))) }

  // The folder has been deleted, which is when its captures matter most. The likeliest game is
  // tried first, since the limits log each wrong one.
  guess = game.guess_real_path(place)
  if read_catalog(top, folder_name(guess)) is some(found) and game.was_at(guess, place) {
    return found
  }

  all_catalogs(top).sound.first_where(found => {
    last_name(found.catalog.game) == last_name(guess) and game.was_at(found.catalog.game, place)
  })
}

// `failures` has one entry for each game whose catalog couldn't be read.
pub data Catalogs { sound: List<Reading> = [], failures: List<error.Error> = [] }

pub fn all_catalogs(top: Path) -> Catalogs {
  var found = Catalogs {}
  names = io.list_names(top) catch io.Error { reason: :missing, .. } { return found }
  for name in names {
    catalog = read_catalog(top, name) catch e {
      found.failures.push(error.other("{e}"))
      continue
    }

    if catalog is some(sound) { found.sound.push(sound) }
  }

  found
}

// Makes the catalog durable in both records, unless they both have it already.
pub fn Vault.save(edit self) {
  claim identical(@catalog, old @catalog)
  claim never uses files except [Vault.write]
  claim before Vault.write(_, _, bytes) {
    last records.seal(_, _, sealed) returned bytes and sealed == json.encode(old @catalog).bytes
  }

  // `saved` is only ever what's in both records, so a save that failed is tried again.
  claim if succeeds { @saved == json.encode(@catalog).bytes }
  claim @saved is none
    or @saved == old @saved
    or (Vault.write(_, spare_name, _) returned _ and Vault.write(_, catalog_name, _) returned _)

  encoded = json.encode(@catalog).into_bytes()
  if @saved == encoded { return }
  @saved = none
  @revision += 1
  record = records.seal(@place, @revision, encoded)

  // The spare comes first, since a sealed catalog.json without one would look like damage.
  @write(spare_name, record)
  @write(catalog_name, record)
  @damaged.clear()
  @saved = encoded
}

fn Vault.write(self, name: Str, record: [u8]) {
  claim if succeeds { io.Folder.save returned _ }
  claim before io.Folder.save(_, path, bytes, _, durable) {
    path == name and bytes == record and durable
  }

  claim before io.Folder.remove_tree(_, path, _) { path == name and @damaged.has(name) }
  claim never uses files except [io.Folder.save, io.Folder.remove_tree]

  @folder.save(name, record) catch e {
    // Damage may have left something there that can't be written over.
    if not @damaged.has(name) { fail e }
    @folder.remove_tree(name)
    @folder.save(name, record)
  }
}

pub fn Vault.has_sound_copy(self, held: Contents) -> Bool {
  claim if succeeds and result { game.measure(_, copy_name(held)) returned held }

  game.stamp(@folder, copy_name(held)) is not none
    and game.measure(@folder, copy_name(held)) == held
}

// A file's bytes weren't the ones that were expected.
pub data Mismatch {}

// Copies a file in, and fails unless it has the expected bytes. It isn't durable until
// `sync_copies`.
pub fn Vault.store(self, source: io.Folder, name: Str, expected: Contents) {
  claim before io.Folder.save_with(_, path, _, _, _) { path == copy_name(expected) }
  claim never uses files except [files.read, io.Folder.save_with]
  claim if succeeds { last game.read returned found and found == expected }

  @folder.save_with(copy_name(expected), durable: false, add => {
    if game.read(source, name, add) != expected { fail Mismatch {} }
  })
}

// Passes a copy on in pieces, and fails at the end if it's damaged.
pub fn Vault.fetch(self, held: Contents, add: fn([u8]) fails io.Error) {
  claim if succeeds { last game.read returned found and found == held }

  if game.read(@folder, copy_name(held), add) != held { fail Mismatch {} }
}

pub fn Vault.sync_copies(self, stored: [Contents]) {
  claim never uses files except [io.Folder.sync_all, io.Folder.sync]
  claim if succeeds { io.Folder.sync(_, "copies") returned _ }
  claim if succeeds {
    any io.Folder.sync_all(_, paths) returned _ {
      every held in stored { paths.has(copy_name(held)) }
    }
  }

  @folder.sync_all(stored.map(held => copy_name(held)))
  @folder.sync("copies")
}

// Saves the catalog, and removes the copies that no capture needs, along with whatever an
// interrupted run left among them.
pub fn Vault.close(take self) {
  // The catalog is on the disk first, and neither it nor a copy that it lists is ever removed.
  claim before io.Folder.remove { Vault.save returned _ }
  claim before io.Folder.remove(_, path, _) { not is_needed(old @catalog, path) }
  claim never uses files except [files.read, Vault.save, io.Folder.remove]

  @save()
  needed = @catalog.history.digests()
  unused = @folder.list_names("copies").filter(name => not needed.has(name))
  for name in unused { @folder.remove("copies/{name}", durable: false) }
}

spec fn is_needed(catalog: Catalog, path: Str) -> Bool {
  path == catalog_name or path == spare_name or any capture in catalog.history.captures {
    any _, version in capture.files { version is :present(held) and path == copy_name(held) }
  }
}
