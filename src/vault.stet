// Where one game's captures are kept: a folder with catalog.json and copies/.
//
// Each copy is named by its digest, so captures share the files that didn't change. A capture
// exists only once the catalog names it, and the catalog is saved last, so a crash never leaves
// half of one.
import error
import io
import json { Json }
import ./contents { Contents }
import ./game
import ./history { History }
import ./learning { Learner }
import ./stillness { Stillness }

pub data Catalog {
  game: Text,
  history: History,
  learner: Learner,
  stillness: Stillness = Stillness.new(),
}

pub Catalog is Json { is_saved = true }

const catalog_name = "catalog.json"

// One run's turn at a game's vault. Other runs wait until it's dropped.
pub type Vault { folder: io.Folder, _lock: io.Lock, saved: List<u8>, pub catalog: Catalog }

fn last_name(game_path: Str) -> Str { game_path.cut_last('/').1 else "" }

// The digest tells apart the many games whose folder is called "saves".
fn folder_name(game_path: Str) -> Text {
  "{last_name(game_path).first_bytes(60)}-{contents.measure(game_path).digest.first_bytes(12)}"
}

fn copy_name(held: Contents) -> Text { "copies/{held.digest}" }

fn make_folder(top: Path, game_path: Str) -> Path {
  path: Path = "{top}/{folder_name(game_path)}"
  if not io.exists("{path}/copies") {
    io.make_private_folders(top)
    io.make_private_folders(path)
  }

  path
}

// Two watchers of one game would each teach every burst.
pub fn lock_for_watching(top: Path, game_path: Str) -> io.Lock {
  io.lock("{make_folder(top, game_path)}/watching.lock", 0s) catch io.Error { reason: :busy, .. } {
    fail error.other("another guardian is watching it")
  }
}

pub fn Vault.open(top: Path, game_path: Str) -> Vault {
  // It removes nothing, and never writes over a catalog.
  claim before io.Folder.save(_, name, _, _, _) { last io.Folder.exists(_, name) returned false }
  claim never uses files except [
    files.read,
    make_folder,
    io.Folder.open_to_edit,
    io.Folder.lock,
    io.Folder.save,
    io.Folder.make_folders,
    io.Folder.sync,
  ]

  folder = io.Folder.open_to_edit(make_folder(top, game_path))
  lock = folder.lock()
  if not folder.exists("copies") {
    if not folder.exists(catalog_name) {
      empty = Catalog { game: game_path, history: History.new(), learner: Learner.new() }
      folder.save(catalog_name, json.encode(empty))
    }

    folder.make_folders("copies")
  }

  // The run that saved the catalog may have been killed before that was durable.
  folder.sync()

  // With copies/ there, a missing catalog is damage. To start afresh would discard the copies.
  saved = folder.read(catalog_name)
  catalog = decode(saved, folder.name)
  Vault { folder, _lock: lock, saved, catalog }
}

fn decode(saved: [u8], place: Str) -> Catalog {
  claim if succeeds { result.history.is_in_order() }

  catalog = json.decode_saved<Catalog>(saved) catch e {
    fail error.other("the catalog in {place} is damaged: {e}")
  }

  if not catalog.history.is_well_numbered() {
    fail error.other("the catalog in {place} is damaged: its captures are misnumbered")
  }

  catalog
}

fn read_catalog(top: Path, name: Str) -> Catalog? {
  // This is asked first, since a new vault gets its catalog first.
  has_copies = io.exists("{top}/{name}/copies")
  path: Path = "{top}/{name}/catalog.json"
  saved = io.read(path) catch io.Error { reason: :missing | :not_folder, .. } {
    if has_copies { fail error.other("the catalog in {name} is missing") }
    return none
  }

  decode(saved, name)
}

// Reads a game's catalog without taking a turn. Returns none if the vault doesn't know the game.
pub fn catalog_at(top: Path, place: Path) -> Catalog? {
  if io.stat(place) is not none { return read_catalog(top, folder_name(io.real_path(place))) }

  // The folder has been deleted, which is when its captures matter most. The likeliest game is
  // tried first, since the limits log each wrong one.
  guess = game.guess_real_path(place)
  if read_catalog(top, folder_name(guess)) is some(catalog) and game.was_at(guess, place) {
    return catalog
  }

  all_catalogs(top).sound.first_where(catalog => {
    last_name(catalog.game) == last_name(guess) and game.was_at(catalog.game, place)
  })
}

// `failures` has one entry for each game whose catalog couldn't be read.
pub data Catalogs { sound: List<Catalog> = [], failures: List<error.Error> = [] }

pub fn all_catalogs(top: Path) -> Catalogs {
  var found = Catalogs {}
  names = io.list_names(top) catch io.Error { reason: :missing, .. } { return found }
  for name in names {
    catalog = read_catalog(top, name) catch e {
      found.failures.push(error.other("{e}"))
      continue
    }

    if catalog is some(sound) { found.sound.push(sound) }
  }

  found
}

// Makes the catalog durable, if it has changed.
pub fn Vault.save(edit self) {
  claim identical(@catalog, old @catalog)
  claim never uses files except [io.Folder.save]
  claim before io.Folder.save(_, name, bytes, _, durable) {
    name == catalog_name and bytes == json.encode(old @catalog).bytes and durable
  }

  // `saved` is only ever what's on the disk, so a save that failed is tried again.
  claim if succeeds { @saved == json.encode(@catalog).bytes }
  claim @saved == old @saved or io.Folder.save returned _

  encoded = json.encode(@catalog).into_bytes()
  if encoded == @saved { return }
  @folder.save(catalog_name, encoded)
  @saved = encoded
}

pub fn Vault.has_sound_copy(self, held: Contents) -> Bool {
  claim if succeeds and result { game.measure(_, copy_name(held)) returned held }

  game.stamp(@folder, copy_name(held)) is not none
    and game.measure(@folder, copy_name(held)) == held
}

// A file's bytes weren't the ones that were expected.
pub data Mismatch {}

// Copies a file in, and fails unless it has the expected bytes. It isn't durable until
// `sync_copies`.
pub fn Vault.store(self, source: io.Folder, name: Str, expected: Contents) {
  claim before io.Folder.save_with(_, path, _, _, _) { path == copy_name(expected) }
  claim never uses files except [files.read, io.Folder.save_with]
  claim if succeeds { last game.read returned found and found == expected }

  @folder.save_with(copy_name(expected), durable: false, add => {
    if game.read(source, name, add) != expected { fail Mismatch {} }
  })
}

// Passes a copy on in pieces, and fails at the end if it's damaged.
pub fn Vault.fetch(self, held: Contents, add: fn([u8]) fails io.Error) {
  claim if succeeds { last game.read returned found and found == held }

  if game.read(@folder, copy_name(held), add) != held { fail Mismatch {} }
}

pub fn Vault.sync_copies(self, stored: [Contents]) {
  claim never uses files except [io.Folder.sync_all, io.Folder.sync]
  claim if succeeds { io.Folder.sync(_, "copies") returned _ }
  claim if succeeds {
    any io.Folder.sync_all(_, paths) returned _ {
      every held in stored { paths.has(copy_name(held)) }
    }
  }

  @folder.sync_all(stored.map(held => copy_name(held)))
  @folder.sync("copies")
}

// Saves the catalog, and removes the copies that no capture needs, along with whatever an
// interrupted run left among them.
pub fn Vault.close(take self) {
  // The catalog is on the disk first, and neither it nor a copy that it lists is ever removed.
  claim before io.Folder.remove { Vault.save returned _ }
  claim before io.Folder.remove(_, path, _) { not is_needed(old @catalog, path) }
  claim never uses files except [files.read, Vault.save, io.Folder.remove]

  @save()
  needed = @catalog.history.digests()
  unused = @folder.list_names("copies").filter(name => not needed.has(name))
  for name in unused { @folder.remove("copies/{name}", durable: false) }
}

spec fn is_needed(catalog: Catalog, path: Str) -> Bool {
  path == catalog_name or any capture in catalog.history.captures {
    any _, version in capture.files { version is :present(held) and path == copy_name(held) }
  }
}
