// Where one game's captures are kept: a folder with catalog.json and copies/.
//
// Each copy is named by its digest, so captures share the files that didn't change. A capture
// exists only once the catalog names it, and the catalog is saved last, so a crash never leaves
// half of one.
import error
import io
import json { Json }
import ./contents { Contents }
import ./game
import ./history { History }

pub data Catalog { game: Text, history: History }

pub Catalog is Json { is_saved = true }

const catalog_name = "catalog.json"

// One run's turn at a game's vault. Other runs wait until it's dropped.
pub type Vault { folder: io.Folder, _lock: io.Lock, pub catalog: Catalog }

// The digest tells apart the many games whose folder is called "saves".
fn folder_name(game_path: Str) -> Text {
  (_, last_name) = game_path.cut_last('/')
  "{(last_name else "").first_bytes(60)}-{contents.measure(game_path).digest.first_bytes(12)}"
}

fn copy_name(held: Contents) -> Text { "copies/{held.digest}" }

pub fn Vault.open(top: Path, game_path: Str) -> Vault {
  path: Path = "{top}/{folder_name(game_path)}"
  if not io.exists("{path}/copies") {
    io.make_private_folders(top)
    io.make_private_folders(path)
  }

  folder = io.Folder.open_to_edit(path)
  lock = folder.lock()
  if not folder.exists("copies") {
    if not folder.exists(catalog_name) {
      folder.save(catalog_name, json.encode(Catalog { game: game_path, history: History.new() }))
    }

    folder.make_folders("copies")
  }

  // With copies/ there, a missing catalog is damage. To start afresh would discard the copies.
  catalog = decode(folder.read(catalog_name), folder.name)
  Vault { folder, _lock: lock, catalog }
}

fn decode(saved: [u8], place: Str) -> Catalog {
  json.decode_saved<Catalog>(saved) catch e {
    fail error.other("the catalog in {place} is damaged: {e}")
  }
}

fn read_catalog(top: Path, name: Str) -> Catalog? {
  path: Path = "{top}/{name}/catalog.json"
  saved = io.read(path) catch io.Error { reason: :missing | :not_folder, .. } { return none }
  decode(saved, name)
}

// Reads a game's catalog without taking a turn. Returns none if the vault doesn't know the game.
pub fn catalog_of(top: Path, game_path: Str) -> Catalog? {
  read_catalog(top, folder_name(game_path))
}

pub fn all_catalogs(top: Path) -> List<Catalog> {
  names = io.list_names(top) catch io.Error { reason: :missing, .. } { return [] }
  names.filter_map(name => read_catalog(top, name))
}

pub fn Vault.save(self) { @folder.save(catalog_name, json.encode(@catalog)) }

pub fn Vault.has_sound_copy(self, held: Contents) -> Bool {
  game.stamp(@folder, copy_name(held)) is not none
    and game.measure(@folder, copy_name(held)) == held
}

// A file's bytes weren't the ones that were expected.
pub data Mismatch {}

// Copies a file in, and fails unless it has the expected bytes. It isn't durable until
// `sync_copies`.
pub fn Vault.store(self, source: io.Folder, name: Str, expected: Contents) {
  @folder.save_with(copy_name(expected), durable: false, add => {
    if game.read(source, name, add) != expected { fail Mismatch {} }
  })
}

pub fn Vault.sync_copies(self, stored: [Contents]) {
  @folder.sync_all(stored.map(held => copy_name(held)))
  @folder.sync("copies")
}

// Removes the copies that no capture needs, and whatever an interrupted run left among them. The
// catalog mustn't have changes that aren't saved.
pub fn Vault.remove_unused_copies(self) {
  needed = @catalog.history.digests()
  for name in @folder.list_names("copies") {
    if not needed.has(name) { @folder.remove("copies/{name}", durable: false) }
  }
}
