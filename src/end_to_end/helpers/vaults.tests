// Looks inside the vault, and tampers with it.
import json
import server/scenarios
import ../../captures { Capture }
import ../../contents { Version }
import ../../helpers { file_set }
import ../../history { History }
import ../../vault { Vault }
import ./disk { bytes_at }

// Returns the text of each copy in the vault, sorted.
pub fn copies() -> List<Text> {
  scenarios.main_host()
    .edit_disk(disk => {
      disk.files.filter_map((path, bytes) => if path.contains("/copies/") {
        bytes.utf8_lossy()
      } else {
        none
      })
    })
    .sorted()
}

// Returns the paths of a game's files in the vault that hold anything, apart from its copies.
pub fn records_of(name: Str) -> List<Text> {
  scenarios.main_host()
    .edit_disk(disk => disk.files.filter_map((path, bytes) => {
      is_record = path.contains("/guardian/{name}-") and not path.contains("/copies/")

      // A save that was killed may have left a hidden draft.
      if path.cut_last('/').1?.starts_with(".") == true { return none }
      if is_record and not bytes.is_empty() { copy path } else { none }
    }))
    .sorted()
}

// Returns the catalog that a record holds.
fn unsealed(record: [u8]) -> List<u8> {
  copy record.cut_bytes(`"catalog":`).1?.strip_suffix("}") else panic("that isn't a record")
}

// Reads the spare, which is saved first.
fn saved_catalog(name: Str) -> vault.Catalog {
  saved = unsealed(bytes_at(records_of(name).last() else panic("there's no record")))
  json.try_decode<vault.Catalog>(saved.utf8_lossy()) else panic("the catalog is damaged")
}

pub fn saved_history(name: Str = "game") -> History { saved_catalog(name).history }

pub fn slots_of(name: Str) -> List<List<Text>> {
  saved_catalog(name).learner.slots().map(slot => copy slot.files)
}

// Returns the level in each of the game's captures, or none for one that's a mix.
pub fn captured_levels() -> List<Int?> {
  saved_history().captures.map(made => {
    List.filled_by(10, level => level).find_where(level => {
      made.files == file_set([("hero.sav", "hero {level}"), ("world.sav", "world {level}")])
    })
  })
}

pub type Age = newest | previous | oldest

pub fn capture_at(past: History, age: Age) -> Capture {
  match age {
    :newest => past.captures[past.captures.size - 1]
    :previous => past.captures[max(past.captures.size - 2, 0)]
    :oldest => past.captures[0]
  }
}

pub fn has_pinned(past: History, name: Str, version: Version) -> Bool {
  past.captures.any(made => past.pinned.has(made.number) and made.files.get(name) == version)
}

// Gives each of these files a slot, as if a watcher had seen it change, but captures nothing.
pub fn set_apart(names: [Str]) {
  scenarios.main_host().run_function(() => {
    var turn = Vault.open("/home/ann/.local/share/guardian", "/game")
    for name in names {
      turn.catalog.learner.notice(name, 1)
      turn.catalog.learner.learn_burst([name])
    }

    turn.close()
  })
}

pub fn edit_vault(change: nonblocking fn(Str, List<u8>) -> List<u8>?) {
  scenarios.main_host().edit_disk(disk => {
    for path in disk.files.keys().filter(path => path.starts_with("/home/")) {
      if change(path, disk.files[path]) is some(bytes) {
        disk.files[path] = bytes
      } else {
        _ = disk.files.swap_remove(path)
      }
    }
  })
}

// Leaves the vault as a build from before checksums wrote it.
pub fn make_vault_bare() {
  edit_vault((path, bytes) => if path.ends_with("/spare.json") {
    none
  } else if path.ends_with("/catalog.json") {
    unsealed(bytes)
  } else {
    bytes
  })
}
