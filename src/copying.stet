// Copies a slot's files into the vault, and checks that nothing moved meanwhile.
import io
import ./contents { Contents, FileSet }
import ./game { Stamp }
import ./vault { Mismatch, Vault }

// A file changed during the copy, so the copy may be a mix of two saves.
pub data Moved {}

pub Moved is Shown {
  fn text(self) -> LogLine { "the files changed during the copy, so it was thrown away" }
}

// Returns the files as they were at one moment, once their copies are durable.
pub fn copy_slot(vault: Vault, source: io.Folder, names: [Text]) -> FileSet {
  // The whole slot is looked at before any of it is read, and again after all of it has been.
  claim before stamp_all(_, looked_at) { looked_at == names }
  claim before copy_files { stamp_all.calls.size == 1 }
  claim before stamp_all { stamp_all never called or copy_files called }
  claim if succeeds {
    last copy_files(_, _, names) returned copied and identical(copied, result)
  }

  claim if succeeds { stamp_all.calls.size == 2 }
  claim if succeeds {
    every stamp_all returned first {
      every stamp_all returned second { first == second }
    }
  }

  before = stamp_all(source, names)
  files = copy_files(vault, source, names) catch e {
    fail_if_moved(source, names, before)
    match e {
      Mismatch(_) => fail Moved {}
      io.Error(cause) => fail cause
    }
  }

  fail_if_moved(source, names, before)
  files
}

pub fn stamp_all(source: io.Folder, names: [Text]) -> List<Stamp?> {
  claim if succeeds {
    result.size == names.size and every at, name in names {
      any game.stamp(_, asked) returned found { asked == name and found == result[at] }
    }
  }

  names.map(name => game.stamp(source, name))
}

fn fail_if_moved(source: io.Folder, names: [Text], before: [Stamp?]) {
  if stamp_all(source, names) != before { fail Moved {} }
}

// Reads all of the files, and then all of them again. That catches what the stamps miss: a write
// through a mapping, or within one tick of the disk's clock, which is 2 s on some memory cards.
fn copy_files(vault: Vault, source: io.Folder, names: [Text]) -> FileSet {
  // The whole slot is there. Each file's copy was found sound, or else was stored and synced.
  claim if succeeds {
    every name in names { result.has(name) }
  }

  claim if succeeds {
    every _, version in result {
      if version is :present(held) {
        Vault.has_sound_copy(_, held) returned true
          or (Vault.store(_, _, _, held) returned _
            and any Vault.sync_copies(_, synced) returned _ { synced.has(held) })
      }
    }
  }

  claim before Vault.store { Vault.sync_copies never called }

  var files: FileSet = Map()
  for name in names {
    is_there = game.stamp(source, name) is not none
    files[name] = if is_there { :present(game.measure(source, name)) } else { :absent }
  }

  // A copy that no capture names may be left from a failed sync, so it's written again.
  in_use = vault.catalog.history.digests()
  var stored = List<Contents>()
  for name, version in files {
    invariant every done, copied in files {
      if not _rest.has(done) and copied is :present(held) {
        Vault.has_sound_copy(_, held) returned true
          or (Vault.store(_, _, _, held) returned _ and stored.has(held))
      }
    }

    :present(expected) = version else continue
    if in_use.has(expected.digest) and vault.has_sound_copy(expected) {
      if game.measure(source, name) != expected { fail Mismatch {} }
    } else {
      vault.store(source, name, expected)
      stored.push(expected)
    }
  }

  if not stored.is_empty() { vault.sync_copies(stored) }
  files
}
