import system { FakeDisk }
import tasks
import ./helpers { file_set }

with Fs, Disk, FileInfo, FileControl = FakeDisk.new()

fn copy_both() -> FileSet {
  copy_slot(Vault.open("vault", "/game"), io.Folder.open_to_read("game"), ["a", "b"])
}

test "each file is copied, and one that's missing is noted" {
  Fs.files["game/a"] = copy "level 1".bytes
  expect copy_both() == file_set([("a", "level 1"), ("b", none)])
  expect Vault.open("vault", "/game").has_sound_copy(contents.measure("level 1"))
}

// Copies the slot while a game interferes, after letting the copy run for a while. Returns none
// if the copy was thrown away.
fn copy_during(delay: Duration, interfere: concurrent fn()) -> FileSet? {
  Fs.files["game/a"] = copy "a1".bytes
  Fs.files["game/b"] = copy "b1".bytes
  vault = Vault.open("vault", "/game")
  (files, _) = tasks.all(
    () => some(copy_slot(vault, io.Folder.open_to_read("game"), ["a", "b"])) catch Moved(_) {
      none
    },
    () => {
      _ = tasks.sleep(delay)
      interfere()
    },
  )
  files
}

table Interference | a: Str? | b: Str? {
  rewrite          | "a2"    | "b2"
  keep_the_stamps  | "a2"    | "b2"
  remove           | none    | none
}

fn Interference.apply(self) {
  for (name, text) in [("a", @a), ("b", @b)] {
    match self {
      :rewrite => _ = Fs.write("game/{name}", text else "")
      :keep_the_stamps => Fs.files["game/{name}"] = copy (text else "").bytes
      :remove => _ = Fs.files.swap_remove("game/{name}")
    }
  }
}

test "whenever the game writes, the copy is the old save, the new one, or thrown away" {
  how = each(Interference.all)
  older = file_set([("a", "a1"), ("b", "b1")])
  newer = file_set([("a", how.a), ("b", how.b)])
  outcomes = List.filled_by(40, step => copy_during(1ms * step, () => how.apply()))
  expect outcomes.all(files => files is none or files == older or files == newer)
  expect outcomes.has(none) and outcomes.has(older)
}

test "a file is read twice even if the vault already has it" {
  older = file_set([("a", "a1"), ("b", "b1")])
  newer = file_set([("a", "a2"), ("b", "b2")])
  var vault = Vault.open("vault", "/game")
  for (a, b) in [("a1", "b1"), ("a2", "b2")] {
    Fs.write_file("game/a", a)
    Fs.write_file("game/b", b)
    files = copy_slot(vault, io.Folder.open_to_read("game"), ["a", "b"])
    _ = vault.catalog.history.add(Moment.epoch(), files)
  }

  vault.close()
  outcomes = List.filled_by(40, step => {
    copy_during(1ms * step, () => Interference.keep_the_stamps.apply())
  })

  expect outcomes.all(files => files is none or files == older or files == newer)
  expect outcomes.has(none) and outcomes.has(older)
}

test "a damaged copy is made again" {
  Fs.files["game/a"] = copy "level 1".bytes
  var vault = Vault.open("vault", "/game")
  source = io.Folder.open_to_read("game")
  _ = vault.catalog.history.add(Moment.epoch(), copy_slot(vault, source, ["a"]))
  held = contents.measure("level 1")
  path = Fs.files.keys().first_where(name => name.ends_with(held.digest)) else panic("no copy")
  Fs.files[copy path] = copy "level ?".bytes
  expect not vault.has_sound_copy(held)
  _ = copy_slot(vault, source, ["a"])
  expect vault.has_sound_copy(held)
}
