import system { FakeDisk }
import ./copying

with Fs, Disk, FileInfo, FileControl = FakeDisk.new()

// Captures a and b, and keeps no older capture.
fn Vault.capture(edit self, a: Str, b: Str) {
  Fs.write_file("game/a", a)
  Fs.write_file("game/b", b)
  files = copying.copy_slot(self, io.Folder.open_to_read("game"), ["a", "b"])
  _ = @catalog.history.add(Moment.epoch(), files)
  @catalog.history.make_room(1)
}

fn copies() -> List<Text> {
  Fs.files
    .filter_map((path, bytes) => if path.contains("/copies/") { bytes.utf8_lossy() } else { none })
    .sorted()
}

test "a dropped capture's copy stays while any file of another capture needs it" {
  var turn = Vault.open("vault", "/game")
  turn.capture("one", "two")
  turn.capture("two", "six")
  turn.folder.save("copies/left by a kill", "half")
  turn.close()
  expect copies() == ["six", "two"]
}

test "no copy is removed if the catalog can't be saved" {
  var turn = Vault.open("vault", "/game")
  turn.capture("a1", "b1")
  turn.save()
  turn.capture("a2", "b2")
  Fs.free_bytes = 0
  expect turn.close() fails io.Error { reason: :full, .. }
  expect copies() == ["a1", "a2", "b1", "b2"]
}
