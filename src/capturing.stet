// Captures a game's slots.
import io
import tasks
import ./copying { Moved }
import ./game
import ./history { Capture, Keep }
import ./vault { Vault }

// Captures one slot, or returns none if it's as it was in its last capture.
pub fn capture_slot(edit vault: Vault, source: io.Folder, names: [Text], keep: Keep) -> Capture? {
  files = copying.copy_slot(vault, source, names)
  if vault.catalog.history.is_up_to_date(files) { return none }
  number = vault.catalog.history.add(Clock.now(), files)
  vault.catalog.history.make_room(keep)
  vault.save()
  vault.catalog.history.find(number)
}

const max_attempts = 5
const pause_between_attempts = 1s

// Captures whatever has changed, without waiting for the game to settle.
pub fn capture_now(top: Path, path: Path, game_path: Str, keep: Keep, report: fn(Capture)) {
  source = io.Folder.open_to_read(path)
  var vault = Vault.open(top, game_path)
  for _ in 0..max_attempts {
    var names = Set.of(game.file_names(source))
    names.add_all(vault.catalog.history.held_names())
    if names.is_empty() { return }
    made = capture_slot(edit vault, source, names.keys().sorted(), keep) catch Moved(_) {
      _ = tasks.sleep(pause_between_attempts)
      continue
    }

    if made is some(capture) { report(capture) }
    return vault.remove_unused_copies()
  }

  fail Moved {}
}
