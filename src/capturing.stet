// Captures a game's slots.
import io
import tasks
import ./copying { Moved }
import ./game
import ./history { Capture }
import ./vault { Vault }

// Captures one slot, or returns none if it's as it was in its last capture.
pub fn capture_slot(edit vault: Vault, source: io.Folder, names: [Text]) -> Capture? {
  files = copying.copy_slot(vault, source, names)
  if vault.catalog.history.is_up_to_date(files) { return none }
  number = vault.catalog.history.add(Clock.now(), files)
  vault.save()
  vault.catalog.history.find(number)
}

const max_attempts = 5
const pause_between_attempts = 1s

// Captures whatever has changed, without waiting for the game to settle.
pub fn capture_now(top: Path, path: Path, game_path: Str, report: fn(Capture)) {
  source = io.Folder.open_to_read(path)
  var vault = Vault.open(top, game_path)
  for _ in 0..max_attempts {
    var names = Set.of(game.file_names(source))
    for capture in vault.catalog.history.captures { names.extend(capture.files.keys()) }
    if names.is_empty() { return }
    made = capture_slot(edit vault, source, names.keys().sorted()) catch Moved(_) {
      _ = tasks.sleep(pause_between_attempts)
      continue
    }

    if made is some(capture) { report(capture) }
    return vault.remove_unused_copies()
  }

  fail Moved {}
}
