// Captures a game's slots.
import io
import tasks
import ./copying { Moved }
import ./game { Listing }
import ./history { Capture, Keep }
import ./vault { Vault }

// Brings the learner up to date with which files there are. One that has gone stays in its slot for
// as long as a capture has a copy of it.
pub fn survey(edit turn: Vault, source: io.Folder) -> Listing {
  listing = game.list(source)
  var names = turn.catalog.history.held_names()
  names.extend(listing.files.keys())
  for name in names {
    turn.catalog.learner.notice(name, turn.catalog.history.next_number)
  }

  turn.catalog.learner.forget_all_but(names)
  listing
}

// Captures one slot, or returns none if it's as it was in its last capture.
pub fn capture_slot(edit turn: Vault, source: io.Folder, slot: [Text], keep: Keep) -> Capture? {
  files = copying.copy_slot(turn, source, slot)
  edit past = turn.catalog.history
  past.widen(slot)
  if past.is_up_to_date(files) { return none }
  number = past.add(Clock.now(), files)
  past.make_room(keep)
  turn.save()
  turn.catalog.history.find(number)
}

const max_attempts = 5
const pause_between_attempts = 1s

pub fn capture_with_retries(
  edit turn: Vault,
  source: io.Folder,
  slot: [Text],
  keep: Keep,
) -> Capture? {
  for _ in 1..max_attempts {
    return capture_slot(edit turn, source, slot, keep) catch Moved(_) {
      _ = tasks.sleep(pause_between_attempts)
      continue
    }
  }

  capture_slot(edit turn, source, slot, keep)
}
