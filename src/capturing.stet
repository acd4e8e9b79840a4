// Captures a game's slots.
import io
import tasks
import ./contents { Contents }
import ./copying { Moved }
import ./game { Listing }
import ./history { Capture, History, Keep }
import ./vault { Vault }

// Brings the learner up to date with which files there are. One that has gone stays in its slot for
// as long as a capture has a copy of it.
pub fn survey(edit turn: Vault, source: io.Folder) -> Listing {
  listing = game.list(source)
  var names = turn.catalog.history.held_names()
  names.extend(listing.files.keys())
  for name in names {
    turn.catalog.learner.notice(name, turn.catalog.history.next_number)
  }

  turn.catalog.learner.forget_all_but(names)
  listing
}

fn current_contents(source: io.Folder, name: Str) -> Contents? {
  if game.stamp(source, name) is none { none } else { game.measure(source, name) }
}

// Teaches the learner which of a burst's files really changed. A burst that only removes files says
// nothing about slots, since a wipe takes them all.
pub fn learn(edit turn: Vault, source: io.Folder, burst: [Text]) {
  var changed = List<Text>(), has_written = false
  for name in burst {
    if not turn.catalog.learner.knows(name) { continue }

    // A file that can't be read teaches nothing. Its slot's capture reports the failure.
    now = current_contents(source, name) catch _ { continue }
    if now == turn.catalog.history.latest_contents(name) { continue }
    changed.push(name)
    has_written = has_written or now is not none
  }

  if has_written { turn.catalog.learner.learn_burst(changed) }
}

// Captures one slot, or returns none if it's as it was in its last capture. `was_disturbed` says
// whether the caller has seen any of its files change during the copy.
pub fn capture_slot(
  edit turn: Vault,
  source: io.Folder,
  slot: [Text],
  keep: Keep,
  was_disturbed: fn() -> Bool,
) -> Capture? {
  // Nothing enters the history unless its copy held still.
  claim before History.add(_, _, added) {
    last copying.copy_slot(_, _, slot) returned copied and identical(copied, added)
  }

  files = copying.copy_slot(turn, source, slot)
  if was_disturbed() { fail Moved {} }
  edit past = turn.catalog.history
  past.widen(slot)
  if past.is_up_to_date(files) { return none }
  number = past.add(Clock.now(), files)
  past.make_room(keep)
  turn.save()
  turn.catalog.history.find(number)
}

const max_attempts = 5
const pause_between_attempts = 1s

pub fn capture_with_retries(
  edit turn: Vault,
  source: io.Folder,
  slot: [Text],
  keep: Keep,
) -> Capture? {
  for _ in 1..max_attempts {
    return capture_slot(edit turn, source, slot, keep, () => false) catch Moved(_) {
      _ = tasks.sleep(pause_between_attempts)
      continue
    }
  }

  capture_slot(edit turn, source, slot, keep, () => false)
}
