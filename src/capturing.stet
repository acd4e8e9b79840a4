// Captures a game's slots.
import io
import ./captures { Capture }
import ./contents { FileSet }
import ./copying { Moved }
import ./game { Listing, Stamp }
import ./history { History, Keep }
import ./learning { Learner }
import ./logs { Sighting }
import ./numbered/succession
import ./saves { Finding }
import ./stillness { Look, Stillness }
import ./vault { Catalog, Vault }

// What the player has set for `watch` or `capture`.
pub data Options { vault: Path, settle: Duration, keep: Keep }

// Brings the learner up to date with which files there are. One that has gone stays in its slot for
// as long as a capture has a copy of it. If a watcher has seen every change, a new file is left for
// its burst to sort.
pub fn survey(edit turn: Vault, source: io.Folder, was_watched: Bool = false) -> Listing {
  study_captures(edit turn.catalog)
  listing = game.list(source)
  var names = turn.catalog.history.held_names()
  names.extend(listing.files.keys())
  turn.catalog.stillness.forget_all_but(names)
  turn.catalog.writes.forget_all_but(names)
  edit learner = turn.catalog.learner
  for name in names { learner.notice(name, turn.catalog.history.next_number) }
  learner.forget_all_but(names)

  // A file that's named like a log needn't be seen to change. Its contents settle the matter.
  suspects = listing.files.keys().filter(name => logs.has_log_name(name) and learner.is_save(name))
  learner.weigh(suspects.filter_map(name => look_at(learner, source, name) catch _ { none }))
  if not was_watched { learner.adopt(listing.files.keys()) }
  listing
}

// Learns how the game numbers its saves from any new captures, or those of an earlier build.
fn study_captures(edit catalog: Catalog) {
  for at, capture in catalog.history.captures {
    if capture.number > catalog.learner.studied {
      catalog.learner.study(capture.number, succession.shown_by(catalog.history.captures, at))
    }
  }
}

// Teaches the learner which of a burst's files really changed, and how. A burst that only removes
// files says nothing about their slots, even if it writes journals, since a wipe takes them all.
pub fn learn(edit turn: Vault, source: io.Folder, burst: [Text]) {
  var written = List<Text>(), changed = List<Text>(), sightings = List<Sighting>()
  for name in turn.catalog.learner.saves_at(burst) {
    // A file that can't be read teaches nothing. Its slot's capture reports the failure.
    stamp = game.stamp(source, name) catch _ { continue }
    seen = look_at(turn.catalog.learner, source, name) catch _ { continue }
    if seen is not none { written.push(name) }
    if seen?.contents == turn.catalog.history.contents_at_last_rest(name) {
      // The game wrote the same bytes again, so only the stamp is new.
      if seen is some(same) {
        note(edit turn.catalog, name, Look { version: :present(same.contents), stamp })
      }

      continue
    }

    changed.push(name)
    if seen is some(sighting) { sightings.push(sighting) }
  }

  if sightings.is_empty() { return }
  edit learner = turn.catalog.learner
  learner.weigh(sightings)
  if sightings.all(seen => learner.is_journal(seen.name)) {
    changed.retain(name => learner.is_journal(name))
  }

  // If a cut-short save split its slot, the files that it left behind would go unnoticed.
  past = turn.catalog.history
  written.retain(name => learner.is_save(name))
  slot = past.newest_versions(learner.whole_slots_of(written))
  learner.learn_without_parting(changed, past.saves.tied_to(written, slot))
}

// Each look at a file replaces the last, so a write that it shows has to be noted now.
pub fn note(edit catalog: Catalog, name: Str, now: Look) {
  last = catalog.stillness.last_look(name)
  catalog.writes.note(name, last, now, catalog.history.newest_contents(name))
  catalog.stillness.note(name, now.version, now.stamp)
}

// Call this when a log is marked as a save again. What was written to it meanwhile would look like
// a save of that file alone. One that has never been captured is simply new.
pub fn discount_log_writes(edit catalog: Catalog, source: io.Folder, name: Str) {
  if catalog.history.previous(name) is none { return }

  // If it can't be read, its slot's capture reports the failure.
  stamp = game.stamp(source, name) catch _ { return }
  if stamp is none { return }
  held = game.measure(source, name) catch _ { return }
  note(edit catalog, name, Look { version: :present(held), stamp })
  catalog.writes.discount(name)
}

// Sums up what the game has written in a slot whose files have all been noted.
pub fn find_save(edit catalog: Catalog, slot: FileSet, is_settled: Bool) -> Finding {
  found = catalog.history.judge_save(slot, catalog.writes, is_settled)
  if is_settled { catalog.writes.start_afresh(slot) }
  found
}

fn look_at(learner: Learner, source: io.Folder, name: Str) -> Sighting? {
  if game.stamp(source, name) is none { return none }
  game.look_at(source, name, learner.last_text(name))
}

// Fails if a file that belongs with these has appeared since they were listed. It may be part of
// the save that has just been copied.
pub fn fail_if_joined(turn: Vault, source: io.Folder, names: [Text]) {
  var learner = copy turn.catalog.learner
  new = game.list(source).files.keys().filter(name => not learner.knows(name))
  for name in new { learner.notice(name, turn.catalog.history.next_number) }
  learner.adopt(new)
  if not Set.of(names).has_all(Set.of(learner.whole_slots_of(names))) { fail Moved {} }
}

// Captures one slot, or returns none if it's as it was in its last capture, with the same files
// left behind. `stamps` are from when the caller found it still, and `was_disturbed` says whether
// the caller has seen it change since.
pub fn capture_slot(
  edit turn: Vault,
  source: io.Folder,
  slot: [Text],
  stamps: [Stamp?],
  is_settled: Bool,
  keep: Keep,
  was_disturbed: fn() -> Bool,
) -> Capture? {
  // Nothing enters the history unless its copy held still.
  claim before History.add(_, _, added, _, settled, _) {
    last copying.copy_slot(_, _, slot) returned copied
      and identical(copied, added)
      and settled == is_settled
  }

  claim before History.add {
    last copying.stamp_all(_, slot) returned now and now == stamps
  }

  claim before History.add { fail_if_joined(_, _, slot) returned _ }
  claim before fail_if_joined { copying.copy_slot returned _ }

  // A slot that has changed is judged and saved, and room is made only after its pins are set.
  claim if succeeds {
    last copying.copy_slot returned copied
      and (any History.is_up_to_date(_, compared, settled) returned is_same {
        is_same and identical(compared, copied) and settled == is_settled
      } or (History.add returned _ and Vault.save returned _))
  }

  claim before History.add(_, _, added, _, _, _) {
    any History.judge_save(_, judged, _, settled) returned _ {
      identical(judged, added) and settled == is_settled
    }
  }

  claim before History.make_room { History.add returned _ }
  claim before Vault.save { History.add returned _ }

  // What's remembered for `widen` is what was copied, and what the system said after this capture.
  claim before Stillness.note(_, name, version, _) {
    last copying.copy_slot returned copied and copied.get(name) == version
  }

  claim before Stillness.witness(_, name, stamp, number) {
    last game.stamp(_, name) returned stamp and last History.add returned number
  }

  files = copying.copy_slot(turn, source, slot)
  if copying.stamp_all(source, slot) != stamps or was_disturbed() { fail Moved {} }
  turn.catalog.history.widen(slot, turn.catalog.stillness)
  for at, name in slot {
    note(edit turn.catalog, name, Look { version: files[name], stamp: stamps[at] })
  }

  is_news = not turn.catalog.history.is_up_to_date(files, is_settled)
    or turn.catalog.history.saves.has_news(files, turn.catalog.writes, is_settled)
  if is_news { fail_if_joined(turn, source, slot) }
  save = find_save(edit turn.catalog, files, is_settled)
  if not is_news { return none }
  number = turn.catalog.history.add(Clock.now(), files, :saved, is_settled, save)
  witness_others(edit turn.catalog.stillness, source, files, number)
  study_captures(edit turn.catalog)
  turn.catalog.history.make_room(keep)
  turn.save()
  turn.catalog.history.find(number)
}

// Notes which of the files outside a new capture are still as they were when they were last read.
fn witness_others(edit seen: Stillness, source: io.Folder, captured: FileSet, number: Int) {
  for name in seen.names() {
    if captured.has(name) { continue }
    stamp = game.stamp(source, name) catch _ { continue }
    seen.witness(name, stamp, number)
  }
}
