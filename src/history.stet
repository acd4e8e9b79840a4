// A game's dated list of captures, and the rules on which are trusted, pinned and kept.
//
// Slots change as they're learned, so the rules go file by file, and never name a slot.
part history/adding, history/losses, history/restores, history/room, history/unfinished

import json { Json }
import ./captures { Capture, Origin, Reason, Rest, Standard, Warning, reason_for }
import ./contents { Contents, FileSet, Loss, Version }
import ./journals
import ./numbered/succession
import ./saves { Cut, Finding, Saves }
import ./scratch
import ./stillness { Stillness }
import ./writes { Writes }

// The oldest capture is first. The order never depends on the dates, since a handheld's clock may
// be reset.
pub type History {
  pub readonly captures: List<Capture> = [],
  pub readonly pinned: Set<Int> = Set(),
  // The files that a restore has begun to replace, each with the capture that it comes from.
  pub readonly restoring: Map<Text, Int> = Map(),
  pub readonly next_number: Int = 1,
  pub readonly saves: Saves = Saves.new(),
  named: Set<Text> = Set(),  // the names that `--only` was given for the files in `restoring`
}
  // A number names one capture, and is never used again.
  claim every method {
    if (old self).is_in_order() { @is_in_order() }
  }

  // Only the player releases a pin.
  claim every method except [unpin] {
    every number in old @pinned { @pinned.has(number) }
  }

  // Only the player makes a suspicious or unsettled capture trusted.
  claim every method except [trust] {
    if (old self).is_in_order() {
      every was in old @captures {
        every now in @captures {
          if now.number == was.number { now.warnings == was.warnings and now.rest == was.rest }
        }
      }
    }
  }

  // Nothing else ends an unfinished restore.
  claim every method except [trust, finish_restore] {
    every name, _ in old @restoring { @restoring.has(name) }
  }

  // Nothing else changes which files are left behind.
  claim every method except [judge_save, trust, finish_restore] { identical(@saves, old @saves) }

  // Whatever happens, a pinned capture stays in the list, with all that it had.
  claim every method {
    every was in old @captures {
      if (old @pinned).has(was.number) {
        any now in @captures { keeps_files(was, now) }
      }
    }
  }

pub spec fn History.is_in_order(self) -> Bool {
  every at, capture in @captures {
    capture.number < @next_number
      and every earlier in 0..at { @captures[earlier].number < capture.number }
  }
}

spec fn keeps_files(was: Capture, now: Capture) -> Bool {
  now.number == was.number and every name, version in was.files { now.files.get(name) == version }
}

pub History is Json

pub fn History.new() -> History { History {} }

// Only damage could reach this, and it leaves room to go on counting.
const impossible_number = 1 << 62

// Whether each capture has a number of its own, and the next ones will too.
pub fn History.is_well_numbered(self) -> Bool {
  claim if result { @is_in_order() }

  1 <= @next_number < impossible_number and every at, capture in @captures {
    capture.number < @next_number
      and @captures[..at].all(earlier => earlier.number < capture.number)
  }
}

pub fn History.find(self, number: Int) -> read Capture? {
  claim match result {
    some(found) => found.number == number and @has(found)
    none => every capture in @captures { capture.number != number }
  }

  @captures.first_where(capture => capture.number == number)
}

// Returns the position of the newest capture that the file is part of.
pub fn History.previous(self, name: Str) -> Int? {
  claim if result is some(at) { 0 <= at < @captures.size and @captures[at].files.has(name) }
  claim every other, capture in @captures {
    if capture.files.has(name) { result is some(at) and other <= at }
  }

  @captures.find_last_where(capture => capture.files.has(name))
}

pub fn History.newest_contents(self, name: Str) -> Contents? {
  @captures[try @previous(name)].contents_of(name)
}

// Leaves out the files that have never been captured.
pub fn History.newest_versions(self, names: [Text]) -> FileSet {
  var files: FileSet = Map()
  for name in names {
    if @previous(name) is some(at) { files[name] = @captures[at].files[name] }
  }

  files
}

// Passes over the captures that were taken in the middle of a burst.
pub fn History.contents_at_last_rest(self, name: Str) -> Contents? {
  newest = try @captures.last_where(capture => {
    capture.files.has(name) and capture.rest is not :restless
  })

  newest.contents_of(name)
}

// Returns the position of the newest capture in which the file is up to that standard.
pub fn History.last(self, standard: Standard, name: Str) -> Int? {
  claim if result is some(at) {
    0 <= at < @captures.size and @captures[at].meets(standard, name)
  }

  claim every other, capture in @captures {
    if capture.meets(standard, name) { result is some(at) and other <= at }
  }

  @captures.find_last_where(capture => capture.meets(standard, name))
}

// Whether the slot's newest capture already has all of these files as they are.
pub fn History.is_up_to_date(self, files: FileSet, is_settled: Bool = true) -> Bool {
  // No change is passed over, not even one back to how the file was in an older capture.
  claim if result {
    every name, version in files {
      @previous(name) is some(at) and @captures[at].files.get(name) == version
    }
  }

  // Nor is a save that has come to rest since it was captured.
  claim if result and is_settled {
    every name, _ in files {
      @previous(name) is some(at) and @captures[at].rest is not :restless
    }
  }

  newest = @captures.last_where(capture => files.any((name, _) => capture.files.has(name)))
    else return false
  if is_settled and newest.rest is :restless { return false }
  files.all((name, version) => newest.files.get(name) == version)
}

// Whether these files were once captured, just as they are, after they had settled.
pub fn History.has_settled_as(self, files: FileSet) -> Bool {
  @captures.any(capture => {
    capture.rest is :settled and files.all((name, version) => capture.files.get(name) == version)
  })
}

// When files join a slot, its last trusted capture doesn't have them. This adds them as they were
// then, where that's known, so that a pin protects the whole set.
pub fn History.widen(edit self, slot: [Text], seen: Stillness) {
  // No capture loses or changes a file that it had.
  claim @captures.size == old @captures.size
  claim every at, capture in old @captures {
    every name, version in capture.files { @captures[at].files.get(name) == version }
  }

  // A capture gains only a file of the slot, as it was when that capture was taken. That version
  // was already trusted, so the vault has its copy.
  claim every at, capture in @captures {
    every name, version in capture.files {
      if not (old @captures)[at].files.has(name) {
        slot.has(name)
          and seen.version_at(name, capture.number) == version
          and not @restoring.has(name)
          and any earlier in 0..at {
            @captures[earlier].is_trusted() and @captures[earlier].files.get(name) == version
          }
      }
    }
  }

  at = @captures.find_last_where(capture => {
    capture.is_trusted() and slot.any(name => capture.files.has(name))
  }) else return

  for name in slot {
    if @captures[at].files.has(name) or @restoring.has(name) { continue }
    version = seen.version_at(name, @captures[at].number) else continue
    earlier = @captures[..at].last_where(capture => capture.files.has(name)) else continue
    if earlier.is_trusted() and earlier.files[name] == version {
      @captures[at].files[name] = version
    }
  }
}

// The player vouches for a capture, as after starting a new game on purpose. If it shows what an
// unfinished restore has left of a file, that restore is over. One that was preserved beforehand
// doesn't show that. A file is no longer left behind if this is its newest capture.
pub fn History.trust(edit self, number: Int) {
  // That capture loses its warnings and counts as settled, and no other changes.
  claim @captures.size == old @captures.size
  claim if (old self).is_in_order() {
    every at, was in old @captures {
      identical(
        @captures[at],
        if was.number == number {
          Capture { ..was, warnings: [], rest: :settled, lost: Map(), cuts: [] }
        } else {
          was
        },
      )
    }
  }

  claim every name, _ in old @restoring {
    @restoring.has(name)
      or ((old self).previous(name) is some(at)
        and @captures[at].number == number
        and @captures[at].origin is :saved)
  }

  claim every name: Text {
    if (old self).is_left_behind(name) and not @is_left_behind(name) {
      (old self).previous(name) is some(at) and @captures[at].number == number
    }
  }

  at = @captures.find_where(capture => capture.number == number) else return
  @saves.release(Set.of(@captures[at].files.keys().filter(name => @previous(name) == at)))
  @saves.vouch_for(@captures[at].save)
  @captures[at].warnings.clear()
  @captures[at].rest = :settled
  @captures[at].lost = Map()
  @captures[at].cuts.clear()
  if @captures[at].origin is not :saved { return }
  for name in @restoring.keys() {
    if @previous(name) == at { _ = @restoring.swap_remove(name) }
  }

  @forget_finished_names()
}

pub fn History.unpin(edit self, number: Int) {
  claim every other: Int {
    @pinned.has(other) == (other != number and (old @pinned).has(other))
  }

  @pinned.swap_remove(number)
}

// Returns the digests of all the copies that the captures need.
pub fn History.digests(self) -> Set<Text> {
  claim every capture in @captures {
    every _, version in capture.files {
      if version is :present(held) { result.has(held.digest) }
    }
  }

  var digests = Set<Text>()
  for capture in @captures {
    for _, version in capture.files {
      if version is :present(held) { digests.add(held.digest) }
    }
  }

  digests
}

// Returns the files that some capture has a copy of.
pub fn History.held_names(self) -> Set<Text> {
  claim every capture in @captures {
    every name, version in capture.files {
      if version is not :absent { result.has(name) }
    }
  }

  var names = Set<Text>()
  for capture in @captures {
    for name, version in capture.files {
      if version is not :absent { names.add(name) }
    }
  }

  names
}

spec fn History.has(self, capture: Capture) -> Bool {
  any kept in @captures { identical(kept, capture) }
}
