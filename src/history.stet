// A game's dated list of captures, and the rules on which are trusted, pinned and kept.
//
// Slots change as they're learned, so the rules go file by file, and never name a slot.
import json { Json }
import ./captures { Capture, Origin, Reason, Rest, Standard, Warning, reason_for }
import ./contents { Contents, FileSet, Loss, Version }
import ./numbering { Replacement }
import ./saves { Cut, Finding, Saves }
import ./scratch
import ./stillness { Stillness }
import ./succession
import ./writes { Writes }

// The oldest capture is first. The order never depends on the dates, since a handheld's clock may
// be reset.
pub type History {
  pub readonly captures: List<Capture> = [],
  pub readonly pinned: Set<Int> = Set(),
  // The files that a restore has begun to replace, each with the capture that it comes from.
  pub readonly restoring: Map<Text, Int> = Map(),
  pub readonly next_number: Int = 1,
  pub readonly saves: Saves = Saves.new(),
  pub readonly named: Set<Text> = Set(),  // which files in `restoring` were named by `--only`
}
  // A number names one capture, and is never used again.
  claim every method {
    if (old self).is_in_order() { @is_in_order() }
  }

  // Only the player releases a pin.
  claim every method except [unpin] {
    every number in old @pinned { @pinned.has(number) }
  }

  // Only the player makes a suspicious or unsettled capture trusted.
  claim every method except [trust] {
    if (old self).is_in_order() {
      every was in old @captures {
        every now in @captures {
          if now.number == was.number { now.warnings == was.warnings and now.rest == was.rest }
        }
      }
    }
  }

  // Nothing else ends an unfinished restore.
  claim every method except [trust, finish_restore] {
    every name, _ in old @restoring { @restoring.has(name) }
  }

  // Nothing else changes which files are left behind.
  claim every method except [judge_save, trust, finish_restore] { identical(@saves, old @saves) }

  // Whatever happens, a pinned capture stays in the list, with all that it had.
  claim every method {
    every was in old @captures {
      if (old @pinned).has(was.number) {
        any now in @captures { keeps_files(was, now) }
      }
    }
  }

pub spec fn History.is_in_order(self) -> Bool {
  every at, capture in @captures {
    capture.number < @next_number
      and every earlier in 0..at { @captures[earlier].number < capture.number }
  }
}

spec fn keeps_files(was: Capture, now: Capture) -> Bool {
  now.number == was.number and every name, version in was.files { now.files.get(name) == version }
}

pub History is Json

pub fn History.new() -> History { History {} }

// Only damage could reach this, and it leaves room to go on counting.
const impossible_number = 1 << 62

// Whether each capture has a number of its own, and the next ones will too.
pub fn History.is_well_numbered(self) -> Bool {
  claim if result { @is_in_order() }

  1 <= @next_number < impossible_number and every at, capture in @captures {
    capture.number < @next_number
      and @captures[..at].all(earlier => earlier.number < capture.number)
  }
}

pub fn History.find(self, number: Int) -> read Capture? {
  claim match result {
    some(found) => found.number == number and @has(found)
    none => every capture in @captures { capture.number != number }
  }

  @captures.first_where(capture => capture.number == number)
}

// Returns the position of the newest capture that the file is part of.
pub fn History.previous(self, name: Str) -> Int? {
  claim if result is some(at) { 0 <= at < @captures.size and @captures[at].files.has(name) }
  claim every other, capture in @captures {
    if capture.files.has(name) { result is some(at) and other <= at }
  }

  @captures.find_last_where(capture => capture.files.has(name))
}

pub fn History.newest_contents(self, name: Str) -> Contents? {
  @captures[try @previous(name)].contents_of(name)
}

// Leaves out the files that have never been captured.
pub fn History.newest_versions(self, names: [Text]) -> FileSet {
  var files: FileSet = Map()
  for name in names {
    if @previous(name) is some(at) { files[name] = @captures[at].files[name] }
  }

  files
}

// Returns the numbered saves that the game had replaced by the capture at `at`.
pub fn History.replacements_in(self, at: Int) -> List<Replacement> {
  capture = @captures[at]
  if capture.origin is not :saved or capture.files.all((_, version) => version is not :absent) {
    return []
  }

  var was = Map<Text, Contents>()
  for name, _ in capture.files {
    before = @captures[..at].last_where(earlier => earlier.files.has(name)) else continue
    if before.contents_of(name) is some(held) { was[name] = held }
  }

  numbering.replacements(was, capture.files)
}

// Passes over the captures that were taken in the middle of a burst.
pub fn History.contents_at_last_rest(self, name: Str) -> Contents? {
  newest = try @captures.last_where(capture => {
    capture.files.has(name) and capture.rest is not :restless
  })

  newest.contents_of(name)
}

// Returns the position of the newest capture in which the file is up to that standard.
pub fn History.last(self, standard: Standard, name: Str) -> Int? {
  claim if result is some(at) {
    0 <= at < @captures.size and @captures[at].meets(standard, name)
  }

  claim every other, capture in @captures {
    if capture.meets(standard, name) { result is some(at) and other <= at }
  }

  @captures.find_last_where(capture => capture.meets(standard, name))
}

fn History.is_left_behind(self, name: Str) -> Bool { saves.is_left_behind(@saves.cuts, name) }

// Whether the slot's newest capture already has all of these files as they are.
pub fn History.is_up_to_date(self, files: FileSet, is_settled: Bool = true) -> Bool {
  // No change is passed over, not even one back to how the file was in an older capture.
  claim if result {
    every name, version in files {
      @previous(name) is some(at) and @captures[at].files.get(name) == version
    }
  }

  // Nor is a save that has come to rest since it was captured.
  claim if result and is_settled {
    every name, _ in files {
      @previous(name) is some(at) and @captures[at].rest is not :restless
    }
  }

  newest = @captures.last_where(capture => files.any((name, _) => capture.files.has(name)))
    else return false
  if is_settled and newest.rest is :restless { return false }
  files.all((name, version) => newest.files.get(name) == version)
}

// Whether these files were once captured, just as they are, after they had settled.
pub fn History.has_settled_as(self, files: FileSet) -> Bool {
  @captures.any(capture => {
    capture.rest is :settled and files.all((name, version) => capture.files.get(name) == version)
  })
}

// Whether a trusted capture has just these files. One from before a file appeared counts it as
// absent.
fn History.has_trusted_as(self, files: FileSet) -> Bool {
  @captures.any(capture => {
    capture.is_trusted()
      and files.all((name, version) => (capture.files.get(name) else :absent) == version)
  })
}

// When files join a slot, its last trusted capture doesn't have them. This adds them as they were
// then, where that's known, so that a pin protects the whole set.
pub fn History.widen(edit self, slot: [Text], seen: Stillness) {
  // No capture loses or changes a file that it had.
  claim @captures.size == old @captures.size
  claim every at, capture in old @captures {
    every name, version in capture.files { @captures[at].files.get(name) == version }
  }

  // A capture gains only a file of the slot, as it was when that capture was taken. That version
  // was already trusted, so the vault has its copy.
  claim every at, capture in @captures {
    every name, version in capture.files {
      if not (old @captures)[at].files.has(name) {
        slot.has(name)
          and seen.version_at(name, capture.number) == version
          and not @restoring.has(name)
          and any earlier in 0..at {
            @captures[earlier].is_trusted() and @captures[earlier].files.get(name) == version
          }
      }
    }
  }

  at = @captures.find_last_where(capture => {
    capture.is_trusted() and slot.any(name => capture.files.has(name))
  }) else return

  for name in slot {
    if @captures[at].files.has(name) or @restoring.has(name) { continue }
    version = seen.version_at(name, @captures[at].number) else continue
    earlier = @captures[..at].last_where(capture => capture.files.has(name)) else continue
    if earlier.is_trusted() and earlier.files[name] == version {
      @captures[at].files[name] = version
    }
  }
}

// Which of a file's captures a new version is compared with.
type Yardstick = previous | last_good

fn History.position_of(self, name: Str, yardstick: Yardstick) -> Int? {
  match yardstick {
    :previous => @previous(name)
    :last_good => @last(:good, name)
  }
}

// Returns the vanished files that each have a successor of their own. `was` has any that had
// vanished before the yardstick, and still need one.
fn History.succeeded(
  self,
  files: FileSet,
  yardstick: Yardstick,
  take was: Map<Text, Contents> = Map(),
) -> Set<Text> {
  for name, _ in files {
    at = @position_of(name, yardstick) else continue
    if @captures[at].contents_of(name) is some(held) { was[name] = held }
  }

  var names = Set<Text>()
  for successor, name in succession.predecessors(was, files) {
    at = @position_of(name, yardstick) else panic("a file that has vanished was captured")
    if not is_from_another_slot(@captures, at, name, successor) { names.add(name) }
  }

  names
}

// A file that the capture at `at` doesn't have needn't be new, since slots can join.
fn is_from_another_slot(captures: [Capture], at: Int, name: Str, other: Str) -> Bool {
  for position, capture in reverse captures {
    if capture.files.has(other) and (position <= at or not capture.files.has(name)) {
      return capture.contents_of(other) is not none
    }
  }

  false
}

// Returns what the file has lost since the capture at `at`.
fn loss_since(
  captures: [Capture],
  at: Int,
  name: Str,
  files: FileSet,
  succeeded: Set<Text>,
) -> Loss? {
  require 0 <= at < captures.size

  // Only a scratch file, or one that has a successor, is let off.
  claim if captures[at].files.get(name) is some(:present(was)) and files.get(name) is some(now) {
    result == contents.loss(was, now)
      or scratch.is_scratch(name, files)
      or (now is :absent and succeeded.has(name))
  }

  was = try captures[at].contents_of(name)
  now = try files.get(name)
  if scratch.is_scratch(name, files) or (now is :absent and succeeded.has(name)) { return none }
  contents.loss(was, now)
}

// Returns what each file had before a loss in a pause, unless it has recovered or has a successor.
fn History.unrecovered(self, files: FileSet) -> Map<Text, Contents> {
  claim every name, had in result {
    files.get(name) is some(now)
      and contents.loss(had, now) is not none
      and @previous(name) is some(at)
      and @captures[at].lost.get(name) == had
  }

  claim every name, now in files {
    if now is :present(_)
        and @previous(name) is some(at)
        and @captures[at].lost.get(name) is some(had)
        and contents.loss(had, now) is not none {
      result.has(name)
    }
  }

  var lost = Map<Text, Contents>()
  for name, now in files {
    if @previous(name) is some(at)
        and @captures[at].lost.get(name) is some(had)
        and contents.loss(had, now) is not none {
      lost[name] = had
    }
  }

  if lost.is_empty() { return lost }
  var succeeded = @succeeded(files, :last_good)
  late = @succeeded(files, :previous, copy lost)

  // A new file can't also stand in for one that has only just vanished.
  if late.has_all(@succeeded(files, :previous)) { succeeded.add_all(late) }
  lost.filter((name, _) => not (files[name] is :absent and succeeded.has(name)))
}

// Adds the losses since the previous capture to the earlier ones.
fn History.lost_so_far(
  self,
  files: FileSet,
  succeeded: Set<Text>,
  earlier: Map<Text, Contents>,
) -> Map<Text, Contents> {
  claim every name, had in earlier { result.get(name) == had }
  claim every name, _ in files {
    if @previous(name) is some(at)
        and loss_since(@captures, at, name, files, succeeded) is not none {
      result.has(name)
    }
  }

  var lost = copy earlier
  for name, _ in files {
    at = @previous(name) else continue
    had = @captures[at].contents_of(name) else continue
    if not earlier.has(name) and loss_since(@captures, at, name, files, succeeded) is not none {
      lost[name] = had
    }
  }

  lost
}

// Whether some of these files are still just what a restore left unsettled.
fn History.holds_what_was_put_back(self, files: FileSet) -> Bool {
  for at, capture in @captures {
    if capture.rest is :put_back
        and files.any((name, _) => @previous(name) == at)
        and capture.files.all((name, version) => not files.has(name) or files[name] == version) {
      return true
    }
  }

  false
}

// Takes in what the game has written in one slot, before that's added as a capture.
pub fn History.judge_save(edit self, slot: FileSet, writes: Writes, is_settled: Bool) -> Finding {
  claim identical(@captures, old @captures)

  // A save that's cut short pins each file's last trusted, good and whole captures.
  claim if result.cut_short.is_empty() {
    @pinned == old @pinned
  } else {
    every name, _ in slot {
      every standard: Standard {
        if (old self).last(standard, name) is some(at) { @pinned.has(@captures[at].number) }
      }
    }
  }

  found = @saves.judge(slot, writes, is_settled)
  if found.cut_short.is_empty() { return found }
  for name, _ in slot {
    for standard in Standard.all {
      if @last(standard, name) is some(at) { @pinned.add(@captures[at].number) }
    }
  }

  found
}

// Adds a capture, and returns its number. It's judged against the last good one as well as the
// previous one, so that writing a damaged save twice doesn't make it trusted.
pub fn History.add(
  edit self,
  taken: Moment,
  take files: FileSet,
  origin: Origin = :saved,
  is_settled: Bool = true,
  take save: Finding = Finding {},
) -> Int {
  claim @captures.size == old @captures.size + 1
  claim identical(@captures[..@captures.size - 1], old @captures[..])
  claim @captures.last() is some(new) and new.number == result and identical(new.files, old files)
  claim @captures[@captures.size - 1].chosen.is_empty()
  claim every warning in @captures[@captures.size - 1].warnings { (old files).has(warning.file) }

  // A loss makes the new capture suspicious, and pins the capture that it was measured against.
  claim every name, _ in old files {
    every yardstick: Yardstick {
      if (old self).position_of(name, yardstick) is some(at)
          and loss_since(
            old @captures,
            at,
            name,
            old files,
            (old self).succeeded(old files, yardstick),
          ) is not none {
        @pinned.has(@captures[at].number) and @captures[@captures.size - 1].is_suspicious()
      }
    }
  }

  // A loss in a pause is remembered until the file recovers, and makes the capture at rest
  // suspicious too.
  claim every name, _ in old files {
    if not is_settled
        and (old self).previous(name) is some(at)
        and loss_since(
          old @captures,
          at,
          name,
          old files,
          (old self).succeeded(old files, :previous),
        ) is not none {
      @captures[@captures.size - 1].lost.has(name)
    }
  }

  claim every name, had in (old self).unrecovered(old files) {
    if is_settled {
      @captures[@captures.size - 1].is_suspicious()
    } else {
      @captures[@captures.size - 1].lost.get(name) == had
    }
  }

  // A save that hadn't settled isn't trusted, and nor is one that a restore has put back.
  claim (@captures[@captures.size - 1].rest is :settled)
    == (is_settled and not (old self).holds_what_was_put_back(old files))

  // A healthy save raises no alarm and pins nothing, whether or not it had settled.
  claim if (old self).is_healthy(old files) {
    @pinned == old @pinned
      and if every name, _ in old files { not @restoring.has(name) and not @is_left_behind(name) } {
        not @captures[@captures.size - 1].is_suspicious()
      }
  }

  // Files that may be halfway through a restore are never trusted.
  claim identical(@restoring, old @restoring)
  claim every name, _ in old files {
    if @restoring.has(name) { warns_of(@captures[@captures.size - 1].warnings, name) }
  }

  // Nor are files that are left behind, and their capture doesn't count as whole.
  claim every name, _ in old files {
    if @is_left_behind(name) {
      warns_of(@captures[@captures.size - 1].warnings, name)
        and saves.is_left_behind(@captures[@captures.size - 1].cuts, name)
    }
  }

  rest: Rest = if @holds_what_was_put_back(files) {
    :put_back
  } else if is_settled {
    :settled
  } else {
    :restless
  }

  since_good = @succeeded(files, :last_good)
  since_previous = @succeeded(files, :previous)
  unrecovered = @unrecovered(files)
  lost = if is_settled {
    Map<Text, Contents>()
  } else {
    @lost_so_far(files, since_previous, unrecovered)
  }

  cuts = saves.within(@saves.cuts, files)
  spec is_healthy = @is_healthy(files)
  var warnings = List<Warning>()
  for name, _ in files {
    invariant every done, _ in files {
      if not _rest.has(done) and is_settled and unrecovered.has(done) { warnings.size > 0 }
    }

    invariant every done, _ in files {
      if not _rest.has(done) and (@restoring.has(done) or saves.is_left_behind(cuts, done)) {
        warns_of(warnings, done)
      }
    }

    // Without these two, the proof takes a long search.
    invariant every done, _ in files {
      if not _rest.has(done)
          and @last(:good, done) is some(at)
          and loss_since(@captures, at, done, files, since_good) is not none {
        @pinned.has(@captures[at].number) and warnings.size > 0
      }
    }

    invariant every done, _ in files {
      if not _rest.has(done)
          and @previous(done) is some(at)
          and loss_since(@captures, at, done, files, since_previous) is not none {
        @pinned.has(@captures[at].number) and warnings.size > 0
      }
    }

    invariant every warning in warnings { files.has(warning.file) }
    invariant if is_healthy { @pinned == old @pinned }
    invariant if is_healthy and warnings.size > 0 {
      any file, _ in files { @restoring.has(file) or saves.is_left_behind(cuts, file) }
    }

    if @restoring.has(name) {
      warnings.push(Warning { file: name, reason: :half_restored })
    }

    if @last(:good, name) is some(at)
        and loss_since(@captures, at, name, files, since_good) is some(loss) {
      warnings.push(Warning { file: name, reason: reason_for(loss) })
      @pinned.add(@captures[at].number)
    }

    // The previous capture may be suspicious, and still be all there is of a new game.
    if @previous(name) is some(at)
        and loss_since(@captures, at, name, files, since_previous) is some(loss) {
      warn_once(edit warnings, name, reason_for(loss))
      @pinned.add(@captures[at].number)
    }

    if is_settled
        and unrecovered.get(name) is some(had)
        and contents.loss(had, files[name]) is some(loss) {
      warn_once(edit warnings, name, reason_for(loss))
    }

    if saves.is_left_behind(cuts, name) { warn_once(edit warnings, name, :left_behind) }
  }

  number = @next_number
  @captures.push(Capture { number, taken, origin, files, warnings, rest, lost, save, cuts })
  @next_number += 1
  number
}

spec fn warns_of(warnings: [Warning], file: Str) -> Bool {
  any warning in warnings { warning.file == file }
}

fn warn_once(edit warnings: List<Warning>, file: Str, reason: Reason) {
  claim warns_of(warnings, file)
  claim every warning in warnings { warning.file == file or (old warnings).has(warning) }
  claim every other: Text {
    if warns_of(old warnings, other) { warns_of(warnings, other) }
  }

  if warnings.last()?.file != file { warnings.push(Warning { file, reason }) }
}

// No file has lost anything since its previous capture, since its last good one or in a pause.
spec fn History.is_healthy(self, files: FileSet) -> Bool {
  @unrecovered(files).is_empty() and every name, now in files {
    every at, capture in @captures {
      if (@previous(name) == at or @last(:good, name) == at)
          and capture.files.get(name) is some(:present(was)) {
        contents.loss(was, now) is none
      }
    }
  }
}

// Adds and pins what a slot holds before a restore, and returns its number. Until `finish_restore`
// the files may be a mix of two saves, so no capture of them is trusted.
pub fn History.begin_restore(
  edit self,
  now: Moment,
  current: FileSet,
  source: Int,
  targets: FileSet,
  is_settled: Bool = true,
  take save: Finding = Finding {},
  named: Set<Text> = Set(),
) -> Int {
  claim if not is_settled { @captures.last() is some(new) and not new.is_trusted() }
  claim @pinned.has(result) and @pinned.has(source)
  claim @captures.last() is some(new) and new.number == result and identical(new.files, current)
  claim every name, _ in targets { @restoring.has(name) }

  preserved = @add(now, current, :before_restore, is_settled, save)
  @pinned.add(preserved)
  @pinned.add(source)
  @named.retain(name => @restoring.has(name) and not targets.has(name))
  @named.add_all(named)
  for name, _ in targets { @restoring[name] = source }
  preserved
}

// Returns the files of an unfinished restore that were there when it began, or when it was run
// again.
pub fn History.found_by_restore(self) -> Set<Text> {
  var open = Set.of(@restoring.keys()), found = Set<Text>()
  for capture in reverse @captures {
    if capture.origin is not :before_restore { continue }
    found.add_all(open.filter(name => capture.contents_of(name) is not none))
    begun_earlier = Set.of(capture.warnings.filter_map(warning => {
      if warning.reason is :half_restored { copy warning.file } else { none }
    }))

    open.retain(name => not capture.files.has(name) or begun_earlier.has(name))
  }

  found
}

// A trusted save that the player has chosen is the new yardstick, even if it's smaller. A
// suspicious or unsettled one stays so, even if it shows no loss, as a mix of two saves doesn't.
//
// `kept` has the slot's other files as they were preserved, if only some were to be put back. The
// source says nothing about those, so they're judged as in any capture.
pub fn History.finish_restore(
  edit self,
  now: Moment,
  source: Capture,
  targets: FileSet,
  left_alone: [Text] = [],
  kept: FileSet = Map(),
) {
  claim @captures.size == old @captures.size + 1
  claim identical(@captures[..@captures.size - 1], old @captures[..])
  claim every name: Text {
    @captures[@captures.size - 1].files.get(name) == (targets.get(name) else kept.get(name))
  }

  claim if source.is_trusted() and kept.is_empty() { @captures[@captures.size - 1].is_trusted() }
  claim every warning in source.warnings {
    if targets.has(warning.file) { @captures[@captures.size - 1].is_suspicious() }
  }

  // A mix that no trusted capture has doesn't count as settled.
  claim if not kept.is_empty() and @captures[@captures.size - 1].rest is :settled {
    any was in old @captures {
      was.is_trusted() and every name, version in @captures[@captures.size - 1].files {
        (was.files.get(name) else :absent) == version
      }
    }
  }

  // Nor does a restore vouch for a file that it keeps.
  claim every name, _ in kept {
    if not targets.has(name) and (@is_left_behind(name) or @restoring.has(name)) {
      @captures[@captures.size - 1].is_suspicious()
    }
  }

  claim every name in @captures[@captures.size - 1].chosen {
    source.is_trusted() and targets.has(name)
  }

  claim if source.rest is not :settled { @captures[@captures.size - 1].rest is :put_back }
  claim every name: Text {
    @restoring.has(name) == ((old @restoring).has(name) and not targets.has(name))
  }

  // Of the slot's files, just those that the capture left behind are left behind now.
  claim every name: Text {
    @is_left_behind(name)
      == if targets.has(name) {
        saves.is_left_behind(source.cuts, name)
      } else {
        (old self).is_left_behind(name) and not left_alone.has(name)
      }
  }

  @restoring.retain((name, _) => not targets.has(name))
  @saves.put_back(Set.of(targets.keys() + left_alone), saves.within(source.cuts, targets))
  var files = copy kept
  for name, target in targets { files[name] = target }
  is_mix = not kept.is_empty() and not @has_trusted_as(files)
  lost = @unrecovered(files).filter((name, _) => not targets.has(name))
  _ = @add(now, files, :restored(source.number))
  edit restored = @captures[@captures.size - 1]
  restored.rest = if source.rest is :settled and not is_mix { :settled } else { :put_back }
  restored.lost = lost
  if source.is_trusted() and not kept.is_empty() { restored.chosen = Set.of(targets.keys()) }
  restored.warnings = warnings_after_restore(restored.warnings, source, targets)
  if not kept.is_empty() { restored.warnings.sort_by(warning => warning.file[..]) }
}

// `found` has the warnings that any capture of the files would get.
fn warnings_after_restore(found: [Warning], source: Capture, targets: FileSet) -> List<Warning> {
  claim every name: Text {
    if warns_of(found, name) and not targets.has(name) { warns_of(result, name) }
  }

  claim every warning in source.warnings {
    if targets.has(warning.file) { result.size > 0 }
  }

  claim if source.is_trusted() and every warning in found { targets.has(warning.file) } {
    result.size == 0
  }

  has_new_loss =
    found.any(warning => targets.has(warning.file) and warning.reason is not :left_behind)
  if has_new_loss and not source.is_trusted() { return found }
  source.warnings.filter(warning => targets.has(warning.file))
    + found.filter(warning => not targets.has(warning.file))
}

// The player vouches for a capture, as after starting a new game on purpose. If it shows what an
// unfinished restore has left of a file, that restore is over. One that was preserved beforehand
// doesn't show that. A file is no longer left behind if this is its newest capture.
pub fn History.trust(edit self, number: Int) {
  // That capture loses its warnings and counts as settled, and no other changes.
  claim @captures.size == old @captures.size
  claim if (old self).is_in_order() {
    every at, was in old @captures {
      identical(
        @captures[at],
        if was.number == number {
          Capture { ..was, warnings: [], rest: :settled, lost: Map(), cuts: [] }
        } else {
          was
        },
      )
    }
  }

  claim every name, _ in old @restoring {
    @restoring.has(name)
      or ((old self).previous(name) is some(at)
        and @captures[at].number == number
        and @captures[at].origin is :saved)
  }

  claim every name: Text {
    if (old self).is_left_behind(name) and not @is_left_behind(name) {
      (old self).previous(name) is some(at) and @captures[at].number == number
    }
  }

  at = @captures.find_where(capture => capture.number == number) else return
  @saves.release(Set.of(@captures[at].files.keys().filter(name => @previous(name) == at)))
  @saves.vouch_for(@captures[at].save)
  @captures[at].warnings.clear()
  @captures[at].rest = :settled
  @captures[at].lost = Map()
  @captures[at].cuts.clear()
  if @captures[at].origin is not :saved { return }
  for name in @restoring.keys() {
    if @previous(name) == at { _ = @restoring.swap_remove(name) }
  }
}

pub fn History.unpin(edit self, number: Int) {
  claim every other: Int {
    @pinned.has(other) == (other != number and (old @pinned).has(other))
  }

  @pinned.swap_remove(number)
}

// Returns the digests of all the copies that the captures need.
pub fn History.digests(self) -> Set<Text> {
  claim every capture in @captures {
    every _, version in capture.files {
      if version is :present(held) { result.has(held.digest) }
    }
  }

  var digests = Set<Text>()
  for capture in @captures {
    for _, version in capture.files {
      if version is :present(held) { digests.add(held.digest) }
    }
  }

  digests
}

pub type Keep = Int where it >= 1

// Proposes the captures to keep: for each file, the newest few of one kind that it's part of. A
// file that no capture has a copy of doesn't count, or names that are long gone would pile up.
fn History.newest_numbers(self, is_trusted: Bool, keep: Keep) -> Set<Int> {
  claim if @captures.last() is some(newest) and newest.is_trusted() == is_trusted {
    every _, version in newest.files {
      if version is not :absent { result.has(newest.number) }
    }
  }

  held = @held_names()
  var counts = Map<Text, Int>(), numbers = Set<Int>()
  for at, capture in reverse @captures {
    invariant if at == @captures.size { counts.is_empty() }
    invariant if at < @captures.size and @captures[@captures.size - 1].is_trusted() == is_trusted {
      every _, version in @captures[@captures.size - 1].files {
        if version is not :absent { numbers.has(@captures[@captures.size - 1].number) }
      }
    }

    if capture.is_trusted() != is_trusted { continue }
    spec earlier = numbers
    for name, _ in capture.files {
      invariant every number in earlier { numbers.has(number) }
      invariant if at == @captures.size - 1 {
        every file, version in capture.files {
          if _rest.has(file) {
            not counts.has(file)
          } else {
            version is :absent or numbers.has(capture.number)
          }
        }
      }

      edit count = counts.get_or_insert(name, 0)
      count += 1
      if count <= keep and held.has(name) { numbers.add(capture.number) }
    }
  }

  numbers
}

// Returns the files that some capture has a copy of.
pub fn History.held_names(self) -> Set<Text> {
  claim every capture in @captures {
    every name, version in capture.files {
      if version is not :absent { result.has(name) }
    }
  }

  var names = Set<Text>()
  for capture in @captures {
    for name, version in capture.files {
      if version is not :absent { names.add(name) }
    }
  }

  names
}

// Whether the capture at `at` has some file's last copy that's up to that standard.
fn History.has_last_copy(self, at: Int, standard: Standard) -> Bool {
  claim every name: Text {
    if @last(standard, name) == at and @captures[at].contents_of(name) is not none { result }
  }

  @captures[at].files.any((name, version) => version is not :absent and @last(standard, name) == at)
}

// Makes room for the newest capture, by dropping old ones of its own kind, trusted or not.
pub fn History.make_room(edit self, keep: Keep) {
  claim @pinned == old @pinned
  claim every capture in old @captures {
    if @pinned.has(capture.number) { @has(capture) }
  }

  // It only drops captures, and never the newest if that has a copy of anything.
  claim every capture in @captures { (old self).has(capture) }
  claim if (old @captures).last() is some(newest)
      and any _, version in newest.files { version is not :absent } {
    @has(newest)
  }

  // A suspicious or unsettled save pushes out no trusted one at all.
  claim if (old @captures).last() is some(newest) and not newest.is_trusted() {
    every capture in old @captures {
      if capture.is_trusted() { @has(capture) }
    }
  }

  // Whatever was saved, each file's last trusted, good and whole copies stay.
  claim every name: Text, standard: Standard {
    if (old self).last(standard, name) is some(at)
        and (old @captures)[at].contents_of(name) is not none {
      @has((old @captures)[at])
    }
  }

  is_trusted = @captures.last()?.is_trusted() else return
  newest = @newest_numbers(is_trusted, keep)
  var kept = List<Capture>()
  for at, capture in @captures {
    invariant every name: Text, standard: Standard {
      if @last(standard, name) is some(last)
          and last < at
          and @captures[last].contents_of(name) is not none {
        any one in kept { identical(one, @captures[last]) }
      }
    }

    if capture.is_trusted() != is_trusted
        or newest.has(capture.number)
        or @pinned.has(capture.number)
        or Standard.all.any(standard => @has_last_copy(at, standard)) {
      kept.push(capture)
    }
  }

  @captures = kept
}

spec fn History.has(self, capture: Capture) -> Bool {
  any kept in @captures { identical(kept, capture) }
}
