// Learns which of a game's files make up a slot and which are logs, from the bursts in which they
// changed.
part numbered/series

import json { Json }
import ./contents { Contents }
import ./grouping
import ./journals
import ./logs { Evidence, Role, Sighting }
import ./numbered/numbering { Pattern, Places }
import ./numbered/succession { Succession }
import ./paths { is_covered, missed_changes }

// How many of a file's latest bursts decide its slot, so that a coincidence wears off.
const bursts_remembered = 5

data FileNotes {
  known_since: Int,  // the number that the next capture had when the file was first seen
  evidence: Evidence,
  numbering: Numbering? = none,  // if it carries on a series of numbered saves
}

FileNotes is Json { numbering as "succession" }

pub type Learner {
  files: Map<Text, FileNotes> = Map(),
  bursts: List<List<Text>> = [],
  marks: Map<Text, Role> = Map(),  // the player's word, which outweighs the evidence
  pub readonly studied: Int = 0,   // the last capture whose successions have been learned
}

pub Learner is Json

// The files that have never been seen to change share one slot. `learned` has those that have been,
// apart from journals, which only follow their databases.
pub data Slot { files: List<Text>, learned: Set<Text> }

pub fn Learner.new() -> Learner { Learner {} }

pub fn Learner.notice(edit self, name: Str, next_capture: Int) {
  if not @files.has(name) {
    @files[name] = FileNotes { known_since: next_capture, evidence: Evidence.new() }
  }
}

pub fn Learner.knows(self, name: Str) -> Bool { @files.has(name) }

// Whether this is a known file that isn't a log.
pub fn Learner.is_save(self, name: Str) -> Bool {
  notes = @files.get(name) else return false
  (@marks.get(name) else notes.evidence.role) is :save
}

// Returns the saves that have these paths, or are in these folders. Linux reports a folder that has
// moved, and not its files. Missed changes don't say which files changed.
pub fn Learner.saves_at(self, paths: [Text]) -> List<Text> {
  wanted = Set.of(paths.filter(path => path != missed_changes))
  @files.keys().filter(name => {
    @is_save(name) and is_covered(name, path => wanted.has(path))
  })
}

// Returns false if there's no such file.
pub fn Learner.mark(edit self, name: Str, role: Role) -> Bool {
  if not @files.has(name) { return false }
  @marks[name] = role
  @drop_stale_bursts()
  true
}

pub fn Learner.log_names(self) -> List<Text> {
  @files.keys().filter(name => not @is_save(name)).sorted()
}

pub fn Learner.last_text(self, name: Str) -> Contents? { (try @files.get(name)).evidence.last_text }

// Weighs the evidence on files that were seen together.
pub fn Learner.weigh(edit self, sightings: [Sighting]) {
  has_save = sightings.any(seen => not seen.is_growing_text() and not logs.has_log_name(seen.name))
  for seen in sightings { @files[seen.name].evidence.weigh(seen, has_save) }
  @drop_stale_bursts()
}

pub fn Learner.forget_all_but(edit self, names: Set<Text>) {
  @files.retain((name, _) => names.has(name))
  @drop_stale_bursts()
}

// Whether the file first appeared after that capture was taken.
pub fn Learner.is_newer_than(self, name: Str, capture: Int) -> Bool {
  @files.get(name) is some(notes) and notes.known_since > capture
}

pub fn Learner.learn_burst(edit self, names: [Text]) {
  @bursts.push(journals_last(names))
  @drop_stale_bursts()
}

// A file that changes only once goes with the first that it can, which mustn't be a journal.
fn journals_last(names: [Text]) -> List<Text> {
  names.sorted_by(name => (journals.database_of(name) is not none, name[..]))
}

// Learns a burst as if it also had those of the `tied` files that it would otherwise part from it.
pub fn Learner.learn_without_parting(edit self, names: [Text], tied: Set<Text>) {
  if tied.is_empty() { return @learn_burst(names) }
  var trial = copy self
  trial.learn_burst(names)
  @learn_burst(names + tied.difference(Set.of(trial.whole_slots_of(names))).keys())
}

// Returns the positions of each file's latest bursts, newest first.
fn Learner.recent_bursts(self) -> Map<Text, List<Int>> {
  var recent = Map<Text, List<Int>>()
  for at, burst in reverse @bursts {
    for name in burst {
      edit positions = recent.get_or_insert(name, [])
      if positions.size < bursts_remembered { positions.push(at) }
    }
  }

  recent
}

fn Learner.drop_stale_bursts(edit self) {
  @bursts = @bursts.map(burst => burst.filter(name => @is_save(name)))
  in_use = Set.of(@recent_bursts().values().flat_map(positions => copy positions))
  @bursts = in_use.keys().sorted().map(at => @bursts[at])
}

// Whether the file is a journal of one of the saves.
pub fn Learner.is_journal(self, name: Str) -> Bool {
  journals.database_of(name) is some(database) and @is_save(database)
}

// Returns the save that a file is a journal of, or else the file itself.
pub fn Learner.owner_of(self, name: Str) -> Str {
  if journals.database_of(name) is some(database) and @is_save(database) { database } else { name }
}

// Stands for the files that aren't sorted yet, since no file has this name.
const unsorted = ""

// Puts each save file in a slot with those that changed in at least half of its latest bursts. A
// journal may join its database's slot to another, but takes no file out of either.
pub fn Learner.slots(self) -> List<Slot> {
  recent = @recent_bursts()
  var groups = grouping.by_companions(@bursts, recent), learned = Set<Text>()
  names = @files.keys().filter(name => @is_save(name)).sorted()
  for name in names {
    if @is_journal(name) {
      groups.join(name, @owner_of(name))
    } else if recent.has(name) {
      learned.add(name)
    } else {
      groups.join(name, unsorted)
    }
  }

  names
    .group_by(name => groups.group_of(name))
    .map((_, files) => Slot { files, learned: Set.of(files.filter(name => learned.has(name))) })
}

// Returns all the files of the slots that any of these are in.
pub fn Learner.whole_slots_of(self, names: [Text]) -> List<Text> {
  wanted = Set.of(names)
  @slots()
    .filter(slot => slot.files.any(name => wanted.has(name)))
    .flat_map(slot => copy slot.files)
}
