// Judges whether a save was cut short, and keeps track of the files that are left behind.
import json { Json }
import ./contents { FileSet }
import ./habits { Habits }
import ./numbered/numbering { without_digits }
import ./scratch
import ./writes { Writes }

// What a capture found of the save that led to it. One that's preserved before a restore may span
// several slots, and so several saves.
pub data Finding {
  written: List<Text> = [],
  cut_short: List<List<Text>> = [],  // the files of each save that was cut short
}

pub Finding is Json

pub fn Finding.add(edit self, other: Finding) {
  @written.extend(other.written)
  @cut_short.extend(other.cut_short)
}

// A save that was cut short, and the files that it still leaves behind.
pub data Cut { written: List<Text>, behind: Set<Text> }

pub Cut is Json

pub fn is_left_behind(cuts: [Cut], name: Str) -> Bool {
  claim result == any cut in cuts { cut.behind.has(name) }

  cuts.any(cut => cut.behind.has(name))
}

// Returns the cuts as far as they leave these files behind.
pub fn within(cuts: [Cut], files: FileSet) -> List<Cut> {
  claim every name: Text {
    is_left_behind(result, name) == (is_left_behind(cuts, name) and files.has(name))
  }

  narrowed(cuts, name => files.has(name))
}

fn narrowed(cuts: [Cut], stays: fn(Text) -> Bool) -> List<Cut> {
  cuts
    .map(cut => Cut { written: cut.written, behind: cut.behind.filter(stays) })
    .filter(cut => not cut.behind.is_empty())
}

pub type Saves {
  habits: Habits = Habits.new(),
  pub readonly cuts: List<Cut> = [],
  caught_up: Set<Text> = Set(),  // files that were left behind until a save that's still going on
}

pub Saves is Json

pub fn Saves.new() -> Saves { Saves {} }

// Returns the files of the slot that a save of these would leave behind.
fn Saves.left_behind_by(self, written: [Text], slot: FileSet) -> Set<Text> {
  claim every name in result {
    slot.get(name) is some(:present(_)) and not written.has(name)
  }

  claim if written.is_empty() or @habits.is_vouched_for(written) { result.is_empty() }

  if written.all(name => is_left_behind(@cuts, name) or @caught_up.has(name)) { return Set() }
  if @habits.is_vouched_for(written) { return Set() }
  families = Set.of(written.map(name => without_digits(name)))
  @habits.always_with(Set.of(written)).filter(name => {
    slot.get(name) is some(:present(_))
      and not families.has(without_digits(name))
      and not scratch.is_scratch(name, slot)
  })
}

// Returns the files of any cut-short save that a burst makes or follows up, whether they were
// written or left behind. `slot` has the files that may be left behind.
pub fn Saves.tied_to(self, burst: [Text], slot: FileSet) -> Set<Text> {
  written = burst.filter(name => not scratch.is_scratch(name, slot)).sorted()
  var tied = @left_behind_by(written, slot)
  if not tied.is_empty() { tied.extend(written) }
  for cut in @cuts {
    files = Set.of(cut.written).union(cut.behind)
    if written.any(name => files.has(name)) { tied.add_all(files) }
  }

  tied
}

pub spec fn is_touched(name: Str, slot: FileSet, writes: Writes) -> Bool {
  slot.get(name) is some(version) and (version is :absent or writes.has(name))
}

// Returns the files that were left behind, and that the game has now written or removed.
fn Saves.touched(self, slot: FileSet, writes: Writes) -> Set<Text> {
  claim every name: Text {
    result.has(name) == (is_left_behind(@cuts, name) and is_touched(name, slot, writes))
  }

  var names = Set<Text>()
  for name, version in slot {
    if is_left_behind(@cuts, name) and (version is :absent or writes.has(name)) { names.add(name) }
  }

  names
}

// Whether `judge` would leave other files behind than are now.
pub fn Saves.has_news(self, slot: FileSet, writes: Writes, is_settled: Bool) -> Bool {
  not @touched(slot, writes).is_empty()
    or (is_settled and not @left_behind_by(writes.save_in(slot), slot).is_empty())
}

// Takes in what the game has written in a slot. A save is judged and remembered only at rest.
pub fn Saves.judge(edit self, slot: FileSet, writes: Writes, is_settled: Bool) -> Finding {
  // A file stays left behind until it's written or removed, or a whole save replaces the cut one.
  claim every cut in old @cuts {
    every name in cut.behind {
      is_left_behind(@cuts, name)
        or is_touched(name, slot, writes)
        or (is_settled
          and result.cut_short.is_empty()
          and not result.written.is_empty()
          and every file in cut.written { result.written.has(file) })
    }
  }

  // A save is cut short if and only if it leaves a file behind at rest.
  claim result.cut_short.is_empty()
    == (not is_settled or (old self).left_behind_by(writes.save_in(slot), slot).is_empty())
  claim if is_settled {
    every name in (old self).left_behind_by(writes.save_in(slot), slot) {
      is_left_behind(@cuts, name)
    }
  }

  // No other save leaves anything behind.
  claim every name: Text {
    if result.cut_short.is_empty() and is_left_behind(@cuts, name) {
      is_left_behind(old @cuts, name) and not is_touched(name, slot, writes)
    }
  }

  written = writes.save_in(slot)
  behind = if is_settled { @left_behind_by(written, slot) } else { Set<Text>() }
  touched = @touched(slot, writes)
  @release(touched)
  if not is_settled {
    @caught_up.add_all(touched)
    return Finding { written }
  }

  @caught_up.retain(name => not slot.has(name))
  if written.is_empty() { return Finding {} }
  @habits.remember(written, was_cut_short: not behind.is_empty())
  if behind.is_empty() {
    @supersede(written)
    return Finding { written }
  }

  @leave_behind(Cut { written, behind })
  Finding { written, cut_short: [written] }
}

fn Saves.leave_behind(edit self, cut: Cut) {
  claim every name: Text {
    is_left_behind(@cuts, name) == (is_left_behind(old @cuts, name) or cut.behind.has(name))
  }

  @cuts.push(cut)
}

// A whole save of these files ends each cut-short one whose files it has all rewritten.
fn Saves.supersede(edit self, written: [Text]) {
  claim every cut in old @cuts {
    every name in cut.behind {
      is_left_behind(@cuts, name) or every file in cut.written { written.has(file) }
    }
  }

  claim every name: Text {
    if is_left_behind(@cuts, name) { is_left_behind(old @cuts, name) }
  }

  rewritten = Set.of(written)
  @cuts.retain(cut => not cut.written.all(name => rewritten.has(name)))
}

pub fn Saves.vouch_for(edit self, found: Finding) {
  for files in found.cut_short { @habits.vouch_for(files) }
}

// A restore leaves behind what its capture did, and none of the slot's other files.
pub fn Saves.put_back(edit self, slot: Set<Text>, cuts: [Cut]) {
  claim every name: Text {
    is_left_behind(@cuts, name)
      == (is_left_behind(cuts, name) or (is_left_behind(old @cuts, name) and not slot.has(name)))
  }

  @release(slot)
  @caught_up.retain(name => not slot.has(name))
  @cuts.extend(cuts)
}

// These files are no longer left behind.
pub fn Saves.release(edit self, names: Set<Text>) {
  claim every name: Text {
    is_left_behind(@cuts, name) == (is_left_behind(old @cuts, name) and not names.has(name))
  }

  claim every cut in old @cuts {
    every name in cut.behind {
      names.has(name) or any kept in @cuts { kept.written == cut.written and kept.behind.has(name) }
    }
  }

  @cuts = narrowed(@cuts, name => not names.has(name))
}
