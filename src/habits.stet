// Remembers which files a game's saves wrote, and so which it always writes together.
import json { Json }

const saves_considered = 20
const saves_to_be_a_habit = 3

// A save's files are always in order of name. Saves in a row that were alike share one entry, since
// each may have thousands.
data Save { files: List<Text>, was_cut_short: Bool, times: Int = 1 }

pub type Habits {
  saves: List<Save> = [],        // the oldest is first
  whole: List<List<Text>> = [],  // the files that make a whole save, since the player says so
}

pub Habits is Json

pub fn Habits.new() -> Habits { Habits {} }

// Forgets the saves that are no longer among the last twenty of any file.
pub fn Habits.remember(edit self, files: [Text], was_cut_short: Bool) {
  if edit @saves.last() is some(last)
      and last.files == files
      and last.was_cut_short == was_cut_short {
    last.times += 1
  } else {
    @saves.push(Save { files, was_cut_short })
  }

  var counts = Map<Text, Int>()
  for at in reverse 0..@saves.size {
    var is_needed = false
    for name in @saves[at].files {
      edit later = counts.get_or_insert(name, 0)
      if later < saves_considered { is_needed = true }
      later += @saves[at].times
    }

    if not is_needed { _ = @saves.remove(at) }
  }
}

pub fn Habits.is_vouched_for(self, files: [Text]) -> Bool { @whole.any(whole => whole == files) }

// The player says that exactly these files make a whole save.
pub fn Habits.vouch_for(edit self, files: [Text]) {
  claim @is_vouched_for(files)

  if not @is_vouched_for(files) { @whole.push(files) }
  for edit save in @saves {
    if save.files == files { save.was_cut_short = false }
  }
}

// Returns the files that the game has always written when it wrote these, including themselves, or
// none if it has no such habit.
pub fn Habits.always_with(self, written: Set<Text>) -> Set<Text> {
  latest = @latest_with_any(written)
  taken = latest.filter(save => {
    save.files.count(name => written.has(name)) == written.size
      and (not save.was_cut_short
        or latest.sum(other => if other.files == save.files { other.times } else { 0 })
          >= saves_to_be_a_habit)
  })

  if taken.sum(save => save.times) < saves_to_be_a_habit { return Set() }
  var common = Set.of(taken[0].files)
  for save in taken[1..] {
    if save.files != taken[0].files { common.retain_all(Set.of(save.files)) }
  }

  common
}

fn Habits.latest_with_any(self, names: Set<Text>) -> List<Save> {
  var latest = List<Save>(), room = saves_considered
  for save in reverse @saves {
    if not save.files.any(name => names.has(name)) { continue }
    latest.push(Save { ..save, times: min(save.times, room) })
    room -= save.times
    if room <= 0 { break }
  }

  latest
}
