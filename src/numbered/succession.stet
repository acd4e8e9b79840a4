// Recognizes numbered saves that take each other's place. When auto-7.sav vanishes and a sound
// auto-8.sav appears, the new file is the successor, and the old one is its predecessor.
//
// A new file with any other name won't do, since a game that's killed may have just renamed its
// save to .bak.
import ../captures { Capture }
import ../contents { Contents, FileSet }
import ./numbering { Places, numbers_in, pattern_of, without_digits }

// The two names differ only in their numbers at `places`.
pub data Succession { predecessor: Text, successor: Text, places: Places }

data Member { name: Text, held: Contents }

// Files whose names differ only in their digits.
data Family { vanished: List<Member> = [], new: List<Member> = [] }

fn families(was: Map<Text, Contents>, now: FileSet) -> List<Family> {
  var found = Map<List<u8>, Family>()
  for name, version in now {
    if version is :absent and was.get(name) is some(held) {
      found.get_or_insert(without_digits(name), Family {}).vanished.push(Member { name, held })
    } else if version is :present(held) and not was.has(name) {
      found.get_or_insert(without_digits(name), Family {}).new.push(Member { name, held })
    }
  }

  found.values()
}

fn fullest_first(members: [Member]) -> List<Member> {
  members.sorted_by(member => (-member.held.filled, -member.held.size))
}

// Returns each successor with its one predecessor. `was` has the files that there were before.
fn predecessors(was: Map<Text, Contents>, now: FileSet) -> Map<Text, Text> {
  old_digests = Set.of(was.map((_, held) => copy held.digest))
  new_digests = Set.of(now.filter_map((_, version) => if version is :present(held) {
    copy held.digest
  } else {
    none
  }))

  var pairs = Map<Text, Text>(), has_moved = false, has_saved = false
  for family in families(was, now) {
    successors = fullest_first(family.new)
    for at, vanished in fullest_first(family.vanished) {
      if successors.get(at) is some(new)
          and contents.loss(vanished.held, :present(new.held)) is none {
        pairs[new.name] = vanished.name
        has_moved = has_moved or new_digests.has(vanished.held.digest)
        has_saved = has_saved or not old_digests.has(new.held.digest)
      }
    }
  }

  // A game that has moved a save aside may have got no further than that. One successor with new
  // bytes shows that it has, since a numbered folder may have files that are the same in every
  // save.
  if has_moved and not has_saved { Map() } else { pairs }
}

// Returns the vanished files that each have a successor of their own. Each file is compared with
// the capture at `position_of` it. `was` has any that had vanished before that, and still need one.
pub fn succeeded(
  captures: [Capture],
  files: FileSet,
  take was: Map<Text, Contents>,
  position_of: fn(Str) -> Int?,
) -> Set<Text> {
  for name, _ in files {
    at = position_of(name) else continue
    if captures[at].contents_of(name) is some(held) { was[name] = held }
  }

  var names = Set<Text>()
  for successor, name in predecessors(was, files) {
    at = position_of(name) else panic("a file that has vanished was captured")
    if not is_from_another_slot(captures, at, name, successor) { names.add(name) }
  }

  names
}

// A file that the capture at `at` doesn't have needn't be new, since slots can join.
fn is_from_another_slot(captures: [Capture], at: Int, name: Str, other: Str) -> Bool {
  for position, capture in reverse captures {
    if capture.files.has(other) and (position <= at or not capture.files.has(name)) {
      return capture.contents_of(other) is not none
    }
  }

  false
}

// Returns the successions that the capture at `at` shows, to learn how the saves are numbered.
pub fn shown_by(captures: [Capture], at: Int) -> List<Succession> {
  capture = captures[at]
  if capture.origin is not :saved or capture.files.all((_, version) => version is not :absent) {
    return []
  }

  var was = Map<Text, Contents>()
  for name, _ in capture.files {
    before = captures[..at].last_where(earlier => earlier.files.has(name)) else continue
    if before.contents_of(name) is some(held) { was[name] = held }
  }

  between(was, capture.files)
}

// `predecessors` pairs a family's files by size, which shows whether any was lost. This pairs the
// same files by name, which shows the numbers that count the saves.
fn between(was: Map<Text, Contents>, now: FileSet) -> List<Succession> {
  by_size = predecessors(was, now)
  by_size.keys()
    .group_by(name => without_digits(name))
    .values()
    .flat_map(new => pair_family(new.map(name => copy by_size[name]).sorted(), new.sorted()))
}

// Pairs files whose names differ only in their digits, by the one number that accounts for most of
// them. It takes several only if they account for more, as the parts of a date may.
fn pair_family(gone: [Text], new: [Text]) -> List<Succession> {
  (was, now) = (numbers_in(gone[0]), numbers_in(new[0]))
  places = List.filled_by(now.size, place => place)
  var best = List<Succession>()
  for place in reverse places {
    pairs = pair_up(gone, new, [place])
    if pairs.size > best.size { best = pairs }
  }

  several = pair_up(gone, new, places.filter(place => was.get(place) != now[place]))
  if several.size > best.size { several } else { best }
}

fn pair_up(gone: [Text], new: [Text], places: Places) -> List<Succession> {
  var unpaired = gone.group_by(name => pattern_of(name, places)), pairs = List<Succession>()
  for name in new {
    edit alike = unpaired.get(pattern_of(name, places)) else continue
    if alike.pop() is some(last) {
      pairs.push(Succession { predecessor: last, successor: name, places })
    }
  }

  pairs
}
