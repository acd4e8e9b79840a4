// Recognizes numbered saves that take each other's place, as auto-8.sav does auto-7.sav's.
//
// A new file with any other name won't do, since a game that's killed may have just renamed its
// save to .bak.
import ./contents { Contents, FileSet }

data Member { name: Text, held: Contents }

// Files whose names differ only in their digits.
data Family { vanished: List<Member> = [], new: List<Member> = [] }

pub fn without_digits(name: Str) -> List<u8> { name.bytes.filter(byte => not byte.is_digit()) }

fn families(was: Map<Text, Contents>, now: FileSet) -> List<Family> {
  var found = Map<List<u8>, Family>()
  for name, version in now {
    if version is :absent and was.get(name) is some(held) {
      found.get_or_insert(without_digits(name), Family {}).vanished.push(Member { name, held })
    } else if version is :present(held) and not was.has(name) {
      found.get_or_insert(without_digits(name), Family {}).new.push(Member { name, held })
    }
  }

  found.values()
}

fn fullest_first(members: [Member]) -> List<Member> {
  members.sorted_by(member => (-member.held.filled, -member.held.size))
}

// Returns the sound new files, each with the one vanished file whose place it has taken. `was` has
// the files that there were before.
pub fn predecessors(was: Map<Text, Contents>, now: FileSet) -> Map<Text, Text> {
  old_digests = Set.of(was.map((_, held) => copy held.digest))
  new_digests = Set.of(now.filter_map((_, version) => if version is :present(held) {
    copy held.digest
  } else {
    none
  }))

  var pairs = Map<Text, Text>(), has_moved = false, has_saved = false
  for family in families(was, now) {
    successors = fullest_first(family.new)
    for at, vanished in fullest_first(family.vanished) {
      if successors.get(at) is some(new)
          and contents.loss(vanished.held, :present(new.held)) is none {
        pairs[new.name] = vanished.name
        has_moved = has_moved or new_digests.has(vanished.held.digest)
        has_saved = has_saved or not old_digests.has(new.held.digest)
      }
    }
  }

  // A game that has moved a save aside may have got no further than that. One successor with new
  // bytes shows that it has, since a numbered folder may have files that are the same in every
  // save.
  if has_moved and not has_saved { Map() } else { pairs }
}
