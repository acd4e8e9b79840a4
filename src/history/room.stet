// Drops old captures to make room for a new one.
part of history

pub type Keep = Int where it >= 1

// Proposes the captures to keep: for each file, the newest few of one kind that it's part of. A
// file that no capture has a copy of doesn't count, or names that are long gone would pile up.
fn History.newest_numbers(self, is_trusted: Bool, keep: Keep) -> Set<Int> {
  claim if @captures.last() is some(newest) and newest.is_trusted() == is_trusted {
    every _, version in newest.files {
      if version is not :absent { result.has(newest.number) }
    }
  }

  held = @held_names()
  var counts = Map<Text, Int>(), numbers = Set<Int>()
  for at, capture in reverse @captures {
    invariant if at == @captures.size { counts.is_empty() }
    invariant if at < @captures.size and @captures[@captures.size - 1].is_trusted() == is_trusted {
      every _, version in @captures[@captures.size - 1].files {
        if version is not :absent { numbers.has(@captures[@captures.size - 1].number) }
      }
    }

    if capture.is_trusted() != is_trusted { continue }
    spec earlier = numbers
    for name, _ in capture.files {
      invariant every number in earlier { numbers.has(number) }
      invariant if at == @captures.size - 1 {
        every file, version in capture.files {
          if _rest.has(file) {
            not counts.has(file)
          } else {
            version is :absent or numbers.has(capture.number)
          }
        }
      }

      edit count = counts.get_or_insert(name, 0)
      count += 1
      if count <= keep and held.has(name) { numbers.add(capture.number) }
    }
  }

  numbers
}

// Whether the capture at `at` has some file's last copy that's up to that standard.
fn History.has_last_copy(self, at: Int, standard: Standard) -> Bool {
  claim every name: Text {
    if @last(standard, name) == at and @captures[at].contents_of(name) is not none { result }
  }

  @captures[at].files.any((name, version) => version is not :absent and @last(standard, name) == at)
}

// Makes room for the newest capture, by dropping old ones of its own kind, trusted or not.
pub fn History.make_room(edit self, keep: Keep) {
  claim @pinned == old @pinned
  claim every capture in old @captures {
    if @pinned.has(capture.number) { @has(capture) }
  }

  // It only drops captures, and never the newest if that has a copy of anything.
  claim every capture in @captures { (old self).has(capture) }
  claim if (old @captures).last() is some(newest)
      and any _, version in newest.files { version is not :absent } {
    @has(newest)
  }

  // A suspicious or unsettled save pushes out no trusted one at all.
  claim if (old @captures).last() is some(newest) and not newest.is_trusted() {
    every capture in old @captures {
      if capture.is_trusted() { @has(capture) }
    }
  }

  // Whatever was saved, each file's last trusted, good and whole copies stay.
  claim every name: Text, standard: Standard {
    if (old self).last(standard, name) is some(at)
        and (old @captures)[at].contents_of(name) is not none {
      @has((old @captures)[at])
    }
  }

  is_trusted = @captures.last()?.is_trusted() else return
  newest = @newest_numbers(is_trusted, keep)
  var kept = List<Capture>()
  for at, capture in @captures {
    invariant every name: Text, standard: Standard {
      if @last(standard, name) is some(last)
          and last < at
          and @captures[last].contents_of(name) is not none {
        any one in kept { identical(one, @captures[last]) }
      }
    }

    if capture.is_trusted() != is_trusted
        or newest.has(capture.number)
        or @pinned.has(capture.number)
        or Standard.all.any(standard => @has_last_copy(at, standard)) {
      kept.push(capture)
    }
  }

  @captures = kept
}
