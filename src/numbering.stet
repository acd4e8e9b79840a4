// Works out which of a name's numbers count its saves, as the 7 does in slot2-auto-7.sav.
import ./contents { Contents, FileSet }
import ./succession

// Some of a name's numbers, each by its position among them.
pub type Places = List<Int>

// A name with a zero byte in place of some of its numbers. No real name has one.
pub type Pattern = List<u8>

fn runs_of(name: Str) -> List<List<u8>> {
  name.bytes.chunks_by(byte => byte.is_digit()).map(run => copy run)
}

fn numbers_in(name: Str) -> List<List<u8>> { runs_of(name).filter(run => run[0].is_digit()) }

pub fn pattern_of(name: Str, places: Places) -> Pattern {
  var pattern = List<u8>(), place = 0
  for run in runs_of(name) {
    if run[0].is_digit() and places.has(place) { pattern.push(0) } else { pattern.extend(run) }
    if run[0].is_digit() { place += 1 }
  }

  pattern
}

// The two names differ only in their numbers at `places`.
pub data Replacement { gone: Text, new: Text, places: Places }

fn pair_up(gone: [Text], new: [Text], places: Places) -> List<Replacement> {
  var unpaired = gone.group_by(name => pattern_of(name, places)), pairs = List<Replacement>()
  for name in new {
    edit alike = unpaired.get(pattern_of(name, places)) else continue
    if alike.pop() is some(last) { pairs.push(Replacement { gone: last, new: name, places }) }
  }

  pairs
}

// Pairs files whose names differ only in their digits, by the one number that accounts for most of
// them. It takes several only if they account for more, as the parts of a date may.
fn pair_family(gone: [Text], new: [Text]) -> List<Replacement> {
  (was, now) = (numbers_in(gone[0]), numbers_in(new[0]))
  places = List.filled_by(now.size, place => place)
  var best = List<Replacement>()
  for place in reverse places {
    pairs = pair_up(gone, new, [place])
    if pairs.size > best.size { best = pairs }
  }

  several = pair_up(gone, new, places.filter(place => was.get(place) != now[place]))
  if several.size > best.size { several } else { best }
}

// Returns the files that have given way to sound successors. `was` has those that there were
// before.
pub fn replacements(was: Map<Text, Contents>, now: FileSet) -> List<Replacement> {
  predecessors = succession.predecessors(was, now)
  predecessors.keys()
    .group_by(name => succession.without_digits(name))
    .values()
    .flat_map(new => pair_family(new.map(name => copy predecessors[name]).sorted(), new.sorted()))
}
