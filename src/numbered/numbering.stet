// Works out which of a name's numbers count its saves, as the 7 does in slot2-auto-7.sav.

// Some of a name's numbers, each by its position among them.
pub type Places = List<Int>

// A name with a zero byte in place of some of its numbers. No real name has one.
pub type Pattern = List<u8>

pub fn without_digits(name: Str) -> List<u8> { name.bytes.filter(byte => not byte.is_digit()) }

fn runs_of(name: Str) -> List<List<u8>> {
  name.bytes.chunks_by(byte => byte.is_digit()).map(run => copy run)
}

pub fn numbers_in(name: Str) -> List<List<u8>> { runs_of(name).filter(run => run[0].is_digit()) }

pub fn pattern_of(name: Str, places: Places) -> Pattern {
  var pattern = List<u8>(), place = 0
  for run in runs_of(name) {
    if run[0].is_digit() and places.has(place) { pattern.push(0) } else { pattern.extend(run) }
    if run[0].is_digit() { place += 1 }
  }

  pattern
}
