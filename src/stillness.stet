// Remembers what each file held while other slots were captured, in case it joins one of them
// later.
//
// A file's own last capture doesn't tell that. It may have changed since without being captured,
// because it couldn't be read, never rested, was taken for a log, or just came later in the turn.
import json { Json }
import ./contents { Version }
import ./game { Stamp }

// The file had this version as each of the captures in `first..end` was taken.
data Spell { version: Version, stamp: Stamp?, first: Int = 0, end: Int = 0 } where first <= end

// What a file held when it was read, with the stamp that it had before that.
pub data Look { version: Version, stamp: Stamp? }

pub type Stillness { spells: Map<Text, Spell> = Map() }

pub Stillness is Json

pub fn Stillness.new() -> Stillness { Stillness {} }

pub fn Stillness.names(self) -> List<Text> { @spells.keys() }

pub fn Stillness.last_look(self, name: Str) -> Look? {
  spell = try @spells.get(name)
  Look { version: spell.version, stamp: spell.stamp }
}

// Returns none unless it's known what the file held as that capture was taken.
pub fn Stillness.version_at(self, name: Str, number: Int) -> Version? {
  spell = try @spells.get(name)
  if spell.first <= number < spell.end { spell.version } else { none }
}

// Notes what a file held when it was read, with the stamp that it had before that.
pub fn Stillness.note(edit self, name: Str, version: Version, stamp: Stamp?) {
  claim @spells.get(name) is some(spell) and spell.version == version and spell.stamp == stamp

  // That says nothing about the captures so far.
  claim every file: Text, number: Int {
    @version_at(file, number) is none
      or @version_at(file, number) == (old self).version_at(file, number)
  }

  if edit @spells.get(name) is some(spell) and spell.version == version {
    spell.stamp = stamp
  } else {
    @spells[name] = Spell { version, stamp }
  }
}

// Notes a file's stamp just after a capture was copied.
pub fn Stillness.witness(edit self, name: Str, stamp: Stamp?, number: Int) {
  // A file is known to have held a version then, if and only if it hasn't changed since it was
  // read.
  claim if (old @spells).get(name) is some(spell) and spell.stamp == stamp {
    @version_at(name, number) == spell.version
  } else {
    identical(self, old self)
  }

  claim every file: Text, other: Int {
    (file == name and other == number)
      or @version_at(file, other) is none
      or @version_at(file, other) == (old self).version_at(file, other)
  }

  edit spell = @spells.get(name) else return
  if spell.stamp != stamp { return }
  first = if spell.end == number { spell.first } else { number }
  spell = Spell { ..spell, first, end: number + 1 }
}

pub fn Stillness.forget_all_but(edit self, names: Set<Text>) {
  @spells.retain((name, _) => names.has(name))
}
