// What's remembered about a file's bytes, and when a new version looks like lost progress.
import codec
import json { Json }
import sha256 { Sha256 }

pub data Contents {
  digest: Text,  // SHA-256, in hex
  size: Size,
  filled: Size,  // how many of the bytes aren't filler
}

pub Contents is Json

// A file at one moment. That a file wasn't there is part of a saved game too.
pub type Version = absent | present(Contents)

pub Version is Json

// Some of a game's files, by their paths below its folder.
pub type FileSet = Map<Text, Version>

// Measures a file that's read a piece at a time.
pub type Meter { hash: Sha256, size: Size = 0, filled: Size = 0 }

pub fn Meter.new() -> Meter { Meter { hash: Sha256.new() } }

pub fn Meter.add(edit self, piece: [u8]) {
  @hash.add(piece)
  @size += piece.size
  @filled += piece.count(byte => not is_filler(byte))
}

pub fn Meter.contents(self) -> Contents {
  Contents { digest: codec.hex(@hash.digest()), size: @size, filled: @filled }
}

pub fn measure(bytes: [u8]) -> Contents {
  var meter = Meter.new()
  meter.add(bytes)
  meter.contents()
}

// A torn write leaves zeros, and an emulator's erased cartridge is all 0xff.
fn is_filler(byte: u8) -> Bool { byte is 0 | 0xff | ' ' | '\t' | '\r' | '\n' }

pub type Loss = vanished | blank | shrank | partly_blank

// In a file with less in it than this, an ordinary change to a few numbers can zero a third of it.
const least_to_be_partly_blank = 64

fn has_lost_a_third(was: Size, now: Size) -> Bool { now < was and now * 3 <= was * 2 }

// Returns the way in which progress seems to have vanished, or none if the new version looks fine.
pub fn loss(was: Contents, now: Version) -> Loss? {
  claim if now is :absent { result is not none }
  claim if now is :present(new) {
    if was.filled > 0 and new.filled == 0 { result is not none }
  }

  claim if now is :present(new) {
    if was.size > 0 and (was.size - new.size) * 3 >= was.size { result is not none }
  }

  claim if now is :present(new) {
    if was.filled >= 64 and (was.filled - new.filled) * 3 >= was.filled { result is not none }
  }

  // A save that keeps all that it had never raises an alarm.
  claim if now is :present(new) {
    if new.size >= was.size and new.filled >= was.filled { result is none }
  }

  // Nor does one that keeps over two thirds of it.
  claim if now is :present(new) {
    if new.size * 3 > was.size * 2 and new.filled * 3 > was.filled * 2 { result is none }
  }

  :present(new) = now else return :vanished
  if was.filled > 0 and new.filled == 0 { return :blank }
  if has_lost_a_third(was.size, new.size) { return :shrank }
  if was.filled >= least_to_be_partly_blank and has_lost_a_third(was.filled, new.filled) {
    return :partly_blank
  }

  none
}
