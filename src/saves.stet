// What's known of a game's saves.
import json { Json }

// What a capture found of the save that led to it. One that's preserved before a restore may span
// several slots, and so several saves.
pub data Finding { written: List<Text> = [] }

pub Finding is Json

pub fn Finding.add(edit self, take other: Finding) { @written.extend(other.written) }
