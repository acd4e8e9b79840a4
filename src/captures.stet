// One entry in a game's dated list, and how far it can be relied on.
import json { Json }
import ./contents { Contents, FileSet, Loss }
import ./saves { Cut, Finding }

// Why a file makes its capture suspicious. The first four are losses, which show in its bytes.
pub table Reason | phrase: Str {
  vanished       | "is gone"
  blank          | "is blank"
  shrank         | "shrank"
  partly_blank   | "is partly blank"
  half_restored  | "is in an unfinished restore"
  left_behind    | "was left behind"
}

pub table reason_for(loss: Loss) -> Reason {
  :vanished     => :vanished
  :blank        => :blank
  :shrank       => :shrank
  :partly_blank => :partly_blank
}

pub data Warning { file: Text, reason: Reason }

pub Warning is Json { reason as "loss" }

pub type Origin = saved | before_restore | restored(from: Int)

// Whether a save had settled. Any but a settled one may be a mix of two saves.
pub type Rest =
  | settled
  | restless  // it was copied in a pause, and is captured again once it rests
  | put_back  // a restore made it from an unsettled capture or two saves, so resting shows nothing

pub data Capture {
  number: Int,
  taken: Moment,
  origin: Origin,
  files: FileSet,
  warnings: List<Warning> = [],
  rest: Rest = :settled,
  // If the slot hadn't rested, what each file had before a loss since it last did.
  lost: Map<Text, Contents> = Map(),
  save: Finding = Finding {},
  cuts: List<Cut> = [],  // its files that were left behind, even those that have another warning
  chosen: Set<Text> = Set(),  // the files that were put back from a trusted capture, beside others
}

pub fn Capture.is_suspicious(self) -> Bool {
  claim result == (@warnings.size > 0)

  not @warnings.is_empty()
}

pub fn Capture.is_trusted(self) -> Bool {
  claim result == (@warnings.size == 0 and @rest is :settled)

  not @is_suspicious() and @rest is :settled
}

// Returns none if the file was absent, or isn't part of this capture.
pub fn Capture.contents_of(self, name: Str) -> Contents? {
  claim match result {
    some(held) => @files.get(name) == :present(held)
    none => not @files.has(name) or @files[name] is :absent
  }

  if @files.get(name) is some(:present(held)) { held } else { none }
}

// A file has three last captures that can be relied on, since each may be the only one with what
// the player needs. They're usually the same one. Making room drops none of them, and a save that's
// cut short pins them all.
pub type Standard =
  // The whole capture is trusted, so it's the one to restore after a loss.
  | trusted
  // The same, or else `--only` put the file back from a trusted one. The slot may then be a mix,
  // and not be trusted, but that version of the file is the player's choice. Later saves are held
  // to it.
  | good
  // It had settled with nothing left behind, even if it's suspicious, as a new game is. That's the
  // one to restore if the next save turns out to be cut short.
  | whole

// Whether the file is part of this capture, and is up to that standard in it.
pub fn Capture.meets(self, standard: Standard, name: Str) -> Bool {
  claim if standard is :trusted { result == (@is_trusted() and @files.has(name)) }
  claim if result { @files.has(name) }

  match standard {
    :trusted => @is_trusted() and @files.has(name)
    :good => (@is_trusted() or @chosen.has(name)) and @files.has(name)
    :whole => @rest is :settled and @cuts.is_empty() and @files.has(name)
  }
}
