// Tells a mere log from a save. A save that's taken for a log goes unprotected, so doubt favors
// saves.
import json { Json }
import ./contents { Contents }
import ./paths { last_name }

// What a look at a file found.
pub data Sighting {
  name: Text,
  contents: Contents,
  is_text: Bool,       // it has a line break, and none of the control bytes that text does without
  was_appended: Bool,  // it's what `Evidence.last_text` was, with more after that
}

pub type Role = save | log

pub Role is Json

// What has been seen of one file.
pub type Evidence {
  pub readonly role: Role = :save,
  pub readonly last_text: Contents? = none,
  appends: Size = 0,  // how often it has grown while no save changed, since it was last rewritten
}

pub Evidence is Json

const appends_to_be_a_log = 3

pub fn Evidence.new() -> Evidence { Evidence {} }

// A log stays one, since many games empty theirs at each start.
pub fn Evidence.weigh(edit self, seen: Sighting, is_beside_a_save: Bool) {
  // LevelDB keeps the newest progress in a binary file such as 000003.log.
  claim if old @role is :save and not seen.is_text { @role is :save }
  claim if old @role is :save and not seen.was_appended and not has_log_name(seen.name) {
    @role is :save
  }

  @last_text = if seen.is_text { seen.contents } else { none }
  if not seen.is_growing_text() {
    @appends = 0
  } else if not is_beside_a_save {
    @appends = min(@appends + 1, appends_to_be_a_log)
  }

  acts_like_log = @appends >= appends_to_be_a_log and not has_save_name(seen.name)
  if seen.is_text and (has_log_name(seen.name) or acts_like_log) { @role = :log }
}

pub fn Sighting.is_growing_text(self) -> Bool { @is_text and @was_appended }

fn has_save_name(path: Str) -> Bool { last_name(path).lower_ascii().contains("sav") }

pub fn has_log_name(path: Str) -> Bool {
  name = last_name(path).lower_ascii()
  name.ends_with(".log")
    or name.contains(".log.")
    or name == "log.txt"
    or name.ends_with("_log.txt")
}

// Judges whether a file that's read a piece at a time is text.
pub type TextTest { has_line_break: Bool = false, has_binary: Bool = false }

pub fn TextTest.new() -> TextTest { TextTest {} }

pub fn TextTest.add(edit self, piece: [u8]) {
  @has_line_break = @has_line_break or piece.has('\n')

  // 0x1b begins a color code.
  @has_binary =
    @has_binary or piece.any(byte => byte < ' ' and byte is not '\t' | '\n' | '\r' | 0x1b)
}

pub fn TextTest.is_text(self) -> Bool { @has_line_break and not @has_binary }
