// Reads a game's folder. No link inside it is followed.
import file_details
import io
import json { Json }
import system { FileTime }
import ./contents { Contents, Meter }
import ./logs { Sighting, TextTest }

// Where a restore writes its files, inside the game's folder, before it renames them into place.
pub const staging_folder = ".guardian-restore"

// Returns where a game's folder is or was. That's `path`, unless it's a link to a deleted folder.
pub fn place_of(path: Path) -> Path {
  if io.stat(path) is not none { path } else { file_details.resolve_link(path) }
}

// Returns the absolute path as it's spelled, which is only a guess at the real one. It takes no
// account of links, and PWD may be stale.
pub fn guess_real_path(path: Path) -> Text {
  spelled = path.display()
  start = if spelled.starts_with("/") { "" } else { "{Env.get("PWD") else ""}" }
  var names = List<Text>()
  for name in "{start}/{spelled}".split('/') {
    if name == ".." { _ = names.pop() } else if name != "" and name != "." { names.push(name) }
  }

  "/{names.join("/")}"
}

// Whether a game whose real path is `game_path` was at this place. Neither has to exist.
pub fn was_at(game_path: Str, place: Path) -> Bool {
  // The limits deny any path that doesn't lead to a place that the player named.
  known = system.any_path(game_path)
  (io.is_within(known, place)
      and io.is_within(place, known)) catch io.Error { reason: :denied, .. } {
    false
  }
}

// `files` has the regular files. `skipped` has the links, and the folders that this user can't
// read.
pub data Listing { files: Map<Text, io.Stat> = Map(), skipped: List<Text> = [] }

pub fn list(folder: io.Folder) -> Listing {
  var listing = Listing {}
  entries = folder.walk(enter: below => below != staging_folder, on_failure: (name, cause) => {
    if cause.reason is not :denied { fail cause }
    listing.skipped.push(name)
  })

  for entry in entries {
    if entry.stat.kind is :file { listing.files[entry.name] = entry.stat }
    if entry.stat.kind is :link { listing.skipped.push(entry.name) }
  }

  listing
}

// What the system says about a file. It has the time of the last change as well as the modification
// time, since a program can put that one back.
pub data Stamp { size: Int, inode: Int, modified: FileTime, changed: FileTime }

pub Stamp is Json

// Returns none unless there's a regular file of that name.
pub fn stamp(folder: io.Folder, name: Str) -> Stamp? {
  found = try (file_details.metadata_in(folder, name) catch io.Error { reason: :link, .. } { none })
  if found.kind is not :file { return none }
  Stamp { size: found.size, inode: found.inode, modified: found.modified, changed: found.changed }
}

// A file that can't be looked at has none too. That's reported when its slot is copied.
pub fn stamps_of(folder: io.Folder, slot: [Text]) -> List<Stamp?> {
  slot.map(name => stamp(folder, name) catch _ { none })
}

// Passes a file on in pieces, and returns what they added up to.
pub fn read(folder: io.Folder, name: Str, pass_on: fn([u8]) fails io.Error) -> Contents {
  var meter = Meter.new()
  folder.open(name).read_with(piece => {
    meter.add(piece)
    pass_on(piece)
  })

  meter.contents()
}

pub fn measure(folder: io.Folder, name: Str) -> Contents {
  read(folder, name, _ => {})
}

// Measures a file, and finds out whether it's `last_text` with more text after it.
pub fn look_at(folder: io.Folder, name: Str, last_text: Contents?) -> Sighting {
  var text_test = TextTest.new()
  found = read(folder, name, piece => text_test.add(piece))
  is_text = text_test.is_text()
  was_appended =
    is_text and last_text is some(was) and was.size < found.size and begins_with(folder, name, was)
  Sighting { name, contents: found, is_text, was_appended }
}

fn begins_with(folder: io.Folder, name: Str, start: Contents) -> Bool {
  var meter = Meter.new()
  folder.open(name).read_with(max_bytes: start.size, piece => meter.add(piece))
  meter.contents() == start
}
