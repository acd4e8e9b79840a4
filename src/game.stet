// Reads a game's folder. No link inside it is followed.
import file_details
import io
import system { FileTime }
import ./contents { Contents, Meter }

// Returns the absolute path by which the vault knows a game. The folder may have been deleted,
// which is when its captures matter most.
pub fn identify(path: Path, as_typed: Str) -> Text {
  io.real_path(path) catch io.Error { reason: :missing, .. } {
    start = if as_typed.starts_with("/") { "" } else { "{Env.get("PWD") else ""}" }
    var names = List<Text>()
    for name in "{start}/{as_typed}".split('/') {
      if name == ".." { _ = names.pop() } else if name != "" and name != "." { names.push(name) }
    }

    "/{names.join("/")}"
  }
}

// `files` has the regular files. `skipped` has the links, and the folders that this user can't
// read.
pub data Listing { files: Map<Text, io.Stat> = Map(), skipped: List<Text> = [] }

pub fn list(folder: io.Folder) -> Listing {
  var listing = Listing {}
  entries = folder.walk(enter: _ => true, on_failure: (name, cause) => {
    if cause.reason is not :denied { fail cause }
    listing.skipped.push(name)
  })

  for entry in entries {
    if entry.stat.kind is :file { listing.files[entry.name] = entry.stat }
    if entry.stat.kind is :link { listing.skipped.push(entry.name) }
  }

  listing
}

// What the system says about a file. It has the time of the last change as well as the modification
// time, since a program can put that one back.
pub data Stamp { size: Int, inode: Int, modified: FileTime, changed: FileTime }

// Returns none unless there's a regular file of that name.
pub fn stamp(folder: io.Folder, name: Str) -> Stamp? {
  found = try (file_details.metadata_in(folder, name) catch io.Error { reason: :link, .. } { none })
  if found.kind is not :file { return none }
  Stamp { size: found.size, inode: found.inode, modified: found.modified, changed: found.changed }
}

// Passes a file on in pieces, and returns what they added up to.
pub fn read(folder: io.Folder, name: Str, pass_on: fn([u8]) fails io.Error) -> Contents {
  var meter = Meter.new()
  folder.open(name).read_with(piece => {
    meter.add(piece)
    pass_on(piece)
  })

  meter.contents()
}

pub fn measure(folder: io.Folder, name: Str) -> Contents {
  read(folder, name, _ => {})
}
