// Recognizes the files that a game only works in, and that aren't part of a save.
import ./contents { FileSet }
import ./journals

// A game removes or empties these files in the normal course of things.
const temporary_endings: List<Text> = [".tmp", ".temp", "~", ".lock", ".pid"]

pub fn is_scratch(name: Str, files: FileSet) -> Bool {
  // A save isn't let off for its name alone, unless that plainly says that it's temporary.
  claim if result {
    any ending in temporary_endings { name.lower_ascii().ends_with(ending) }
      or any other, _ in files { name.starts_with(other) and other.size < name.size }
  }

  temporary_endings.any(ending => name.lower_ascii().ends_with(ending))
    or (journals.database_of(name) is some(database) and files.has(database))
}
