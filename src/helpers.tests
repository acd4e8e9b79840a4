import ./contents { FileSet }

// Makes a file set from names and their text, which is none for a file that's absent.
pub fn file_set(files: [(Str, Str?)]) -> FileSet {
  var set: FileSet = Map()
  for (name, text) in files {
    set[name] = if text is some(held) { :present(contents.measure(held)) } else { :absent }
  }

  set
}
