// Reads and changes the simulated machine's files.
import file_details
import io
import server/scenarios
import ../../contents { FileSet, Version }

// Returns the text of each file below a folder, by its name there.
pub fn files_in(folder: Str) -> Map<Text, Text> {
  Map.of_pairs(scenarios.main_host().edit_disk(disk => disk.files.filter_map((path, bytes) => {
    (copy try path.strip_prefix("{folder}/"), bytes.utf8_lossy())
  })))
}

pub fn hero_and_world() -> (Text?, Text?) {
  files = files_in("/game")
  (files.get("hero.sav"), files.get("world.sav"))
}

pub table SaveFile | path: Str {
  hero             | "hero.sav"
  world            | "world.sav"
  map              | "maps/map.sav"
}

// Returns /game's saves as a capture of all of them would have them.
pub fn save_versions() -> FileSet {
  files = files_in("/game")
  Map.of(SaveFile.all, file => {
    text = files.get(file.path) else return (copy file.path, Version.absent)
    (copy file.path, Version.present(contents.measure(text)))
  })
}

pub fn is_part_of(part: FileSet, whole: FileSet) -> Bool {
  part.all((name, version) => whole.get(name) == version)
}

pub fn bytes_at(path: Str) -> List<u8> {
  scenarios.read_file_bytes(path) else panic("there's no such file")
}

pub fn remove_tree(path: Path) {
  scenarios.main_host().run_function(() => io.remove_tree(path))
}

pub const no_access = 0
pub const full_access = 0x1c0

// The fake disk enforces modes, which a real one doesn't for root.
pub fn set_mode(path: Path, mode: Int) {
  scenarios.main_host().run_function(() => file_details.chmod(path, mode))
}
