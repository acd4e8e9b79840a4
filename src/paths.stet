// Works with the paths of files and folders, as they're spelled below a game's folder. A path
// covers a file if it's that file's own, or a folder's above it.

// The path of the game's own folder, which covers every file.
pub const whole_game = ""

// What's noted as having changed when changes were missed, since any file may then have.
pub const missed_changes = whole_game

pub fn parent_of(path: Str) -> Str {
  slash = path.find_last('/') else return whole_game
  path[..slash]
}

pub fn last_name(path: Str) -> Str {
  (whole, last) = path.cut_last('/')
  last else whole
}

pub fn paths_covering(name: Str) -> List<Text> {
  var paths: List<Text> = [whole_game, name]
  for at, byte in name.bytes {
    if byte == '/' { paths.push(name.first_bytes(at)) }
  }

  paths
}

pub fn paths_covering_any(names: [Text]) -> Set<Text> {
  Set.of(names.flat_map(name => paths_covering(name)))
}

// Whether one of the paths that `is_listed` accepts covers the file.
pub fn is_covered(name: Str, is_listed: fn(Str) -> Bool) -> Bool {
  paths_covering(name).any(path => is_listed(path))
}
