// Pretend games. The one in /game has hero.sav and world.sav, and the one in /quest has a.sav,
// b.sav and so on, or numbered saves.
import server/scenarios { remove_file, wait, write_file }
import ../../main { with_game }
import ./disk { hero_and_world }
import ./running { output_of, start_watching }

pub fn save_level(level: Int) {
  write_file("/game/hero.sav", "hero {level}")
  write_file("/game/world.sav", "world {level}")
}

// Plays a game that saves that many times, a gap apart. It takes a tenth of the gap from one file
// to the next. At the default gap, 35 saves last long enough to be captured in a pause.
pub fn keep_saving(
  count: Int,
  gap: Duration = 1s,
  paths: [Str] = ["/game/hero.sav", "/game/world.sav"],
  first_level: Int = 500,
) {
  for level in first_level..first_level + count {
    for at, path in paths {
      if at > 0 { wait(gap / 10) }
      write_file(path, "{path.cut_last('/').1?.trim_suffix(".sav") else path} {level}")
    }

    wait(gap - gap / 10 * (paths.size - 1))
  }
}

// The time between two writes, in tenths of a second. It's over a tenth of the settling time, and
// under the whole of it.
pub type Gap = Int where 6 <= it <= 29

// Leaves a pinned capture, a suspicious one, and a save that hasn't been captured.
pub fn capture_a_loss() {
  wait(10s)
  _ = output_of("capture /game")
  write_file("/game/hero.sav", "h")
  _ = output_of("capture /game")
  save_level(2)
  wait(10s)
}

// Restores a capture over a later save, and returns what's then in the game's folder.
pub fn restored_over_level_9(number: Int) -> (Text?, Text?) {
  save_level(9)
  _ = output_of("restore /game {number}")
  hero_and_world()
}

// Restores each capture in the list, and returns what that put in the game's folder.
pub fn restore_each() -> List<(Text?, Text?)> {
  numbers = output_of("list /game").lines().filter_map(line => line.words().first()?.to_int())
  numbers.map(number => {
    _ = output_of("restore /game {number}")
    hero_and_world()
  })
}

pub type Letter = a | b | c
pub type Letters = abc | ab | ac | bc | a | b | c

pub fn Letters.list(self) -> List<Letter> { Letter.all.filter(file => @name.contains(file.name)) }

pub fn Letters.covers(self, other: Letters) -> Bool { other.list().all(file => @list().has(file)) }

// Writes a.sav, b.sav and so on in /quest, for each of the letters, and lets them rest.
pub fn write_letters(letters: Str, level: Int) {
  wait(1s)
  for letter in letters.chars { write_file("/quest/{letter}.sav", "{letter} {100 + level}") }
  wait(10s)
}

pub fn capture_quest() -> Text { output_of("--keep 1 capture /quest") }

// Returns what `capture` says of the save.
pub fn save_letters(letters: Str, level: Int) -> Text {
  write_letters(letters, level)
  capture_quest()
}

// The game in /quest has written a.sav, b.sav and c.sav three times.
pub fn with_habit(scene: fn()) {
  with_game(() => {
    for level in 1..=3 { _ = save_letters("abc", level) }
    scene()
  })
}

// Writes the next numbered save and the index, and removes the last.
pub fn autosave(number: Int) {
  write_file("/quest/index.dat", "latest {100 + number}")
  write_file("/quest/auto-{number}.sav", "level {100 + number}")
  if number > 1 { remove_file("/quest/auto-{number - 1}.sav") }
  wait(10s)
}

// A watcher has captured auto-1.sav, auto-2.sav and auto-3.sav, and has been stopped.
pub fn with_autosaves(scene: fn()) {
  with_game(() => {
    autosave(1)
    watcher = start_watching("/quest")
    for number in 2..=3 { autosave(number) }
    watcher.signal(:kill)
    scene()
  })
}
