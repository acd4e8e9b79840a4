// Saves that never rest, and so are captured in their pauses.
import system
import server/scenarios { read_file, start_command, wait, write_file }
import ../contents { FileSet }
import ../helpers { file_set }
import ../main { with_game }
import ./helpers/disk { full_access, is_part_of, no_access, save_versions, set_mode }
import ./helpers/games { Gap, keep_saving, save_level }
import ./helpers/running {
  at_each_operation, keeps_changing, news, output_of, start_watching, undated_list,
}
import ./helpers/vaults { capture_at, captured_levels, records_of, saved_history }

test "a file that never rests doesn't keep a save from being captured" with scenarios {
  with_game(() => {
    watcher = start_watching()
    for second in 10..70 {
      write_file("/game/clock.dat", "{second}")
      if second == 60 { save_level(2) }
      wait(1s)
    }

    expect news(watcher) == [
      keeps_changing("clock.dat"),
      "capture 2: clock.dat - unsettled",
      "capture 3: hero.sav, world.sav",
    ]
    wait(3s)
    expect news(watcher)[3..] == ["capture 4: clock.dat - unsettled", "capture 5: clock.dat"]
  })
}

test "a save that never rests is captured as unsettled, and that's pinned when it's lost"
    with scenarios {
  with_game(() => {
    write_file("/game/game.srm", "level 1")
    watcher = start_watching()
    for second in 100..220 {
      write_file("/game/game.srm", "level {second}")
      wait(1s)
    }

    write_file("/game/game.srm", "")
    wait(10s)
    expect news(watcher) == [
      keeps_changing("game.srm"),
      "capture 2: game.srm - unsettled",
      "capture 3: game.srm - unsettled",
      "capture 4: game.srm - unsettled",
      "capture 5: game.srm - SUSPICIOUS: game.srm is blank. The last good capture is pinned.",
      "capture 6: game.srm - SUSPICIOUS: game.srm is blank. The last good capture is pinned.",
    ]
    expect undated_list().has("4 9 B unsettled; pinned") and undated_list().has("3 9 B unsettled")
    _ = output_of("restore /game 4")
    expect read_file("/game/game.srm") == "level 190"

    // The restored files rest, but that doesn't show that they're one save.
    wait(2m)
    expect news(watcher).size == 6 and undated_list().has("8 9 B unsettled; restored from 4")
    _ = output_of("trust /game 8")
    expect undated_list().has("8 9 B trusted; restored from 4")
  })
}

test "a save that goes blank in a pause isn't trusted at rest, though no trusted capture had it"
    with scenarios {
  with_game(() => {
    watcher = start_watching()
    for second in 100..200 {
      write_file("/game/game.srm", if second < 140 { "level {second}" } else { "" })
      wait(1s)
    }

    wait(10s)
    expect news(watcher)[1..] == [
      "capture 2: game.srm - unsettled",
      "capture 3: game.srm - SUSPICIOUS: game.srm is blank. The last good capture is pinned.",
      "capture 4: game.srm - SUSPICIOUS: game.srm is blank. The last good capture is pinned.",
    ]
  })
}

data Beat { writes_hero: Bool, writes_world: Bool, gap: Gap } where writes_hero or writes_world

// A game writes these over and over.
type Rhythm = List<Beat> where 1 <= it.size <= 4

// Plays for a while, and returns what was on the disk after each write.
fn play_restlessly(rhythm: Rhythm, time: Duration) -> List<FileSet> {
  var played = 0s, states = List<FileSet>()
  while played < time {
    beat = rhythm[states.size % rhythm.size]
    if beat.writes_hero { write_file("/game/hero.sav", "hero {100 + states.size}") }
    if beat.writes_world { write_file("/game/world.sav", "world {100 + states.size}") }
    states.push(save_versions())
    wait(100ms * beat.gap)
    played += 100ms * beat.gap
  }

  states
}

test "whatever its rhythm, a slot that doesn't rest is captured on time, and trusted once it does" (
  rhythm: Rhythm,
) with scenarios {
  set_time_limit(120s)
  with_game(() => {
    watcher = start_watching()
    save_level(2)
    wait(10s)
    began = Clock.now()
    states = play_restlessly(rhythm, 200s)
    expect news(watcher).count(line => line.contains("keeps changing")) == 1
    expect news(watcher)[2..].all(line => line.ends_with(" - unsettled"))

    // A file that the game leaves alone may come to be a slot of its own.
    writes_hero = rhythm.any(beat => beat.writes_hero)
    writes_world = rhythm.any(beat => beat.writes_world)
    var last = began
    for made in saved_history().captures[2..] {
      expect 30s <= made.taken - last <= 60s and not made.is_trusted()
      expect made.files.has("hero.sav") or not writes_hero
      expect made.files.has("world.sav") or not writes_world
      expect states.any(whole => is_part_of(made.files, whole))
      last = made.taken
    }

    expect Clock.now() - last <= 60s
    wait(10s)
    past = saved_history()
    expect capture_at(past, :newest).is_trusted()
      and is_part_of(capture_at(past, :newest).files, save_versions())
    expect past.pinned.is_empty() and watcher.stderr() == ""
  })
}

test "files that are restless from the start stay in one slot, and each unrest is reported once"
    with scenarios {
  with_game(() => {
    watcher = start_watching()
    for _ in 0..2 {
      keep_saving(35)
      wait(10s)
    }

    expect news(watcher) == [
      keeps_changing("hero.sav, world.sav"),
      "capture 2: hero.sav, world.sav - unsettled",
      "capture 3: hero.sav, world.sav",
      keeps_changing("hero.sav, world.sav"),
      "capture 4: hero.sav, world.sav - unsettled",
      "capture 5: hero.sav, world.sav",
    ]
  })
}

test "a restless slot isn't captured if it never pauses, or if it's as it was" with scenarios {
  with_game(() => {
    watcher = start_watching()
    if each(false, true) {
      keep_saving(300, gap: 250ms)
    } else {
      for _ in 0..75 {
        write_file("/game/hero.sav", "hero 1")
        wait(1s)
      }
    }

    expect news(watcher) == [keeps_changing("hero.sav, world.sav")] and watcher.stderr() == ""
  })
}

test "a copy in a pause is thrown away if the game writes during it" with scenarios {
  set_time_limit(120s)
  with_game(() => {
    watcher = start_watching()
    keep_saving(30)
    save_level(2)
    _ = at_each_operation(() => wait(1s), () => save_level(3))
    wait(10s)
    expect news(watcher).any(line => line.ends_with(" - unsettled"))
    expect captured_levels() is [1, 2, 2] | [1, 2, 3] | [1, 3, 3]
  })
}

test "a restless slot that can't be captured is tried again, and not at every pause"
    with scenarios {
  with_game(() => {
    watcher = start_watching()
    vault_folder = copy records_of("game")[0].trim_suffix("/catalog.json")
    locked = system.any_path(each(vault_folder, "{vault_folder}/copies"))
    set_mode(locked, no_access)
    keep_saving(100)
    expect 1 <= watcher.stderr().lines().size <= 10
    set_mode(locked, full_access)
    keep_saving(40)
    expect news(watcher).last()?.ends_with("hero.sav, world.sav - unsettled") == true
  })
}

test "a log that's marked as a save while it's being written isn't taken to have settled"
    with scenarios {
  with_game(() => {
    write_file("/game/quests.log", "quest 0\n")
    watcher = start_watching()
    wait(100ms * each(0..10))
    for second in 100..170 {
      write_file("/game/quests.log", "quest {second}\n")
      if second == 140 { _ = output_of("mark /game quests.log save") }
      wait(1s)
    }

    expect saved_history().captures[1..].all(made => not made.is_trusted())
    wait(10s)
    expect capture_at(saved_history(), :newest).is_trusted() and watcher.stderr() == ""
  })
}

table Meddling | arguments: Str {
  mark_as_log  | "mark /game world.sav log"
  mark_as_save | "mark /game world.sav save"
  watch_again  | "watch /game"
  capture      | "capture /game"
  restore      | "restore /game 1 --all"
}

// The player does something after the game has saved this many more times.
data Interruption { saves: Saves, delay: Delay, meddling: Meddling }

type Saves = Int where 1 <= it <= 70
type Delay = Int where 0 <= it <= 9
type Interruptions = List<Interruption> where it.size <= 3

test "whatever the player does while a game keeps saving, none of its saves is trusted" (
  interruptions: Interruptions,
) with scenarios {
  set_time_limit(120s)
  with_game(() => {
    watcher = start_watching()
    _ = output_of("mark /game world.sav log")
    wait(1m)
    for at, step in interruptions {
      level = 100 * (at + 1)
      wait(1s)
      keep_saving(step.saves - 1, first_level: level)
      save_level(level + step.saves)
      wait(100ms * step.delay)
      if step.meddling is :watch_again { watcher.signal(:kill) }
      _ = start_command(step.meddling.arguments)
    }

    wait(1s)
    keep_saving(70)

    // A restore puts the first save back, and another restore may then preserve it.
    first = file_set([("hero.sav", "hero 1"), ("world.sav", "world 1")])
    for made in saved_history().captures {
      expect not made.is_trusted() or is_part_of(made.files, first)
    }
  })
}
