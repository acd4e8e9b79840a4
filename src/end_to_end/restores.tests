// Restoring whole slots, even while the game is writing.
import io
import server/scenarios { read_file, remove_file, run_command, wait, write_file }
import ../main { with_game }
import ./helpers/disk { hero_and_world, remove_tree }
import ./helpers/games { restore_each, save_level }
import ./helpers/running { at_each_operation, news, output_of, refusal, start_watching }
import ./helpers/vaults { copies, edit_vault }

test "a restore preserves what's there, even if it was never captured, so it can be undone"
    with scenarios {
  with_game(() => {
    _ = output_of("capture /game")
    save_level(2)
    expect output_of("restore /game 1")
      == "preserved what was there as capture 2\nrestored capture 1: hero.sav, world.sav\n"
    expect hero_and_world() == ("hero 1", "world 1")
    expect output_of("list").contains("trusted; pinned; preserved before a restore\n")
    _ = output_of("restore /game 2")
    expect hero_and_world() == ("hero 2", "world 2")
    expect run_command("restore /game 9") == refusal("there's no capture 9")
  })
}

test "one slot is restored beside a watcher, and the other keeps its progress" with scenarios {
  with_game(() => {
    write_file("/game/other.sav", "other 1")
    watcher = start_watching()
    write_file("/game/other.sav", "other 2")
    wait(10s)
    write_file("/game/hero.sav", "h")
    write_file("/game/world.sav", "world 2")
    wait(10s)
    expect run_command("restore /game 1")
      == refusal("capture 1 spans 2 slots, so add --slot FILE or --all")
    _ = output_of("restore /game 1 --slot hero.sav")
    wait(2m)
    expect hero_and_world() == ("hero 1", "world 1") and read_file("/game/other.sav") == "other 2"
    expect news(watcher).size == 2 and watcher.stderr() == ""
  })
}

test "a restore removes a file that has joined the slot since, and undoing it brings that back"
    with scenarios {
  with_game(() => {
    watcher = start_watching()
    save_level(2)
    write_file("/game/pets.sav", "pets 2")
    write_file("/game/game.log", "saved\n")
    wait(10s)
    watcher.signal(:kill)
    _ = output_of("restore /game 1")
    expect hero_and_world() == ("hero 1", "world 1") and read_file("/game/pets.sav") is none
    expect read_file("/game/game.log") == "saved\n"
    _ = output_of("restore /game 3")
    expect hero_and_world() == ("hero 2", "world 2") and read_file("/game/pets.sav") == "pets 2"
  })
}

test "a restore says which files it has removed" with scenarios {
  with_game(() => {
    watcher = start_watching()
    save_level(2)
    write_file("/game/pets.sav", "pets 2")
    wait(10s)
    watcher.signal(:kill)
    expect output_of("restore /game 1").lines() == [
      "preserved what was there as capture 3",
      "restored capture 1: hero.sav, world.sav",
      "removed what that capture doesn't have: pets.sav",
    ]
  })
}

test "a damaged copy stops the restore before it changes anything" with scenarios {
  with_game(() => {
    _ = output_of("capture /game")
    save_level(2)
    edit_vault((_, bytes) => if bytes == "world 1" { copy "world ?".bytes } else { bytes })
    expect run_command("restore /game 1") == refusal("the vault's copy of world.sav is damaged")
    expect hero_and_world() == ("hero 2", "world 2")
  })
}

test "a save can be restored after the game has made a folder of one of its files" with scenarios {
  with_game(() => {
    _ = output_of("capture /game")
    remove_file("/game/world.sav")
    write_file("/game/world.sav/east", "east 2")
    _ = output_of("capture /game")
    write_file("/game/world.sav/east", "")
    _ = output_of("restore /game 2")
    expect read_file("/game/world.sav/east") == "east 2"
  })
}

// Where a game keeps its map, if anywhere.
table Layout | path: Str? {
  nowhere    | none
  file       | "/game/map"
  folder     | "/game/map/east"
  deeper     | "/game/map/east/cave"
}

type Layouts = List<Layout> where it.size <= 4

test "however a game has rearranged its files, each capture can be restored to an empty folder" (
  layouts: Layouts,
) with scenarios {
  with_game(() => {
    for level, layout in layouts {
      save_level(level)
      remove_tree("/game/map")
      if layout.path is some(path) { write_file(path, "map {level}") }
      _ = output_of("capture /game")
    }

    for level, layout in layouts {
      remove_tree("/game")
      _ = output_of("restore /game {level + 1}")
      expect hero_and_world() == ("hero {level}", "world {level}")
      if layout.path is some(path) { expect read_file(path) == "map {level}" }
    }
  })
}

test "a restore works on a disk that can't swap names" with scenarios {
  with_game(() => {
    scenarios.main_host().edit_disk(disk => disk.supports_swaps = false)
    _ = output_of("capture /game")
    save_level(2)
    expect restore_each() == [("hero 1", "world 1")]
  })
}

test "a save during a restore is never lost" with scenarios {
  with_game(() => {
    // The restore either replaces the file or removes it.
    _ = output_of("capture /game")
    remove_file("/game/world.sav")
    _ = output_of("capture /game")
    save_level(2)
    number = each(1, 2)
    (_, saved) = at_each_operation(
      () => run_command("restore /game {number}"),
      () => write_file("/game/world.sav", "world 3"),
    )
    expect saved is none or read_file("/game/world.sav") == "world 3" or copies().has("world 3")
  })
}

test "a save during a restore isn't lost on a disk that can't swap names" with scenarios {
  with_game(() => {
    scenarios.main_host().edit_disk(disk => disk.supports_swaps = false)
    _ = output_of("capture /game")
    save_level(2)
    (_, saved) = at_each_operation(
      () => run_command("restore /game 1"),
      () => write_file("/game/world.sav", "world 3"),
    )
    expect saved is none or read_file("/game/world.sav") == "world 3" or copies().has("world 3")
  })
}

test "a restore doesn't take a file away from a game that has just opened it" with scenarios {
  with_game(() => {
    can_swap = each(true, false)
    scenarios.main_host().edit_disk(disk => disk.supports_swaps = can_swap)
    _ = output_of("capture /game")
    save_level(2)
    (_, opened) = at_each_operation(
      () => run_command("restore /game 1"),
      () => scenarios.main_host().run_function(() => io.open_to_write("/game/world.sav")),
    )
    if opened is some(file) {
      scenarios.main_host().run_function(() => file.write_at(0, "world 3"))
      expect read_file("/game/world.sav") == "world 3"
    }
  })
}
