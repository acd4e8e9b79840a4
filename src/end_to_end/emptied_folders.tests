// A restore removes the folders that it has emptied.
import io
import system
import server/scenarios { read_file, remove_file, run_command, wait, write_file }
import ../main { with_game }
import ./helpers/disk { set_mode }
import ./helpers/games { save_level }
import ./helpers/running { kill_at, most_operations, news, output_of, start_watching }

// Returns the folders inside the game's.
fn game_folders() -> List<Text> {
  scenarios.main_host()
    .run_function(() => io.walk("/game", _ => true))
    .filter_map(entry => if entry.stat.kind is :folder { copy entry.name } else { none })
    .sorted()
}

test "a restore doesn't leave a newer save's folder empty" with scenarios {
  with_game(() => {
    watcher = start_watching()
    for number in 1..=3 {
      write_file("/game/index", "latest {number}")
      write_file("/game/save{number}/a", "level {number}")
      wait(10s)
    }

    expect news(watcher)[1] == "capture 3: index, save1/a, save2/a"
    _ = output_of("restore /game 3")
    expect game_folders() == ["save1", "save2"] and read_file("/game/index") == "latest 2"
  })
}

table Spot | folder: Str {
  top      | ""
  save     | "save/"
  deep     | "save/deep/"
  deeper   | "save/deep/er/"
  other    | "other/"
}

// `gone` is a file that the restored capture doesn't have, and that the game has already removed.
type Thing = older | newer | gone | log | empty_folder

type Things = List<(Spot, Thing)> where it.size <= 5

// Leaves a game whose capture 2 has the older things, and returns the folders that should be left
// after that's restored: those that have anything in them but newer files.
fn lay_out(things: Things) -> List<Text> {
  watcher = start_watching()
  for level, kinds in [[Thing.older, Thing.older], [Thing.newer, Thing.gone]] {
    save_level(level + 2)
    for (spot, thing) in things {
      if kinds.has(thing) { write_file("/game/{spot.folder}{thing.name}.sav", "level 1") }
    }

    wait(10s)
  }

  watcher.signal(:kill)
  var staying = Set<Text>()
  for (spot, thing) in things {
    match thing {
      :older | :newer => {}
      :gone => remove_file("/game/{spot.folder}gone.sav")
      :log => write_file("/game/{spot.folder}game.log", "started\n")
      :empty_folder => scenarios.main_host()
        .run_function(() => { io.make_folders(system.any_path("/game/{spot.folder}empty")) })
    }

    was_emptied = thing is :newer
      or (thing is :gone and things.any(((place, kind)) => {
        kind is :newer and place.folder.starts_with(spot.folder)
      }))

    if not was_emptied { staying.add(spot.folder) }
    if thing is :empty_folder { staying.add("{spot.folder}empty/") }
  }

  wait(10s)
  game_folders().filter(folder => staying.any(kept => kept.starts_with("{folder}/")))
}

test "a restore removes the folders that it has emptied, and no others" (things: Things)
    with scenarios {
  set_time_limit(120s)
  with_game(() => {
    staying = lay_out(things)
    _ = output_of("restore /game 2")
    expect game_folders() == staying
  })
}

test "a restore that's killed twice and then run again removes the folders that it emptied"
    with scenarios {
  set_time_limit(120s)
  with_game(() => {
    staying = lay_out([(:deeper, :newer), (:other, :gone)])
    operation = each(1..=most_operations)
    for _ in 0..2 { kill_at(operation, "restore /game 2") }
    _ = output_of("restore /game 2")
    expect game_folders() == staying and staying == ["other"]
  })
}

test "a restore that leaves no file at all keeps the game's folder" with scenarios {
  with_game(() => {
    _ = output_of("capture /game")
    for name in ["hero.sav", "world.sav"] { remove_file("/game/{name}") }
    _ = output_of("capture /game")
    save_level(2)
    _ = output_of("restore /game 2")
    expect scenarios.main_host().run_function(() => io.list_names("/game")) == []
  })
}

test "an emptied folder that can't be removed is reported, and doesn't stop the restore"
    with scenarios {
  with_game(() => {
    _ = lay_out([(:deep, :newer)])
    set_mode("/game/save", 0x140)
    ran = run_command("restore /game 2")
    expect ran.exit_code == 0 and ran.stderr.contains("save/deep") and ran.stderr.lines().size == 1
    expect not output_of("list").contains("didn't finish")
  })
}
