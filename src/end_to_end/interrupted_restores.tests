// Restores that are killed or fail partway, and how they're finished.
import server/scenarios { read_file, run_command, wait, write_file }
import ../main { with_game }
import ./helpers/disk { hero_and_world }
import ./helpers/games { restore_each, save_level }
import ./helpers/running { interrupt_restore, output_of, start_watching }
import ./helpers/vaults { capture_at, saved_history }

test "whatever fails during a restore, nothing is lost, and a mix is owned up to" with scenarios {
  set_time_limit(120s)
  with_game(() => {
    can_swap = each(true, false)
    scenarios.main_host().edit_disk(disk => disk.supports_swaps = can_swap)
    _ = output_of("capture /game")
    save_level(2)
    wait(10s)
    ran = simulate(() => run_command("restore /game 1"))
    scenarios.power_loss()
    left = hero_and_world()
    if ran.exit_code == 0 { expect left == ("hero 1", "world 1") }
    if left != ("hero 1", "world 1") and left != ("hero 2", "world 2") {
      expect output_of("list").contains("The restore of capture 1 didn't finish")
      expect output_of("capture /game").contains("SUSPICIOUS")
    }

    _ = output_of("restore /game 1")
    expect hero_and_world() == ("hero 1", "world 1")
      and not output_of("list").contains("didn't finish")
    expect restore_each().has(("hero 2", "world 2"))
  })
}

test "whatever fails during `--only`, no other file changes, and it can be finished or undone"
    with scenarios {
  set_time_limit(120s)
  with_game(() => {
    can_swap = each(true, false)
    scenarios.main_host().edit_disk(disk => disk.supports_swaps = can_swap)
    write_file("/game/pets.sav", "pets 1")
    _ = output_of("capture /game")
    save_level(2)
    write_file("/game/pets.sav", "pets 2")
    wait(10s)
    command = "restore /game 1 --only hero.sav --only pets.sav"
    ran = simulate(() => run_command(command))
    scenarios.power_loss()
    expect read_file("/game/world.sav") == "world 2"
    if ran.exit_code != 0 { _ = output_of(command) }
    expect hero_and_world() == ("hero 1", "world 2") and read_file("/game/pets.sav") == "pets 1"
    expect not output_of("list").contains("didn't finish")
    expect not capture_at(saved_history(), :newest).is_trusted()
    _ = output_of("restore /game 2")
    expect hero_and_world() == ("hero 2", "world 2") and read_file("/game/pets.sav") == "pets 2"
  })
}

test "a restore that's run again is finished, even if one of its files has turned out to be a log"
    with scenarios {
  with_game(() => {
    write_file("/game/game.log", "")
    _ = output_of("capture /game")
    interrupt_restore()
    write_file("/game/game.log", "started\n")
    _ = output_of("restore /game 1")
    expect not output_of("list").contains("didn't finish")
  })
}

// Returns what the list says about unfinished restores.
fn advice() -> List<Text> {
  output_of("list /game")
    .lines()
    .filter_map(line => line.strip_prefix("  The restore of ").map(rest => copy rest))
}

test "after an interrupted `--only`, the list says which files to name again" with scenarios {
  with_game(() => {
    for name in ["a", "b", "c"] { write_file("/game/{name}", "level 1") }
    _ = output_of("capture /game")
    (arguments, ending) = each(
      ("", "."),
      ("--only world.sav --only a", " with --only for: a, world.sav"),
      ("--only world.sav --only c --only b --only a", " with --only for: a, b, c and 1 more"),
    )
    interrupt_restore("1 {arguments}")
    expect advice() == ["capture 1 didn't finish. Run it again{ending}"]
  })
}

table Request | names: List<Text> {
  whole       | []
  hero        | ["hero.sav"]
  database    | ["world.sav"]
  journal     | ["world.sav-wal"]
  both        | ["hero.sav", "world.sav"]
}

type Requests = List<Request> where 1 <= it.size <= 3

fn only_options(names: [Text]) -> Text { names.map(name => " --only {name}").join("") }

test "following the list's advice finishes what was asked for, and changes no other file" (
  requests: Requests,
) with scenarios {
  set_time_limit(120s)
  with_game(() => {
    files: List<Text> = ["hero.sav", "pets.sav", "world.sav", "world.sav-wal"]
    _ = output_of("capture /game")
    for name in files { write_file("/game/{name}", "level 2") }
    watcher = start_watching()
    for name in files { write_file("/game/{name}", "level 3") }
    wait(10s)
    watcher.signal(:kill)
    number = saved_history().next_number - 1
    for name in files + ["world.sav-shm"] { write_file("/game/{name}", "level 4") }
    wait(10s)
    for request in requests { interrupt_restore("{number}{only_options(request.names)}") }
    for line in advice() {
      names = line.cut_text("--only for: ").1?.split_text(", ").map(name => copy name) else []
      _ = output_of("restore /game {number}{only_options(names)}")
    }

    expect advice() == []
    for name in files {
      was_asked_for = requests.any(request => {
        request is :whole or request.names.any(named => name.starts_with(named))
      })

      expect read_file("/game/{name}") == if was_asked_for { "level 3" } else { "level 4" }
    }
  })
}
