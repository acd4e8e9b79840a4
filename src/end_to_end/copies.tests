// A capture is one whole save, whatever the game writes or the disk does while it's copied.
import server/scenarios { CommandResult, run_command, wait, write_file }
import ../contents
import ../main { with_game }
import ./helpers/games { restore_each, save_level }
import ./helpers/running { at_each_operation, output_of, start_watching }
import ./helpers/vaults { captured_levels, copies, saved_history }

test "a save during a capture is never mixed with the one before" with scenarios {
  with_game(() => {
    (ran, _) = at_each_operation(() => run_command("capture /game"), () => save_level(2))
    expect ran == CommandResult { stdout: "capture 1: hero.sav, world.sav\n" }
    expect copies() is ["hero 1", "world 1"] | ["hero 2", "world 2"]
  })
}

test "a save that adds a file during a capture isn't captured without it" with scenarios {
  with_game(() => {
    (ran, _) = at_each_operation(
      () => run_command("capture /game"),
      () => {
        save_level(2)
        write_file("/game/pets.sav", "pets 2")
      },
    )

    expect ran.exit_code == 0
    expect copies() is ["hero 1", "world 1"] | ["hero 2", "pets 2", "world 2"]
  })
}

table Newcomer    | path: Str {
  beside          | "pets.sav"
  in_a_new_folder | "pets/cat.sav"
  journal         | "world.sav-wal"
}

table Copier | arguments: Str {
  capture    | "capture /game"
  restore    | "restore /game 1"
}

test "whichever command copies a save, and whatever file that adds, no capture has only part of it"
    with scenarios {
  set_time_limit(120s)
  with_game(() => {
    _ = output_of("capture /game")
    save_level(2)
    (copier, newcomer) = (each(Copier.all), each(Newcomer.all))
    _ = at_each_operation(
      () => run_command(copier.arguments),
      () => {
        save_level(3)
        write_file("/game/{newcomer.path}", "new")
      },
    )

    for made in saved_history().captures {
      if made.contents_of("world.sav") == contents.measure("world 3") {
        expect made.contents_of(newcomer.path) == contents.measure("new")
      }
    }
  })
}

test "the watcher never mixes two saves, even if the game pauses between its files" with scenarios {
  with_game(() => {
    watcher = start_watching()
    save_level(2)
    (_, began) = at_each_operation(() => wait(4s), () => write_file("/game/hero.sav", "hero 3"))
    if began is none { return }
    write_file("/game/world.sav", "world 3")
    wait(10s)
    watcher.signal(:kill)
    expect copies().has("hero 2") == copies().has("world 2")
    expect captured_levels() is [1, 3] | [1, 2, 3]
  })
}

test "whatever fails during a capture, the list has a whole save that can be restored"
    with scenarios {
  with_game(() => {
    _ = output_of("capture /game")
    save_level(2)
    ran = simulate(() => run_command("--keep 1 capture /game"))
    scenarios.power_loss()
    restored = restore_each()
    expect restored == [("hero 2", "world 2")]
      or (ran.exit_code != 0 and restored == [("hero 1", "world 1")])
  })
}

test "whatever fails during the first capture, the next one works" with scenarios {
  with_game(() => {
    _ = simulate(() => run_command("capture /game"))
    _ = output_of("capture /game")
    scenarios.power_loss()
    expect restore_each() == [("hero 1", "world 1")]
  })
}
