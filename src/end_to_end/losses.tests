// Saves that shrink, go blank or vanish, and which captures are pinned, trusted and kept.
import file_details
import io
import server/scenarios { read_file, remove_file, run_command, write_file }
import ../main { with_game }
import ./helpers/games { restored_over_level_9, save_level }
import ./helpers/running { output_of, refusal }
import ./helpers/vaults { captured_levels, copies, saved_history }

test "a save that's blank or gone pins the capture before it" with scenarios {
  with_game(() => {
    _ = output_of("capture /game")
    write_file("/game/hero.sav", "")
    remove_file("/game/world.sav")
    expect output_of("capture /game").contains("SUSPICIOUS: hero.sav is blank, world.sav is gone")
    expect output_of("list /game").ends_with("13 B  trusted; pinned\n")
  })
}

test "a loss is captured, restored and then left alone, with the default or a short settling time"
    with scenarios {
  with_game(() => {
    expect output_of("capture /game --settle 50ms") == "capture 1: hero.sav, world.sav\n"
    write_file("/game/world.sav", "")
    expect output_of("capture /game")
      == "capture 2: hero.sav, world.sav - SUSPICIOUS: world.sav is blank. The last good capture is pinned.\n"
    expect output_of("restore /game 1")
      == "preserved what was there as capture 3\nrestored capture 1: hero.sav, world.sav\n"
    expect output_of("capture /game --settle 50ms") == "nothing new to capture\n"
    expect run_command("capture /game --settle 0s").exit_code == 2
  })
}

test "a file has vanished if its folder has become a file or a link" with scenarios {
  with_game(() => {
    write_file("/game/profile/a.sav", "a 1")
    _ = output_of("capture /game")
    is_link = each(false, true)
    scenarios.main_host().run_function(() => {
      io.rename("/game/profile", "/elsewhere")
      if is_link {
        file_details.make_symlink("/elsewhere", "/game/profile")
      } else {
        io.save("/game/profile", "junk")
      }
    })

    expect output_of("capture /game").contains("SUSPICIOUS: profile/a.sav is gone")
    write_file("/elsewhere/a.sav", "a 2")
    expect run_command("restore /game 1").exit_code == 1 and read_file("/elsewhere/a.sav") == "a 2"
  })
}

test "a new game is trusted once the player says so, and the old one stays until it's unpinned"
    with scenarios {
  with_game(() => {
    _ = output_of("capture /game")
    write_file("/game/hero.sav", "h1")
    expect output_of("capture /game").contains("SUSPICIOUS")
    _ = output_of("trust /game 2")
    write_file("/game/hero.sav", "h2")
    expect output_of("--keep 1 capture /game") == "capture 3: hero.sav, world.sav\n"
    expect copies() == ["h2", "hero 1", "world 1"]
    _ = output_of("unpin /game 1")
    write_file("/game/hero.sav", "h3")
    _ = output_of("--keep 1 capture /game")
    expect copies() == ["h3", "world 1"]
    expect run_command("{each("trust", "unpin")} /game 1") == refusal("there's no capture 1")
  })
}

test "old captures make way, and their copies go with them" with scenarios {
  with_game(() => {
    for level in 1..=5 {
      save_level(level)
      _ = output_of("--keep 2 capture /game")
    }

    expect output_of("list /game").lines().size == 4
      and copies() == ["hero 4", "hero 5", "world 4", "world 5"]
    expect run_command("--keep 0 capture /game").exit_code == 2
  })
}

test "a clock that's reset doesn't change which capture is the last good one" with scenarios {
  with_game(() => {
    _ = output_of("capture /game")
    scenarios.move_clock(-24h * 3650)
    save_level(2)
    _ = output_of("--keep 1 capture /game")
    write_file("/game/hero.sav", "")
    _ = output_of("--keep 1 capture /game")
    expect saved_history().pinned == Set.of([2]) and captured_levels() == [2, none]
  })
}

test "whatever fails as a loss is captured, the last good save ends up pinned" with scenarios {
  set_time_limit(120s)
  with_game(() => {
    _ = output_of("capture /game")
    write_file("/game/hero.sav", "")
    _ = simulate(() => run_command("--keep 1 capture /game"))
    _ = output_of("--keep 1 capture /game")
    scenarios.power_loss()
    save_level(2)
    _ = output_of("--keep 1 capture /game")
    expect saved_history().pinned == Set.of([1])
    expect restored_over_level_9(1) == ("hero 1", "world 1")
  })
}
