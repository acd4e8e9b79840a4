// Files and folders that can't be read are reported, and aren't taken for lost.
import server/scenarios { read_file, run_command, wait, write_file }
import ../main { with_game }
import ./helpers/disk { full_access, hero_and_world, no_access, set_mode }
import ./helpers/games { save_level }
import ./helpers/running { news, output_of, refusal, start_watching }
import ./helpers/vaults { copies, set_apart }

test "a file that can't be read stops its slot, and isn't taken for lost, until it's marked as a log"
    with scenarios {
  with_game(() => {
    _ = output_of("capture /game")
    listed = output_of("list")
    save_level(2)
    set_mode("/game/world.sav", no_access)
    expect run_command("capture /game")
      == refusal(`"hero.sav" wasn't captured: "/game/world.sav": access is denied`)
    expect output_of("list") == listed and copies() == ["hero 1", "world 1"]
    _ = output_of("mark /game world.sav log")
    expect output_of("capture /game") == "capture 2: hero.sav\n"
  })
}

test "a file that can't be read isn't taken for a log by its name" with scenarios {
  with_game(() => {
    write_file("/game/000003.log", "\u{1}")
    set_mode("/game/000003.log", no_access)
    expect run_command("capture /game").exit_code == 1
    set_mode("/game/000003.log", full_access)
    expect output_of("capture /game") == "capture 1: 000003.log, hero.sav, world.sav\n"
  })
}

test "a slot that can't be read doesn't stop another, and is captured once it can be"
    with scenarios {
  with_game(() => {
    watcher = start_watching()
    save_level(2)
    wait(10s)
    save_level(3)
    set_mode("/game/hero.sav", no_access)
    wait(10s)
    write_file("/game/other.sav", "other 1")
    wait(10s)
    expect news(watcher)[1..] == ["capture 3: other.sav"]
    expect watcher.stderr().contains("hero.sav wasn't captured, and will be tried again")

    set_mode("/game/hero.sav", full_access)
    wait(1m)
    expect news(watcher)[2..] == ["capture 4: hero.sav, world.sav"]

    watcher.signal(:kill)
    write_file("/game/other.sav", "other 2")
    set_mode("/game/hero.sav", no_access)
    ran = run_command("capture /game")
    expect ran.exit_code == 1 and ran.stdout == "capture 5: other.sav\n"
  })
}

test "each slot that can't be captured is reported" with scenarios {
  with_game(() => {
    set_apart(["world.sav"])
    set_mode("/game/hero.sav", no_access)
    set_mode("/game/world.sav", no_access)
    ran = run_command("capture /game")
    expect ran.exit_code == 1 and ran.stderr.count("wasn't captured") == 2
  })
}

test "every slot is either captured or reported" with scenarios {
  with_game(() => {
    set_apart(["0.sav", "1.sav", "2.sav"])
    are_readable = [each(false, true), each(false, true), each(false, true)]
    for number, is_readable in are_readable {
      write_file("/game/{number}.sav", "level 1")
      if not is_readable { set_mode("/game/{number}.sav", no_access) }
    }

    ran = run_command("capture /game")
    expect ran.exit_code == if are_readable.has(false) { 1 } else { 0 }
    for number, is_readable in are_readable {
      expect ran.stdout.contains("{number}.sav") == is_readable
      expect ran.stderr.contains("{number}.sav") != is_readable
    }
  })
}

// A folder can't be read if it can't be listed, or can't be entered.
fn unreadable_folder_mode() -> Int { each(no_access, 0x40, 0x100) }

test "a folder that can't be read is reported and left out" with scenarios {
  with_game(() => {
    write_file("/game/locked/a.sav", "a 1")
    set_mode("/game/locked", unreadable_folder_mode())
    expect output_of("capture /game").lines() == [
      "locked isn't protected, since it's a link or can't be read",
      "capture 1: hero.sav, world.sav",
    ]
  })
}

test "a watcher reports a folder that can't be read, and takes it up once it can be"
    with scenarios {
  with_game(() => {
    write_file("/game/locked/a.sav", "a 1")
    set_mode("/game/locked", unreadable_folder_mode())
    watcher = start_watching()
    expect watcher.stdout().contains("/game: locked isn't protected")
    expect watcher.stdout().ends_with("/game: capture 1: hero.sav, world.sav\n")
    set_mode("/game/locked", full_access)
    wait(1m)
    expect watcher.stdout().ends_with("/game: capture 2: locked/a.sav\n")
    write_file("/game/locked/a.sav", "")
    wait(70s)
    expect watcher.stdout().contains("SUSPICIOUS: locked/a.sav is blank") and watcher.stderr() == ""
  })
}

test "a captured file hasn't vanished just because its folder can't be read" with scenarios {
  with_game(() => {
    write_file("/game/locked/a.sav", "a 1")
    _ = output_of("capture /game")
    listed = output_of("list")
    save_level(2)
    set_mode("/game/locked", no_access)
    ran = run_command("capture /game")
    expect ran.exit_code == 1 and ran.stdout.starts_with("locked isn't protected")
    expect output_of("list") == listed and copies() == ["a 1", "hero 1", "world 1"]
  })
}

test "a game's folder that can't be read isn't taken for empty" with scenarios {
  with_game(() => {
    _ = output_of("capture /game")
    listed = output_of("list")
    set_mode("/game", unreadable_folder_mode())
    expect run_command("capture /game").exit_code == 1
    expect output_of("list") == listed
  })
}

test "a restore is refused if what's there can't be read, and so can't be preserved"
    with scenarios {
  with_game(() => {
    write_file("/game/locked/a.sav", "a 1")
    _ = output_of("capture /game")
    save_level(2)
    write_file("/game/locked/a.sav", "a 2")
    path: Path = if each(false, true) { "/game/world.sav" } else { "/game/locked" }
    set_mode(path, no_access)
    ran = run_command("restore /game 1")
    expect ran.exit_code == 1 and ran.stderr.ends_with("access is denied\n")
    set_mode(path, full_access)
    expect hero_and_world() == ("hero 2", "world 2") and read_file("/game/locked/a.sav") == "a 2"
    expect not output_of("list").contains("didn't finish")
  })
}
