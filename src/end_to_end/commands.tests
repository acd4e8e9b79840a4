// The everyday commands: what they print, how they find a game, and two of them at once.
import file_details
import io
import server/scenarios { read_file, remove_file, run_command, write_file }
import ../main { with_game }
import ./helpers/disk { remove_tree }
import ./helpers/games { save_level }
import ./helpers/running { output_of, refusal, start_watching }

test "a capture is listed with its date, and isn't repeated" with scenarios {
  with_game(() => {
    expect output_of("list") == "there are no captures yet\n"
    expect output_of("capture /game") == "capture 1: hero.sav, world.sav\n"
    expect output_of("capture /game/") == "nothing new to capture\n"
    expect output_of("list /game").lines() == [
      "/game",
      "  not sorted into slots yet: hero.sav, world.sav",
      "    1  2027-03-01 09:00:03  13 B  trusted",
    ]
    expect output_of("list") == output_of("list /game")
  })
}

test "a missing folder, a vault inside the game's or an unknown game is explained" with scenarios {
  with_game(() => {
    expect run_command("capture /none") == refusal(`"/none": no such file or folder`)
    expect run_command("--vault /game/vault capture /game")
      == refusal("the vault and /game have to be separate folders")
    expect run_command("list /game")
      == refusal("there are no captures of /game. To see every game, run: guardian list")
    expect run_command("").exit_code == 2
  })
}

test "`show` prints a capture's copies but no logs, beside a watcher or for a deleted folder"
    with scenarios {
  with_game(() => {
    write_file("/game/a.sav", "a".repeat(4100))
    write_file("/game/notes", "hello")
    _ = output_of("capture /game")
    remove_file("/game/hero.sav")
    _ = output_of("capture /game")
    _ = output_of("mark /game notes log")
    if each(false, true) { _ = start_watching() } else { remove_tree("/game") }
    was = scenarios.main_host().edit_disk(disk => copy disk.files)
    expect output_of("show /game 2") == "a.sav: 4.1 kB\nworld.sav: 7 B\n"
    expect run_command("show /game 3") == refusal("there's no capture 3")
    expect run_command("show /none 1") == run_command("trust /none 1")
    expect scenarios.main_host().edit_disk(disk => copy disk.files) == was
  })
}

test "any path that led to a game still finds it, and no other, once its folder is deleted"
    with scenarios {
  with_game(() => {
    write_file("/card/quest/a.sav", "on the card")
    write_file("/disk/quest/a.sav", "on the disk")
    scenarios.main_host().run_function(() => {
      file_details.make_symlink("/card", "/saves")
      file_details.make_symlink("/card", "saves")
      file_details.make_symlink("/card/quest", "/shortcut")
      file_details.make_symlink("/card/quest", "/disk/card-quest")
    })

    path = each(
      "/card/quest",
      "/card//quest/",
      "/saves/quest",
      "saves/quest",
      "/shortcut",
      "/disk/card-quest/",
    )
    stale = each("", "PWD=/disk")
    _ = output_of("capture /disk/quest")
    _ = output_of("capture {path}")
    listed = output_of("list /card/quest")
    scenarios.main_host().run_function(() => io.remove_tree("/card/quest"))
    expect run_command("PWD=/disk restore quest 1").stderr.contains("there are no captures")
    expect run_command("{stale} list {path}").stdout == listed
    expect run_command("{stale} restore {path} 1").exit_code == 0
    expect read_file("/card/quest/a.sav") == "on the card"
  })
}

test "the help says once that `--only` can be repeated" with scenarios {
  with_game(() => { expect output_of("restore --help").count("repeated") == 1 })
}

table Concurrent | arguments: Str {
  capture        | "capture /game"
  restore        | "restore /game 1"
  restore_only   | "restore /game 1 --only hero.sav"
  trust          | "trust /game 2"
  unpin          | "unpin /game 1"
}

test "two commands at once act as if one ran after the other" (
  first: Concurrent,
  second: Concurrent,
) with scenarios {
  set_time_limit(120s)
  with_game(() => {
    _ = output_of("capture /game")
    write_file("/game/hero.sav", "h")
    _ = output_of("capture /game")
    save_level(2)
    scenarios.check_concurrent(first.arguments, second.arguments, reads: ["list"])
  })
}

test "a loss is trusted, a file is marked as a log, and a restore leaves that and a new one"
    with scenarios {
  with_game(() => {
    capture = "--vault vault capture quest --settle 50ms"
    write_file("quest/a.sav", "123456789")
    write_file("quest/b.sav", "bag 1")
    write_file("quest/c.sav", "cave 1")
    write_file("quest/maps/d.sav", "dunes 1")
    expect output_of(capture) == "capture 1: a.sav, b.sav, c.sav and 1 more\n"
    write_file("quest/a.sav", "123456")
    expect output_of(capture)
      == "capture 2: a.sav, b.sav, c.sav and 1 more - SUSPICIOUS: a.sav shrank. The last good capture is pinned.\n"
    expect output_of("--vault vault trust quest 2") == ""
    expect output_of("--vault vault mark quest b.sav log") == ""
    write_file("quest/a.sav", "abcde")
    write_file("quest/b.sav", "")
    expect output_of(capture) == "capture 3: a.sav, c.sav, maps/d.sav\n"
    expect run_command("--vault vault restore quest 1 --only b.sav")
      == refusal("b.sav is a log, so it isn't restored")
    write_file("quest/new.sav", "new 1")
    expect output_of("--vault vault restore quest 1").lines() == [
      "preserved what was there as capture 4",
      "restored capture 1: a.sav, c.sav, maps/d.sav",
      "new.sav isn't in that capture, so it's as it was",
    ]
    expect ["a", "b", "new"].map(name => read_file("quest/{name}.sav"))
      == ["123456789", "", "new 1"]
    expect run_command("--vault quest/vault capture quest --settle 50ms")
      == refusal("the vault and quest have to be separate folders")
  })
}
