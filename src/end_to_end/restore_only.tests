// Putting back some of a slot's files with `--only`.
import io
import server/scenarios { read_file, remove_file, run_command, start_command, wait, write_file }
import ../main { with_game }
import ./helpers/disk { hero_and_world, remove_tree }
import ./helpers/games { capture_quest, save_letters, save_level, with_habit, write_letters }
import ./helpers/running {
  at_each_operation, listed_as, news, output_of, refusal, shown_as, start_watching, undated_list,
}
import ./helpers/vaults { copies, saved_history }

test "`--only` puts back one file of a slot, and the others keep their progress" with scenarios {
  with_game(() => {
    (capture, restore) =
      ("--vault vault capture quest --settle 50ms", "--vault vault restore quest")
    files = "index.dat, slot1.sav, slot2.sav"
    write_file("quest/index.dat", "2 slots")
    write_file("quest/slot1.sav", "Ann, level 30")
    write_file("quest/slot2.sav", "Bo, level 9")
    expect output_of(capture) == "capture 1: {files}\n"
    write_file("quest/slot2.sav", "Bo, level 10")
    expect output_of(capture) == "capture 2: {files}\n"
    write_file("quest/slot1.sav", "")
    expect output_of(capture)
      == "capture 3: {files} - SUSPICIOUS: slot1.sav is blank. The last good capture is pinned.\n"
    expect run_command("{restore} 1 --only slot1.sav --only slot3.sav")
      == refusal("capture 1 has no copy of slot3.sav")
    misused = run_command("{restore} 1 --only slot1.sav {each("--all", "--slot slot1.sav")}")
    expect misused.exit_code == 2 and misused.stdout == ""
    expect output_of("{restore} 1 --only slot1.sav")
      == "preserved what was there as capture 4\nrestored capture 1: slot1.sav\n"
    expect read_file("quest/slot1.sav") == "Ann, level 30"
    expect read_file("quest/slot2.sav") == "Bo, level 10"
    expect output_of("--vault vault show quest 5")
      == "index.dat: 7 B\nslot1.sav: 13 B\nslot2.sav: 12 B\n"
    expect output_of("{restore} 1 --only slot2.sav --only slot1.sav --only slot2.sav")
      == "preserved what was there as capture 6\nrestored capture 1: slot1.sav, slot2.sav\n"
  })
}

test "`--only` leaves a newer file, lists the whole slot, and is undone by what it preserved"
    with scenarios {
  with_game(() => {
    watcher = start_watching()
    save_level(2)
    write_file("/game/pets.sav", "pets 2")
    wait(10s)
    expect output_of("restore /game 1 --only hero.sav")
      == "preserved what was there as capture 3\nrestored capture 1: hero.sav\n"
    wait(2m)
    expect hero_and_world() == ("hero 1", "world 2") and read_file("/game/pets.sav") == "pets 2"
    expect undated_list().last_items(4) == [
      "4 19 B unsettled; restored from 1",
      "3 19 B trusted; pinned; preserved before a restore",
      "2 19 B trusted",
      "1 13 B trusted; pinned",
    ]
    expect news(watcher).size == 1 and watcher.stderr() == ""
    _ = output_of("restore /game 3")
    expect hero_and_world() == ("hero 2", "world 2") and read_file("/game/pets.sav") == "pets 2"
  })
}

test "the names given to `--only` choose the slots, and are printed in order" with scenarios {
  with_game(() => {
    write_letters("abcde", 1)
    _ = start_watching("/quest")
    for letters in ["ac", "bd", "e"] { write_letters(letters, 2) }
    expect output_of("restore /quest 1 --only c.sav --only b.sav").lines()[1..]
      == ["restored capture 1: b.sav, c.sav"]
    for number in [5, 6] {
      expect output_of("show /quest {number}") == "a.sav: 5 B\nb.sav: 5 B\nc.sav: 5 B\nd.sav: 5 B\n"
    }

    expect "abcde".char_list().filter_map(letter => read_file("/quest/{letter}.sav"))
      == ["a 102", "b 101", "c 101", "d 102", "e 102"]
  })
}

test "`--only` names a log, or a file that the capture has no copy of, and changes nothing"
    with scenarios {
  with_game(() => {
    write_file("/game/game.log", "")
    write_file("/game/pets.sav", "pets 1")
    _ = output_of("capture /game")
    remove_file("/game/pets.sav")
    _ = output_of("capture /game")
    write_file("/game/game.log", "started\n")
    write_file("/game/new.sav", "new")
    _ = output_of("mark /game world.sav log")
    if each(false, true) { remove_tree("/game") }
    was = scenarios.main_host().edit_disk(disk => copy disk.files)
    (names, message) = each(
      ("world.sav", "world.sav is a log, so it isn't restored"),
      ("game.log", "game.log is a log, so it isn't restored"),
      ("pets.sav", "capture 2 has no copy of pets.sav"),
      ("new.sav --only x", "capture 2 has no copy of new.sav, and capture 2 has no copy of x"),
    )

    had_folder = scenarios.main_host().run_function(() => io.exists("/game"))
    expect run_command("restore /game 2 --only hero.sav --only {names}") == refusal(message)
    expect scenarios.main_host().edit_disk(disk => copy disk.files) == was
    expect scenarios.main_host().run_function(() => io.exists("/game")) == had_folder
  })
}

test "`--only` refuses a file that has only just turned out to be a log" with scenarios {
  with_game(() => {
    write_file("/game/game.log", "")
    _ = output_of("capture /game")
    write_file("/game/game.log", "started\n")
    expect run_command("restore /game 1 --only hero.sav --only game.log")
      == refusal("game.log is a log, so it isn't restored")
  })
}

test "`--only` takes a name that can't be printed as `show` has it, unless that fits several"
    with scenarios {
  with_game(() => {
    names: List<Text> = ["a\u{1}", "b\u{1}", "b\u{2}"]
    for name in names { write_file("/game/{name}", "level 1") }
    _ = output_of("capture /game")
    for name in names { write_file("/game/{name}", "level 2") }
    expect output_of("show /game 1").starts_with("a\u{fffd}: 7 B")
    expect run_command("restore /game 1 --only b\u{fffd}").stderr.contains("several files")
    _ = output_of("restore /game 1 --only a\u{fffd} --only b\u{2}")
    expect names.filter_map(name => read_file("/game/{name}")) == ["level 1", "level 2", "level 1"]
  })
}

test "`--only` is refused if the game has another file of the slot open" with scenarios {
  with_game(() => {
    _ = output_of("capture /game")
    save_level(2)
    _file = scenarios.main_host().run_function(() => io.open_to_write("/game/world.sav"))
    expect run_command("restore /game 1 --only hero.sav")
      == refusal(`"world.sav" is open for writing, so quit the game`)
    expect hero_and_world() == ("hero 2", "world 2")
  })
}

test "`--only` doesn't trust the half of a save that it keeps" with scenarios {
  with_game(() => {
    _ = output_of("capture /game")
    write_file("/game/hero.sav", "hero 2")
    command = start_command("restore /game 1 --only hero.sav")
    wait(1s)
    write_file("/game/world.sav", "world 2")
    expect command.wait_for_exit(1m) == 0
    expect output_of("capture /game") == "nothing new to capture\n"
    expect saved_history().captures.map(made => made.is_trusted()) == [true, false, false]
  })
}

test "a save of another file during `--only` stays, and is captured" with scenarios {
  set_time_limit(120s)
  with_game(() => {
    _ = output_of("capture /game")
    save_level(2)
    (_, saved) = at_each_operation(
      () => run_command("restore /game 1 --only hero.sav"),
      () => write_file("/game/world.sav", "world 3"),
    )
    if saved is none { return }
    _ = output_of("capture /game")
    expect read_file("/game/world.sav") == "world 3" and copies().has("world 3")
  })
}

test "a file that `--only` doesn't name stays left behind, and one that it names is as captured"
    with scenarios {
  with_habit(() => {
    write_letters("a", 4)
    (name, behind) = each(("a", "bc"), ("b", "c"))
    _ = output_of("restore /quest 3 --only {name}.sav")
    expect shown_as("left behind", 5) == behind and listed_as("trusted") == [3]
    expect capture_quest() == "nothing new to capture\n"
    _ = save_letters("d", 4)
    expect shown_as("left behind", 6) == behind
  })
}

test "a cut-short save pins what `--only` left before it" with scenarios {
  with_habit(() => {
    write_letters("abc", 4)
    _ = output_of("restore /quest 3 --only a.sav")
    _ = save_letters("b", 5)
    expect listed_as("unsettled") == [5] and listed_as("pinned") == [3, 4, 5]
  })
}
