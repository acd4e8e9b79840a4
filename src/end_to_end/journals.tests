// A database's -wal, -shm and -journal files go where the database does.
import server/scenarios { read_file, remove_file, wait, write_file }
import ../main { with_game }
import ./helpers/disk { files_in, hero_and_world }
import ./helpers/games { Letter, Letters, save_level }
import ./helpers/running { output_of, start_watching }
import ./helpers/vaults { set_apart, slots_of }

test "a crash that leaves a journal is still cut short, and a restore removes the journal"
    with scenarios {
  with_game(() => {
    capture = "--vault vault capture quest --settle 50ms"
    for level in 1..=3 {
      write_file("quest/player.json", "level {level}")
      write_file("quest/world.db", "day {level}")
      expect output_of(capture) == "capture {level}: player.json, world.db\n"
    }

    write_file("quest/world.db", "day 4")
    write_file("quest/world.db-journal", "was day 3")
    expect output_of(capture)
      == "capture 4: player.json, world.db, world.db-journal - SUSPICIOUS: player.json was left behind. The last good capture is pinned.\n"
    expect output_of("--vault vault restore quest 3").lines() == [
      "preserved what was there as capture 5",
      "restored capture 3: player.json, world.db",
      "removed what that capture doesn't have: world.db-journal",
    ]
    expect files_in("quest") == Map.of_pairs([("player.json", "level 3"), ("world.db", "day 3")])
  })
}

test "a journal that's always there doesn't split a save" with scenarios {
  with_game(() => {
    capture = "--vault vault capture quest --settle 50ms"
    files = "player.json, world.db, world.db-wal"
    write_file("quest/player.json", "level 1")
    write_file("quest/world.db", "day 1")
    write_file("quest/world.db-wal", "noon 1")
    expect output_of(capture) == "capture 1: {files}\n"
    write_file("quest/player.json", "")
    write_file("quest/world.db", "day 2")
    write_file("quest/world.db-wal", "noon 2")
    expect output_of(capture)
      == "capture 2: {files} - SUSPICIOUS: player.json is blank. The last good capture is pinned.\n"
    expect output_of("--vault vault restore quest 1")
      == "preserved what was there as capture 3\nrestored capture 1: {files}\n"
    expect files_in("quest") == Map.of_pairs([
      ("player.json", "level 1"),
      ("world.db", "day 1"),
      ("world.db-wal", "noon 1"),
    ])
  })
}

data Sitting { written: Letters?, removed: Letter?, journaled: Letters?, is_watched: Bool }

type Sittings = List<Sitting> where it.size <= 6

test "files that share a slot without journals share one with them" (sittings: Sittings)
    with scenarios {
  set_time_limit(120s)
  with_game(() => {
    games: List<Text> = ["plain", "quest"]
    for name in games {
      for file in Letter.all { write_file("/{name}/{file.name}.sav", "level 1") }
      _ = output_of("capture /{name}")
    }

    for at, sitting in sittings {
      watcher = if sitting.is_watched { start_watching("/plain /quest") } else { none }
      for name in games {
        if sitting.removed is some(file) and read_file("/{name}/{file.name}.sav") is not none {
          remove_file("/{name}/{file.name}.sav")
        }

        for file in sitting.written?.list() else [] {
          write_file("/{name}/{file.name}.sav", "level {at + 2}")
        }
      }

      for file in sitting.journaled?.list() else [] {
        write_file("/quest/{file.name}.sav-wal", "noon {at + 2}")
      }

      wait(10s)
      if watcher is some(running) { running.signal(:kill) }
      for name in games { _ = output_of("capture /{name}") }
      for slot in slots_of("plain") {
        expect slots_of("quest").any(whole => slot.all(file => whole.has(file)))
      }
    }
  })
}

test "a restore removes a journal only with its database, and no file that isn't sorted yet"
    with scenarios {
  with_game(() => {
    _ = output_of("capture /game")
    for name in ["new.db", "new.db-wal", "world.sav-wal"] { write_file("/game/{name}", "level 1") }
    if each(false, true) {
      _ = start_watching()
      for name in ["hero.sav", "new.db-wal", "world.sav-wal"] {
        write_file("/game/{name}", "level 2")
      }

      wait(10s)
    }

    var expected = files_in("/game").filter((name, _) => name.starts_with("new"))
    expected["hero.sav"] = "hero 1"
    expected["world.sav"] = "world 1"
    _ = output_of("restore /game 1 --all")
    expect files_in("/game") == expected
  })
}

fn journals() -> List<Text?> {
  ["wal", "shm", "journal"].map(ending => read_file("/game/world.sav-{ending}"))
}

test "with `--only`, a database brings its journals, and loses those that the capture lacks"
    with scenarios {
  with_game(() => {
    set_apart(["world.sav"])
    write_file("/game/world.sav-wal", "wal 1")
    expect output_of("capture /game").ends_with("capture 2: world.sav, world.sav-wal\n")
    save_level(2)
    for ending in ["wal", "shm", "journal"] { write_file("/game/world.sav-{ending}", "new 2") }
    write_file("/game/hero.sav-wal", "wal 2")
    expect output_of("restore /game 2 --only world.sav").lines()[1..] == [
      "restored capture 2: world.sav, world.sav-wal",
      "removed what that capture doesn't have: world.sav-journal, world.sav-shm",
    ]
    expect hero_and_world() == ("hero 2", "world 1") and journals() == ["wal 1", none, none]
    expect read_file("/game/hero.sav-wal") == "wal 2"
    _ = output_of("restore /game 3")
    expect hero_and_world() == ("hero 2", "world 2") and journals() == ["new 2", "new 2", "new 2"]
    _ = output_of("restore /game 2 --only world.sav-wal")
    expect hero_and_world() == ("hero 2", "world 2") and journals() == ["wal 1", "new 2", "new 2"]
  })
}

test "`--only` leaves a journal that's a log, since that isn't preserved" with scenarios {
  with_game(() => {
    _ = output_of("capture /game")
    write_file("/game/world.sav-journal", "day 1")
    _ = output_of("mark /game world.sav-journal log")
    _ = output_of("restore /game 1 --only world.sav")
    expect journals() == [none, none, "day 1"]
  })
}
