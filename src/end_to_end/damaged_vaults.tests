// A catalog whose records are damaged or lost.
import system
import server/scenarios { CommandResult, read_file, remove_file, run_command, wait, write_file }
import ../contents
import ../main { with_game }
import ./helpers/disk { bytes_at, hero_and_world, no_access, set_mode }
import ./helpers/games { capture_a_loss, restore_each, save_level }
import ./helpers/running { news, output_of, start_watching, undated_list }
import ./helpers/vaults { copies, edit_vault, make_vault_bare, records_of }

// Changes the first mention of some text in catalog.json.
fn garble_catalog(from: Str, to: Str) {
  edit_vault((path, bytes) => match bytes.cut_bytes(from) {
    (before, some(after)) if path.ends_with("/catalog.json") => concat([before, to, after])
    else => bytes
  })
}

test "a name that's damaged in the catalog isn't restored as it stands" with scenarios {
  with_game(() => {
    _ = output_of("capture /game")
    save_level(2)
    _ = output_of("capture /game")
    garble_catalog("hero.sav", "herm.sav")
    ran = run_command("restore /game 1")
    expect hero_and_world() == ("hero 1", "world 1") and read_file("/game/herm.sav") is none
    expect ran.exit_code == 0 and ran.stderr.contains("damaged")
  })
}

test "a digest that's damaged in the catalog doesn't get the real copy removed" with scenarios {
  with_game(() => {
    _ = output_of("capture /game")
    digest = contents.measure("hero 1").digest
    garble_catalog(digest, "{digest.first_bytes(63)}{if digest.ends_with("0") { 1 } else { 0 }}")
    save_level(2)
    expect run_command("capture /game").stdout == "capture 2: hero.sav, world.sav\n"
    expect copies() == ["hero 1", "hero 2", "world 1", "world 2"]
  })
}

type Damage =
  | flip(at: u16, bit: u8)
  | cut(at: u16)
  | grow(u8)
  | zero
  | lose
  | lock_out
  | make_a_folder
  | take_another_games

fn Damage.apply(self, path: Str) {
  var bytes = bytes_at(path)
  match self {
    :flip(at, bit) => bytes[Int(at) % bytes.size] ^= u8(1 << (bit % 8))
    :cut(at) => bytes.truncate(Int(at) % bytes.size)
    :grow(byte) => bytes.push(byte)
    :zero => bytes = List.filled(bytes.size, u8(0))
    :lose => return remove_file(path)
    :lock_out => return set_mode(system.any_path(path), no_access)
    :make_a_folder => {
      remove_file(path)
      return write_file("{path}/junk", bytes)
    }
    :take_another_games => {
      for level in 1..=9 {
        write_file("/other/a.sav", "level {level}")
        _ = output_of("capture /other")
      }

      bytes = bytes_at(records_of("other")[0])
    }
  }

  write_file(path, bytes)
}

table Errand | arguments: Str             | changes_the_vault: Bool {
  list       | "list /game"               | false
  show       | "show /game 2"             | false
  capture    | "capture /game"            | true
  restore    | "restore /game 1"          | true
  trust      | "trust /game 2"            | true
  unpin      | "unpin /game 1"            | true
  mark       | "mark /game world.sav log" | true
}

// Runs a command after damage to each of the game's records in turn, and checks that it ends as it
// does with no damage.
test "damage to any one record is reported, costs nothing, and is repaired by the next change" (
  damage: Damage,
  errand: Errand,
) with scenarios {
  set_time_limit(120s)
  var expected = CommandResult {}, listed = List<Text>(), count = 0
  var files: (Text?, Text?) = (none, none), held = List<Text>()
  with_game(() => {
    capture_a_loss()
    count = records_of("game").size
    expected = run_command(errand.arguments)
    (listed, files, held) = (undated_list(), hero_and_world(), copies())
  })

  for at in 0..count {
    with_game(() => {
      capture_a_loss()
      damage.apply(records_of("game")[at])
      ran = run_command(errand.arguments)
      expect ran.exit_code == 0 and ran.stdout == expected.stdout
      expect ran.stderr.lines() is [line] and line.contains("damaged")
      if not errand.changes_the_vault { _ = run_command("unpin /game 2") }
      expect undated_list() == listed and hero_and_world() == files
      expect copies().filter(text => not text.starts_with("level")) == held

      // The repair has brought back the protection too.
      remove_file(records_of("game")[(at + 1) % count])
      expect run_command("list /game").exit_code == 0
    })
  }
}

test "a record that has gone back to an older version costs nothing" with scenarios {
  with_game(() => {
    _ = output_of("capture /game")
    path = copy records_of("game")[each(0..records_of("game").size)]
    older = bytes_at(path)
    save_level(2)
    _ = output_of("--keep 1 capture /game")
    write_file(path, older)
    expect restore_each() == [("hero 2", "world 2")]
  })
}

test "after a capture is interrupted, the next one leaves it in both records" with scenarios {
  set_time_limit(120s)
  with_game(() => {
    _ = output_of("capture /game")
    save_level(2)
    wait(10s)
    _ = simulate(() => run_command("--keep 1 capture /game"))
    _ = output_of("--keep 1 capture /game")
    scenarios.power_loss()
    remove_file(records_of("game")[each(0, 1)])
    expect run_command("restore /game 2").exit_code == 0
  })
}

test "a watcher reports a damaged record once, and repairs it" with scenarios {
  with_game(() => {
    watcher = start_watching()
    garble_catalog("hero.sav", "herm.sav")
    wait(5m)
    expect watcher.stderr().lines() is [line] and line.contains("catalog.json in game-")
    expect news(watcher) == [] and restore_each() == [("hero 1", "world 1")]
  })
}

test "if every record is damaged, commands fail and change nothing" (damage: Damage, errand: Errand)
    with scenarios {
  set_time_limit(120s)
  with_game(() => {
    capture_a_loss()
    for path in records_of("game") { damage.apply(path) }
    was = scenarios.main_host().edit_disk(disk => copy disk.files)
    ran = run_command(errand.arguments)
    expect ran.exit_code == 1 and ran.stdout == "" and ran.stderr.contains("the catalog in")
    expect scenarios.main_host().edit_disk(disk => copy disk.files) == was
  })
}

test "if the catalog is lost, the copies aren't thrown away" with scenarios {
  with_game(() => {
    _ = output_of("capture /game")
    save_level(2)
    edit_vault((path, bytes) => if path.ends_with(".json") { none } else { bytes })
    expect run_command("capture /game").exit_code == 1 and copies() == ["hero 1", "world 1"]
  })
}

test "a catalog that's cut short is refused, and neither it nor a copy is replaced" with scenarios {
  with_game(() => {
    _ = output_of("capture /game")
    save_level(2)
    if each(false, true) { make_vault_bare() }
    edit_vault((path, bytes) => if path.ends_with(".json") { copy bytes[..40] } else { bytes })

    for command in ["capture /game", "restore /game 1", "mark /game hero.sav log", "list"] {
      ran = run_command(command)
      expect ran.exit_code == 1 and ran.stderr.contains("is damaged")
    }

    expect copies() == ["hero 1", "world 1"] and hero_and_world() == ("hero 2", "world 2")
  })
}

test "a catalog with an impossible count is refused" with scenarios {
  with_game(() => {
    _ = output_of("capture /game")
    count = each(1, Int.max_value())
    make_vault_bare()
    edit_vault((_, bytes) => bytes.replace(`"next_number":2`, "\"next_number\":{count}"))
    save_level(2)
    ran = run_command("capture /game")
    expect ran.exit_code == 1 and ran.stderr.contains("its captures are misnumbered")
  })
}

test "a catalog that gives one number to two captures is refused" with scenarios {
  with_game(() => {
    _ = output_of("capture /game")
    save_level(2)
    _ = output_of("capture /game")
    make_vault_bare()
    edit_vault((_, bytes) => bytes.replace(`"number":2`, `"number":1`))
    ran = run_command(each("capture /game", "restore /game 1", "trust /game 1", "list"))
    expect ran.exit_code == 1 and ran.stderr.contains("its captures are misnumbered")
    expect hero_and_world() == ("hero 2", "world 2") and copies().size == 4
  })
}

test "one game's damaged catalog doesn't hide another's list" with scenarios {
  with_game(() => {
    write_file("/art/a.sav", "a 1")
    _ = output_of("capture /art")
    _ = output_of("capture /game")
    edit_vault((path, bytes) => if path.contains("/art-") { copy bytes[..1] } else { bytes })
    ran = run_command("list")
    expect ran.exit_code == 1 and ran.stdout == output_of("list /game")
  })
}

type Fate = sound | cut_short | lost
type Fates = List<Fate> where 1 <= it.size <= 4

test "every game is either listed or reported" (fates: Fates) with scenarios {
  with_game(() => {
    for number, fate in fates {
      write_file("/game{number}/a.sav", "a 1")
      _ = output_of("capture /game{number}")
      edit_vault((path, bytes) => {
        if not (path.contains("/game{number}-") and path.ends_with(".json")) { return bytes }
        match fate {
          :sound => bytes
          :cut_short => copy bytes[..40]
          :lost => none
        }
      })
    }

    ran = run_command("list")
    expect ran.exit_code == if fates.all(fate => fate is :sound) { 0 } else { 1 }
    for number, fate in fates {
      expect ran.stdout.contains("/game{number}\n") == (fate is :sound)
      expect ran.stderr.contains("the catalog in game{number}-") == (fate is not :sound)
    }
  })
}
