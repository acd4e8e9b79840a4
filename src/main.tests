// These tests run the real main on a simulated machine, whose game has saved once.
import server/scenarios {
  CommandResult, HostProcess, read_file, remove_file, run_command, start_command, wait, write_file,
}
import ./contents { FileSet }
import ./end_to_end/helpers/disk {
  SaveFile, bytes_at, full_access, hero_and_world, is_part_of, no_access, save_versions, set_mode,
}
import ./end_to_end/helpers/games {
  autosave, capture_a_loss, restore_each, restored_over_level_9, save_letters, save_level,
  with_autosaves, with_habit,
}
import ./end_to_end/helpers/running {
  interrupt_restore, listed_as, news, output_of, refusal, shown_as, start_watching, undated_list,
}
import ./end_to_end/helpers/vaults {
  Age, capture_at, copies, edit_vault, has_pinned, make_vault_bare, records_of, saved_history,
  set_apart,
}

pub fn with_game(scene: fn()) {
  scenarios.run(
    main,
    autostart: false,
    settings: ["HOME=/home/ann"],
    files: [("/game/hero.sav", "hero 1"), ("/game/world.sav", "world 1")],
    scene,
  )
}

test "if the catalog is lost, the copies aren't thrown away" with scenarios {
  with_game(() => {
    _ = output_of("capture /game")
    save_level(2)
    edit_vault((path, bytes) => if path.ends_with(".json") { none } else { bytes })
    expect run_command("capture /game").exit_code == 1 and copies() == ["hero 1", "world 1"]
  })
}

test "a catalog with an impossible count is refused" with scenarios {
  with_game(() => {
    _ = output_of("capture /game")
    count = each(1, Int.max_value())
    make_vault_bare()
    edit_vault((_, bytes) => bytes.replace(`"next_number":2`, "\"next_number\":{count}"))
    save_level(2)
    ran = run_command("capture /game")
    expect ran.exit_code == 1 and ran.stderr.contains("its captures are misnumbered")
  })
}

test "a catalog that gives one number to two captures is refused" with scenarios {
  with_game(() => {
    _ = output_of("capture /game")
    save_level(2)
    _ = output_of("capture /game")
    make_vault_bare()
    edit_vault((_, bytes) => bytes.replace(`"number":2`, `"number":1`))
    ran = run_command(each("capture /game", "restore /game 1", "trust /game 1", "list"))
    expect ran.exit_code == 1 and ran.stderr.contains("its captures are misnumbered")
    expect hero_and_world() == ("hero 2", "world 2") and copies().size == 4
  })
}

test "a file that can't be read stops its slot, and isn't taken for lost, until it's marked as a log"
    with scenarios {
  with_game(() => {
    _ = output_of("capture /game")
    listed = output_of("list")
    save_level(2)
    set_mode("/game/world.sav", no_access)
    expect run_command("capture /game")
      == refusal(`"hero.sav" wasn't captured: "/game/world.sav": access is denied`)
    expect output_of("list") == listed and copies() == ["hero 1", "world 1"]
    _ = output_of("mark /game world.sav log")
    expect output_of("capture /game") == "capture 2: hero.sav\n"
  })
}

test "a file that can't be read isn't taken for a log by its name" with scenarios {
  with_game(() => {
    write_file("/game/000003.log", "\u{1}")
    set_mode("/game/000003.log", no_access)
    expect run_command("capture /game").exit_code == 1
    set_mode("/game/000003.log", full_access)
    expect output_of("capture /game") == "capture 1: 000003.log, hero.sav, world.sav\n"
  })
}

test "a slot that can't be read doesn't stop another, and is captured once it can be"
    with scenarios {
  with_game(() => {
    watcher = start_watching()
    save_level(2)
    wait(10s)
    save_level(3)
    set_mode("/game/hero.sav", no_access)
    wait(10s)
    write_file("/game/other.sav", "other 1")
    wait(10s)
    expect news(watcher)[1..] == ["capture 3: other.sav"]
    expect watcher.stderr().contains("hero.sav wasn't captured, and will be tried again")

    set_mode("/game/hero.sav", full_access)
    wait(1m)
    expect news(watcher)[2..] == ["capture 4: hero.sav, world.sav"]

    watcher.signal(:kill)
    write_file("/game/other.sav", "other 2")
    set_mode("/game/hero.sav", no_access)
    ran = run_command("capture /game")
    expect ran.exit_code == 1 and ran.stdout == "capture 5: other.sav\n"
  })
}

// A folder can't be read if it can't be listed, or can't be entered.
fn unreadable_folder_mode() -> Int { each(no_access, 0x40, 0x100) }

test "a folder that can't be read is reported and left out" with scenarios {
  with_game(() => {
    write_file("/game/locked/a.sav", "a 1")
    set_mode("/game/locked", unreadable_folder_mode())
    expect output_of("capture /game").lines() == [
      "locked isn't protected, since it's a link or can't be read",
      "capture 1: hero.sav, world.sav",
    ]
  })
}

test "a watcher reports a folder that can't be read, and takes it up once it can be"
    with scenarios {
  with_game(() => {
    write_file("/game/locked/a.sav", "a 1")
    set_mode("/game/locked", unreadable_folder_mode())
    watcher = start_watching()
    expect watcher.stdout().contains("/game: locked isn't protected")
    expect watcher.stdout().ends_with("/game: capture 1: hero.sav, world.sav\n")
    set_mode("/game/locked", full_access)
    wait(1m)
    expect watcher.stdout().ends_with("/game: capture 2: locked/a.sav\n")
    write_file("/game/locked/a.sav", "")
    wait(70s)
    expect watcher.stdout().contains("SUSPICIOUS: locked/a.sav is blank") and watcher.stderr() == ""
  })
}

test "a captured file hasn't vanished just because its folder can't be read" with scenarios {
  with_game(() => {
    write_file("/game/locked/a.sav", "a 1")
    _ = output_of("capture /game")
    listed = output_of("list")
    save_level(2)
    set_mode("/game/locked", no_access)
    ran = run_command("capture /game")
    expect ran.exit_code == 1 and ran.stdout.starts_with("locked isn't protected")
    expect output_of("list") == listed and copies() == ["a 1", "hero 1", "world 1"]
  })
}

test "a restore is refused if what's there can't be read, and so can't be preserved"
    with scenarios {
  with_game(() => {
    write_file("/game/locked/a.sav", "a 1")
    _ = output_of("capture /game")
    save_level(2)
    write_file("/game/locked/a.sav", "a 2")
    path: Path = if each(false, true) { "/game/world.sav" } else { "/game/locked" }
    set_mode(path, no_access)
    ran = run_command("restore /game 1")
    expect ran.exit_code == 1 and ran.stderr.ends_with("access is denied\n")
    set_mode(path, full_access)
    expect hero_and_world() == ("hero 2", "world 2") and read_file("/game/locked/a.sav") == "a 2"
    expect not output_of("list").contains("didn't finish")
  })
}

test "a game's folder that can't be read isn't taken for empty" with scenarios {
  with_game(() => {
    _ = output_of("capture /game")
    listed = output_of("list")
    set_mode("/game", unreadable_folder_mode())
    expect run_command("capture /game").exit_code == 1
    expect output_of("list") == listed
  })
}

test "a catalog from before files were witnessed is still read" with scenarios {
  with_game(() => {
    _ = output_of("capture /game")
    make_vault_bare()
    edit_vault((_, bytes) => match bytes.cut_bytes(`,"stillness"`) {
      (before, some(_)) => concat([before, "}"])
      (_, none) => bytes
    })

    save_level(2)
    expect output_of("capture /game") == "capture 2: hero.sav, world.sav\n"
    expect restored_over_level_9(1) == ("hero 1", "world 1")
  })
}

test "a catalog that's cut short is refused, and neither it nor a copy is replaced" with scenarios {
  with_game(() => {
    _ = output_of("capture /game")
    save_level(2)
    if each(false, true) { make_vault_bare() }
    edit_vault((path, bytes) => if path.ends_with(".json") { copy bytes[..40] } else { bytes })

    for command in ["capture /game", "restore /game 1", "mark /game hero.sav log", "list"] {
      ran = run_command(command)
      expect ran.exit_code == 1 and ran.stderr.contains("is damaged")
    }

    expect copies() == ["hero 1", "world 1"] and hero_and_world() == ("hero 2", "world 2")
  })
}

test "one game's damaged catalog doesn't hide another's list" with scenarios {
  with_game(() => {
    write_file("/art/a.sav", "a 1")
    _ = output_of("capture /art")
    _ = output_of("capture /game")
    edit_vault((path, bytes) => if path.contains("/art-") { copy bytes[..1] } else { bytes })
    ran = run_command("list")
    expect ran.exit_code == 1 and ran.stdout == output_of("list /game")
  })
}

test "each slot that can't be captured is reported" with scenarios {
  with_game(() => {
    set_apart(["world.sav"])
    set_mode("/game/hero.sav", no_access)
    set_mode("/game/world.sav", no_access)
    ran = run_command("capture /game")
    expect ran.exit_code == 1 and ran.stderr.count("wasn't captured") == 2
  })
}

type Fate = sound | cut_short | lost

type Fates = List<Fate> where 1 <= it.size <= 4

test "every game is either listed or reported" (fates: Fates) with scenarios {
  with_game(() => {
    for number, fate in fates {
      write_file("/game{number}/a.sav", "a 1")
      _ = output_of("capture /game{number}")
      edit_vault((path, bytes) => {
        if not (path.contains("/game{number}-") and path.ends_with(".json")) { return bytes }
        match fate {
          :sound => bytes
          :cut_short => copy bytes[..40]
          :lost => none
        }
      })
    }

    ran = run_command("list")
    expect ran.exit_code == if fates.all(fate => fate is :sound) { 0 } else { 1 }
    for number, fate in fates {
      expect ran.stdout.contains("/game{number}\n") == (fate is :sound)
      expect ran.stderr.contains("the catalog in game{number}-") == (fate is not :sound)
    }
  })
}

test "every slot is either captured or reported" with scenarios {
  with_game(() => {
    set_apart(["0.sav", "1.sav", "2.sav"])
    are_readable = [each(false, true), each(false, true), each(false, true)]
    for number, is_readable in are_readable {
      write_file("/game/{number}.sav", "level 1")
      if not is_readable { set_mode("/game/{number}.sav", no_access) }
    }

    ran = run_command("capture /game")
    expect ran.exit_code == if are_readable.has(false) { 1 } else { 0 }
    for number, is_readable in are_readable {
      expect ran.stdout.contains("{number}.sav") == is_readable
      expect ran.stderr.contains("{number}.sav") != is_readable
    }
  })
}

type Action =
  | play(SaveFile, SaveFile)
  | crash(written: SaveFile, blanked: SaveFile)
  | delete(SaveFile)
  | mark(SaveFile, Role)
  | start_or_kill_watcher
  | capture
  | restore(Age, SaveFile)
  | restore_only(Age, SaveFile, SaveFile, is_undone: Bool)
  | trust(Age)
  | unpin(Age)

type Actions = List<Action> where it.size <= 14

// Each file that the restore changed is as in the capture or is gone, and can be had back. What the
// restore says of a file is true.
fn restore_and_check(source: Capture, file: SaveFile) {
  was = save_versions()
  ran = run_command("restore /game {source.number} --slot {file.path}")
  now = save_versions()
  if ran.exit_code != 0 {
    expect ran.stderr.contains("isn't in any of") or ran.stderr.contains("has only logs")
    expect now == was
    return
  }

  if source.files.has(file.path) { expect now[file.path] == source.files[file.path] }
  for name, version in now {
    mentions = ran.stdout.lines().filter(line => line.contains(name))
    if mentions.any(line => line.starts_with("restored")) { expect version is :present(_) }
    expect mentions.any(line => line.starts_with("removed"))
      == (version is :absent and was[name] is not :absent)
    if version == was[name] { continue }
    expect version == (source.files.get(name) else :absent)
    expect has_pinned(saved_history(), name, was[name])
  }
}

// Just the named files change, that can be undone, and a new mix isn't taken to have settled.
fn restore_only_and_check(
  source: Capture,
  names: [Str],
  is_undone: Bool,
  edit states: List<FileSet>,
) {
  (was, past) = (save_versions(), saved_history())
  ran = run_command("restore /game {source.number} --only {names.join(" --only ")}")
  if ran.exit_code != 0 {
    expect ran.stderr.contains("is a log") or names.any(name => source.contents_of(name) is none)
    expect save_versions() == was
    return
  }

  for name, version in save_versions() {
    expect version == if names.has(name) { source.files[name] } else { was[name] }
  }

  restored = saved_history().find(past.next_number + 1) else panic("the restore isn't listed")
  expect is_part_of(restored.files, save_versions()) and names.all(name => restored.files.has(name))
  if restored.rest is :settled and not is_part_of(restored.files, source.files) {
    expect saved_history().captures.any(made => {
      made.number < restored.number
        and made.is_trusted()
        and restored.files.all((name, _) => made.contents_of(name) == restored.contents_of(name))
    })
  }

  if not is_undone { return }
  states.push(save_versions())
  _ = output_of("restore /game {past.next_number} --all")
  expect save_versions() == was
}

// Adds to `states` any that the files only pass through.
fn Action.perform(
  self,
  turn: Int,
  past: History,
  edit watcher: HostProcess?,
  edit states: List<FileSet>,
) {
  match self {
    :play(first, second) => for file in [first, second] {
      write_file("/game/{file.path}", "{file.name} {turn}")
    }
    :crash(written, blanked) => {
      write_file("/game/{written.path}", "{written.name} {turn}")
      write_file("/game/{blanked.path}", "")
    }
    :delete(file) => if read_file("/game/{file.path}") is not none {
      remove_file("/game/{file.path}")
    }
    :mark(file, role) => _ = output_of("mark /game {file.path} {role.name}")
    :start_or_kill_watcher => if watcher.take() is some(running) {
      running.signal(:kill)
    } else {
      watcher = start_command("--keep 2 watch /game")
    }
    :capture => _ = output_of("--keep 2 capture /game")
    :restore(age, file) => restore_and_check(capture_at(past, age), file)
    :restore_only(age, first, second, is_undone) => {
      restore_only_and_check(
        capture_at(past, age),
        [first.path, second.path],
        is_undone,
        edit states,
      )
    }
    :trust(age) => _ = output_of("trust /game {capture_at(past, age).number}")
    :unpin(age) => _ = output_of("unpin /game {capture_at(past, age).number}")
  }
}

// After each action, checks that only play or a restore has changed the game's files, that each
// capture was once on the disk and has its copies, and that the pins are right.
fn play_out(actions: [Action]) {
  with_game(() => {
    write_file("/game/maps/map.sav", "map 1")
    _ = output_of("capture /game")
    var watcher: HostProcess? = start_command("--keep 2 watch /game")
    wait(10s)
    var states: List<FileSet> = [save_versions()]
    for turn, action in actions {
      past = saved_history()
      action.perform(turn + 2, past, edit watcher, edit states)
      state = save_versions()
      if action is not :play(_, _)
          | :crash(_, _)
          | :delete(_)
          | :restore(_, _)
          | :restore_only(_, _, _, _) {
        expect state == states[states.size - 1]
      }

      wait(10s)
      expect save_versions() == state
      states.push(state)
      check_change(past, saved_history(), action)
      held = Set.of(copies().map(text => contents.measure(text)))
      for made in saved_history().captures {
        expect states.any(whole => is_part_of(made.files, whole))
        expect made.files.all((_, version) => version is not :present(copied) or held.has(copied))
      }
    }

    if watcher is some(running) { expect running.stderr() == "" }
  })
}

fn check_change(past: History, now: History, action: Action) {
  for was in past.captures {
    is_released = action is :unpin(age) and capture_at(past, age).number == was.number
    if past.pinned.has(was.number) and not is_released {
      expect now.pinned.has(was.number)
      expect now.find(was.number) is some(kept) and is_part_of(was.files, kept.files)
    }
  }

  // If a new capture shows that a file has been lost, its last good version is pinned.
  for made in now.captures.filter(
    made => made.number >= past.next_number and made.origin is :saved
  ) {
    for name, _ in made.files {
      good = past.captures.last_where(was => {
        (was.is_trusted() and was.files.has(name)) or was.chosen.has(name)
      }) else continue

      if (good.contents_of(name)?.size else 0) > 0
          and (made.contents_of(name)?.size else 0) == 0
          and action is not :trust(_) | :restore(_, _) {
        expect not made.is_trusted() and has_pinned(now, name, good.files[name])
      }
    }
  }
}

test "whatever follows an interrupted restore, running it again finishes it" (actions: Actions)
    with scenarios {
  set_time_limit(120s)
  with_game(() => {
    write_file("/game/maps/map.sav", "map 1")
    _ = output_of("capture /game")
    interrupt_restore()
    var watcher: HostProcess? = none, states = List<FileSet>()
    for turn, action in actions {
      action.perform(turn + 2, saved_history(), edit watcher, edit states)
      wait(10s)
    }

    // The player may have unpinned the capture, or marked all of its files as logs.
    ran = run_command("restore /game 1 --all")
    if ran.stderr.contains("there's no capture 1") { return }
    expect ran.exit_code == 0 or ran.stderr.contains("has only logs")
    expect not output_of("list").contains("didn't finish")
  })
}

test "the rules hold through any mix of play, crashes and commands" (actions: Actions)
    with scenarios {
  set_time_limit(120s)
  play_out(actions)
}

// Changes the first mention of some text in catalog.json.
fn garble_catalog(from: Str, to: Str) {
  edit_vault((path, bytes) => match bytes.cut_bytes(from) {
    (before, some(after)) if path.ends_with("/catalog.json") => concat([before, to, after])
    else => bytes
  })
}

test "a name that's damaged in the catalog isn't restored as it stands" with scenarios {
  with_game(() => {
    _ = output_of("capture /game")
    save_level(2)
    _ = output_of("capture /game")
    garble_catalog("hero.sav", "herm.sav")
    ran = run_command("restore /game 1")
    expect hero_and_world() == ("hero 1", "world 1") and read_file("/game/herm.sav") is none
    expect ran.exit_code == 0 and ran.stderr.contains("damaged")
  })
}

test "a digest that's damaged in the catalog doesn't get the real copy removed" with scenarios {
  with_game(() => {
    _ = output_of("capture /game")
    digest = contents.measure("hero 1").digest
    garble_catalog(digest, "{digest.first_bytes(63)}{if digest.ends_with("0") { 1 } else { 0 }}")
    save_level(2)
    expect run_command("capture /game").stdout == "capture 2: hero.sav, world.sav\n"
    expect copies() == ["hero 1", "hero 2", "world 1", "world 2"]
  })
}

type Damage =
  | flip(at: u16, bit: u8)
  | cut(at: u16)
  | grow(u8)
  | zero
  | lose
  | lock_out
  | make_a_folder
  | take_another_games

fn Damage.apply(self, path: Str) {
  var bytes = bytes_at(path)
  match self {
    :flip(at, bit) => bytes[Int(at) % bytes.size] ^= u8(1 << (bit % 8))
    :cut(at) => bytes.truncate(Int(at) % bytes.size)
    :grow(byte) => bytes.push(byte)
    :zero => bytes = List.filled(bytes.size, u8(0))
    :lose => return remove_file(path)
    :lock_out => return set_mode(system.any_path(path), no_access)
    :make_a_folder => {
      remove_file(path)
      return write_file("{path}/junk", bytes)
    }
    :take_another_games => {
      for level in 1..=9 {
        write_file("/other/a.sav", "level {level}")
        _ = output_of("capture /other")
      }

      bytes = bytes_at(records_of("other")[0])
    }
  }

  write_file(path, bytes)
}

table Errand | arguments: Str             | changes_the_vault: Bool {
  list       | "list /game"               | false
  show       | "show /game 2"             | false
  capture    | "capture /game"            | true
  restore    | "restore /game 1"          | true
  trust      | "trust /game 2"            | true
  unpin      | "unpin /game 1"            | true
  mark       | "mark /game world.sav log" | true
}

// Runs a command after damage to each of the game's records in turn, and checks that it ends as it
// does with no damage.
test "damage to any one record is reported, costs nothing, and is repaired by the next change" (
  damage: Damage,
  errand: Errand,
) with scenarios {
  set_time_limit(120s)
  var expected = CommandResult {}, listed = List<Text>(), count = 0
  var files: (Text?, Text?) = (none, none), held = List<Text>()
  with_game(() => {
    capture_a_loss()
    count = records_of("game").size
    expected = run_command(errand.arguments)
    (listed, files, held) = (undated_list(), hero_and_world(), copies())
  })

  for at in 0..count {
    with_game(() => {
      capture_a_loss()
      damage.apply(records_of("game")[at])
      ran = run_command(errand.arguments)
      expect ran.exit_code == 0 and ran.stdout == expected.stdout
      expect ran.stderr.lines() is [line] and line.contains("damaged")
      if not errand.changes_the_vault { _ = run_command("unpin /game 2") }
      expect undated_list() == listed and hero_and_world() == files
      expect copies().filter(text => not text.starts_with("level")) == held

      // The repair has brought back the protection too.
      remove_file(records_of("game")[(at + 1) % count])
      expect run_command("list /game").exit_code == 0
    })
  }
}

test "a record that has gone back to an older version costs nothing" with scenarios {
  with_game(() => {
    _ = output_of("capture /game")
    path = copy records_of("game")[each(0..records_of("game").size)]
    older = bytes_at(path)
    save_level(2)
    _ = output_of("--keep 1 capture /game")
    write_file(path, older)
    expect restore_each() == [("hero 2", "world 2")]
  })
}

test "if every record is damaged, commands fail and change nothing" (damage: Damage, errand: Errand)
    with scenarios {
  set_time_limit(120s)
  with_game(() => {
    capture_a_loss()
    for path in records_of("game") { damage.apply(path) }
    was = scenarios.main_host().edit_disk(disk => copy disk.files)
    ran = run_command(errand.arguments)
    expect ran.exit_code == 1 and ran.stdout == "" and ran.stderr.contains("the catalog in")
    expect scenarios.main_host().edit_disk(disk => copy disk.files) == was
  })
}

test "a vault from before checksums opens quietly, and is protected from its next change on"
    with scenarios {
  set_time_limit(120s)
  with_game(() => {
    capture_a_loss()
    listed = output_of("list")
    make_vault_bare()
    expect output_of("list") == listed

    // A change that's interrupted doesn't look like damage.
    _ = simulate(() => run_command("unpin /game 2"))
    scenarios.power_loss()
    expect output_of("list") == listed
    _ = output_of("unpin /game 2")
    remove_file(records_of("game")[each(0, 1)])
    expect run_command("list").stdout == listed
  })
}

test "after a capture is interrupted, the next one leaves it in both records" with scenarios {
  set_time_limit(120s)
  with_game(() => {
    _ = output_of("capture /game")
    save_level(2)
    wait(10s)
    _ = simulate(() => run_command("--keep 1 capture /game"))
    _ = output_of("--keep 1 capture /game")
    scenarios.power_loss()
    remove_file(records_of("game")[each(0, 1)])
    expect run_command("restore /game 2").exit_code == 0
  })
}

test "a watcher reports a damaged record once, and repairs it" with scenarios {
  with_game(() => {
    watcher = start_watching()
    garble_catalog("hero.sav", "herm.sav")
    wait(5m)
    expect watcher.stderr().lines() is [line] and line.contains("catalog.json in game-")
    expect news(watcher) == [] and restore_each() == [("hero 1", "world 1")]
  })
}

// The last build before checksums wrote this.
const bare_catalog = `{"game":"/games/quest","history":{"captures":[{"number":1,"taken":"2027-01-08T12:00:00Z","origin":"saved","files":{"hero.sav":{"present":{"digest":"6c647455742adb4b2dda1708f8796e54e5047f241f25785357d786080115e5ab","size":7,"filled":6}}},"warnings":[]}],"pinned":[1],"restoring":{},"next_number":2},"learner":{"files":{"hero.sav":{"known_since":1,"evidence":{"role":"save","appends":0}}},"bursts":[],"marks":{}},"stillness":{"spells":{}}}`

test "an earlier build's catalog still opens, unless it's cut short" with scenarios {
  with_game(() => {
    folder = "/vault/quest-5b4df153a797"
    write_file("{folder}/copies/{contents.measure("level 9").digest}", "level 9")
    write_file("{folder}/catalog.json", bare_catalog.first_bytes(100))
    ran = run_command("--vault /vault list")
    expect ran.exit_code == 1 and ran.stdout == "" and ran.stderr.contains("damaged")
    write_file("{folder}/catalog.json", bare_catalog)
    expect output_of("--vault /vault unpin /games/quest 1") == ""
    expect output_of("--vault /vault list").ends_with("7 B  trusted\n") and copies() == ["level 9"]
  })
}

// Removes both pieces of text, and all that's between them.
fn remove_from_catalog(first: Str, last: Str) {
  edit_vault((_, bytes) => match bytes.cut_bytes(first) {
    (before, some(rest)) => concat([before, rest.cut_bytes(last).1 else panic("it has no end")])
    (_, none) => bytes
  })
}

test "an earlier build's vault begins with no saves" with scenarios {
  with_habit(() => {
    make_vault_bare()
    remove_from_catalog(`,"lost":`, `"cuts":[]`)
    remove_from_catalog(`,"saves":`, `"caught_up":[]}`)
    remove_from_catalog(`,"writes":`, `"staged":{}}`)
    expect save_letters("a", 4) == "capture 4: a.sav, b.sav, c.sav\n"
    expect shown_as("written", 4) == "a"
  })
}

test "an earlier build's captures show how a slot's saves are numbered" with scenarios {
  with_autosaves(() => {
    make_vault_bare()
    for _ in 2..=3 { remove_from_catalog(`,"succession":`, "}") }
    remove_from_catalog(`,"studied":`, "3")
    autosave(4)
    expect output_of("capture /quest").lines().size == 1 and listed_as("trusted") == [1, 2, 3, 4]
  })
}
