// Checks the rules through generated mixes of play, crashes and commands.
import server/scenarios {
  HostProcess, read_file, remove_file, run_command, start_command, wait, write_file,
}
import ../captures { Capture }
import ../contents { FileSet }
import ../history { History }
import ../logs { Role }
import ../main { with_game }
import ./helpers/disk { SaveFile, is_part_of, save_versions }
import ./helpers/running { interrupt_restore, output_of }
import ./helpers/vaults { Age, capture_at, copies, has_pinned, saved_history }

type Action =
  | play(SaveFile, SaveFile)
  | crash(written: SaveFile, blanked: SaveFile)
  | delete(SaveFile)
  | mark(SaveFile, Role)
  | start_or_kill_watcher
  | capture
  | restore(Age, SaveFile)
  | restore_only(Age, SaveFile, SaveFile, is_undone: Bool)
  | trust(Age)
  | unpin(Age)

type Actions = List<Action> where it.size <= 14

// Each file that the restore changed is as in the capture or is gone, and can be had back. What the
// restore says of a file is true.
fn restore_and_check(source: Capture, file: SaveFile) {
  was = save_versions()
  ran = run_command("restore /game {source.number} --slot {file.path}")
  now = save_versions()
  if ran.exit_code != 0 {
    expect ran.stderr.contains("isn't in any of") or ran.stderr.contains("has only logs")
    expect now == was
    return
  }

  if source.files.has(file.path) { expect now[file.path] == source.files[file.path] }
  for name, version in now {
    mentions = ran.stdout.lines().filter(line => line.contains(name))
    if mentions.any(line => line.starts_with("restored")) { expect version is :present(_) }
    expect mentions.any(line => line.starts_with("removed"))
      == (version is :absent and was[name] is not :absent)
    if version == was[name] { continue }
    expect version == (source.files.get(name) else :absent)
    expect has_pinned(saved_history(), name, was[name])
  }
}

// Just the named files change, that can be undone, and a new mix isn't taken to have settled.
fn restore_only_and_check(
  source: Capture,
  names: [Str],
  is_undone: Bool,
  edit states: List<FileSet>,
) {
  (was, past) = (save_versions(), saved_history())
  ran = run_command("restore /game {source.number} --only {names.join(" --only ")}")
  if ran.exit_code != 0 {
    expect ran.stderr.contains("is a log") or names.any(name => source.contents_of(name) is none)
    expect save_versions() == was
    return
  }

  for name, version in save_versions() {
    expect version == if names.has(name) { source.files[name] } else { was[name] }
  }

  restored = saved_history().find(past.next_number + 1) else panic("the restore isn't listed")
  expect is_part_of(restored.files, save_versions()) and names.all(name => restored.files.has(name))
  if restored.rest is :settled and not is_part_of(restored.files, source.files) {
    expect saved_history().captures.any(made => {
      made.number < restored.number
        and made.is_trusted()
        and restored.files.all((name, _) => made.contents_of(name) == restored.contents_of(name))
    })
  }

  if not is_undone { return }
  states.push(save_versions())
  _ = output_of("restore /game {past.next_number} --all")
  expect save_versions() == was
}

// Adds to `states` any that the files only pass through.
fn Action.perform(
  self,
  turn: Int,
  past: History,
  edit watcher: HostProcess?,
  edit states: List<FileSet>,
) {
  match self {
    :play(first, second) => for file in [first, second] {
      write_file("/game/{file.path}", "{file.name} {turn}")
    }
    :crash(written, blanked) => {
      write_file("/game/{written.path}", "{written.name} {turn}")
      write_file("/game/{blanked.path}", "")
    }
    :delete(file) => if read_file("/game/{file.path}") is not none {
      remove_file("/game/{file.path}")
    }
    :mark(file, role) => _ = output_of("mark /game {file.path} {role.name}")
    :start_or_kill_watcher => if watcher.take() is some(running) {
      running.signal(:kill)
    } else {
      watcher = start_command("--keep 2 watch /game")
    }
    :capture => _ = output_of("--keep 2 capture /game")
    :restore(age, file) => restore_and_check(capture_at(past, age), file)
    :restore_only(age, first, second, is_undone) => {
      restore_only_and_check(
        capture_at(past, age),
        [first.path, second.path],
        is_undone,
        edit states,
      )
    }
    :trust(age) => _ = output_of("trust /game {capture_at(past, age).number}")
    :unpin(age) => _ = output_of("unpin /game {capture_at(past, age).number}")
  }
}

// After each action, checks that only play or a restore has changed the game's files, that each
// capture was once on the disk and has its copies, and that the pins are right.
fn play_out(actions: [Action]) {
  with_game(() => {
    write_file("/game/maps/map.sav", "map 1")
    _ = output_of("capture /game")
    var watcher: HostProcess? = start_command("--keep 2 watch /game")
    wait(10s)
    var states: List<FileSet> = [save_versions()]
    for turn, action in actions {
      past = saved_history()
      action.perform(turn + 2, past, edit watcher, edit states)
      state = save_versions()
      if action is not :play(_, _)
          | :crash(_, _)
          | :delete(_)
          | :restore(_, _)
          | :restore_only(_, _, _, _) {
        expect state == states[states.size - 1]
      }

      wait(10s)
      expect save_versions() == state
      states.push(state)
      check_change(past, saved_history(), action)
      held = Set.of(copies().map(text => contents.measure(text)))
      for made in saved_history().captures {
        expect states.any(whole => is_part_of(made.files, whole))
        expect made.files.all((_, version) => version is not :present(copied) or held.has(copied))
      }
    }

    if watcher is some(running) { expect running.stderr() == "" }
  })
}

fn check_change(past: History, now: History, action: Action) {
  for was in past.captures {
    is_released = action is :unpin(age) and capture_at(past, age).number == was.number
    if past.pinned.has(was.number) and not is_released {
      expect now.pinned.has(was.number)
      expect now.find(was.number) is some(kept) and is_part_of(was.files, kept.files)
    }
  }

  // If a new capture shows that a file has been lost, its last good version is pinned.
  for made in now.captures.filter(
    made => made.number >= past.next_number and made.origin is :saved
  ) {
    for name, _ in made.files {
      good = past.captures.last_where(was => {
        (was.is_trusted() and was.files.has(name)) or was.chosen.has(name)
      }) else continue

      if (good.contents_of(name)?.size else 0) > 0
          and (made.contents_of(name)?.size else 0) == 0
          and action is not :trust(_) | :restore(_, _) {
        expect not made.is_trusted() and has_pinned(now, name, good.files[name])
      }
    }
  }
}

test "the rules hold through any mix of play, crashes and commands" (actions: Actions)
    with scenarios {
  set_time_limit(120s)
  play_out(actions)
}

test "whatever follows an interrupted restore, running it again finishes it" (actions: Actions)
    with scenarios {
  set_time_limit(120s)
  with_game(() => {
    write_file("/game/maps/map.sav", "map 1")
    _ = output_of("capture /game")
    interrupt_restore()
    var watcher: HostProcess? = none, states = List<FileSet>()
    for turn, action in actions {
      action.perform(turn + 2, saved_history(), edit watcher, edit states)
      wait(10s)
    }

    // The player may have unpinned the capture, or marked all of its files as logs.
    ran = run_command("restore /game 1 --all")
    if ran.stderr.contains("there's no capture 1") { return }
    expect ran.exit_code == 0 or ran.stderr.contains("has only logs")
    expect not output_of("list").contains("didn't finish")
  })
}
