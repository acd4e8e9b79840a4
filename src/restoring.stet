// Puts a capture back. This is the only module that writes in a game's folder.
import error
import io
import ./captures { Capture }
import ./capturing
import ./contents { FileSet, Version }
import ./copying
import ./game { staging_folder }
import ./history { History }
import ./paths { parent_of, paths_covering_any, whole_game }
import ./planning { Plan, Request }
import ./saves { Finding }
import ./settling { default_settle }
import ./stillness { Look }
import ./vault { Catalog, Mismatch, Vault }
import ./vigils { Vigil }

pub data Restored { plan: Plan, preserved: Capture }

pub fn restore(edit turn: Vault, path: Path, source: Capture, request: Request) -> Restored {
  // The plan is for this capture and the player's request. Outside it, only staged files are
  // removed.
  claim before carry_out(_, _, _, followed) {
    any planning.plan(_, planned, asked) returned made {
      identical(planned, source) and asked == request and identical(made, followed)
    }
  }

  // With `--only`, no file is replaced or removed but the named ones and their journals.
  claim before replace_file(_, name, _, _, _) {
    if request is :only(names) { planning.is_asked_for(name, names) }
  }

  claim never uses io.Folder.remove_tree except [clear_staging, Vault.save]
  claim never uses files except [files.read, io.Folder.open_or_create, clear_staging, carry_out]

  // A wrong name mustn't even recreate the folder. The survey may then find another to be a log.
  if request is :only(names) { planning.check_names(turn.catalog.learner, source, names) }
  folder = io.Folder.open_or_create(path)
  _ = capturing.survey(edit turn, folder)
  plan = planning.plan(turn.catalog.learner, source, request)
  for name in plan.members() { check_is_free(folder, name, plan.targets.get(name)) }

  clear_staging(folder)
  preserved_as = carry_out(edit turn, folder, source, plan) catch e {
    // The failure that matters is the first. The next restore removes the folder if this can't.
    clear_staging(folder) catch _ {}
    fail e
  }

  clear_staging(folder)
  preserved = turn.catalog.history.find(preserved_as) else panic("it has just been pinned")
  Restored { plan, preserved }
}

fn clear_staging(folder: io.Folder) {
  claim before io.Folder.remove_tree(_, removed, _) { removed == staging_folder }
  claim never uses files except [io.Folder.remove_tree]

  folder.remove_tree(staging_folder)
}

fn carry_out(edit turn: Vault, folder: io.Folder, source: Capture, plan: Plan) -> Int {
  // A file is replaced only once it's preserved, and only if it still is as it was then.
  claim before replace_file(_, name, _, expected, _) {
    any preserve returned (_, current) { current.get(name) == expected }
  }

  claim before replace_file(_, name, _, _, target) { plan.targets.get(name) == target }
  claim never uses files except [
    files.read,
    stage,
    preserve,
    replace_file,
    io.Folder.sync,
    remove_emptied_folders,
    Vault.save,
  ]

  // Every copy is checked before any file is replaced, and the restore is over only once all are.
  claim before replace_file(_, name, staged, _, _) {
    staged == staged_name(name)
      and any stage(_, _, checked) returned _ { identical(checked, plan.targets) }
  }

  claim before History.finish_restore {
    every name, _ in plan.targets { replace_file(_, name, _, _, _) returned _ }
  }

  // The files that weren't named are listed as they were preserved, so the vault has their copies.
  claim before History.finish_restore(_, _, _, _, extent, others) {
    extent == plan.extent and last preserve returned (_, preserved) and identical(others, preserved)
  }

  stage(turn, folder, plan.targets)
  (preserved_as, current) = preserve(edit turn, folder, source, plan)
  for name, target in plan.targets {
    expected = current.get(name) else panic("each target is a member, and so was preserved")
    replace_file(folder, name, staged_name(name), expected, target) catch e {
      fail error.other(
        "the restore didn't finish: {e}. What was there is in capture {preserved_as}"
      )
    }
  }

  for parent in Set.of(plan.targets.keys().map(name => copy parent_of(name))) {
    folder.sync(parent)
  }

  found = turn.catalog.history.found_by_restore()
  removed = plan.targets.keys().filter(name => plan.targets[name] is :absent and found.has(name))
  remove_emptied_folders(folder, removed)
  turn.catalog.history.finish_restore(Clock.now(), source, plan.targets, plan.extent, current)
  turn.save()
  preserved_as
}

// A game that loads its highest-numbered folder would otherwise find that one empty.
fn remove_emptied_folders(folder: io.Folder, removed: [Text]) {
  claim never uses files except [io.Folder.remove_folder_if_empty]

  // To io, an empty path is the game's own folder.
  claim before io.Folder.remove_folder_if_empty(_, path, _) { path != "" }

  above = paths_covering_any(removed.map(name => copy parent_of(name)))
  for path in reverse above.keys().sorted() {
    if path == whole_game { continue }

    // The files are all in place, and running the restore again wouldn't help with a mount point.
    _ = folder.remove_folder_if_empty(path) catch e {
      if e.reason is not :denied | :busy { fail e }
      Log.line("guardian: an empty folder was left: {e}")
    }
  }
}

fn staged_name(name: Str) -> Text { "{staging_folder}/{contents.measure(name).digest}" }

fn check_is_free(folder: io.Folder, name: Str, target: Version?) {
  if folder.stat(name) is some(found) and found.kind is not :file {
    // The game may keep a folder where it once had a file, and that's in nobody's way.
    if found.kind is :folder and target is not some(:present(_)) { return }
    fail error.other("{name} is a link or a folder, which can't be preserved, so move it away")
  }

  if folder.is_open_for_writing(name) == true {
    fail error.other("{name} is open for writing, so quit the game")
  }
}

// Writes and checks all the new files beforehand, so that a damaged vault or a full disk stops the
// restore before it has changed any.
fn stage(turn: Vault, folder: io.Folder, targets: FileSet) {
  claim before io.Folder.stage_with(_, name, at, _, _, _, _) { at == staged_name(name) }
  claim if succeeds {
    every _, target in targets {
      if target is :present(held) { Vault.fetch(_, held, _) returned _ }
    }
  }

  folder.make_folders(staging_folder, durable: false)
  for name, target in targets {
    :present(held) = target else continue
    if not folder.exists(parent_of(name)) { folder.make_folders(parent_of(name)) }
    folder.stage_with(
      name,
      at: staged_name(name),
      durable: false,
      add => turn.fetch(held, add),
    ) catch Mismatch(_) {
      fail error.other("the vault's copy of {name} is damaged")
    }
  }

  folder.sync_tree(staging_folder)
}

// Returns the number of the new capture, and what it holds.
fn preserve(edit turn: Vault, folder: io.Folder, source: Capture, plan: Plan) -> (Int, FileSet) {
  claim before copying.copy_slot(_, _, names) { names == plan.members() }
  claim before History.begin_restore(_, _, current, _, targets, _, _, _) {
    last copying.copy_slot returned copied
      and identical(copied, current)
      and identical(targets, plan.targets)
  }

  claim before History.begin_restore(_, _, _, _, _, is_settled, _, _) {
    not is_settled or History.has_settled_as returned true or Vigil.wait_for_rest returned true
  }

  claim before History.begin_restore { capturing.fail_if_joined(_, _, plan.members()) returned _ }
  claim before Vault.save { History.begin_restore returned _ }
  claim if succeeds { Vault.save returned _ }
  claim if succeeds {
    last copying.copy_slot returned copied and identical(copied, result.1)
  }

  members = plan.members()
  var vigil = Vigil.begin(folder, members, default_settle)
  var current = copying.copy_slot(turn, folder, members)
  is_settled =
    turn.catalog.history.has_settled_as(current) or vigil.wait_for_rest(folder, default_settle)

  // The game is still saving, so that copy is out of date.
  if not is_settled { current = copying.copy_slot(turn, folder, members) }
  capturing.fail_if_joined(turn, folder, members)
  save = find_saves(edit turn.catalog, plan.slots, current, vigil, is_settled)
  expect_staged(edit turn.catalog, folder, plan.targets)
  number = turn.catalog.history.begin_restore(
    Clock.now(),
    current,
    source.number,
    plan.targets,
    is_settled,
    save,
    plan.named,
  )
  turn.save()
  (number, current)
}

// A restore may be the first to come across a save, in any of its slots.
fn find_saves(
  edit catalog: Catalog,
  slots: [List<Text>],
  current: FileSet,
  vigil: Vigil,
  is_settled: Bool,
) -> Finding {
  for at, name in vigil.slot {
    capturing.note(edit catalog, name, Look { version: current[name], stamp: vigil.stamps[at] })
  }

  var found = Finding {}
  for slot in slots {
    files = Map.of(slot, name => (copy name, copy current[name]))
    found.add(capturing.find_save(edit catalog, files, is_settled))
  }

  found
}

// Keeps the restore's own writes from being taken for the game's.
fn expect_staged(edit catalog: Catalog, folder: io.Folder, targets: FileSet) {
  for name, target in targets {
    :present(held) = target else continue
    staged =
      game.stamp(folder, staged_name(name)) else fail folder.error(staged_name(name), :missing)
    catalog.writes.expect_restored(name, held, staged.modified)
  }
}

// The old file is moved into the staging folder and looked at once more, so that a save in the last
// instant can be put back. On a disk that can't swap two names, the file is missing meanwhile.
fn replace_file(folder: io.Folder, name: Str, staged: Str, expected: Version, target: Version) {
  claim before io.Folder.rename { is_still(_, name, expected) returned true }
  claim before io.Folder.swap { is_still(_, name, expected) returned true }

  // A file is given up only once it's out of the game's reach, and is then found to be closed and
  // as it was preserved.
  claim if succeeds and expected is :present(_) {
    last is_still(_, moved, expected) returned true
      and (io.Folder.swap(_, moved, name, _) returned true
        or io.Folder.rename(_, name, moved, _, _) returned _)
      and any io.Folder.is_open_for_writing(_, asked) returned is_open {
        asked == moved and is_open != true
      }
  }

  // No other file is touched.
  claim before io.Folder.rename(_, from, to, _, _) { is_between(from, to, name, staged) }
  claim before io.Folder.rename_new(_, from, to, _, _) { is_between(from, to, name, staged) }
  claim before io.Folder.swap(_, from, to, _) { is_between(from, to, name, staged) }
  claim never uses files except [files.read, io.Folder.rename, io.Folder.rename_new, io.Folder.swap]

  check_is_free(folder, name, target)
  if not is_still(folder, name, expected) { fail just_changed(name) }
  if expected is :present(_) {
    if target is :present(_) and folder.swap(staged, name, durable: false) {
      if can_give_up(folder, staged, expected) { return }
      _ = folder.swap(staged, name)
      fail just_changed(name)
    }

    folder.rename(name, aside_name(staged), durable: false)
    if not can_give_up(folder, aside_name(staged), expected) {
      folder.rename_new(aside_name(staged), name)
      fail just_changed(name)
    }
  }

  if target is :present(_) { folder.rename_new(staged, name, durable: false) }
}

fn aside_name(staged: Str) -> Text { "{staged}.old" }

// It's read only once it's closed, so that nothing can write to it afterward.
fn can_give_up(folder: io.Folder, moved: Str, expected: Version) -> Bool {
  folder.is_open_for_writing(moved) != true and is_still(folder, moved, expected)
}

spec fn is_between(from: Str, to: Str, name: Str, staged: Str) -> Bool {
  (from == name and (to == staged or to == aside_name(staged)))
    or (to == name and (from == staged or from == aside_name(staged)))
}

fn just_changed(name: Str) -> error.Error { error.other("{name} has just changed") }

fn is_still(folder: io.Folder, name: Str, expected: Version) -> Bool {
  claim if succeeds and result {
    match expected {
      :present(held) => game.measure(_, name) returned held
      :absent => game.stamp(_, name) returned none
    }
  }

  before = game.stamp(folder, name)
  if before is none { return expected is :absent }
  expected == :present(game.measure(folder, name)) and game.stamp(folder, name) == before
}
