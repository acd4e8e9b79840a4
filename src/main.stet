import cli
import error
import io
import settings
import system
import tasks
import zone
import ./captures { Capture }
import ./capturing
import ./game
import ./history { History, Keep }
import ./logs { Role }
import ./planning { Request }
import ./restoring
import ./settling { default_settle }
import ./vault { Catalog, Vault }
import ./waiting
import ./watching
import ./wording

// Captures saved games, and protects the last good one when progress seems to vanish.
data Guardian {
  vault: cli.File?,  // where captures are kept (default: ~/.local/share/guardian)
  keep: Keep = 10,   // how many trusted captures to keep of each slot, and how many others
  command: Command,
}

type Command =
  | watch(folders: Folders, Timing)  // keep capturing these games' folders as they change
  | capture(folder: cli.File, Timing)  // capture what has changed in a game's folder, once
  | list(folder: cli.File?)  // print the dated list of a game's captures, or of every game's
  | show(folder: cli.File, number: Int)  // print a capture's files
  // put a capture back, after preserving what's there
  | restore(folder: cli.File, number: Int, Restore)
  | trust(folder: cli.File, number: Int)            // accept a suspicious or unsettled capture
  | unpin(folder: cli.File, number: Int)            // let a pinned capture be dropped when it's old
  | mark(folder: cli.File, file: Text, role: Role)  // say whether a file is a save or a log

data Timing {
  settle: Settle = default_settle,  // how long a game has to be quiet before its save is captured
}

data Restore {
  slot: Text?,       // if the capture spans several slots, restore the one that has this file
  all: Bool,         // or restore all of them
  only: List<Text>,  // put back just this file, as `show` names it
}
  where slot is none or not all, "--slot and --all don't go together",
    only.is_empty() or (slot is none and not all), "--only doesn't go with --slot or --all"

type Folders = List<cli.File> where it.size > 0
type Settle = Duration where it > 0s, "has to be above zero"

Timing is cli.Cli
Restore is cli.Cli { slot as "--slot FILE", only as "--only FILE" }
Guardian is cli.Cli { vault as "--vault FOLDER", command as "COMMAND" }

// Apart from a restore, only these functions of the vault's write anything.
claim never uses files except [
  files.read,
  restoring.restore,
  vault.lock_for_watching,
  Vault.open,
  Vault.store,
  Vault.sync_copies,
  Vault.save,
  Vault.close,
]

claim never uses restoring.restore except [restore]

// Only the player's own commands trust a capture or release a pin, and no history is started afresh
// but a new vault's.
claim never uses History.trust except [trust]
claim never uses History.unpin except [unpin]
claim never uses History.new except [Vault.open]

// Nothing else adds a capture or drops one.
claim never uses History.add except [capturing.capture_slot, History.begin_restore]
claim never uses History.append except [History.add, History.finish_restore]
claim never uses History.make_room except [capturing.capture_slot]

fn default_vault() -> Path {
  settings.path("XDG_DATA_HOME/guardian")
    else settings.path("HOME/.local/share/guardian")
    else fail error.other("HOME isn't set, so name a folder with --vault")
}

// Otherwise each capture would change the folder that's being captured.
fn check_apart(top: Path, folder: cli.File) {
  if io.is_within(top, folder.path()) or io.is_within(folder.path(), top) {
    fail error.other("the vault and {folder} have to be separate folders")
  }
}

fn watch(folders: Folders, options: capturing.Options) {
  for folder in folders { check_apart(options.vault, folder) }
  _ = tasks.map(folders, folder => watching.watch(folder.path(), options))
}

// Returns the exit code.
fn capture(folder: cli.File, options: capturing.Options) -> u8 {
  check_apart(options.vault, folder)
  waiting.capture(folder.path(), options)
}

fn known_catalog(top: Path, folder: cli.File) -> vault.Reading {
  vault.catalog_at(top, game.place_of(folder.path())) else fail error.other(
    "there are no captures of {folder}. To see every game, run: guardian list"
  )
}

// Returns the exit code.
fn list(top: Path, folder: cli.File?) -> u8 {
  catalogs = if folder is some(one) {
    vault.Catalogs { sound: [known_catalog(top, one)] }
  } else {
    vault.all_catalogs(top)
  }

  local = zone.local(system.time_zone())
  for found in catalogs.sound {
    found.report_damage()
    for line in wording.dated_list(found.catalog, local) { wording.print(line) }
  }

  var code: u8 = 0
  for failure in catalogs.failures { code = io.report(1, "guardian: {failure}") }
  if catalogs.sound.is_empty() and code == 0 { wording.print("there are no captures yet") }
  code
}

fn open_known(top: Path, folder: cli.File) -> Vault {
  Vault.open(top, known_catalog(top, folder).catalog.game)
}

fn find_capture(catalog: Catalog, number: Int) -> Capture {
  catalog.history.find(number) else fail error.other("there's no capture {number}")
}

fn show(top: Path, folder: cli.File, number: Int) {
  claim never uses files except [files.read]

  found = known_catalog(top, folder)
  found.report_damage()
  shown = find_capture(found.catalog, number)
  for line in wording.file_list(shown, found.catalog.learner) { wording.print(line) }
}

fn Restore.request(self, source: Capture) -> Request {
  if not @only.is_empty() { return :only(wording.real_names(source, @only)) }
  if @slot is some(file) { return :slots(:slot_of(file)) }
  :slots(if @all { :every_slot } else { :the_only_slot })
}

fn restore(top: Path, folder: cli.File, number: Int, options: Restore) {
  check_apart(top, folder)
  var turn = open_known(top, folder)
  source = find_capture(turn.catalog, number)
  request = options.request(source)
  done = restoring.restore(edit turn, game.place_of(folder.path()), source, request)
  for line in wording.restored(number, done) { wording.print(line) }
  turn.close()
}

fn change_capture(top: Path, folder: cli.File, number: Int, change: fn(edit History)) {
  var turn = open_known(top, folder)
  _ = find_capture(turn.catalog, number)
  change(edit turn.catalog.history)
  turn.close()
}

fn trust(top: Path, folder: cli.File, number: Int) {
  change_capture(top, folder, number, (edit past) => past.trust(number))
}

fn unpin(top: Path, folder: cli.File, number: Int) {
  change_capture(top, folder, number, (edit past) => past.unpin(number))
}

fn mark(top: Path, folder: cli.File, file: Str, role: Role) {
  check_apart(top, folder)
  source = io.Folder.open_to_read(folder.path())
  var turn = Vault.open(top, io.real_path(folder.path()))
  _ = capturing.survey(edit turn, source)
  was_log = not turn.catalog.learner.is_save(file)
  if not turn.catalog.learner.mark(file, role) {
    fail error.other("there's no file {file} in {folder}")
  }

  if was_log and role is :save {
    capturing.discount_log_writes(edit turn.catalog, source, file)
  }

  turn.close()
}

fn run(options: Guardian) -> u8 {
  top = options.vault?.path() else default_vault()
  match options.command {
    :watch(folders, Timing { settle }) => {
      watch(folders, capturing.Options { vault: top, settle, keep: options.keep })
    }
    :capture(folder, Timing { settle }) => {
      return capture(folder, capturing.Options { vault: top, settle, keep: options.keep })
    }
    :list(folder) => return list(top, folder)
    :show(folder, number) => show(top, folder, number)
    :restore(folder, number, choice) => restore(top, folder, number, choice)
    :trust(folder, number) => trust(top, folder, number)
    :unpin(folder, number) => unpin(top, folder, number)
    :mark(folder, file, role) => mark(top, folder, file, role)
  }

  0
}

fn main() -> u8 {
  options = cli.read<Guardian>("guardian") catch e { return cli.report(e) }
  run(options) catch e { io.report(1, "guardian: {e}") }
}
