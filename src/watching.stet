// Watches one game's folder, and captures its slots as they settle, or in their pauses if they
// never do.
import file_watch { TreeWatch }
import io
import system
import tasks
import unix
import ./bursts { Bursts }
import ./capturing { Options }
import ./copying { Moved }
import ./game
import ./learning { Learner }
import ./paths { is_covered, missed_changes }
import ./settling { pause_for }
import ./unrest { Unrest }
import ./vault { Vault }
import ./wording

// Linux doesn't report a write through a mapping, or a new mount, so the folder is also listed.
const check_interval = 1m

// How soon to start again after a failure, as when a memory card has been taken out.
const restart_interval = 5s

// How long to collect the events that came during a copy.
const catch_up_time = 10ms

// The folder was removed, or its path now leads somewhere else.
data Gone {}

Gone is Shown {
  fn text(self) -> LogLine { "the folder has gone" }
}

type Watcher {
  options: Options,
  path: Path,
  game_path: Text,
  top: io.Stat,
  events: TreeWatch,
  bursts: Bursts,
  unrest: Unrest,
  slots: List<List<Text>> = [],  // as they were in the last turn
  listed: Map<Text, io.Stat>,    // the files at the last check
  owed: Set<Text> = Set(),       // the paths that have settled, and whose slots aren't captured yet
  logs: Set<Text> = Set(),
  next_check: MonotonicTime,
  next_restless_look: MonotonicTime,
  next_review: MonotonicTime,
  retry_at: MonotonicTime? = none,
}

// Runs until the task is canceled. A failure is reported once, however often it's met in a row.
pub fn watch(path: Path, options: Options) {
  var last_complaint = ""
  loop {
    watch_until_failure(path, options, () => last_complaint.clear()) catch e {
      if "{e}" != last_complaint { Log.line("guardian: waiting to watch {path.display()}: {e}") }
      last_complaint = "{e}"
    }

    if tasks.sleep(restart_interval) is not :woke { return }
  }
}

fn watch_until_failure(path: Path, options: Options, on_start: fn()) {
  game_path = io.real_path(path)
  _lock = vault.lock_for_watching(options.vault, game_path)

  // The watch begins before the first listing, so that nothing can change unseen between the two.
  top = io.stat(path) else fail Gone {}
  events = file_watch.watch_tree(path, ["/{game.staging_folder}"])
  listing = game.list(io.Folder.open_to_read(path))
  now = Clock.monotonic()
  var watcher = Watcher {
    options,
    path,
    game_path,
    top,
    events,
    bursts: Bursts.new(options.settle),
    unrest: Unrest.new(options.settle),
    listed: listing.files,
    next_check: now + check_interval,
    next_restless_look: now,
    next_review: now,
  }

  on_start()
  watcher.say("watching")
  for name in listing.skipped { watcher.say(wording.skipped(name)) }

  // This first turn only finds out which files are logs.
  watcher.take_turn([])

  // The game may have saved while nobody was watching.
  watcher.bursts.note(missed_changes, Clock.monotonic())
  while not tasks.is_canceled() { watcher.step() }
}

fn Watcher.say(self, line: Str) { wording.print("{@game_path}: {line}") }

// With a short settling time, waiting for all of `catch_up_time` would use up a pause.
fn Watcher.least_wait(self) -> Duration {
  max(min(catch_up_time, pause_for(@options.settle) / 4), 1ms)
}

fn Watcher.step(edit self) {
  var wake_at = @next_check
  for deadline in [@bursts.deadline(), @unrest.deadline(), @retry_at] {
    if deadline is some(time) { wake_at = min(wake_at, time) }
  }

  _ = tasks.limit_waits(max(wake_at - Clock.monotonic(), @least_wait()), () => @take_events())

  now = Clock.monotonic()
  is_check_due = @next_check <= now
  if is_check_due { @check_listing(now) }

  // Restless files may never settle, so they're looked at from time to time.
  restless = if @next_restless_look <= now { @bursts.restless_paths() } else { [] }
  if not restless.is_empty() { @next_restless_look = now + @bursts.patience() }

  settled = @bursts.take_settled(now)
  @owed.extend(settled.together + settled.apart)
  @unrest.forget_rested(now)
  is_retry_due = @retry_at is some(time) and time <= now
  has_news = settled != bursts.Settled {} or not restless.is_empty()

  // Each check has a turn too, which retries what has failed and takes up the player's marks.
  if not (has_news or is_retry_due or is_check_due or not @unrest.ready(now).is_empty()) {
    if @next_review <= now { @review_slots() }
    return
  }

  @retry_at = none
  @take_turn([settled.together, restless]) catch e {
    Log.line("guardian: {@game_path} wasn't captured, and will be tried again: {e}")
    for slot in @unrest.ready(Clock.monotonic()) { @put_off(slot, @bursts.patience()) }
  }
}

fn Watcher.review_slots(edit self) {
  now = Clock.monotonic()
  for slot in @unrest.review(@slots, now) { @say(wording.restless(slot)) }
  @next_review = now + @options.settle
}

fn Watcher.put_off(edit self, slot: [Text], delay: Duration) {
  @unrest.put_off(slot, Clock.monotonic() + delay)
}

// Waits for some events and notes them. Returns false if none came in time.
fn Watcher.take_events(edit self) -> Bool {
  changes = @events.next() else return false
  for change in changes { @note(change) }
  true
}

fn Watcher.note(edit self, change: unix.Change) {
  match change.kind {
    :watch_ended => fail Gone {}
    :events_lost => @note_path(missed_changes)
    :metadata_changed | :unreadable => {}
    :created | :removed | :written | :closed_after_write | :moved_away | :moved_here => {
      @note_path(system.decode_file_name(change.name))
    }
  }
}

fn Watcher.note_path(edit self, path: Str) {
  now = Clock.monotonic()
  @unrest.note(path, now)
  if not @logs.has(path) { @bursts.note(path, now) }
}

// The folder is only held open while it's in use, so that its disk can be unmounted.
fn Watcher.open_folder(self) -> io.Folder {
  folder = io.Folder.open_to_read(@path)
  if not (folder.stat() is some(top) and top.is_same_file(@top)) { fail Gone {} }
  folder
}

fn Watcher.check_listing(edit self, now: MonotonicTime) {
  files = game.list(@open_folder()).files
  for name in files.keys() + @listed.keys() {
    if files.get(name) != @listed.get(name) { @note_path(name) }
  }

  @listed = files
  @next_check = now + check_interval
}

// Learns from each of the bursts, and captures the slots that are owed or are restless and ready.
fn Watcher.take_turn(edit self, lessons: [List<Text>]) {
  var turn = Vault.open(@options.vault, @game_path)
  source = @open_folder()
  has_missed_changes = @owed.has(missed_changes) or @bursts.has_missed_changes()
  _ = capturing.survey(edit turn, source, was_watched: not has_missed_changes)
  for burst in lessons {
    capturing.learn(edit turn, source, @whole_burst(burst, turn.catalog.learner))
  }

  @update_logs(Set.of(turn.catalog.learner.log_names()))
  @slots = turn.catalog.learner.slots().map(slot => copy slot.files)
  @review_slots()
  now = Clock.monotonic()
  for slot in @unrest.ready(now) { @capture_in_pause(edit turn, source, slot, now) }

  owed_slots =
    @slots.filter(slot => { slot.any(name => is_covered(name, path => @owed.has(path))) })

  var still_owed = Set<Text>()
  for slot in owed_slots {
    if not @try_capture(edit turn, source, slot) { still_owed.extend(slot) }
  }

  @owed = still_owed
  turn.close()
}

// A long burst is cut off between one file's write and another's. That mustn't part two files of a
// slot that are both busy, or each might then seem to rest.
fn Watcher.whole_burst(self, burst: [Text], learner: Learner) -> List<Text> {
  now = Clock.monotonic()
  busy = burst.filter(name => @unrest.is_busy(name, now))
  if busy.is_empty() { return burst }
  Set.of(burst + learner.whole_slots_of(busy).filter(name => @unrest.is_busy(name, now))).keys()
}

fn Watcher.update_logs(edit self, take latest: Set<Text>) {
  for name in latest.difference(@logs) { @say("{name} is a log, so it isn't captured") }
  @owed.add_all(@logs.difference(latest))
  @logs = latest
}

fn Watcher.is_unsettled(self, slot: [Text]) -> Bool { slot.any(name => @bursts.is_unsettled(name)) }

// Notes the events that came during a copy. They also show a save that began just before it, and
// paused between two files. Returns false if the watch has failed, so that nothing vouches for the
// copy. The next step meets the failure again.
fn Watcher.catch_up(edit self, time: Duration) -> Bool {
  tasks.limit_waits(time, () => while @take_events() {}) catch _ { return false }
  true
}

fn Watcher.report_failure(self, slot: [Text], cause: io.Error) {
  Log.line("guardian: {@game_path}: {slot[0]} wasn't captured, and will be tried again: {cause}")
}

// Captures a restless slot that was ready at `paused`. A copy that's thrown away isn't worth
// saying, since that may happen in every pause.
fn Watcher.capture_in_pause(
  edit self,
  edit turn: Vault,
  source: io.Folder,
  slot: [Text],
  paused: MonotonicTime,
) {
  // A save that hasn't settled is never passed off as one that has.
  claim before capturing.capture_slot(_, _, _, _, is_settled, _, _) { not is_settled }

  stamps = game.stamps_of(source, slot)
  made = capturing.capture_slot(edit turn, source, slot, stamps, false, @options.keep, () => {
    not (@catch_up(@least_wait()) and @unrest.was_ready(slot, paused))
  }) catch e {
    match e {
      Moved(_) => return @put_off(slot, pause_for(@options.settle))
      io.Error(cause) => @report_failure(slot, cause)
    }

    none
  }

  if made is some(capture) { @say(wording.announcement(capture)) }
  @put_off(slot, @bursts.patience())
}

// Returns false if the slot has to be tried again later.
fn Watcher.try_capture(edit self, edit turn: Vault, source: io.Folder, slot: [Text]) -> Bool {
  if @is_unsettled(slot) { return false }

  // A log's writes are in no burst, and it may just have been marked as a save.
  if not @unrest.has_rested(slot, Clock.monotonic()) {
    @retry_at = Clock.monotonic() + @options.settle
    return false
  }

  stamps = game.stamps_of(source, slot)
  made = capturing.capture_slot(edit turn, source, slot, stamps, true, @options.keep, () => {
    not @catch_up(catch_up_time) or @is_unsettled(slot)
  }) catch e {
    match e {
      Moved(moved) => {
        @say("{slot[0]}: {moved}")
        @retry_at = Clock.monotonic() + @options.settle
      }
      io.Error(cause) => @report_failure(slot, cause)
    }

    return false
  }

  if made is some(capture) { @say(wording.announcement(capture)) }
  true
}
