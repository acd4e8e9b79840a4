// Captures each of a game's slots once, as soon as it has rested. The vault is free meanwhile.
import error
import file_watch { TreeWatch }
import io
import system
import tasks
import ./capturing { Options }
import ./copying { Moved }
import ./game
import ./paths { is_covered }
import ./settling { patience_for, pause_for }
import ./vault { Vault }
import ./vigils { Vigil }
import ./wording

type Verdict = wait | settled | unsettled | give_up

fn is_out_of_time(waited: Duration, settle: Duration) -> Bool { waited >= patience_for(settle) * 2 }

fn judge(quiet: Duration, waited: Duration, settle: Duration) -> Verdict {
  claim (result is :settled) == (quiet >= settle)
  claim if result is :unsettled { waited >= settle * 10 and quiet >= settle / 10 }

  if quiet >= settle { return :settled }
  if waited >= patience_for(settle) and quiet >= pause_for(settle) { return :unsettled }
  if is_out_of_time(waited, settle) { :give_up } else { :wait }
}

type Waiter {
  options: Options,
  path: Path,
  game_path: Text,
  vigils: List<Vigil> = [],   // over the slots that are left
  done: Set<Text> = Set(),    // the files of the others
  listed: Set<Text>? = none,  // all the files at the last turn
  waited: Duration = 0s,
  counted_to: MonotonicTime,
  has_captured: Bool = false,
  code: u8 = 0,
}

// Returns the exit code.
pub fn capture(path: Path, options: Options) -> u8 {
  _ = io.Folder.open_to_read(path)
  var waiter = Waiter {
    options,
    path,
    game_path: io.real_path(path),
    counted_to: Clock.monotonic(),
  }

  waiter.take_turn()
  if not waiter.vigils.is_empty() { waiter.wait_for_the_rest() }
  if not waiter.has_captured and waiter.code == 0 { wording.print("nothing new to capture") }
  waiter.code
}

fn Waiter.wait_for_the_rest(edit self) {
  var events = file_watch.watch_tree(@path, ["/{game.staging_folder}"])

  // This turn finds what changed before the watch began.
  @take_turn()
  while not @vigils.is_empty() {
    @wait_for_news(edit events)
    @take_turn()
  }
}

fn Waiter.take_turn(edit self) {
  var turn = Vault.open(@options.vault, @game_path)
  source = io.Folder.open_to_read(@path)
  listing = capturing.survey(edit turn, source)
  slots = turn.catalog.learner.slots().map(slot => copy slot.files)
  if @listed is none {
    for name in listing.skipped { wording.print(wording.skipped(name)) }
    @begin_vigils(source, slots)
  } else {
    @renew_vigils(source, slots)
  }

  @listed = Set.of(listing.files.keys())
  var vigils = replace(edit @vigils, [])
  for edit vigil in vigils {
    if @try_capture(edit turn, source, edit vigil) {
      @done.extend(vigil.slot)
    } else {
      @vigils.push(vigil)
    }
  }

  turn.close()
}

// The slots that haven't rested yet begin together, so that one burst is captured in a fixed order.
fn Waiter.begin_vigils(edit self, source: io.Folder, slots: [List<Text>]) {
  settle = @options.settle
  @vigils = slots.map(slot => Vigil.begin(source, slot, settle))
  @counted_to = Clock.monotonic()
  latest = @vigils.map(vigil => vigil.still_since).max() else return
  for edit vigil in @vigils {
    if vigil.quiet_time() < settle { vigil.restart(latest) }
  }
}

// A slot that has gained or lost a file has changed.
fn Waiter.renew_vigils(edit self, source: io.Folder, slots: [List<Text>]) {
  @count_time()
  for edit vigil in @vigils { vigil.look(source) }
  known = Map.of(@vigils, vigil => (copy vigil.slot, copy vigil))
  @vigils = slots
    .filter(slot => not slot.all(name => @done.has(name)))
    .map(slot => known.get(slot) else Vigil.from_now(source, slot))
}

// A slot may have rested unseen during a long copy, so that counts as one settling time at most.
fn Waiter.count_time(edit self) {
  now = Clock.monotonic()
  @waited += min(now - @counted_to, @options.settle)
  @counted_to = now
}

// Returns how long it is until a slot has paused or rested, but no more than a pause.
fn Waiter.delay(self) -> Duration {
  (settle, now) = (@options.settle, Clock.monotonic())
  var delay = pause_for(settle)
  for vigil in @vigils {
    quiet = now - vigil.still_since
    needed = if quiet < pause_for(settle) { pause_for(settle) } else { settle }
    delay = min(delay, needed - quiet)
  }

  // With no time at all, no event would be read.
  max(delay, 1ms)
}

// Waits until there's something to do for a slot, or a new file has to be sorted into one.
fn Waiter.wait_for_news(edit self, edit events: TreeWatch) {
  loop {
    changes = tasks.limit_waits(@delay(), () => events.next()) else []
    if tasks.is_canceled() { fail error.other("the capture was canceled") }
    changed = Set.of(changes.map(change => system.decode_file_name(change.name)))
    for edit vigil in @vigils {
      if vigil.slot.any(name => is_covered(name, path => changed.has(path))) {
        vigil = Vigil.from_now(io.Folder.open_to_read(@path), vigil.slot)
      }
    }

    @count_time()
    now = Clock.monotonic()
    if changed.any(path => @listed?.has(path) != true)
        or @vigils.any(
          vigil => judge(now - vigil.still_since, @waited, @options.settle) is not :wait
        ) {
      return
    }
  }
}

// Returns false if the slot has to be waited for. One that fails doesn't stop the others.
fn Waiter.try_capture(edit self, edit turn: Vault, source: io.Folder, edit vigil: Vigil) -> Bool {
  // A slot is captured as settled only if it has been still for the whole settling time.
  claim before capturing.capture_slot(_, _, slot, stamps, is_settled, _, _) {
    slot == (old vigil).slot
      and stamps == (old vigil).stamps
      and is_settled == ((old vigil).quiet_time() >= (old @options).settle)
  }

  verdict = judge(vigil.quiet_time(), @waited, @options.settle)
  if verdict is :wait { return false }
  made = {
    if verdict is :give_up { fail Moved {} }
    capturing.capture_slot(
      edit turn,
      source,
      vigil.slot,
      vigil.stamps,
      verdict is :settled,
      @options.keep,
      () => false,
    )
  } catch e {
    if e is Moved(_) and not is_out_of_time(@waited, @options.settle) {
      vigil.restart(Clock.monotonic())
      return false
    }

    failure = error.other("{vigil.slot[0]} wasn't captured: {e}")
    @code = io.report(1, "guardian: {failure}")
    return true
  }

  if made is some(new) {
    @has_captured = true
    wording.print(wording.announcement(new))
  }

  true
}
