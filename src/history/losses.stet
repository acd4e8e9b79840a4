// Finds what a slot's files have lost since their earlier captures.
part of history

// Which of a file's captures a new version is compared with. The last good one counts so that
// writing a damaged save twice doesn't make it trusted. The previous one may be suspicious, and
// still be all there is of a new game.
type Yardstick = previous | last_good

// A file's loss since the capture with this number, in which it `had` more.
data Setback { loss: Loss, number: Int, had: Contents }

// All that a slot's files have lost, by name.
data Losses {
  since_good: Map<Text, Setback>,
  since_previous: Map<Text, Setback>,
  in_pauses: Map<Text, Contents>,  // what each had before a loss in an earlier pause of this save
}

fn History.losses_in(self, files: FileSet) -> Losses {
  Losses {
    since_good: @setbacks(files, :last_good),
    since_previous: @setbacks(files, :previous),
    in_pauses: @unrecovered(files),
  }
}

fn History.position_of(self, name: Str, yardstick: Yardstick) -> Int? {
  match yardstick {
    :previous => @previous(name)
    :last_good => @last(:good, name)
  }
}

// Returns the files that have vanished since the yardstick, and each have a successor of their own.
fn History.succeeded(
  self,
  files: FileSet,
  yardstick: Yardstick,
  take gone_earlier: Map<Text, Contents> = Map(),
) -> Set<Text> {
  succession.succeeded(@captures, files, gone_earlier, name => @position_of(name, yardstick))
}

fn History.setbacks(self, files: FileSet, yardstick: Yardstick) -> Map<Text, Setback> {
  claim every name, _ in files {
    if @position_of(name, yardstick) is some(at)
        and loss_since(@captures, at, name, files, @succeeded(files, yardstick)) is not none {
      result.get(name) is some(setback) and setback.number == @captures[at].number
    }
  }

  claim every name, _ in result {
    files.get(name) is some(now)
      and @position_of(name, yardstick) is some(at)
      and @captures[at].files.get(name) is some(:present(was))
      and contents.loss(was, now) is not none
  }

  succeeded = @succeeded(files, yardstick)
  var found = Map<Text, Setback>()
  for name, _ in files {
    at = @position_of(name, yardstick) else continue
    had = @captures[at].contents_of(name) else continue
    loss = loss_since(@captures, at, name, files, succeeded) else continue
    found[name] = Setback { loss, number: @captures[at].number, had }
  }

  found
}

// Returns what the file has lost since the capture at `at`.
fn loss_since(
  captures: [Capture],
  at: Int,
  name: Str,
  files: FileSet,
  succeeded: Set<Text>,
) -> Loss? {
  require 0 <= at < captures.size

  // Only a scratch file, or one that has a successor, is let off.
  claim if captures[at].files.get(name) is some(:present(was)) and files.get(name) is some(now) {
    result == contents.loss(was, now)
      or scratch.is_scratch(name, files)
      or (now is :absent and succeeded.has(name))
  }

  was = try captures[at].contents_of(name)
  now = try files.get(name)
  if scratch.is_scratch(name, files) or (now is :absent and succeeded.has(name)) { return none }
  contents.loss(was, now)
}

// Returns what each file had before a loss in a pause, unless it has recovered or has a successor.
fn History.unrecovered(self, files: FileSet) -> Map<Text, Contents> {
  claim every name, had in result {
    files.get(name) is some(now)
      and contents.loss(had, now) is not none
      and @previous(name) is some(at)
      and @captures[at].lost.get(name) == had
  }

  claim every name, now in files {
    if now is :present(_)
        and @previous(name) is some(at)
        and @captures[at].lost.get(name) is some(had)
        and contents.loss(had, now) is not none {
      result.has(name)
    }
  }

  var lost = Map<Text, Contents>()
  for name, now in files {
    if @previous(name) is some(at)
        and @captures[at].lost.get(name) is some(had)
        and contents.loss(had, now) is not none {
      lost[name] = had
    }
  }

  if lost.is_empty() { return lost }
  var succeeded = @succeeded(files, :last_good)
  late = @succeeded(files, :previous, copy lost)

  // A new file can't also stand in for one that has only just vanished.
  if late.has_all(@succeeded(files, :previous)) { succeeded.add_all(late) }
  lost.filter((name, _) => not (files[name] is :absent and succeeded.has(name)))
}

// Returns what a capture in a pause has to remember: the losses in earlier pauses, and any new
// ones.
fn Losses.so_far(self) -> Map<Text, Contents> {
  claim every name, had in @in_pauses { result.get(name) == had }
  claim every name, _ in @since_previous { result.has(name) }

  var lost = copy @in_pauses
  for name, setback in @since_previous {
    if not @in_pauses.has(name) { lost[name] = setback.had }
  }

  lost
}

// Returns the first loss that's held against a file. One in an earlier pause counts only at rest.
fn Losses.of(self, name: Str, now: Version, is_settled: Bool) -> Loss? {
  if @since_good.get(name) is some(setback) { return setback.loss }
  if @since_previous.get(name) is some(setback) { return setback.loss }
  if is_settled { contents.loss(try @in_pauses.get(name), now) } else { none }
}

// No file has lost anything since its previous capture, since its last good one or in a pause.
spec fn History.is_healthy(self, files: FileSet) -> Bool {
  @unrecovered(files).is_empty() and every name, now in files {
    every at, capture in @captures {
      if (@previous(name) == at or @last(:good, name) == at)
          and capture.files.get(name) is some(:present(was)) {
        contents.loss(was, now) is none
      }
    }
  }
}
