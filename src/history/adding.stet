// Adds a capture to the list, with its warnings and the pins that they call for.
part of history

// Takes in what the game has written in one slot, before that's added as a capture.
pub fn History.judge_save(edit self, slot: FileSet, writes: Writes, is_settled: Bool) -> Finding {
  claim identical(@captures, old @captures)

  // A save that's cut short pins each file's last trusted, good and whole captures.
  claim if result.cut_short.is_empty() {
    @pinned == old @pinned
  } else {
    every name, _ in slot {
      every standard: Standard {
        if (old self).last(standard, name) is some(at) { @pinned.has(@captures[at].number) }
      }
    }
  }

  found = @saves.judge(slot, writes, is_settled)
  if found.cut_short.is_empty() { return found }
  for name, _ in slot { @pin_last_captures(name) }
  found
}

fn History.pin_last_captures(edit self, name: Str) {
  claim identical(self, History { ..old self, pinned: @pinned })
  claim every standard: Standard {
    if (old self).last(standard, name) is some(at) { @pinned.has(@captures[at].number) }
  }

  for standard in Standard.all {
    if @last(standard, name) is some(at) { @pinned.add(@captures[at].number) }
  }
}

// Adds a capture, and returns its number.
pub fn History.add(
  edit self,
  taken: Moment,
  take files: FileSet,
  origin: Origin = :saved,
  is_settled: Bool = true,
  take save: Finding = Finding {},
) -> Int {
  spec was = old self
  spec added = old files

  claim @captures.size == was.captures.size + 1
  claim identical(@captures[..@captures.size - 1], was.captures[..])
  claim @newest().number == result and identical(@newest().files, added)
  claim @newest().chosen.is_empty()
  claim every warning in @newest().warnings { added.has(warning.file) }

  // A loss makes the new capture suspicious, and pins the capture that it was measured against.
  claim every name, _ in added {
    every yardstick: Yardstick {
      if was.position_of(name, yardstick) is some(at)
          and loss_since(was.captures, at, name, added, was.succeeded(added, yardstick))
            is not none {
        @pinned.has(@captures[at].number) and @newest().is_suspicious()
      }
    }
  }

  // A loss in a pause is remembered until the file recovers, and makes the capture at rest
  // suspicious too.
  claim every name, _ in added {
    if not is_settled
        and was.previous(name) is some(at)
        and loss_since(was.captures, at, name, added, was.succeeded(added, :previous)) is not none {
      @newest().lost.has(name)
    }
  }

  claim every name, had in was.unrecovered(added) {
    if is_settled { @newest().is_suspicious() } else { @newest().lost.get(name) == had }
  }

  // A save that hadn't settled isn't trusted, and nor is one that a restore has put back.
  claim (@newest().rest is :settled) == (is_settled and not was.holds_what_was_put_back(added))

  // A healthy save raises no alarm and pins nothing, whether or not it had settled.
  claim if was.is_healthy(added) {
    @pinned == was.pinned
      and if every name, _ in added { not @restoring.has(name) and not @is_left_behind(name) } {
        not @newest().is_suspicious()
      }
  }

  // Files that may be halfway through a restore are never trusted.
  claim identical(@restoring, was.restoring)
  claim every name, _ in added {
    if @restoring.has(name) { warns_of(@newest().warnings, name) }
  }

  // Nor are files that are left behind, and their capture doesn't count as whole.
  claim every name, _ in added {
    if @is_left_behind(name) {
      warns_of(@newest().warnings, name) and saves.is_left_behind(@newest().cuts, name)
    }
  }

  losses = @losses_in(files)
  prove if @is_healthy(files) {
    losses.since_good.is_empty() and losses.since_previous.is_empty()
  }

  warnings = @warnings_on(files, losses, is_settled)
  rest = @rest_of(files, is_settled)
  lost = if is_settled { Map<Text, Contents>() } else { losses.so_far() }
  cuts = saves.within(@saves.cuts, files)
  number = @next_number
  @append(Capture { number, taken, origin, files, warnings, rest, lost, save, cuts }, losses)
  number
}

spec fn History.newest(self) -> Capture { @captures[@captures.size - 1] }

// Puts a capture at the end of the list, and pins the ones that its losses were measured against.
fn History.append(edit self, take capture: Capture, losses: Losses) {
  proved require capture.number == @next_number
  claim @captures.size == old @captures.size + 1 and identical(@newest(), old capture)
  claim identical(@captures[..@captures.size - 1], old @captures[..])
  claim identical(@restoring, old @restoring)
  claim every _, setback in losses.since_good { @pinned.has(setback.number) }
  claim every _, setback in losses.since_previous { @pinned.has(setback.number) }
  claim every number in @pinned {
    (old @pinned).has(number)
      or (any _, setback in losses.since_good { setback.number == number })
      or any _, setback in losses.since_previous { setback.number == number }
  }

  for _, setback in losses.since_good { @pinned.add(setback.number) }
  for _, setback in losses.since_previous { @pinned.add(setback.number) }
  @captures.push(capture)
  @next_number += 1
}

fn History.rest_of(self, files: FileSet, is_settled: Bool) -> Rest {
  if @holds_what_was_put_back(files) { return :put_back }
  if is_settled { :settled } else { :restless }
}

// Whether some of these files are still just what a restore left unsettled.
fn History.holds_what_was_put_back(self, files: FileSet) -> Bool {
  for at, capture in @captures {
    if capture.rest is :put_back
        and files.any((name, _) => @previous(name) == at)
        and capture.files.all((name, version) => not files.has(name) or files[name] == version) {
      return true
    }
  }

  false
}

// A file gets one warning, for the first reason that it has. But an unfinished restore doesn't hide
// a loss since the file's last good capture, so then it gets both.
fn History.warnings_on(self, files: FileSet, losses: Losses, is_settled: Bool) -> List<Warning> {
  claim every file, now in files {
    if @has_reason(file, now, losses, is_settled) { warns_of(result, file) }
  }

  claim every warning in result {
    files.get(warning.file) is some(now) and @has_reason(warning.file, now, losses, is_settled)
  }

  var warnings = List<Warning>()
  for file, now in files {
    if @restoring.has(file) {
      warnings.push(Warning { file, reason: :half_restored })
      if losses.since_good.get(file) is some(setback) {
        warnings.push(Warning { file, reason: reason_for(setback.loss) })
      }
    } else if losses.of(file, now, is_settled) is some(loss) {
      warnings.push(Warning { file, reason: reason_for(loss) })
    } else if @is_left_behind(file) {
      warnings.push(Warning { file, reason: :left_behind })
    }
  }

  warnings
}

spec fn History.has_reason(
  self,
  file: Str,
  now: Version,
  losses: Losses,
  is_settled: Bool,
) -> Bool {
  @restoring.has(file) or losses.of(file, now, is_settled) is not none or @is_left_behind(file)
}

spec fn warns_of(warnings: [Warning], file: Str) -> Bool {
  any warning in warnings { warning.file == file }
}

fn History.is_left_behind(self, name: Str) -> Bool { saves.is_left_behind(@saves.cuts, name) }
