// Adds a capture to the list, with its warnings and the pins that they call for.
part of history

// Whether some of these files are still just what a restore left unsettled.
fn History.holds_what_was_put_back(self, files: FileSet) -> Bool {
  for at, capture in @captures {
    if capture.rest is :put_back
        and files.any((name, _) => @previous(name) == at)
        and capture.files.all((name, version) => not files.has(name) or files[name] == version) {
      return true
    }
  }

  false
}

// Takes in what the game has written in one slot, before that's added as a capture.
pub fn History.judge_save(edit self, slot: FileSet, writes: Writes, is_settled: Bool) -> Finding {
  claim identical(@captures, old @captures)

  // A save that's cut short pins each file's last trusted, good and whole captures.
  claim if result.cut_short.is_empty() {
    @pinned == old @pinned
  } else {
    every name, _ in slot {
      every standard: Standard {
        if (old self).last(standard, name) is some(at) { @pinned.has(@captures[at].number) }
      }
    }
  }

  found = @saves.judge(slot, writes, is_settled)
  if found.cut_short.is_empty() { return found }
  for name, _ in slot {
    for standard in Standard.all {
      if @last(standard, name) is some(at) { @pinned.add(@captures[at].number) }
    }
  }

  found
}

// Adds a capture, and returns its number. It's judged against the last good one as well as the
// previous one, so that writing a damaged save twice doesn't make it trusted.
pub fn History.add(
  edit self,
  taken: Moment,
  take files: FileSet,
  origin: Origin = :saved,
  is_settled: Bool = true,
  take save: Finding = Finding {},
) -> Int {
  claim @captures.size == old @captures.size + 1
  claim identical(@captures[..@captures.size - 1], old @captures[..])
  claim @captures.last() is some(new) and new.number == result and identical(new.files, old files)
  claim @captures[@captures.size - 1].chosen.is_empty()
  claim every warning in @captures[@captures.size - 1].warnings { (old files).has(warning.file) }

  // A loss makes the new capture suspicious, and pins the capture that it was measured against.
  claim every name, _ in old files {
    every yardstick: Yardstick {
      if (old self).position_of(name, yardstick) is some(at)
          and loss_since(
            old @captures,
            at,
            name,
            old files,
            (old self).succeeded(old files, yardstick),
          ) is not none {
        @pinned.has(@captures[at].number) and @captures[@captures.size - 1].is_suspicious()
      }
    }
  }

  // A loss in a pause is remembered until the file recovers, and makes the capture at rest
  // suspicious too.
  claim every name, _ in old files {
    if not is_settled
        and (old self).previous(name) is some(at)
        and loss_since(
          old @captures,
          at,
          name,
          old files,
          (old self).succeeded(old files, :previous),
        ) is not none {
      @captures[@captures.size - 1].lost.has(name)
    }
  }

  claim every name, had in (old self).unrecovered(old files) {
    if is_settled {
      @captures[@captures.size - 1].is_suspicious()
    } else {
      @captures[@captures.size - 1].lost.get(name) == had
    }
  }

  // A save that hadn't settled isn't trusted, and nor is one that a restore has put back.
  claim (@captures[@captures.size - 1].rest is :settled)
    == (is_settled and not (old self).holds_what_was_put_back(old files))

  // A healthy save raises no alarm and pins nothing, whether or not it had settled.
  claim if (old self).is_healthy(old files) {
    @pinned == old @pinned
      and if every name, _ in old files { not @restoring.has(name) and not @is_left_behind(name) } {
        not @captures[@captures.size - 1].is_suspicious()
      }
  }

  // Files that may be halfway through a restore are never trusted.
  claim identical(@restoring, old @restoring)
  claim every name, _ in old files {
    if @restoring.has(name) { warns_of(@captures[@captures.size - 1].warnings, name) }
  }

  // Nor are files that are left behind, and their capture doesn't count as whole.
  claim every name, _ in old files {
    if @is_left_behind(name) {
      warns_of(@captures[@captures.size - 1].warnings, name)
        and saves.is_left_behind(@captures[@captures.size - 1].cuts, name)
    }
  }

  rest: Rest = if @holds_what_was_put_back(files) {
    :put_back
  } else if is_settled {
    :settled
  } else {
    :restless
  }

  since_good = @succeeded(files, :last_good)
  since_previous = @succeeded(files, :previous)
  unrecovered = @unrecovered(files)
  lost = if is_settled {
    Map<Text, Contents>()
  } else {
    @lost_so_far(files, since_previous, unrecovered)
  }

  cuts = saves.within(@saves.cuts, files)
  spec is_healthy = @is_healthy(files)
  var warnings = List<Warning>()
  for name, _ in files {
    invariant every done, _ in files {
      if not _rest.has(done) and is_settled and unrecovered.has(done) { warnings.size > 0 }
    }

    invariant every done, _ in files {
      if not _rest.has(done) and (@restoring.has(done) or saves.is_left_behind(cuts, done)) {
        warns_of(warnings, done)
      }
    }

    // Without these two, the proof takes a long search.
    invariant every done, _ in files {
      if not _rest.has(done)
          and @last(:good, done) is some(at)
          and loss_since(@captures, at, done, files, since_good) is not none {
        @pinned.has(@captures[at].number) and warnings.size > 0
      }
    }

    invariant every done, _ in files {
      if not _rest.has(done)
          and @previous(done) is some(at)
          and loss_since(@captures, at, done, files, since_previous) is not none {
        @pinned.has(@captures[at].number) and warnings.size > 0
      }
    }

    invariant every warning in warnings { files.has(warning.file) }
    invariant if is_healthy { @pinned == old @pinned }
    invariant if is_healthy and warnings.size > 0 {
      any file, _ in files { @restoring.has(file) or saves.is_left_behind(cuts, file) }
    }

    if @restoring.has(name) {
      warnings.push(Warning { file: name, reason: :half_restored })
    }

    if @last(:good, name) is some(at)
        and loss_since(@captures, at, name, files, since_good) is some(loss) {
      warnings.push(Warning { file: name, reason: reason_for(loss) })
      @pinned.add(@captures[at].number)
    }

    // The previous capture may be suspicious, and still be all there is of a new game.
    if @previous(name) is some(at)
        and loss_since(@captures, at, name, files, since_previous) is some(loss) {
      warn_once(edit warnings, name, reason_for(loss))
      @pinned.add(@captures[at].number)
    }

    if is_settled
        and unrecovered.get(name) is some(had)
        and contents.loss(had, files[name]) is some(loss) {
      warn_once(edit warnings, name, reason_for(loss))
    }

    if saves.is_left_behind(cuts, name) { warn_once(edit warnings, name, :left_behind) }
  }

  number = @next_number
  @captures.push(Capture { number, taken, origin, files, warnings, rest, lost, save, cuts })
  @next_number += 1
  number
}

spec fn warns_of(warnings: [Warning], file: Str) -> Bool {
  any warning in warnings { warning.file == file }
}

fn warn_once(edit warnings: List<Warning>, file: Str, reason: Reason) {
  claim warns_of(warnings, file)
  claim every warning in warnings { warning.file == file or (old warnings).has(warning) }
  claim every other: Text {
    if warns_of(old warnings, other) { warns_of(warnings, other) }
  }

  if warnings.last()?.file != file { warnings.push(Warning { file, reason }) }
}

fn History.is_left_behind(self, name: Str) -> Bool { saves.is_left_behind(@saves.cuts, name) }
