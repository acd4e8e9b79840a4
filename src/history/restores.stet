// Records a restore as it begins and as it finishes.
part of history

// How much of its slots a restore sets out to put back. Each case has the files that it won't
// touch.
pub type Extent =
  // All that the capture has. It lacks these files, so the capture of the result leaves them out
  // too.
  | whole(uncaptured: List<Text>)
  // Only some files. The player didn't name these, so they're in the result as they were preserved.
  | partial(unnamed: List<Text>)

pub fn Extent.uncaptured(self) -> [Text] {
  if self is :whole(names) { names } else { [] }
}

pub fn Extent.unnamed(self) -> [Text] {
  if self is :partial(names) { names } else { [] }
}

// Adds and pins what a slot holds before a restore, and returns its number. Until `finish_restore`
// the files may be a mix of two saves, so no capture of them is trusted.
pub fn History.begin_restore(
  edit self,
  now: Moment,
  current: FileSet,
  source: Int,
  targets: FileSet,
  is_settled: Bool = true,
  take save: Finding = Finding {},
  named: Set<Text> = Set(),
) -> Int {
  claim if not is_settled { @captures.last() is some(new) and not new.is_trusted() }
  claim @pinned.has(result) and @pinned.has(source)
  claim @captures.last() is some(new) and new.number == result and identical(new.files, current)
  claim every name, _ in targets { @restoring.has(name) }

  preserved = @add(now, current, :before_restore, is_settled, save)
  @pinned.add(preserved)
  @pinned.add(source)
  @start_restoring(source, targets, named)
  preserved
}

// Returns the files of an unfinished restore that were there when it began, or when it was run
// again.
pub fn History.found_by_restore(self) -> Set<Text> {
  var open = Set.of(@restoring.keys()), found = Set<Text>()
  for capture in reverse @captures {
    if capture.origin is not :before_restore { continue }
    found.add_all(open.filter(name => capture.contents_of(name) is not none))
    begun_earlier = Set.of(capture.warnings.filter_map(warning => {
      if warning.reason is :half_restored { copy warning.file } else { none }
    }))

    open.retain(name => not capture.files.has(name) or begun_earlier.has(name))
  }

  found
}

// Adds the capture of what a restore has left. `preserved` is what `begin_restore` was given.
//
// A trusted save that the player has chosen is the new yardstick, even if it's smaller. A
// suspicious or unsettled one stays so, even if it shows no loss, as a mix of two saves doesn't.
// The source says nothing about the files that weren't named, so they're judged as in any capture.
pub fn History.finish_restore(
  edit self,
  now: Moment,
  source: Capture,
  targets: FileSet,
  extent: Extent = :whole([]),
  preserved: FileSet = Map(),
) {
  claim @captures.size == old @captures.size + 1
  claim identical(@captures[..@captures.size - 1], old @captures[..])
  claim every name: Text {
    @newest().files.get(name)
      == (targets.get(name)
        else if extent.unnamed().has(name) { preserved.get(name) } else { none })
  }

  claim if source.is_trusted() and extent is :whole(_) { @newest().is_trusted() }
  claim every warning in source.warnings {
    if targets.has(warning.file) { @newest().is_suspicious() }
  }

  // A mix that no trusted capture has doesn't count as settled.
  claim if extent is :partial(_) and @newest().rest is :settled {
    any was in old @captures {
      was.is_trusted()
        and every name, version in @newest().files { (was.files.get(name) else :absent) == version }
    }
  }

  // Nor does a restore vouch for a file that wasn't named.
  claim every name in extent.unnamed() {
    if not targets.has(name) and (@is_left_behind(name) or @restoring.has(name)) {
      @newest().is_suspicious()
    }
  }

  claim every name in @newest().chosen { source.is_trusted() and targets.has(name) }
  claim if source.rest is not :settled { @newest().rest is :put_back }
  claim every name: Text {
    @restoring.has(name) == ((old @restoring).has(name) and not targets.has(name))
  }

  // Of the slot's files, just those that the capture left behind are left behind now.
  claim every name: Text {
    @is_left_behind(name)
      == if targets.has(name) {
        saves.is_left_behind(source.cuts, name)
      } else {
        (old self).is_left_behind(name) and not extent.uncaptured().has(name)
      }
  }

  // As in any capture, those keep it from counting as whole, and a loss pins what it's measured
  // against.
  claim every name, _ in @newest().files {
    if @is_left_behind(name) { saves.is_left_behind(@newest().cuts, name) }
  }

  claim before History.append(_, added, pinned_for) {
    any History.losses_in(_, judged) returned found {
      identical(judged, added.files) and identical(found, pinned_for)
    }
  }

  @restoring.retain((name, _) => not targets.has(name))
  @forget_finished_names()
  @saves.put_back(Set.of(targets.keys() + extent.uncaptured()), saves.within(source.cuts, targets))
  files = files_after_restore(targets, extent.unnamed(), preserved)
  losses = @losses_in(files)
  var warnings =
    warnings_after_restore(@warnings_on(files, losses, is_settled: true), source, targets)
  var is_one_save = source.rest is :settled, chosen = Set<Text>()
  if extent is :partial(_) {
    warnings.sort_by(warning => warning.file[..])
    is_one_save = is_one_save and @has_trusted_as(files)
    if source.is_trusted() { chosen = Set.of(targets.keys()) }
  }

  restored = Capture {
    number: @next_number,
    taken: now,
    origin: :restored(source.number),
    warnings,
    rest: if is_one_save { :settled } else { :put_back },
    lost: losses.in_pauses.filter((name, _) => not targets.has(name)),
    cuts: saves.within(@saves.cuts, files),
    chosen,
    files,
  }

  @append(restored, losses)
}

fn files_after_restore(targets: FileSet, unnamed: [Text], preserved: FileSet) -> FileSet {
  claim every name in unnamed { result.has(name) }
  claim every name: Text {
    result.get(name)
      == (targets.get(name) else if unnamed.has(name) { preserved.get(name) } else { none })
  }

  var files: FileSet = Map()
  for name in unnamed { files[name] = preserved[name] }
  for name, target in targets { files[name] = target }
  files
}

// `found` has the warnings that any capture of the files would get.
fn warnings_after_restore(found: [Warning], source: Capture, targets: FileSet) -> List<Warning> {
  claim every name: Text {
    if warns_of(found, name) and not targets.has(name) { warns_of(result, name) }
  }

  claim every warning in source.warnings {
    if targets.has(warning.file) { result.size > 0 }
  }

  claim if source.is_trusted() and every warning in found { targets.has(warning.file) } {
    result.size == 0
  }

  has_new_loss =
    found.any(warning => targets.has(warning.file) and warning.reason is not :left_behind)
  if has_new_loss and not source.is_trusted() { return found }
  source.warnings.filter(warning => targets.has(warning.file))
    + found.filter(warning => not targets.has(warning.file))
}

// Whether a trusted capture has just these files. One from before a file appeared counts it as
// absent.
fn History.has_trusted_as(self, files: FileSet) -> Bool {
  @captures.any(capture => {
    capture.is_trusted()
      and files.all((name, version) => (capture.files.get(name) else :absent) == version)
  })
}
