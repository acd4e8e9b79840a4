// Records a restore as it begins and as it finishes.
part of history

// Adds and pins what a slot holds before a restore, and returns its number. Until `finish_restore`
// the files may be a mix of two saves, so no capture of them is trusted.
pub fn History.begin_restore(
  edit self,
  now: Moment,
  current: FileSet,
  source: Int,
  targets: FileSet,
  is_settled: Bool = true,
  take save: Finding = Finding {},
  named: Set<Text> = Set(),
) -> Int {
  claim if not is_settled { @captures.last() is some(new) and not new.is_trusted() }
  claim @pinned.has(result) and @pinned.has(source)
  claim @captures.last() is some(new) and new.number == result and identical(new.files, current)
  claim every name, _ in targets { @restoring.has(name) }

  preserved = @add(now, current, :before_restore, is_settled, save)
  @pinned.add(preserved)
  @pinned.add(source)
  @named.retain(name => @restoring.has(name) and not targets.has(name))
  @named.add_all(named)
  for name, _ in targets { @restoring[name] = source }
  preserved
}

// Returns the files of an unfinished restore that were there when it began, or when it was run
// again.
pub fn History.found_by_restore(self) -> Set<Text> {
  var open = Set.of(@restoring.keys()), found = Set<Text>()
  for capture in reverse @captures {
    if capture.origin is not :before_restore { continue }
    found.add_all(open.filter(name => capture.contents_of(name) is not none))
    begun_earlier = Set.of(capture.warnings.filter_map(warning => {
      if warning.reason is :half_restored { copy warning.file } else { none }
    }))

    open.retain(name => not capture.files.has(name) or begun_earlier.has(name))
  }

  found
}

// A trusted save that the player has chosen is the new yardstick, even if it's smaller. A
// suspicious or unsettled one stays so, even if it shows no loss, as a mix of two saves doesn't.
//
// `kept` has the slot's other files as they were preserved, if only some were to be put back. The
// source says nothing about those, so they're judged as in any capture.
pub fn History.finish_restore(
  edit self,
  now: Moment,
  source: Capture,
  targets: FileSet,
  left_alone: [Text] = [],
  kept: FileSet = Map(),
) {
  claim @captures.size == old @captures.size + 1
  claim identical(@captures[..@captures.size - 1], old @captures[..])
  claim every name: Text {
    @captures[@captures.size - 1].files.get(name) == (targets.get(name) else kept.get(name))
  }

  claim if source.is_trusted() and kept.is_empty() { @captures[@captures.size - 1].is_trusted() }
  claim every warning in source.warnings {
    if targets.has(warning.file) { @captures[@captures.size - 1].is_suspicious() }
  }

  // A mix that no trusted capture has doesn't count as settled.
  claim if not kept.is_empty() and @captures[@captures.size - 1].rest is :settled {
    any was in old @captures {
      was.is_trusted() and every name, version in @captures[@captures.size - 1].files {
        (was.files.get(name) else :absent) == version
      }
    }
  }

  // Nor does a restore vouch for a file that it keeps.
  claim every name, _ in kept {
    if not targets.has(name) and (@is_left_behind(name) or @restoring.has(name)) {
      @captures[@captures.size - 1].is_suspicious()
    }
  }

  claim every name in @captures[@captures.size - 1].chosen {
    source.is_trusted() and targets.has(name)
  }

  claim if source.rest is not :settled { @captures[@captures.size - 1].rest is :put_back }
  claim every name: Text {
    @restoring.has(name) == ((old @restoring).has(name) and not targets.has(name))
  }

  // Of the slot's files, just those that the capture left behind are left behind now.
  claim every name: Text {
    @is_left_behind(name)
      == if targets.has(name) {
        saves.is_left_behind(source.cuts, name)
      } else {
        (old self).is_left_behind(name) and not left_alone.has(name)
      }
  }

  @restoring.retain((name, _) => not targets.has(name))
  @saves.put_back(Set.of(targets.keys() + left_alone), saves.within(source.cuts, targets))
  var files = copy kept
  for name, target in targets { files[name] = target }
  is_mix = not kept.is_empty() and not @has_trusted_as(files)
  lost = @unrecovered(files).filter((name, _) => not targets.has(name))
  _ = @add(now, files, :restored(source.number))
  edit restored = @captures[@captures.size - 1]
  restored.rest = if source.rest is :settled and not is_mix { :settled } else { :put_back }
  restored.lost = lost
  if source.is_trusted() and not kept.is_empty() { restored.chosen = Set.of(targets.keys()) }
  restored.warnings = warnings_after_restore(restored.warnings, source, targets)
  if not kept.is_empty() { restored.warnings.sort_by(warning => warning.file[..]) }
}

// `found` has the warnings that any capture of the files would get.
fn warnings_after_restore(found: [Warning], source: Capture, targets: FileSet) -> List<Warning> {
  claim every name: Text {
    if warns_of(found, name) and not targets.has(name) { warns_of(result, name) }
  }

  claim every warning in source.warnings {
    if targets.has(warning.file) { result.size > 0 }
  }

  claim if source.is_trusted() and every warning in found { targets.has(warning.file) } {
    result.size == 0
  }

  has_new_loss =
    found.any(warning => targets.has(warning.file) and warning.reason is not :left_behind)
  if has_new_loss and not source.is_trusted() { return found }
  source.warnings.filter(warning => targets.has(warning.file))
    + found.filter(warning => not targets.has(warning.file))
}

// Whether a trusted capture has just these files. One from before a file appeared counts it as
// absent.
fn History.has_trusted_as(self, files: FileSet) -> Bool {
  @captures.any(capture => {
    capture.is_trusted()
      and files.all((name, version) => (capture.files.get(name) else :absent) == version)
  })
}
