// Keeps track of which files the game has written since their slot last rested.
//
// It goes by looks at the files and not by events, so that every command finds the same writes.
import json { Json }
import system { FileTime }
import ./contents { Contents, FileSet }
import ./scratch
import ./stillness { Look }

type Write =
  | same_bytes
  | new_bytes
  | to_a_log  // it's part of no save, though the file is no longer left behind

// A file that a restore puts in place, which keeps its time when it's renamed.
data Staged { contents: Contents, modified: FileTime }

pub type Writes { pending: Map<Text, Write> = Map(), staged: Map<Text, Staged> = Map() }

pub Writes is Json

pub fn Writes.new() -> Writes { Writes {} }

// A new time of change alone may be a chmod, and a new inode alone a FAT card that was mounted
// again.
fn has_changed(was: Look, now: Look) -> Bool {
  if was.version != now.version { return true }
  (some(before), some(after)) = (was.stamp, now.stamp) else return false
  before.modified != after.modified
    or (before.inode != after.inode and before.changed != after.changed)
}

// Compares a look at a file with the last one, if there was one. `captured` is what the file's
// newest capture has.
pub fn Writes.note(edit self, name: Str, last: Look?, now: Look, captured: Contents?) {
  :present(held) = now.version else {
    @pending.swap_remove(name)
    return
  }

  is_as_restored = @staged.get(name)?.contents == held
  if is_as_restored and now.stamp?.modified == @staged[name].modified {
    @pending.swap_remove(name)
    return
  }

  is_written = if last is some(was) { has_changed(was, now) } else { captured != held }
  if not is_written or @pending.get(name) == :new_bytes { return }
  @pending[name] = if captured == held or is_as_restored { :same_bytes } else { :new_bytes }
}

// Call this before the file is put in place, since the restore may be killed just afterward.
pub fn Writes.expect_restored(edit self, name: Str, held: Contents, modified: FileTime) {
  @staged[name] = Staged { contents: held, modified }
}

// What has been written to the file so far was written while it was a log.
pub fn Writes.discount(edit self, name: Str) {
  if @pending.has(name) { @pending[name] = :to_a_log }
}

pub fn Writes.has(self, name: Str) -> Bool { @pending.has(name) }

// Returns the files that the slot's save has written so far, in order of name, or none of them if
// its writes don't make a save.
pub fn Writes.save_in(self, slot: FileSet) -> List<Text> {
  written = slot.keys().filter(
    name => @pending.get(name) is some(:same_bytes | :new_bytes)
      and not scratch.is_scratch(name, slot)
  )
  if written.any(name => @pending[name] is :new_bytes) { written.sorted() } else { [] }
}

// The slot has rested, so its next write begins another save.
pub fn Writes.start_afresh(edit self, slot: FileSet) {
  for name, _ in slot {
    @pending.swap_remove(name)
    @staged.swap_remove(name)
  }
}

pub fn Writes.forget_all_but(edit self, names: Set<Text>) {
  @pending.retain((name, _) => names.has(name))
  @staged.retain((name, _) => names.has(name))
}
