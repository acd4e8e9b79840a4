// Puts captures into words for the player.
import error
import printf
import unicode
import zone { Zone }
import ./captures { Capture }
import ./history { History }
import ./learning { Learner, Slot }
import ./restoring { Restored }
import ./vault { Catalog }

const most_names_shown = 3

fn abridged(items: [Text]) -> Text {
  shown = items.first_items(most_names_shown).join(", ")
  if items.size <= most_names_shown {
    shown
  } else {
    "{shown} and {items.size - most_names_shown} more"
  }
}

fn warnings_of(capture: Capture) -> Text {
  abridged(capture.warnings.map(warning => "{warning.file} {warning.reason.phrase}"))
}

// The game chose the names, so they may have control characters.
pub fn print(line: Str) { Console.print(printf.replace_control_chars(line)) }

pub fn announcement(capture: Capture) -> Text {
  line = "capture {capture.number}: {abridged(capture.files.keys())}"
  if capture.is_trusted() { return line }
  if not capture.is_suspicious() { return "{line} - unsettled" }
  "{line} - SUSPICIOUS: {warnings_of(capture)}. The last good capture is pinned."
}

pub fn restless(slot: [Text]) -> Text {
  "the save in {abridged(slot)} keeps changing, so it's copied in its pauses, and may be a mix"
}

pub fn skipped(name: Str) -> Text { "{name} isn't protected, since it's a link or can't be read" }

pub fn restored(number: Int, done: Restored) -> List<Text> {
  var put_back = List<Text>(), removed = List<Text>()
  for name, target in done.plan.targets {
    if target is :present(_) {
      put_back.push(name)
    } else if done.preserved.contents_of(name) is not none {
      removed.push(name)
    }
  }

  var lines: List<Text> = [
    "preserved what was there as capture {done.preserved.number}",
    "restored capture {number}: {if put_back.is_empty() { "no files" } else { abridged(put_back) }}",
  ]
  if not removed.is_empty() {
    lines.push("removed what that capture doesn't have: {abridged(removed)}")
  }

  for name in done.plan.extent.uncaptured() {
    lines.push("{name} isn't in that capture, so it's as it was")
  }

  lines
}

fn size_text(size: Int) -> Text { printf.format_size(size, :decimal) }

// Returns a line for each file that the capture has a copy of, except logs.
pub fn file_list(capture: Capture, learner: Learner) -> List<Text> {
  var remarks = Map<Text, Text>()
  for name in capture.save.written { remarks[name] = ", written" }
  for warning in capture.warnings {
    if warning.reason is :left_behind { remarks[warning.file] = ", left behind" }
  }

  var lines = List<Text>()
  for name in capture.files.keys().filter(name => learner.is_save(name)).sorted() {
    held = capture.contents_of(name) else continue
    lines.push("{name}: {size_text(held.size)}{remarks.get(name) else ""}")
  }

  lines
}

// Takes each name for one of the capture's files, by its real name or else as `print` shows it.
pub fn real_names(capture: Capture, given: [Text]) -> Set<Text> {
  held = capture.files.filter((_, version) => version is not :absent)
  by_printed = held.keys().group_by(name => printf.replace_control_chars(name))
  Set.of(given.map(name => {
    if held.has(name) { return copy name }
    files = by_printed.get(name) else return copy name
    [file] = files else fail error.other("several files are shown as {name}, so give a real name")
    copy file
  }))
}

fn standing(capture: Capture) -> Text {
  if capture.is_suspicious() { return "SUSPICIOUS: {warnings_of(capture)}" }
  if capture.is_trusted() { "trusted" } else { "unsettled" }
}

fn row(past: History, capture: Capture, slot: Slot, local: Zone) -> List<Text> {
  var remarks = List<Text>()
  remarks.push(standing(capture))
  if past.pinned.has(capture.number) { remarks.push("pinned") }
  match capture.origin {
    :saved => {}
    :before_restore => remarks.push("preserved before a restore")
    :restored(from) => remarks.push("restored from {from}")
  }

  [
    "{capture.number}",
    local.format("%Y-%m-%d %H:%M:%S", capture.taken),
    size_text(slot.files.sum(name => capture.contents_of(name)?.size else 0)),
    remarks.join("; "),
  ]
}

// Returns a line for each restore that didn't finish, which says how to finish it.
fn unfinished_restores(past: History, learner: Learner) -> List<Text> {
  // No restore would touch a file that has become a log, so that one isn't waiting for it.
  waiting = past.restoring.filter((name, _) => learner.is_save(name))
  var lines = List<Text>()
  for source, files in waiting.keys().group_by(name => waiting[name]) {
    opening = "  The restore of capture {source} didn't finish. Run it again"
    if files.any(name => past.how_asked(name) is :with_its_slot) { lines.push("{opening}.") }
    named = files.filter(name => past.how_asked(name) is :by_name).sorted()
    if not named.is_empty() { lines.push("{opening} with --only for: {abridged(named)}") }
  }

  lines
}

// Returns the lines of a game's list: each slot, and then its captures with the newest first.
pub fn dated_list(catalog: Catalog, local: Zone) -> List<Text> {
  var lines: List<Text> = [catalog.game]
  lines.append(unfinished_restores(catalog.history, catalog.learner))
  for slot in catalog.learner.slots() {
    title = if slot.learned.is_empty() { "not sorted into slots yet" } else { "slot" }
    lines.push("  {title}: {abridged(slot.files)}")
    rows = catalog.history.captures.filter_map(capture => {
      is_of_slot = slot.files.any(name => capture.files.has(name))
      if is_of_slot { row(catalog.history, capture, slot, local) } else { none }
    })

    for line in unicode.format_table(rows.reversed(), [:right, :left, :right]).lines() {
      lines.push("    {line}")
    }
  }

  log_names = catalog.learner.log_names()
  if not log_names.is_empty() {
    lines.push("  logs, which aren't captured: {log_names.join(", ")}")
  }

  lines
}
