// Puts captures into words for the player.
import printf
import unicode
import zone { Zone }
import ./history { Capture }
import ./vault { Catalog }

const most_names_shown = 3

fn abridged(items: [Text]) -> Text {
  shown = items.first_items(most_names_shown).join(", ")
  if items.size <= most_names_shown {
    shown
  } else {
    "{shown} and {items.size - most_names_shown} more"
  }
}

fn warnings_of(capture: Capture) -> Text {
  abridged(capture.warnings.map(warning => "{warning.file} {warning.loss.phrase}"))
}

// The game chose the names, so they may have control characters.
pub fn print(line: Str) { Console.print(printf.replace_control_chars(line)) }

pub fn announcement(capture: Capture) -> Text {
  line = "capture {capture.number}: {abridged(capture.files.keys())}"
  if capture.is_trusted() { return line }
  "{line} - SUSPICIOUS: {warnings_of(capture)}. The last good capture is pinned."
}

// Returns the lines of a game's list, with the newest capture first.
pub fn dated_list(catalog: Catalog, local: Zone) -> List<Text> {
  rows = catalog.history.captures.reversed().map(capture => {
    size = capture.files.keys().sum(name => capture.contents_of(name)?.size else 0)
    var remarks: List<Text> = [
      if capture.is_trusted() { "trusted" } else { "SUSPICIOUS: {warnings_of(capture)}" },
    ]
    if catalog.history.pinned.has(capture.number) { remarks.push("pinned") }
    cells: List<Text> = [
      "{capture.number}",
      local.format("%Y-%m-%d %H:%M:%S", capture.taken),
      printf.format_size(size, :decimal),
      remarks.join("; "),
    ]
    cells
  })

  var lines: List<Text> = [catalog.game]
  for row in unicode.format_table(rows, [:right, :left, :right]).lines() { lines.push("  {row}") }
  lines
}
