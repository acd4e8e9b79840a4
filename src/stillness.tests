import system { FileTime }

// Each text has a stamp of its own.
fn stamp_of(text: Str) -> Stamp {
  time = FileTime.from_seconds(0)
  Stamp { size: text.size, inode: 1, modified: time, changed: time }
}

fn Stillness.read(edit self, text: Str) {
  @note("a", :present(contents.measure(text)), stamp_of(text))
}

fn Stillness.known_at(self) -> List<Int> {
  [1, 2, 3, 4].filter(number => @version_at("a", number) is not none)
}

test "a file is known for a run of captures, but not across one at which it wasn't the same" {
  var seen = Stillness.new()
  seen.read("x")
  for number in [1, 2] { seen.witness("a", stamp_of("x"), number) }
  seen.witness("a", stamp_of("xx"), 3)
  seen.read("x")
  expect seen.known_at() == [1, 2]
  seen.witness("a", stamp_of("x"), 4)
  expect seen.known_at() == [4]
  seen.read("xx")
  expect seen.known_at() == []
}
