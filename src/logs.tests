// Shows a file's versions to new evidence, and returns what it makes of them.
fn role_after(name: Str, versions: [Str], is_beside_a_save: Bool = false) -> Role {
  var evidence = Evidence.new()
  for at, text in versions {
    var text_test = TextTest.new()
    text_test.add(text)
    was_appended = at > 0 and text.starts_with(versions[at - 1])
    seen = Sighting {
      name,
      contents: contents.measure(text),
      is_text: text_test.is_text(),
      was_appended,
    }

    evidence.weigh(seen, is_beside_a_save)
  }

  evidence.role
}

fn growing(lines: Size) -> List<Str> {
  List.filled_by(lines, at => "a\nb\nc\nd\ne\n"[..at * 2 + 2])
}

test "text that has grown three times by itself is a log, even once it's emptied" {
  expect role_after("out.txt", growing(3)) == :save
  expect role_after("out.txt", growing(4)) == :log
  expect role_after("out.txt", growing(4) + [""]) == :log
}

test "a rewrite starts the count again" {
  expect role_after("out.txt", growing(3) + ["z\n", "z\ny\n"]) == :save
}

test "a list that grows along with the save is part of it" {
  expect role_after("unlocks.txt", growing(5), is_beside_a_save: true) == :save
}

test "a file that's named like a save is never learned to be a log" {
  expect role_after("turns.sav", growing(5)) == :save
}

test "a log's name counts only for text" {
  expect role_after(each("Player.log", "x/output_log.txt", "game.log.1"), ["started\n"]) == :log
  expect role_after("db/000003.log", ["", "\u{1}\n"]) == :save
  expect role_after("dialog.txt", ["hello\n"]) == :save
}
