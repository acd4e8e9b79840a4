import ./game { Stamp }
import ./helpers { file_set }

fn look(inode: Int, modified: Int, changed: Int) -> Look {
  Look {
    version: :present(contents.measure("level 1")),
    stamp: Stamp {
      size: 7,
      inode,
      modified: FileTime.of(Moment.from_seconds(modified)),
      changed: FileTime.of(Moment.from_seconds(changed)),
    },
  }
}

test "a file that's rewritten or replaced has changed, and one on a remounted card hasn't" {
  expect has_changed(look(1, 1, 1), each(look(1, 2, 2), look(1, 0, 0), look(2, 1, 2)))
  expect not has_changed(look(1, 1, 1), each(look(1, 1, 1), look(2, 1, 1), look(1, 1, 2)))
}

test "with no earlier look, as in an old vault, only other bytes show a write" {
  var writes = Writes.new()
  writes.note("a", none, look(1, 1, 1), contents.measure("level 0"))
  writes.note("b", none, look(1, 1, 1), contents.measure("level 1"))
  expect writes.save_in(file_set([("a", "level 1"), ("b", "level 1")])) == ["a"]
}
