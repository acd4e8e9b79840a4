// Which files count as written by a save.
import server/scenarios { remove_file, write_file }
import ../main { with_game }
import ./helpers/disk { full_access, set_mode }
import ./helpers/games { capture_quest, keep_saving, save_letters, with_habit, write_letters }
import ./helpers/running { kill_at, most_operations, output_of, shown_as, start_watching }

test "a file is written if it's new or rewritten, but not if only its mode changed" with scenarios {
  with_game(() => {
    _ = save_letters("abc", 1)
    set_mode("/quest/c.sav", full_access)
    write_file("/quest/game.log", "saved\n")
    write_file("/quest/work.tmp", "draft")
    write_letters("b", 1)
    _ = save_letters("ad", 2)
    expect shown_as("written", 2) == "abd"
  })
}

test "writes that changed nothing, or a removal, don't count toward the next save" with scenarios {
  with_game(() => {
    _ = save_letters("abcd", 1)
    expect save_letters("b", 1) == "nothing new to capture\n"
    remove_file("/quest/d.sav")
    _ = capture_quest()
    expect shown_as("written", 2) == ""
    _ = save_letters("a", 2)
    expect shown_as("written", 3) == "a"
  })
}

test "a restore finds the save before it, and its own writes don't count, even if it's killed"
    with scenarios {
  set_time_limit(120s)
  with_game(() => {
    _ = save_letters("abc", 1)
    write_letters("bc", 2)
    kill_at(each(1..=most_operations), "restore /quest 1")
    if not output_of("list").contains("preserved") { return }
    expect shown_as("written", 2) == "bc"
    is_unfinished = output_of("list").contains("didn't finish")
    _ = save_letters("a", 2)
    expect shown_as("written", if is_unfinished { 3 } else { 4 }) == "a"
  })
}

test "writes that were seen in pauses count toward the save that ends at rest" with scenarios {
  with_game(() => {
    write_letters("abc", 1)
    _ = start_watching("/quest --keep 1")
    write_letters("abc", 2)
    keep_saving(35, paths: ["/quest/a.sav"])
    expect shown_as("written", 3) == "a"
    write_file("/quest/a.sav", "a 102")
    write_letters("b", 2)
    expect shown_as("written", 4) == "ab"
  })
}

test "what was written to a file while it was a log is no save" with scenarios {
  with_habit(() => {
    _ = output_of("mark /quest b.sav log")
    expect save_letters("abc", 4) == "capture 4: a.sav, c.sav\n"
    _ = output_of("mark /quest b.sav save")
    expect capture_quest() == "capture 5: a.sav, b.sav, c.sav\n"
  })
}
