// Saves that write only some of the files that the game always writes together.
import server/scenarios { remove_file, run_command, wait, write_file }
import ../main { with_game }
import ./helpers/games { capture_quest, keep_saving, save_letters, with_habit, write_letters }
import ./helpers/running { listed_as, output_of, shown_as, start_watching }

test "a save that's cut short is suspicious until its other files are written" with scenarios {
  with_game(() => {
    capture = "--vault vault --keep 1 capture quest --settle 50ms"
    files = "hero.sav, map.sav, world.sav"
    for level in 1..=3 {
      write_file("quest/hero.sav", "level {level}")
      write_file("quest/map.sav", "harbor")
      write_file("quest/world.sav", "day {level}")
      write_file("quest/debug.log", "saved\n".repeat(level))
      expect output_of(capture) == "capture {level}: {files}\n"
    }

    write_file("quest/hero.sav", "level 4")
    expect output_of(capture)
      == "capture 4: {files} - SUSPICIOUS: map.sav was left behind, world.sav was left behind. The last good capture is pinned.\n"
    write_file("quest/world.sav", "day 4")
    expect output_of(capture)
      == "capture 5: {files} - SUSPICIOUS: map.sav was left behind. The last good capture is pinned.\n"
    expect output_of("--vault vault show quest 5")
      == "hero.sav: 7 B\nmap.sav: 6 B, left behind\nworld.sav: 5 B, written\n"
    write_file("quest/map.sav", "harbor")
    expect output_of(capture) == "capture 6: {files}\n"
    expect output_of("--vault vault --keep 1 restore quest 3")
      == "preserved what was there as capture 7\nrestored capture 3: {files}\n"
  })
}

test "a watcher keeps the set from before a kill, across restarts and any number of saves"
    with scenarios {
  with_game(() => {
    write_letters("abc", 1)
    first = start_watching("/quest --keep 1")
    for level in 2..=3 { write_letters("abc", level) }
    write_letters("a", 4)
    first.signal(:kill)
    expect start_watching("/quest --keep 1").stdout() == "/quest: watching\n"
      and shown_as("left behind", 4) == "bc"
    write_letters("b", 3)
    expect shown_as("left behind", 5) == "c" and listed_as("trusted") == [3]
    for level in 6..=30 { write_letters("abc", level) }
    expect listed_as("trusted") == [3, 30] and listed_as("pinned") == [3]
  })
}

test "a file's other warning takes the place of `left behind`, and a removal ends that"
    with scenarios {
  with_habit(() => {
    write_file("/quest/b.sav", "b")
    _ = save_letters("ac", 4)
    expect save_letters("a", 5).contains("SUSPICIOUS: b.sav shrank, c.sav was left behind.")
    expect listed_as("pinned") == [3, 4]
    remove_file("/quest/c.sav")
    expect save_letters("a", 6).contains("SUSPICIOUS: b.sav shrank, c.sav is gone.")
  })
}

test "a game that keeps saving the same few files is believed the fourth time" with scenarios {
  with_habit(() => {
    for level in 4..=7 {
      expect save_letters("a", level).contains("SUSPICIOUS") == (level < 7)
    }
  })
}

test "a world's regions don't leave each other behind" with scenarios {
  with_game(() => {
    for level in 1..=3 { _ = save_letters("12a", level) }
    (letters, behind) = each(("1a", ""), ("1", "a"), ("a", "12"))
    _ = save_letters(letters, 4)
    expect shown_as("left behind", 4) == behind
  })
}

test "a save that only catches up isn't cut short, even if it was seen in a pause" with scenarios {
  with_habit(() => {
    _ = start_watching("/quest --keep 1")
    write_letters("abc", 4)
    write_letters("ab", 5)
    keep_saving(35, paths: ["/quest/c.sav"])
    expect listed_as("unsettled") == [6]
    wait(10s)
    expect listed_as("trusted") == [4, 7]
  })
}

test "whatever fails as a cut-short save is captured, it isn't trusted, and the last whole one stays"
    with scenarios {
  set_time_limit(120s)
  with_habit(() => {
    write_letters("a", 4)
    _ = simulate(() => run_command("--keep 1 capture /quest"))
    _ = capture_quest()
    scenarios.power_loss()
    _ = save_letters("b", 4)
    expect shown_as("left behind", 5) == "c"
    expect listed_as("trusted") == [3] and listed_as("pinned") == [3]
  })
}

test "a cut-short save's own pauses don't push out the last whole one, even if that's suspicious"
    with scenarios {
  with_habit(() => {
    _ = start_watching("/quest --keep 1")
    for letter in ["a", "b", "c"] { write_file("/quest/{letter}.sav", "new") }
    wait(10s)
    keep_saving(35, paths: ["/quest/a.sav"])
    expect listed_as("SUSPICIOUS") == [4, 5] and listed_as("pinned") == [3]
    wait(10s)
    expect listed_as("pinned") == [3, 4]
  })
}

test "a cut-short save doesn't split its slot, even as the first burst that a watcher sees"
    with scenarios {
  with_habit(() => {
    _ = start_watching("/quest --keep 1")
    if each(false, true) { write_file("/quest/b.tmp", "draft") }
    write_letters("a", 4)
    expect shown_as("left behind", 4) == "bc" and listed_as("pinned") == [3]
  })
}

test "a save that writes some of the files that were left behind doesn't split its slot"
    with scenarios {
  with_habit(() => {
    _ = save_letters("a", 4)
    _ = start_watching("/quest --keep 1")
    write_letters("b", 4)
    expect output_of("show /quest 5")
      == "a.sav: 5 B\nb.sav: 5 B, written\nc.sav: 5 B, left behind\n"
  })
}

test "marking a file as a log and back doesn't end its warning, unless the game wrote it"
    with scenarios {
  with_habit(() => {
    _ = save_letters("ac", 4)
    _ = output_of("mark /quest b.sav log")
    (letters, trusted) = each(("", 3), ("b", 5))
    write_letters(letters, 3)
    _ = output_of("mark /quest b.sav save")
    _ = capture_quest()
    expect listed_as("trusted").last() == trusted
  })
}

test "trusting the newest capture leaves nothing behind, and trusting an older one still does"
    with scenarios {
  with_habit(() => {
    _ = save_letters("a", 4)
    write_letters("b", 4)
    _ = output_of("capture /quest")
    (number, behind) = each((4, "c"), (5, ""))
    _ = output_of("trust /quest {number}")
    expect capture_quest() == "nothing new to capture\n" and shown_as("left behind", number) == ""
    _ = save_letters("d", 4)
    expect shown_as("left behind", 6) == behind
  })
}

test "trusting a cut-short save says for good that exactly its files are a whole save"
    with scenarios {
  with_habit(() => {
    _ = save_letters("ab", 4)
    _ = output_of("trust /quest 4")
    for level in 5..=29 { _ = save_letters("abc", level) }
    (letters, behind) = each(("ab", ""), ("a", "bc"), ("ac", "b"))
    _ = save_letters(letters, 30)
    expect shown_as("left behind", 30) == behind and listed_as("pinned").has(3)
  })
}

test "a save that's cut short is reported even if the player trusted a pause of it" with scenarios {
  with_habit(() => {
    _ = start_watching("/quest --keep 1")
    for _ in 0..35 {
      write_file("/quest/a.sav", "a 104")
      wait(1s)
    }

    _ = output_of("trust /quest 4")
    wait(10s)
    expect shown_as("left behind", 5) == "bc" and listed_as("pinned") == [4]
  })
}

test "a restore finds a cut-short save and ends its warnings, and undoing it brings them back"
    with scenarios {
  with_habit(() => {
    write_letters("a", 4)
    _ = output_of("restore /quest 3")
    expect shown_as("left behind", 4) == "bc" and listed_as("trusted") == [3, 5]
    _ = output_of("restore /quest 4")
    expect shown_as("left behind", 7) == "bc" and shown_as("written", 7) == ""
    expect capture_quest() == "nothing new to capture\n"
    _ = save_letters("b", 3)
    expect shown_as("left behind", 8) == "c"
  })
}

test "a whole restore ends the `left behind` warning of a file that its capture lacks"
    with scenarios {
  with_game(() => {
    for level, letters in ["a", "abc", "abc", "abc", "ac"] {
      write_letters(letters, level)
      _ = output_of("capture /quest")
    }

    expect shown_as("left behind", 5) == "b"
    expect output_of("restore /quest 1").contains("b.sav isn't in that capture")
    expect capture_quest() == "capture 8: a.sav, b.sav, c.sav\n"
  })
}

test "a restore of several slots judges each one's save by itself" with scenarios {
  with_game(() => {
    write_letters("abcd", 1)
    watcher = start_watching("/quest")
    for level in 2..=3 {
      for letters in ["ab", "cd"] { write_letters(letters, level) }
    }

    watcher.signal(:kill)
    write_letters("acd", 4)
    _ = output_of("restore /quest 1 --all")
    expect shown_as("written", 6) == "acd" and shown_as("left behind", 6) == "b"
    expect listed_as("pinned") == [1, 4, 6]
  })
}
