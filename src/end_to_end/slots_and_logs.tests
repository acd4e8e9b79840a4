// Learning which files are a slot and which are logs, and files that join a slot later.
import server/scenarios { run_command, wait, write_file }
import ../main { with_game }
import ./helpers/games { restored_over_level_9, save_level }
import ./helpers/running { keeps_changing, news, output_of, start_watching }

test "two slots are learned, and trouble in one leaves the other alone" with scenarios {
  with_game(() => {
    watcher = start_watching()
    save_level(2)
    wait(10s)
    write_file("/game/other/hero.sav", "other 1")
    wait(10s)
    write_file("/game/hero.sav", "")
    wait(10s)
    write_file("/game/other/hero.sav", "other 2")
    wait(10s)
    expect news(watcher) == [
      "capture 2: hero.sav, world.sav",
      "capture 3: other/hero.sav",
      "capture 4: hero.sav, world.sav - SUSPICIOUS: hero.sav is blank. The last good capture is pinned.",
      "capture 5: other/hero.sav",
    ]
    expect output_of("list /game").contains("  slot: hero.sav, world.sav\n")
  })
}

test "a file that joins a slot is added to its last good capture, if it was the same then"
    with scenarios {
  with_game(() => {
    watcher = start_watching()
    write_file("/game/hero.sav", "hero 2")

    // Many games write all of their files at each save, changed or not.
    if each(false, true) { write_file("/game/world.sav", "world 1") }
    wait(10s)
    write_file("/game/hero.sav", "hero 3")
    write_file("/game/world.sav", "")
    wait(10s)
    expect news(watcher)[0] == "capture 2: hero.sav"
    watcher.signal(:kill)
    expect restored_over_level_9(2) == ("hero 2", "world 1")
  })
}

test "a file that changed while it was marked as a log isn't added as it was before"
    with scenarios {
  with_game(() => {
    _ = output_of("capture /game")
    _ = output_of("mark /game world.sav log")
    save_level(2)
    expect output_of("capture /game") == "capture 2: hero.sav\n"
    _ = output_of("mark /game world.sav save")
    _ = output_of("capture /game")
    save_level(9)
    expect output_of("restore /game 2")
      .ends_with("world.sav isn't in that capture, so it's as it was\n")
  })
}

test "a file that was already damaged isn't added as it was before" with scenarios {
  with_game(() => {
    first = start_watching()
    write_file("/game/hero.sav", "hero 2")
    wait(10s)
    first.signal(:kill)
    write_file("/game/hero.sav", "hero 3")
    write_file("/game/world.sav", "")
    second = start_watching()
    save_level(4)
    wait(10s)
    expect second.stdout().contains("capture 3: hero.sav\n")
    expect second.stdout().ends_with("capture 5: hero.sav, world.sav\n")
    second.signal(:kill)
    expect restored_over_level_9(3) == ("hero 3", "world 9")
  })
}

test "a log that's named like one is never captured" with scenarios {
  with_game(() => {
    write_file("/game/Player.log", "started\n")
    expect output_of("capture /game") == "capture 1: hero.sav, world.sav\n"
  })
}

test "a chatty log is found out, and then neither delays a capture nor raises an alarm"
    with scenarios {
  with_game(() => {
    watcher = start_watching()
    var chatter = ""
    for second in 0..200 {
      chatter.add("frame {second}\n")
      write_file("/game/out.txt", chatter)
      if second == 190 { save_level(2) }
      wait(1s)
    }

    write_file("/game/out.txt", "")
    wait(2m)
    expect news(watcher) == [
      keeps_changing("out.txt"),
      "capture 2: out.txt - unsettled",
      "capture 3: out.txt - unsettled",
      "capture 4: out.txt - unsettled",
      "out.txt is a log, so it isn't captured",
      "capture 5: hero.sav, world.sav",
    ]
    expect output_of("list").ends_with("  logs, which aren't captured: out.txt\n")
  })
}

test "the player's marks reach a watcher that's running" with scenarios {
  with_game(() => {
    write_file("/game/quests.log", "found the sword\n")
    watcher = start_watching()
    _ = output_of("mark /game quests.log save")
    _ = output_of("mark /game world.sav log")
    wait(2m)
    expect watcher.stdout().ends_with("/game: capture 2: hero.sav, quests.log\n")
    save_level(2)
    wait(10s)
    expect watcher.stdout().ends_with("/game: capture 3: hero.sav\n")
    expect run_command("mark /game typo log").exit_code == 1
  })
}
