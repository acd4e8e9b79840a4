// The watcher finds each save, and carries on through restarts and missing folders.
import io
import server/scenarios { wait, write_file }
import ../main { with_game }
import ./helpers/games { save_level }
import ./helpers/running { news, output_of, start_watching }
import ./helpers/vaults { copies }

test "a slow save is captured once, after it settles" with scenarios {
  with_game(() => {
    watcher = start_watching()
    write_file("/game/hero.sav", "hero 2")
    wait(2s)
    write_file("/game/world.sav", "world 2")
    wait(2s)
    expect news(watcher) == []
    wait(2s)
    expect news(watcher) == ["capture 2: hero.sav, world.sav"]
    wait(5m)
    expect news(watcher).size == 1 and watcher.stderr() == ""
  })
}

test "a watcher catches up with what it missed, and remembers what it learned" with scenarios {
  with_game(() => {
    first = start_watching()
    save_level(2)
    wait(10s)
    first.signal(:kill)
    write_file("/game/hero.sav", "hero 3")
    write_file("/game/new.sav", "new")
    expect start_watching().stdout().lines()[1..]
      == ["/game: capture 3: hero.sav, world.sav", "/game: capture 4: new.sav"]
  })
}

test "a write that isn't reported is found within a minute or so" with scenarios {
  with_game(() => {
    watcher = start_watching()
    scenarios.main_host().edit_disk(disk => disk.files["/game/hero.sav"] = copy "hero 22".bytes)
    wait(30s)
    expect news(watcher) == []
    wait(30s)
    expect news(watcher) == ["capture 2: hero.sav"]
  })
}

test "a folder that's missing is waited for, while other games are watched" with scenarios {
  with_game(() => {
    watcher = start_watching("/card/game /game")
    wait(1m)
    write_file("/card/game/a.sav", "level 1")
    wait(10s)
    expect watcher.stdout().contains("/game: capture 1: hero.sav")
    expect watcher.stdout().ends_with("/card/game: capture 1: a.sav\n")
    expect watcher.stderr().lines().size == 1
  })
}

test "a folder that's taken away loses nothing, and is watched again when it's back"
    with scenarios {
  with_game(() => {
    watcher = start_watching()
    listed = output_of("list")
    scenarios.main_host().run_function(() => io.rename("/game", "/away"))
    wait(3m)
    expect output_of("list") == listed and copies() == ["hero 1", "world 1"]
    write_file("/away/hero.sav", "")
    scenarios.main_host().run_function(() => io.rename("/away", "/game"))
    wait(10s)
    expect watcher.stdout().ends_with("hero.sav is blank. The last good capture is pinned.\n")
  })
}

test "a second watcher stands by until the first has gone" with scenarios {
  with_game(() => {
    first = start_watching()
    second = start_watching()
    expect second.stdout() == "" and second.stderr().contains("another guardian is watching it")
    first.signal(:term)
    wait(10s)
    expect second.stdout() == "/game: watching\n"
  })
}

test "a watcher captures what a full disk held up, once there's room" with scenarios {
  with_game(() => {
    watcher = start_watching()
    save_level(2)
    scenarios.main_host().edit_disk(disk => disk.free_bytes = 0)
    wait(10s)
    expect news(watcher) == [] and watcher.stderr().contains("will be tried again")
    scenarios.main_host().edit_disk(disk => disk.free_bytes = 1_000_000)
    wait(1m)
    expect news(watcher) == ["capture 2: hero.sav, world.sav"]
  })
}
