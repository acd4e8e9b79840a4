// These tests run the real main on a simulated machine, whose game has saved once.
import sim
import server/scenarios { CommandResult, remove_file, run_command, write_file }

fn with_game(scene: fn()) {
  scenarios.run(
    main,
    autostart: false,
    settings: ["HOME=/home/ann"],
    files: [("/game/hero.sav", "hero 1"), ("/game/world.sav", "world 1")],
    scene,
  )
}

// Runs a command that has to succeed, and returns what it printed.
fn output_of(arguments: Str) -> Text {
  ran = run_command(arguments)
  expect ran.stderr == "" and ran.exit_code == 0
  ran.stdout
}

fn refusal(message: Str) -> CommandResult {
  CommandResult { exit_code: 1, stderr: "guardian: {message}\n" }
}

fn save_level(level: Int) {
  write_file("/game/hero.sav", "hero {level}")
  write_file("/game/world.sav", "world {level}")
}

test "a capture is listed with its date, and isn't repeated" with scenarios {
  with_game(() => {
    expect output_of("list") == "there are no captures yet\n"
    expect output_of("capture /game") == "capture 1: hero.sav, world.sav\n"
    expect output_of("capture /game/") == "nothing new to capture\n"
    expect output_of("list /game") == "/game\n  1  2027-03-01 09:00:00  13 B  trusted\n"
    expect output_of("list") == output_of("list /game")
  })
}

test "a save that's blank or gone pins the capture before it" with scenarios {
  with_game(() => {
    _ = output_of("capture /game")
    write_file("/game/hero.sav", "")
    remove_file("/game/world.sav")
    expect output_of("capture /game").contains("SUSPICIOUS: hero.sav is blank, world.sav is gone")
    expect output_of("list /game").ends_with("13 B  trusted; pinned\n")
  })
}

test "mistakes are explained" with scenarios {
  with_game(() => {
    expect run_command("capture /none") == refusal(`"/none": no such file or folder`)
    expect run_command("--vault /game/vault capture /game")
      == refusal("the vault and /game have to be separate folders")
    expect run_command("list /game")
      == refusal("there are no captures of /game. To see every game, run: guardian list")
    expect run_command("").exit_code == 2
  })
}

fn count_copies() -> Int {
  scenarios.main_host().edit_disk(disk => disk.files.count((path, _) => path.contains("/copies/")))
}

test "old captures make way, and their copies go with them" with scenarios {
  with_game(() => {
    for level in 1..=5 {
      save_level(level)
      _ = output_of("--keep 2 capture /game")
    }

    expect output_of("list /game").lines().size == 3 and count_copies() == 4
    expect run_command("--keep 0 capture /game").exit_code == 2
  })
}
