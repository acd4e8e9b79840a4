// These tests run the real main on a simulated machine, whose game has saved once.
import sim
import server/scenarios { CommandResult, remove_file, run_command, write_file }

fn with_game(scene: fn()) {
  scenarios.run(
    main,
    autostart: false,
    settings: ["HOME=/home/ann"],
    files: [("/game/hero.sav", "hero 1"), ("/game/world.sav", "world 1")],
    scene,
  )
}

// Runs a command that has to succeed, and returns what it printed.
fn output_of(arguments: Str) -> Text {
  ran = run_command(arguments)
  expect ran.stderr == "" and ran.exit_code == 0
  ran.stdout
}

fn refusal(message: Str) -> CommandResult {
  CommandResult { exit_code: 1, stderr: "guardian: {message}\n" }
}

fn save_level(level: Int) {
  write_file("/game/hero.sav", "hero {level}")
  write_file("/game/world.sav", "world {level}")
}

test "a capture is listed with its date, and isn't repeated" with scenarios {
  with_game(() => {
    expect output_of("list") == "there are no captures yet\n"
    expect output_of("capture /game") == "capture 1: hero.sav, world.sav\n"
    expect output_of("capture /game/") == "nothing new to capture\n"
    expect output_of("list /game").lines() == [
      "/game",
      "  not sorted into slots yet: hero.sav, world.sav",
      "    1  2027-03-01 09:00:00  13 B  trusted",
    ]
    expect output_of("list") == output_of("list /game")
  })
}

test "a save that's blank or gone pins the capture before it" with scenarios {
  with_game(() => {
    _ = output_of("capture /game")
    write_file("/game/hero.sav", "")
    remove_file("/game/world.sav")
    expect output_of("capture /game").contains("SUSPICIOUS: hero.sav is blank, world.sav is gone")
    expect output_of("list /game").ends_with("13 B  trusted; pinned\n")
  })
}

test "mistakes are explained" with scenarios {
  with_game(() => {
    expect run_command("capture /none") == refusal(`"/none": no such file or folder`)
    expect run_command("--vault /game/vault capture /game")
      == refusal("the vault and /game have to be separate folders")
    expect run_command("list /game")
      == refusal("there are no captures of /game. To see every game, run: guardian list")
    expect run_command("").exit_code == 2
  })
}

// Returns the text of each copy in the vault, sorted.
fn copies() -> List<Text> {
  scenarios.main_host()
    .edit_disk(disk => {
      disk.files.filter_map((path, bytes) => if path.contains("/copies/") {
        bytes.utf8_lossy()
      } else {
        none
      })
    })
    .sorted()
}

test "old captures make way, and their copies go with them" with scenarios {
  with_game(() => {
    for level in 1..=5 {
      save_level(level)
      _ = output_of("--keep 2 capture /game")
    }

    expect output_of("list /game").lines().size == 4
      and copies() == ["hero 4", "hero 5", "world 4", "world 5"]
    expect run_command("--keep 0 capture /game").exit_code == 2
  })
}

// So many that every command here ends first.
const most_operations = 400

test "a save during a capture is never mixed with the one before" with scenarios {
  with_game(() => {
    operation = each(1..=most_operations)
    (ran, saved) = sim.pause_at_file_operation(
      operation,
      1m,
      () => run_command("capture /game"),
      _ => save_level(2),
    )

    if operation == most_operations { expect saved is none }
    expect ran == CommandResult { stdout: "capture 1: hero.sav, world.sav\n" }
    expect copies() is ["hero 1", "world 1"] | ["hero 2", "world 2"]
  })
}
