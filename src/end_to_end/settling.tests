// How `capture` and `restore` wait for a save to settle.
import io
import server/scenarios { HostProcess, read_file, run_command, start_command, wait, write_file }
import ../main { with_game }
import ./helpers/disk { save_versions }
import ./helpers/games { Gap, keep_saving, save_level }
import ./helpers/running { output_of, undated_list }
import ./helpers/vaults { captured_levels, copies, saved_history, set_apart }

test "`capture` waits for the rest of a save" with scenarios {
  with_game(() => {
    wait(10s)
    write_file("/game/hero.sav", "hero 2")
    command = start_command("capture /game")
    wait(1s)
    write_file("/game/world.sav", "world 2")
    expect command.wait_for_exit(1m) == 0 and captured_levels() == [2]
    expect command.stdout() == "capture 1: hero.sav, world.sav\n"
  })
}

// One step of a save. `new_file` and `delete` leave no trace in the other files.
type Stroke = hero | world | new_file | rename | delete

data Step { stroke: Stroke, gap: Gap }

type Steps = List<Step> where 1 <= it.size <= 5

fn Stroke.apply(self, level: Int) {
  match self {
    :hero => write_file("/game/hero.sav", "hero {level}")
    :world => write_file("/game/world.sav", "world {level}")
    :new_file => write_file("/game/maps/map.sav", "map {level}")
    :rename => {
      write_file("/draft", "hero {level}")
      scenarios.main_host().run_function(() => io.rename("/draft", "/game/hero.sav"))
    }
    :delete => {
      if read_file("/game/world.sav") is none { write_file("/game/world.sav", "") }

      // Unlike `remove_file`, this sets the folder's time there and then, as Linux does.
      scenarios.main_host().run_function(() => io.remove("/game/world.sav"))
    }
  }
}

test "whenever `capture` is run during a save, it captures the whole of it, a settling time later" (
  steps: Steps,
  start: Size,
) with scenarios {
  set_time_limit(120s)
  with_game(() => {
    _ = output_of("capture /game")
    wait(10s)
    var command: HostProcess? = none, ended = Clock.now()
    for at, step in steps {
      step.stroke.apply(at + 2)
      ended = Clock.now()
      wait(100ms * (step.gap / 2))
      if at == start % steps.size { command = start_command("capture /game") }
      wait(100ms * (step.gap - step.gap / 2))
    }

    expect command?.wait_for_exit(1m) == 0
    expect saved_history().captures is [_, made]
      and made.rest is :settled
      and 3s <= made.taken - ended <= 3.5s
      and save_versions().all((name, version) => (made.files.get(name) else :absent) == version)
  })
}

// Runs a command that has to succeed, and returns how long it took.
fn time_of(arguments: Str) -> Duration {
  began = Clock.monotonic()
  _ = output_of(arguments)
  Clock.monotonic() - began
}

test "`capture` waits for what's left of the settling time, for all of the slots at once"
    with scenarios {
  with_game(() => {
    set_apart(["a.sav", "b.sav"])
    for name in ["a.sav", "b.sav"] { write_file("/game/{name}", "level 1") }
    (age, option, left) = each((0s, "", 3s), (2s, "", 1s), (3s, "", 0s), (3s, "--settle 10s", 7s))
    wait(age)
    expect left - 100ms <= time_of("capture /game {option}") <= left + 500ms
    expect saved_history().captures.size == 3
    expect saved_history().captures.all(made => made.is_trusted())
    expect run_command("capture /game --settle 0s").stderr.contains("zero")
  })
}

test "a wrong clock costs `capture` one settling time at most" with scenarios {
  with_game(() => {
    wait(10s)
    scenarios.move_clock(each(-24h * 3650, -11s, 24h * 3650))
    expect time_of("capture /game") <= 3.5s and saved_history().captures[0].is_trusted()
  })
}

test "a slot that doesn't rest is captured as unsettled, and holds up no other slot or command"
    with scenarios {
  with_game(() => {
    set_apart(["a.sav"])
    write_file("/game/a.sav", "level 1")
    command = start_command("capture /game")
    keep_saving(5)
    expect command.stdout() == "capture 1: a.sav\n" and time_of("unpin /game 1") < 500ms
    keep_saving(24)
    expect command.exit_code() is none
    keep_saving(3)
    expect command.exit_code() == 0
    expect command.stdout().ends_with("capture 2: hero.sav, world.sav - unsettled\n")
    expect output_of("capture /game") == "capture 3: hero.sav, world.sav\n"
  })
}

test "`capture` fails if a slot never pauses" with scenarios {
  with_game(() => {
    command = start_command("capture /game")
    keep_saving(250, gap: 250ms)
    expect command.exit_code() == 1 and command.stdout() == "" and copies() == []
    expect command.stderr().contains("wasn't captured: the files changed during the copy")
  })
}

test "`capture` follows a first save from its draft to its real name, and doesn't wait for a log"
    with scenarios {
  with_game(() => {
    write_file("/quest/save.tmp", "level 1")
    command = start_command("capture /quest")
    wait(1s)
    scenarios.main_host().run_function(() => io.rename("/quest/save.tmp", "/quest/save.dat"))
    for second in 0..5 {
      write_file("/quest/game.log", "second {second}\n")
      wait(1s)
    }

    expect command.exit_code() == 0 and command.stdout() == "capture 1: save.dat\n"
  })
}

test "a restore doesn't trust the half of a save that it preserves" with scenarios {
  with_game(() => {
    _ = output_of("capture /game")
    write_file("/game/hero.sav", "hero 2")
    command = start_command("restore /game 1")
    wait(1s)
    write_file("/game/world.sav", "world 2")
    expect command.wait_for_exit(1m) == 0
    expect undated_list().has("2 13 B unsettled; pinned; preserved before a restore")
  })
}

test "a restore waits only for a save that's fresh and hasn't been captured" with scenarios {
  with_game(() => {
    _ = output_of("capture /game")
    save_level(2)
    (age, left) = each((0s, 3s), (2s, 1s), (3s, 0s))
    wait(age)
    expect left - 100ms <= time_of("restore /game 1") <= left + 500ms
    expect time_of("restore /game 2") <= 500ms
    expect saved_history().captures.all(made => made.is_trusted())
  })
}
