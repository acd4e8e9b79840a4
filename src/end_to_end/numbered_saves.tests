// Saves and folders that succeed each other, as auto-8.sav does auto-7.sav.
import io
import system
import server/scenarios { remove_file, run_command, wait, write_file }
import ../contents
import ../main { with_game }
import ./helpers/disk { files_in, remove_tree }
import ./helpers/games { autosave, capture_quest, with_autosaves }
import ./helpers/running { at_each_operation, listed_as, output_of, start_watching }
import ./helpers/vaults { capture_at, has_pinned, saved_history, slots_of }

fn rename(from: Str, to: Str) {
  scenarios.main_host().run_function(() => io.rename(system.any_path(from), system.any_path(to)))
}

// How a game gets rid of the folder of its last save.
type Clearing = removed | renamed_and_removed | moved_out | renamed_to_the_next

fn Clearing.save(self, number: Int) {
  (last, next) = ("/quest/save{number - 1}", "/quest/save{number}")
  if self is :renamed_to_the_next { rename(last, next) }
  for name in ["a", "b"] { write_file("{next}/{name}", "{name} {100 + number}") }
  match self {
    :removed => remove_tree(system.any_path(last))
    :renamed_and_removed => {
      rename(last, "/quest/old")
      remove_tree("/quest/old")
    }
    :moved_out => rename(last, "/old{number}")
    :renamed_to_the_next => {}
  }

  wait(10s)
}

// Captures save1 and then each later save, and checks that they're all one healthy slot.
fn play_in_folders(clearings: [Clearing]) {
  for name in ["a", "b"] { write_file("/quest/save1/{name}", "{name} 101") }
  _ = start_watching("/quest")
  for at, clearing in clearings { clearing.save(at + 2) }
  newest = clearings.size + 1
  oldest = max(newest - 9, 1)
  expect listed_as("trusted") == List.filled_by(newest - oldest + 1, at => oldest + at)
  expect listed_as("pinned") == [] and slots_of("quest").size == 1
  _ = output_of("restore /quest {oldest}")
  expect files_in("/quest")
    == Map.of(["a", "b"], name => ("save{oldest}/{name}", "{name} {100 + oldest}"))
}

test "renaming a numbered folder raises no alarm, and a restore removes the newer one"
    with scenarios {
  with_game(() => {
    clearing = each(Clearing.renamed_and_removed, Clearing.renamed_to_the_next)
    play_in_folders(List.filled(15, clearing))
  })
}

type Clearings = List<Clearing> where 1 <= it.size <= 12

test "however each numbered folder goes, the saves are one healthy slot" (clearings: Clearings)
    with scenarios {
  set_time_limit(120s)
  with_game(() => play_in_folders(clearings))
}

test "a numbered folder that goes with no sound successor is suspicious, and pins the one before"
    with scenarios {
  with_game(() => {
    for name in ["a", "b"] { write_file("/quest/save1/{name}", "{name} 101") }
    _ = start_watching("/quest")
    Clearing.renamed_and_removed.save(2)
    rename("/quest/save2", each("/quest/save3", "/quest/old", "/away"))
    if each(false, true) { write_file("/quest/save3/a", "") }
    wait(10s)
    expect listed_as("SUSPICIOUS") == [3] and listed_as("pinned") == [2]
  })
}

test "a restore removes the numbered save of a crash that wasn't watched" with scenarios {
  with_autosaves(() => {
    for name in ["index.dat", "auto-4.sav"] { write_file("/quest/{name}", "") }
    if each(true, false) { _ = start_watching("/quest") }
    expect output_of("restore /quest 3")
      .ends_with("removed what that capture doesn't have: auto-4.sav\n")
    expect files_in("/quest")
      == Map.of_pairs([("auto-3.sav", "level 103"), ("index.dat", "latest 103")])
    expect listed_as("SUSPICIOUS").has(4)
      and has_pinned(saved_history("quest"), "auto-4.sav", :present(contents.measure("")))
  })
}

test "a numbered save that isn't watched is one trusted capture, and so is each later one"
    with scenarios {
  with_autosaves(() => {
    autosave(4)
    is_watched = each(true, false)
    if is_watched { _ = start_watching("/quest") }
    for number in 4..=19 {
      if number > 4 { autosave(number) }
      if not is_watched { _ = output_of("capture /quest") }
      expect output_of("show /quest {number}")
        == "auto-{number}.sav: 9 B, written\nindex.dat: 10 B, written\n"
      expect listed_as("trusted").last() == number and listed_as("pinned") == []
    }
  })
}

test "a numbered save that isn't watched is suspicious if it's no sound successor" with scenarios {
  with_autosaves(() => {
    rename("/quest/auto-3.sav", "/quest/auto-4.sav")
    if each(false, true) { write_file("/quest/auto-4.sav", "lev") }
    expect output_of("capture /quest").contains("SUSPICIOUS: auto-3.sav is gone")
    expect listed_as("pinned") == [3] and listed_as("trusted") == [1, 2, 3]
  })
}

test "a numbered save that appears during a copy isn't left out of it" with scenarios {
  set_time_limit(120s)
  with_autosaves(() => {
    write_file("/quest/index.dat", "latest 104")
    wait(10s)
    _ = at_each_operation(
      () => run_command("capture /quest"),
      () => {
        write_file("/quest/auto-4.sav", "level 105")
        write_file("/quest/index.dat", "latest 105")
      },
    )

    for made in saved_history("quest").captures {
      expect (made.contents_of("index.dat") == contents.measure("latest 105"))
        == made.files.has("auto-4.sav")
    }
  })
}

test "a save that was captured while another was marked as a log isn't that one's successor"
    with scenarios {
  with_game(() => {
    write_file("/quest/game1.sav", "level 1")
    write_file("/quest/map.sav", "map 1")
    _ = output_of("capture /quest")
    _ = output_of("mark /quest game1.sav log")
    write_file("/quest/map.sav", "")
    write_file("/quest/game2.sav", "level 2")
    _ = output_of("capture /quest")
    _ = output_of("mark /quest game1.sav save")
    remove_file("/quest/game1.sav")
    write_file("/quest/map.sav", "map 2")
    expect output_of("capture /quest").contains("game1.sav is gone")
    write_file("/quest/game2.sav", "level 3")
    expect output_of("capture /quest").contains("game1.sav is gone")
  })
}

test "a numbered save stays apart unless it's new, unwatched and like just one slot's series"
    with scenarios {
  with_game(() => {
    for name in ["slot1.sav", "auto-10.sav", "auto-99.sav", "game-10", "game-50", "moved-1"] {
      write_file("/quest/{name}", "level 1")
    }

    watcher = start_watching("/quest")
    write_file("/quest/slot1.sav", "level 2")
    for (last, next) in [
      ("auto-10.sav", "auto-11.sav"),
      ("game-10", "game-11"),
      ("game-50", "game-51"),
      ("moved-1", "moved-2"),
    ] {
      wait(10s)
      rename("/quest/{last}", "/quest/{next}")
      if last != "moved-1" { write_file("/quest/{next}", "level 2") }
    }

    wait(10s)
    write_file("/quest/auto-50.sav", "level 1")
    wait(10s)
    watcher.signal(:kill)
    for name in ["slot2.sav", "game-52", "moved-3"] { write_file("/quest/{name}", "level 1") }
    _ = output_of("capture /quest")
    expect slots_of("quest").map(slot => slot.join(" ")) == [
      "auto-10.sav auto-11.sav",
      "auto-50.sav",
      "auto-99.sav game-52 moved-3 slot2.sav",
      "game-10 game-11",
      "game-50 game-51",
      "moved-1 moved-2",
      "slot1.sav",
    ]
  })
}

// How a game names the saves of its players, 1 and 2.
type Naming = by_player | in_folders | twice_numbered | in_numbered_folders

fn Naming.files(self, player: Int, number: Int) -> List<Text> {
  match self {
    :by_player => ["slot{player}-auto-{number}.sav"]
    :in_folders => ["{player}/auto-{number}.sav"]
    :twice_numbered => ["slot{player}-{number}-{number * 7}.sav"]
    :in_numbered_folders => ["{player}/save{number}/r1", "{player}/save{number}/r2"]
  }
}

type Player = Int where 1 <= it <= 2
type Finder = watcher | next_watcher | capture

data Series { naming: Naming, has_index: Bool }

fn Series.save(self, player: Player, number: Int) {
  if @has_index { write_file("/quest/index{player}", "latest {100 + number}") }
  for name in @naming.files(player, number) { write_file("/quest/{name}", "level {100 + number}") }
  if number > 1 {
    for name in @naming.files(player, number - 1) { remove_file("/quest/{name}") }
  }

  wait(10s)
}

type Turns = List<(Player, Finder)> where it.size <= 10

fn is_player_1s(name: Str) -> Bool { name.bytes.first_where(byte => byte.is_digit()) == '1' }

test "whoever finds each numbered save, it's whole and trusted, and a restore changes one player's" (
  series: Series,
  turns: Turns,
) with scenarios {
  set_time_limit(120s)
  with_game(() => {
    for player in 1..=2 { series.save(player, 1) }
    first = start_watching("/quest --keep 1")
    for player in 1..=2 { series.save(player, 2) }
    first.signal(:kill)

    // This pins player 1's save, which has to stay in its slot however many follow it.
    early = files_in("/quest")
    _ = output_of("restore /quest 2")
    pinned = listed_as("pinned")
    var numbers = [2, 2]
    for (player, finder) in turns {
      next_number = saved_history("quest").next_number
      var watcher = if finder is :watcher { start_watching("/quest --keep 1") } else { none }
      numbers[player - 1] += 1
      series.save(player, numbers[player - 1])
      if finder is :next_watcher { watcher = start_watching("/quest --keep 1") }
      if watcher is some(running) { running.signal(:kill) } else { _ = capture_quest() }
      made = capture_at(saved_history("quest"), :newest)
      expect made.number == next_number and made.is_trusted() and listed_as("pinned") == pinned
      expect made.files.count((_, version) => version is not :absent) * 2 == early.size
    }

    // Player 3 begins a game, and player 1 saves, with no watcher.
    for name in series.naming.files(3, numbers[0]) { write_file("/quest/{name}", "level 100") }
    series.save(1, numbers[0] + 1)
    var expected = files_in("/quest").filter((name, _) => not is_player_1s(name))
    for name, text in early.filter((name, _) => is_player_1s(name)) { expected[name] = text }
    _ = output_of("restore /quest 2")
    expect files_in("/quest") == expected
  })
}
