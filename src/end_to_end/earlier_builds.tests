// Vaults that earlier builds wrote still open.
import server/scenarios { remove_file, run_command, write_file }
import ../contents
import ../main { with_game }
import ./helpers/games {
  autosave, capture_a_loss, restored_over_level_9, save_letters, save_level, with_autosaves,
  with_habit,
}
import ./helpers/running { listed_as, output_of, shown_as }
import ./helpers/vaults { copies, edit_vault, make_vault_bare, records_of }

// The last build before checksums wrote this.
const bare_catalog = `{"game":"/games/quest","history":{"captures":[{"number":1,"taken":"2027-01-08T12:00:00Z","origin":"saved","files":{"hero.sav":{"present":{"digest":"6c647455742adb4b2dda1708f8796e54e5047f241f25785357d786080115e5ab","size":7,"filled":6}}},"warnings":[]}],"pinned":[1],"restoring":{},"next_number":2},"learner":{"files":{"hero.sav":{"known_since":1,"evidence":{"role":"save","appends":0}}},"bursts":[],"marks":{}},"stillness":{"spells":{}}}`

test "an earlier build's catalog still opens, unless it's cut short" with scenarios {
  with_game(() => {
    folder = "/vault/quest-5b4df153a797"
    write_file("{folder}/copies/{contents.measure("level 9").digest}", "level 9")
    write_file("{folder}/catalog.json", bare_catalog.first_bytes(100))
    ran = run_command("--vault /vault list")
    expect ran.exit_code == 1 and ran.stdout == "" and ran.stderr.contains("damaged")
    write_file("{folder}/catalog.json", bare_catalog)
    expect output_of("--vault /vault unpin /games/quest 1") == ""
    expect output_of("--vault /vault list").ends_with("7 B  trusted\n") and copies() == ["level 9"]
  })
}

test "a vault from before checksums opens quietly, and is protected from its next change on"
    with scenarios {
  set_time_limit(120s)
  with_game(() => {
    capture_a_loss()
    listed = output_of("list")
    make_vault_bare()
    expect output_of("list") == listed

    // A change that's interrupted doesn't look like damage.
    _ = simulate(() => run_command("unpin /game 2"))
    scenarios.power_loss()
    expect output_of("list") == listed
    _ = output_of("unpin /game 2")
    remove_file(records_of("game")[each(0, 1)])
    expect run_command("list").stdout == listed
  })
}

test "a catalog from before files were witnessed is still read" with scenarios {
  with_game(() => {
    _ = output_of("capture /game")
    make_vault_bare()
    edit_vault((_, bytes) => match bytes.cut_bytes(`,"stillness"`) {
      (before, some(_)) => concat([before, "}"])
      (_, none) => bytes
    })

    save_level(2)
    expect output_of("capture /game") == "capture 2: hero.sav, world.sav\n"
    expect restored_over_level_9(1) == ("hero 1", "world 1")
  })
}

// Removes both pieces of text, and all that's between them.
fn remove_from_catalog(first: Str, last: Str) {
  edit_vault((_, bytes) => match bytes.cut_bytes(first) {
    (before, some(rest)) => concat([before, rest.cut_bytes(last).1 else panic("it has no end")])
    (_, none) => bytes
  })
}

test "an earlier build's vault begins with no saves" with scenarios {
  with_habit(() => {
    make_vault_bare()
    remove_from_catalog(`,"lost":`, `"cuts":[]`)
    remove_from_catalog(`,"saves":`, `"caught_up":[]}`)
    remove_from_catalog(`,"writes":`, `"staged":{}}`)
    expect save_letters("a", 4) == "capture 4: a.sav, b.sav, c.sav\n"
    expect shown_as("written", 4) == "a"
  })
}

test "an earlier build's captures show how a slot's saves are numbered" with scenarios {
  with_autosaves(() => {
    make_vault_bare()
    for _ in 2..=3 { remove_from_catalog(`,"succession":`, "}") }
    remove_from_catalog(`,"studied":`, "3")
    autosave(4)
    expect output_of("capture /quest").lines().size == 1 and listed_as("trusted") == [1, 2, 3, 4]
  })
}

test "an interrupted `--only` is read from the two fields that every build has kept it in"
    with scenarios {
  with_game(() => {
    write_file("/game/world.sav-wal", "wal 1")
    _ = output_of("capture /game")
    make_vault_bare()
    edit_vault((_, bytes) => {
      bytes
        .replace(`"restoring":{}`, `"restoring":{"world.sav":1,"world.sav-wal":1}`)
        .replace(`"named":[]`, `"named":["hero.sav","world.sav"]`)
    })

    // hero.sav is left over from a restore that finished. `unpin` saves the catalog again.
    for _ in 0..2 {
      expect output_of("list").lines().filter(line => line.contains("didn't finish"))
        == ["  The restore of capture 1 didn't finish. Run it again with --only for: world.sav"]
      _ = output_of("unpin /game 1")
    }
  })
}
