test "a file is covered by its own path and its folders', and not by one that only begins alike" {
  for path in [whole_game, "slot", "slot/deep", "slot/deep/a", "slo", "slot/deep/a/b", "deep"] {
    expect is_covered("slot/deep/a", listed => listed == path)
      == (path is not "slo" | "slot/deep/a/b" | "deep")
  }
}

test "a path is a parent and a last name" {
  expect parent_of("slot/deep/A.sav") == "slot/deep" and last_name("slot/deep/A.sav") == "A.sav"
  expect parent_of("A.sav") == whole_game and last_name("A.sav") == "A.sav"
}
