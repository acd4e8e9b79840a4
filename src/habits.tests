fn names(letters: Str) -> List<Text> { letters.char_list().map(letter => "{letter}") }

// Each word is a save, and ends with ! if that was cut short.
fn always_with(letters: Str, saves: Str) -> Text {
  var habits = Habits.new()
  for save in saves.words() {
    habits.remember(names(save.trim_suffix("!")), save.ends_with("!"))
  }

  habits.always_with(Set.of(names(letters))).keys().sorted().join("")
}

test "a habit takes three saves that wrote all of the files" {
  expect always_with("a", "abc abc") == ""
  expect always_with("a", "abc abc abc") == "abc"
  expect always_with("ab", "abc abc ac") == ""
  expect always_with("ab", "abc abc a abc") == "abc"
  expect always_with("a", "abc ab abc") == "ab"
  expect always_with("", "abc abc abc") == ""
}

test "a save that was cut short is taken once three wrote the same files" {
  expect always_with("a", "abc abc abc a! ab! a!") == "abc"
  expect always_with("a", "abc abc abc a! a! a!") == "a"
  expect always_with("a", "abc abc abc ab! ab! ab!") == "ab"
}

test "only the last twenty saves that wrote any of the files count" {
  expect always_with("a", "a {"ab ".repeat(19)}") == "a"
  expect always_with("a", "a {"ab ".repeat(20)}") == "ab"
  expect always_with("a", "ab ab ab {"b ".repeat(50)}") == "ab"
  expect always_with("ab", "abc abc abc {"a b ".repeat(8)} a") == "abc"
  expect always_with("ab", "abc abc abc {"a b ".repeat(9)}") == ""
}

test "saves of the same files don't pile up" {
  var habits = Habits.new()
  for turn in 0..50 { habits.remember(names("ab"), was_cut_short: turn % 2 == 0) }
  expect habits.saves.size == 20
  for _ in 0..50 { habits.remember(names("ab"), false) }
  expect habits.saves.size == 1
}

type Files = abc | ab | bc | a | c
type Times = Int where 1 <= it <= 12

data Run { files: Files, was_cut_short: Bool, times: Times }

test "habits are found as if no save were ever forgotten" (runs: List<Run>, new: Files) {
  var habits = Habits.new(), all = List<Run>()
  for run in runs {
    for _ in 0..run.times {
      habits.remember(names(run.files.name), run.was_cut_short)
      all.push(run)
    }
  }

  wrote_any = all.filter(save => new.name.bytes.any(file => save.files.name.has(file)))
  twenty = wrote_any.last_items(20)
  taken = twenty
    .filter(save => new.name.bytes.all(file => save.files.name.has(file)))
    .filter(save => not save.was_cut_short or twenty.count(other => other.files == save.files) >= 3)
  found = habits.always_with(Set.of(names(new.name)))
  for file in names("abc") {
    expect found.has(file)
      == (taken.size >= 3 and taken.all(save => save.files.name.contains(file)))
  }
}
