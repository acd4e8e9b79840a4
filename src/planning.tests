import ./helpers { file_set }

// Capture 1 has a, b and c. Since then, a has come to change with an old file and a new one.
fn plan_for(choice: Choice) -> Plan {
  var learner = Learner.new()
  for name in ["a", "b", "c", "older"] { learner.notice(name, 1) }
  for name in ["newer", "stray"] { learner.notice(name, 2) }
  learner.learn_burst(["a", "older", "newer"])
  files = file_set([("a", "1"), ("b", "1"), ("c", none)])
  capture = Capture { number: 1, taken: Moment.epoch(), origin: :saved, files }
  plan(learner, capture, :slots(choice))
}

test "a slot's newer file is removed, and one that the capture missed is left" {
  expect plan_for(:slot_of("older")) == Plan {
    slots: [["a", "newer", "older"]],
    targets: file_set([("a", "1"), ("newer", none)]),
    extent: :whole(["older"]),
  }
}

test "a newer file isn't removed unless it's known to belong to the slot" {
  expect plan_for(:slot_of("b")).targets == file_set([("b", "1"), ("c", none)])
}

test "a capture of several slots needs a choice" {
  expect plan_for(each(Choice.the_only_slot, Choice.slot_of("unknown"))) fails error.Error { .. }
  expect plan_for(:every_slot).targets.keys().sorted() == ["a", "b", "c", "newer"]
}
