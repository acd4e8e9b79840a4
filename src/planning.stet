// Works out which files a restore changes.
import error
import system
import ./captures { Capture }
import ./contents { FileSet }
import ./history { Extent }
import ./journals
import ./learning { Learner, Slot }

// What the player asked to have put back.
pub type Request = slots(Choice) | only(Names)

// A capture may have been taken before its files were sorted into slots, and so span several.
pub type Choice = the_only_slot | slot_of(file: Text) | every_slot

pub type Names = Set<Text> where it.size > 0

pub data Plan {
  slots: List<List<Text>>,  // the chosen slots, whose files are all preserved first
  targets: FileSet,         // the files to put back, and as `:absent`, those to remove
  extent: Extent,
  named: Set<Text> = Set(),  // the names that `--only` was given, for the list to repeat
}

// Returns all of the chosen slots' files.
pub fn Plan.members(self) -> List<Text> {
  claim every slot in @slots {
    every name in slot { result.has(name) }
  }

  claim every name in result {
    any slot in @slots { slot.has(name) }
  }

  @slots.flat_map(slot => copy slot)
}

pub fn plan(learner: Learner, capture: Capture, request: Request) -> Plan {
  // The plan is for this capture, and for the slots that the request picks out.
  claim if succeeds {
    match request {
      :slots(choice) => any choose_slots(_, _, asked) returned chosen {
        asked == choice and any plan_slots(_, planned, slots) returned made {
          identical(planned, capture) and slots == chosen and identical(made, result)
        }
      }
      :only(names) => any slots_of_names(_, _, asked) returned chosen {
        asked == names and any plan_only(planned, slots, named) returned made {
          identical(planned, capture)
            and slots == chosen
            and named == names
            and identical(made, result)
        }
      }
    }
  }

  match request {
    :slots(choice) => plan_slots(learner, capture, choose_slots(learner, capture, choice))
    :only(names) => plan_only(capture, slots_of_names(learner, capture, names), names)
  }
}

// Returns the slots that the capture has any file of.
fn slots_in(learner: Learner, capture: Capture) -> List<Slot> {
  slots = learner.slots().filter(slot => slot.files.any(name => capture.files.has(name)))
  if slots.is_empty() { fail error.other("capture {capture.number} has only logs") }
  slots
}

fn choose_slots(learner: Learner, capture: Capture, choice: Choice) -> List<Slot> {
  claim if succeeds and choice is :slot_of(file) {
    every slot in result { slot.files.has(file) }
  }

  claim if succeeds and choice is :the_only_slot | :slot_of(_) { result.size == 1 }
  claim if succeeds { result.size > 0 }

  slots = slots_in(learner, capture)
  match choice {
    :every_slot => slots
    :slot_of(file) => {
      slot = slots.first_where(slot => slot.files.has(file))
        else fail error.other("{file} isn't in any of capture {capture.number}'s slots")
      [slot]
    }
    :the_only_slot => {
      if slots.size == 1 { return slots }
      fail error.other(
        "capture {capture.number} spans {slots.size} slots, so add --slot FILE or --all"
      )
    }
  }
}

fn names_by_slot(slots: [Slot]) -> List<List<Text>> {
  claim every slot in slots { result.has(slot.files) }
  claim every files in result {
    any slot in slots { slot.files == files }
  }

  slots.map(slot => copy slot.files)
}

// Plans to put back all that the capture has of these slots.
fn plan_slots(learner: Learner, capture: Capture, slots: [Slot]) -> Plan {
  claim result.extent is :whole(_)

  // Nothing is touched that's outside the chosen slots.
  claim every name, _ in result.targets { result.members().has(name) }
  claim every name in result.members() {
    any slot in slots { slot.files.has(name) }
  }

  // All that the capture has of those slots is put back as it has it.
  claim every slot in slots {
    every name in slot.files {
      result.members().has(name)
        and if capture.files.has(name) { result.targets.get(name) == capture.files.get(name) }
    }
  }

  // The only other change is to remove a file that has appeared since, or a journal of a database
  // that's put back or removed.
  claim every name, target in result.targets {
    capture.files.get(name) == target
      or (target is :absent
        and (capture.files.has(learner.owner_of(name))
          or learner.is_newer_than(learner.owner_of(name), capture.number)))
  }

  // A database is never put back beside a journal from another save.
  claim every slot in slots {
    every name in slot.files {
      if capture.files.has(learner.owner_of(name)) { result.targets.has(name) }
    }
  }

  var targets: FileSet = Map(), uncaptured = List<Text>()
  for at, slot in slots {
    invariant every name, _ in targets {
      any done in slots { done.files.has(name) }
    }

    invariant every name, target in targets { target == (capture.files.get(name) else :absent) }
    invariant every done in slots[..at] {
      every name in done.files {
        if capture.files.has(name) or capture.files.has(learner.owner_of(name)) {
          targets.has(name)
        }
      }
    }

    for name in slot.files {
      owner = learner.owner_of(name)
      if capture.files.get(name) is some(version) {
        targets[name] = version
      } else if capture.files.has(owner)
          or (slot.learned.has(owner) and learner.is_newer_than(owner, capture.number)) {
        // Beside the older files, it would make a mix of two saves.
        targets[name] = :absent
      } else {
        uncaptured.push(name)
      }
    }
  }

  Plan { slots: names_by_slot(slots), targets, extent: :whole(uncaptured) }
}

// Fails unless the capture can put back each of these files.
pub fn check_names(learner: Learner, capture: Capture, names: Set<Text>) {
  claim if succeeds {
    every name in names { capture.contents_of(name) is not none }
  }

  logs = Set.of(learner.log_names())
  var problems = List<Text>()
  for name in names {
    if logs.has(name) {
      problems.push("{name} is a log, so it isn't restored")
    } else if capture.contents_of(name) is none {
      problems.push("capture {capture.number} has no copy of {name}")
    }
  }

  if not problems.is_empty() {
    fail error.other(system.unquoted_line(problems.join(", and ")))
  }
}

fn slots_of_names(learner: Learner, capture: Capture, names: Names) -> List<Slot> {
  claim if succeeds { result.size > 0 }
  claim if succeeds {
    every name in names {
      capture.contents_of(name) is not none and any slot in result { slot.files.has(name) }
    }
  }

  check_names(learner, capture, names)
  chosen = slots_in(learner, capture).filter(slot => slot.files.any(name => names.has(name)))
  members = Set.of(chosen.flat_map(slot => copy slot.files))
  if not members.has_all(names) { panic("a file that's captured and isn't a log has a slot") }
  chosen
}

pub spec fn is_asked_for(name: Str, names: Set<Text>) -> Bool {
  names.has(name) or any database in names {
    name == "{database}-wal" or name == "{database}-shm" or name == "{database}-journal"
  }
}

fn is_named(name: Str, names: Set<Text>) -> Bool {
  claim result == is_asked_for(name, names)

  names.has(name) or (journals.database_of(name) is some(database) and names.has(database))
}

// Plans to put back just the named files of these slots, with their journals.
fn plan_only(capture: Capture, slots: [Slot], names: Set<Text>) -> Plan {
  // Nothing is touched but the named files and their journals, and those become as in the capture.
  claim every name, target in result.targets {
    is_asked_for(name, names)
      and result.members().has(name)
      and target == (capture.files.get(name) else :absent)
  }

  // All of the slots' files are preserved, each of those is put back, and the rest are unnamed.
  claim every slot in slots {
    every name in slot.files {
      result.members().has(name)
        and result.targets.has(name) == is_asked_for(name, names)
        and result.extent.unnamed().has(name) != result.targets.has(name)
    }
  }

  // It's a partial restore only if some file isn't asked for.
  claim result.extent == :whole([]) or not result.extent.unnamed().is_empty()

  var targets: FileSet = Map(), unnamed = List<Text>()
  in_order = slots.flat_map(slot => copy slot.files).sorted()
  for at, name in in_order {
    invariant every file, target in targets {
      is_named(file, names)
        and in_order.has(file)
        and target == (capture.files.get(file) else :absent)
    }

    invariant every file in unnamed { not is_named(file, names) }
    invariant every file in in_order[..at] { unnamed.has(file) or targets.has(file) }

    if is_named(name, names) {
      targets[name] = capture.files.get(name) else :absent
    } else {
      unnamed.push(name)
    }
  }

  // To name every file is to restore the whole of the slots, which makes no mix.
  extent: Extent = if unnamed.is_empty() { :whole([]) } else { :partial(unnamed) }
  Plan { slots: names_by_slot(slots), targets, extent, named: names }
}
