// Finds the slots that haven't rested for ten settling times, and the pauses to capture them in.
//
// It goes by whole slots, since files that take turns can each rest while their slot never does.
import ./paths { paths_covering_any }
import ./settling { patience_for, pause_for }

// Writes with less than a settling time between each and the next.
data Stretch { first: MonotonicTime, last: MonotonicTime }

data Restless {
  slot: List<Text>,
  paths: Set<Text>,  // its files, and the folders above them
  last_write: MonotonicTime,
  due: MonotonicTime,  // it's captured in the first pause from then on
}

pub type Unrest {
  settle: Duration,
  stretches: Map<Text, List<Stretch>> = Map(),  // each path's recent ones, oldest first
  restless: List<Restless> = [],
}

pub fn Unrest.new(settle: Duration) -> Unrest { Unrest { settle } }

fn extend(edit stretches: List<Stretch>, next: Stretch, settle: Duration) {
  if edit stretches.last() is some(latest) and next.first - latest.last < settle {
    latest.last = max(latest.last, next.last)
  } else {
    stretches.push(next)
  }
}

pub fn Unrest.note(edit self, path: Str, now: MonotonicTime) {
  extend(edit @stretches.get_or_insert(path, []), Stretch { first: now, last: now }, @settle)
  for edit known in @restless {
    if known.paths.has(path) { known.last_write = now }
  }
}

fn Unrest.latest_stretch(self, paths: Set<Text>) -> Stretch? {
  var all = List<Stretch>(), joined = List<Stretch>()
  for path in paths {
    if @stretches.get(path) is some(found) { all.extend(found) }
  }

  for stretch in all.sorted_by(stretch => stretch.first) { extend(edit joined, stretch, @settle) }
  joined.last()
}

pub fn Unrest.has_rested(self, slot: [Text], now: MonotonicTime) -> Bool {
  stretch = @latest_stretch(paths_covering_any(slot)) else return true
  stretch.last + @settle <= now
}

// Takes up the slots as they are now, and returns those that have just turned out to be restless.
// One that has gained or lost files goes on from where it was.
pub fn Unrest.review(edit self, slots: [List<Text>], now: MonotonicTime) -> List<List<Text>> {
  patience = patience_for(@settle)
  for _, edit recent in @stretches { recent.retain(stretch => now - stretch.last < patience * 2) }
  @stretches.retain((_, recent) => not recent.is_empty())

  var restless = List<Restless>(), new = List<List<Text>>()
  for slot in slots {
    paths = paths_covering_any(slot)
    stretch = @latest_stretch(paths) else continue
    var entry = Restless { slot, paths, last_write: stretch.last, due: now }
    has_rested = stretch.last + @settle <= now
    if @restless.first_where(known => slot.any(name => known.paths.has(name))) is some(earlier) {
      entry.due = earlier.due
      if earlier.slot == slot or not has_rested { restless.push(entry) }
    } else if stretch.last - stretch.first >= patience and not has_rested {
      new.push(slot)
      restless.push(entry)
    }
  }

  @restless = restless
  new
}

// Whether a file has been written over half of the last ten settling times, and not just in a save.
pub fn Unrest.is_busy(self, name: Str, now: MonotonicTime) -> Bool {
  patience = patience_for(@settle)
  recent = @stretches.get(name) else return false
  earliest = recent.first_where(stretch => now - stretch.last < patience) else return false
  recent.any(stretch => stretch.last - earliest.first >= patience / 2)
}

fn Restless.ready_at(self, settle: Duration) -> MonotonicTime {
  max(@due, @last_write + pause_for(settle))
}

// Returns when a restless slot will next be ready or have rested, if nothing else changes.
pub fn Unrest.deadline(self) -> MonotonicTime? {
  @restless.map(known => min(known.ready_at(@settle), known.last_write + @settle)).min()
}

// Call this only when the latest writes have been noted.
pub fn Unrest.forget_rested(edit self, now: MonotonicTime) {
  @restless.retain(known => now < known.last_write + @settle)
}

// Returns the restless slots that are due to be captured, and are in a pause.
pub fn Unrest.ready(self, now: MonotonicTime) -> List<List<Text>> {
  @restless.filter_map(known => if known.ready_at(@settle) <= now { known.slot } else { none })
}

// Whether a slot that was ready still is, which shows that it hasn't been written since then.
pub fn Unrest.was_ready(self, slot: [Text], then: MonotonicTime) -> Bool {
  @restless.any(known => known.slot == slot and known.ready_at(@settle) <= then)
}

pub fn Unrest.put_off(edit self, slot: [Text], until: MonotonicTime) {
  for edit known in @restless {
    if known.slot == slot { known.due = until }
  }
}
