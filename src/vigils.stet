// Finds out how long a slot has rested from what the system says of its files.
import io
import system { FileTime }
import tasks
import ./game { Stamp, stamps_of }
import ./paths { paths_covering }
import ./settling { pause_for }

pub type Vigil {
  pub readonly slot: List<Text>,
  pub readonly stamps: List<Stamp?>,
  pub readonly still_since: MonotonicTime,
  looked_at: MonotonicTime,
}

// Begins a vigil over a slot that has just changed.
pub fn Vigil.from_now(source: io.Folder, slot: [Text]) -> Vigil {
  stamps = stamps_of(source, slot)
  now = Clock.monotonic()
  Vigil { slot, stamps, still_since: now, looked_at: now }
}

// Begins a vigil, and takes the files' times for how long they've rested already. A time in the
// future counts as now, and the date isn't asked again, so a wrong clock costs one settling time.
pub fn Vigil.begin(source: io.Folder, slot: [Text], settle: Duration) -> Vigil {
  (date, now) = (Clock.now(), Clock.monotonic())
  var vigil = Vigil.from_now(source, slot)
  latest = vigil.latest_change(source) catch _ { none } else return vigil
  if latest < FileTime.of(date) {
    vigil.still_since = now - min(date - latest.moment(), settle)
    vigil.looked_at = now
  }

  vigil
}

// A file that has gone leaves its time on the folders above it.
fn Vigil.latest_change(self, source: io.Folder) -> FileTime? {
  var times = List<FileTime>(), places = Set<Text>()
  for at, stamp in @stamps {
    if stamp is some(found) {
      times.push(max(found.modified, found.changed))
    } else {
      places.extend(paths_covering(@slot[at]))
    }
  }

  for path in places {
    if source.stat(path) is some(found) { times.push(found.modified) }
  }

  times.max()
}

// How long the slot had been still at the last look.
pub fn Vigil.quiet_time(self) -> Duration { @looked_at - @still_since }

pub fn Vigil.look(edit self, source: io.Folder) {
  now = Clock.monotonic()
  if stamps_of(source, @slot) != @stamps {
    self = Vigil.from_now(source, @slot)
  } else {
    @looked_at = now
  }
}

// Counts the slot as still only from then on.
pub fn Vigil.restart(edit self, at: MonotonicTime) { @still_since = max(@still_since, at) }

// Waits until the slot has rested, or returns false as soon as it's seen to change.
pub fn Vigil.wait_for_rest(edit self, source: io.Folder, settle: Duration) -> Bool {
  claim if result { @quiet_time() >= settle and @stamps == old @stamps }

  stamps = copy @stamps
  loop {
    @look(source)
    if @stamps != stamps { return false }
    if @quiet_time() >= settle { return true }
    delay = min(pause_for(settle), settle - @quiet_time())
    if tasks.sleep(delay) is not :woke { return false }
  }
}
