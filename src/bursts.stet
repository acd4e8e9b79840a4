// Decides when a burst of writes has settled.
//
// A file that never stops changing mustn't hold up the others, so after a while it counts as
// restless, and leaves the burst.
import ./paths { is_covered, missed_changes }
import ./settling { patience_for }

type Activity { first: MonotonicTime, last: MonotonicTime }

// A pending path is a file, a folder, or `missed_changes`.
pub type Bursts { settle: Duration, pending: Map<Text, Activity> = Map() }

pub fn Bursts.new(settle: Duration) -> Bursts { Bursts { settle } }

pub fn Bursts.patience(self) -> Duration { patience_for(@settle) }

pub fn Bursts.note(edit self, path: Str, now: MonotonicTime) {
  @pending.get_or_insert(path, Activity { first: now, last: now }).last = now
}

fn Bursts.is_restless(self, activity: Activity) -> Bool {
  activity.last - activity.first >= @patience()
}

pub fn Bursts.restless_paths(self) -> List<Text> {
  @pending.filter_map((path, activity) => if @is_restless(activity) { copy path } else { none })
}

pub fn Bursts.is_unsettled(self, name: Str) -> Bool { is_covered(name, path => @pending.has(path)) }

pub fn Bursts.has_missed_changes(self) -> Bool { @pending.has(missed_changes) }

// A burst ends when it has gone quiet. One that keeps finding new files to change, as a cache does,
// is cut off once its oldest file has had time to settle.
fn Bursts.burst_end(self) -> MonotonicTime? {
  calm = @pending.values().filter(activity => not @is_restless(activity))
  began = try calm.map(activity => activity.first).min()
  latest = try calm.map(activity => activity.last).max()
  min(latest, began + @patience()) + @settle
}

// Returns when something will next have settled, if nothing else changes.
pub fn Bursts.deadline(self) -> MonotonicTime? {
  var times = @pending.values()
    .filter(activity => @is_restless(activity))
    .map(activity => activity.last + @settle)
  if @burst_end() is some(end) { times.push(end) }
  times.min()
}

// `together` changed in one burst. `apart` were restless, and have stopped.
pub data Settled { together: List<Text> = [], apart: List<Text> = [] }

pub fn Bursts.take_settled(edit self, now: MonotonicTime) -> Settled {
  // A path stays pending until it has been quiet for the whole settling time.
  claim every path, activity in old @pending {
    if now < activity.last + @settle { @pending.has(path) }
  }

  has_ended = @burst_end() is some(end) and end <= now
  var settled = Settled {}, waiting = Map<Text, Activity>()
  for path, activity in @pending {
    is_quiet = activity.last + @settle <= now
    if is_quiet and @is_restless(activity) {
      settled.apart.push(path)
    } else if is_quiet and has_ended {
      settled.together.push(path)
    } else {
      waiting[path] = activity
    }
  }

  @pending = waiting
  settled
}
