// Groups each file with its companions: those that changed in at least half of its latest bursts.
//
// A world may have tens of thousands of files, each with other bursts, so to count every pair would
// take minutes. But only the groups matter, and they only ever merge, so a pair that's in one group
// already needn't be counted. Each shortcut here rests on that, and none changes the result.
import graph { UnionFind }

// Names that are joined into groups. Each name has a number, which stands for it in `sets`.
pub type Groups { numbers: Map<Text, Size> = Map(), sets: UnionFind }

fn Groups.number_of(edit self, name: Str) -> Size {
  next = @numbers.size
  @numbers.get_or_insert(name, next)
}

pub fn Groups.join(edit self, first: Str, second: Str) {
  (one, other) = (@number_of(first), @number_of(second))
  _ = @sets.union(one, other)
}

pub fn Groups.group_of(edit self, name: Str) -> Size {
  number = @number_of(name)
  @sets.find(number)
}

// The numbers of the files that changed together.
type Burst = List<Size>

// A file, and the positions of its latest bursts.
data Track { file: Size, positions: List<Int> }

// `recent` has the positions of each file's latest bursts.
pub fn by_companions(named_bursts: [List<Text>], recent: Map<Text, List<Int>>) -> Groups {
  var groups = Groups { sets: UnionFind.new() }
  bursts = named_bursts.map(burst => burst.map(name => groups.number_of(name)))
  changes = count_changes(bursts, groups.numbers.size)
  var repeated = List<Track>()
  for track in groups.join_alike(recent) {
    if track.positions is [only] {
      groups.join_to_one(track.file, bursts[only], changes)
    } else {
      repeated.push(track)
    }
  }

  // Most saves have a file that always changes. A first pass that counts only each burst's busiest
  // file is quick, and usually makes nearly all of the joins, so the full pass has little to count.
  // It can only count too few, so it makes no join that the full pass wouldn't.
  busiest = bursts.map(burst => copy burst.sorted_by(file => changes[file]).last_items(1))
  groups.join_companions(repeated, busiest)
  groups.join_companions(repeated, bursts)
  groups
}

// Returns how many of the bursts each file is in.
fn count_changes(bursts: [Burst], file_count: Size) -> List<Int> {
  var changes = List.filled(file_count, 0)
  for burst in bursts {
    for file in burst { changes[file] += 1 }
  }

  changes
}

// Files with the same latest bursts have the same companions. This joins them, and returns one
// track to stand for them all.
fn Groups.join_alike(edit self, recent: Map<Text, List<Int>>) -> List<Track> {
  var tracks = List<Track>()
  for positions, alike in recent.keys().group_by(name => recent[name]) {
    for name in alike { @join(alike[0], name) }
    tracks.push(Track { file: @number_of(alike[0]), positions })
  }

  tracks
}

// One sighting isn't enough to tie two slots together. So a file that has changed only once joins
// just the first in its burst that has changed at some other time.
fn Groups.join_to_one(edit self, file: Size, burst: Burst, changes: [Int]) {
  if burst.first_where(other => changes[other] > 1) is some(other) { _ = @sets.union(file, other) }
}

// What's left of a burst after taking out files that were in `anchor`'s group. Groups never split,
// so those are still in it, and any other file of that group can skip them too. With no anchor, the
// burst hasn't been looked at yet.
data Outsiders { anchor: Size? = none, files: List<Size> = [] }

// Leaves in `outsiders` just the files of the burst that aren't in `file`'s group.
fn Groups.find_outsiders(edit self, file: Size, burst: Burst, edit outsiders: Outsiders) {
  group = @sets.find(file)
  can_carry_on = outsiders.anchor is some(anchor) and @sets.find(anchor) == group
  if not can_carry_on { outsiders = Outsiders { anchor: file, files: burst } }
  outsiders.files.retain(other => @sets.find(other) != group)
}

// Joins each track's file to those that are in at least half of its bursts.
fn Groups.join_companions(edit self, tracks: [Track], bursts: [Burst]) {
  var outsiders = List.filled(bursts.size, Outsiders {})

  // How many of one track's bursts each outsider is in. It's all zeros between tracks.
  var counts = List.filled(@numbers.size, 0)
  for Track { file, positions } in tracks {
    for at in positions {
      @find_outsiders(file, bursts[at], edit outsiders[at])
      for other in outsiders[at].files { counts[other] += 1 }
    }

    // Only the counts that were raised are reset, since to clear them all for each track is slow.
    for at in positions {
      for other in outsiders[at].files {
        if counts[other] * 2 >= positions.size { _ = @sets.union(file, other) }
        counts[other] = 0
      }
    }
  }
}
