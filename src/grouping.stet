// Groups each file with its companions: those that changed in at least half of its latest bursts.
//
// A world may have tens of thousands of files, each with other bursts, so to count every pair would
// take minutes. Files that are in one group already aren't counted.
import graph { UnionFind }

// Names that are joined into groups.
pub type Groups { numbers: Map<Text, Size> = Map(), sets: UnionFind }

fn Groups.number_of(edit self, name: Str) -> Size {
  next = @numbers.size
  @numbers.get_or_insert(name, next)
}

pub fn Groups.join(edit self, first: Str, second: Str) {
  (one, other) = (@number_of(first), @number_of(second))
  _ = @sets.union(one, other)
}

pub fn Groups.group_of(edit self, name: Str) -> Size {
  number = @number_of(name)
  @sets.find(number)
}

// `recent` has the positions of each file's latest bursts.
pub fn Groups.new(bursts: [List<Text>], recent: Map<Text, List<Int>>) -> Groups {
  var groups = Groups { sets: UnionFind.new() }
  numbered = bursts.map(burst => burst.map(name => groups.number_of(name)))
  var times = List.filled(groups.numbers.size, 0)
  for burst in numbered {
    for file in burst { times[file] += 1 }
  }

  // Files with the same bursts have the same companions.
  var repeated = List<Track>()
  for positions, alike in recent.keys().group_by(name => recent[name]) {
    for name in alike { groups.join(alike[0], name) }
    file = groups.number_of(alike[0])
    if positions is [only] {
      // One sighting isn't enough to tie two slots together, so such a file joins just one.
      _ = groups.sets.union(file, numbered[only].first_where(other => times[other] > 1) else file)
    } else {
      repeated.push(Track { file, positions })
    }
  }

  // Most saves have a file that always changes. Counting those first leaves little for the rest.
  busiest = numbered.map(burst => copy burst.sorted_by(file => times[file]).last_items(1))
  groups.join_companions(repeated, busiest)
  groups.join_companions(repeated, numbered)
  groups
}

// A file, and the positions of its latest bursts.
data Track { file: Size, positions: List<Int> }

// The files of a burst that may not be in `anchor`'s group.
data Outsiders { anchor: Size, files: List<Size> }

fn Groups.join_companions(edit self, tracks: [Track], bursts: [List<Size>]) {
  var outsiders = bursts.map(burst => Outsiders { anchor: burst.first() else 0, files: burst })
  var counts = List.filled(@numbers.size, 0)
  for Track { file, positions } in tracks {
    group = @sets.find(file)
    for at in positions {
      if @sets.find(outsiders[at].anchor) != group {
        outsiders[at] = Outsiders { anchor: file, files: bursts[at] }
      }

      outsiders[at].files.retain(other => @sets.find(other) != group)
      for other in outsiders[at].files { counts[other] += 1 }
    }

    for at in positions {
      for other in outsiders[at].files {
        if replace(edit counts[other], 0) * 2 >= positions.size { _ = @sets.union(file, other) }
      }
    }
  }
}
