// Learns which slots have a series of numbered saves, and so where the next one belongs, even if no
// watcher sees it appear.
part of learning

// Which of a name's numbers count its saves, as the capture `since` showed.
data Numbering { places: Places, since: Int }

// Learns the successions that a capture shows, among the files that are sorted into slots.
pub fn Learner.study(edit self, capture: Int, successions: [Succession]) {
  @studied = capture
  if successions.is_empty() { return }
  recent = @recent_bursts()
  var successors = Map<Text, List<Text>>()
  for Succession { predecessor, successor, places } in successions {
    if not (recent.has(predecessor) and recent.has(successor)) { continue }
    @files[successor].numbering = Numbering { places, since: capture }
    successors.get_or_insert(predecessor, []).push(successor)
  }

  @hand_down(successors)
}

// Counts each file's successors as having changed whenever it did. That keeps them in its slot,
// even after the saves between them are forgotten.
fn Learner.hand_down(edit self, successors: Map<Text, List<Text>>) {
  for edit burst in @bursts {
    added = burst.flat_map(name => copy successors.get(name) else [])
    if not added.is_empty() { burst = journals_last(Set.of(burst + added).keys()) }
  }

  @drop_stale_bursts()
}

// The successors whose names have one pattern.
data Series { numbering: Numbering, members: List<Text> = [] }

fn Learner.series(self) -> Map<Pattern, Series> {
  var found = Map<Pattern, Series>()
  for name, notes in @files {
    known = notes.numbering else continue
    if not @is_save(name) { continue }
    pattern = numbering.pattern_of(name, known.places)
    edit series = found.get_or_insert(pattern, Series { numbering: known })
    series.numbering.since = min(series.numbering.since, known.since)
    series.members.push(name)
  }

  found
}

// Sorts those of these files that carry on one slot's series, and that nobody saw appear.
pub fn Learner.adopt(edit self, unwatched: [Text]) {
  series = @series()
  if series.is_empty() { return }
  all_places = Set.of(series.map((_, one) => copy one.numbering.places)).keys()
  recent = @recent_bursts()
  newcomers = unwatched.filter(name => @is_save(name) and not recent.has(name)).group_by(name => {
    all_places.map(places => numbering.pattern_of(name, places)).filter(pattern => {
      series.get(pattern) is some(one) and @is_newer_than(name, one.numbering.since)
    })
  })

  if newcomers.all((patterns, _) => patterns.is_empty()) { return }
  var groups = grouping.by_companions(@bursts, recent), successors = Map<Text, List<Text>>()
  for patterns, names in newcomers {
    // If two slots number their saves alike, it can't be told whose these are.
    members = patterns.flat_map(pattern => copy series[pattern].members)
    if Set.of(members.map(member => groups.group_of(member))).size != 1 { continue }
    for name in names { @files[name].numbering = series[patterns[0]].numbering }
    successors.get_or_insert(members[members.size - 1], []).extend(names)
  }

  @hand_down(successors)
}
