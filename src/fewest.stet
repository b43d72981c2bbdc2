// Counts the fewest sequences of whole precincts that any allowed order has. ordering.stet finds an
// order that has so few.
//
// All that a group passes on to the next is its *reach*: which sequence it ends in, and where in
// the scan. An earlier sequence is always better, since the next group is free to begin a new one,
// and in the same sequence an earlier end is. So each group takes the least reach that it can.
import ./part { Span }

pub data Reach { sequence: Size = 0, end: Size = 0 }

// `groups` has where each group ends in the list of precincts.
pub fn sequence_count(extents: [Span], groups: [Size]) -> Size {
  var reach = Reach {}, start = 0
  for end in groups {
    reach = least_reach(extents[start..end], reach)
    start = end
  }

  if reach.end == 0 { 0 } else { reach.sequence + 1 }
}

// `extents` are one group's, and `from` is the reach of the groups before it.
pub fn least_reach(extents: [Span], from: Reach) -> Reach {
  group = Group.new(extents)
  reach = group.crowded_reach(from)
  added = reach.sequence - from.sequence
  if added == 0 { return reach }

  // The sequence that runs on from the group before comes first, so it can't be the last one too.
  // If it's the only one that can be free at the mark, the last has to end beyond that.
  mark = group.forced_end(from, added)
  if group.begun(mark) - group.ended(mark) < added { return reach }
  Reach { ..reach, end: max(reach.end, group.next_end(mark)) }
}

// The extents of a group's precincts that have envelopes, and their ends, both in order.
type Group { by_start: List<Span>, ends: List<Size> }

fn Group.new(extents: [Span]) -> Group {
  var by_start = extents.filter(extent => extent.start < extent.end)
  ends = by_start.map(extent => extent.end).sorted()
  by_start.sort_by_int(extent => extent.start)
  Group { by_start, ends }
}

// How many precincts have an envelope ahead of this position.
fn Group.begun(self, position: Size) -> Size {
  @by_start.partition_point(extent => extent.start < position)
}

// How many precincts have all of their envelopes ahead of this position.
fn Group.ended(self, position: Size) -> Size { @ends.partition_point(end => end <= position) }

fn Group.next_end(self, position: Size) -> Size { @ends[@ended(position)] }

// Precincts that overlap at one place each need a sequence of their own, and a new one if that's
// ahead of `from.end`. The last of those sequences can't end before one of the precincts does.
fn Group.crowded_reach(self, from: Reach) -> Reach {
  var reach = from
  for extent in @by_start {
    crowd = @begun(extent.start + 1) - @ended(extent.start)
    sequence = from.sequence + crowd - Int(extent.start >= from.end)
    if sequence >= reach.sequence { reach = Reach { sequence, end: @next_end(extent.start) } }
  }

  reach
}

// The sequence that runs on has to take any precinct that begins while all of the `added` others
// are in use. Returns how far that carries it before it first has a choice.
fn Group.forced_end(self, from: Reach, added: Size) -> Size {
  var mark = from.end
  while @by_start.get(@begun(mark)) is some(next) and @begun(mark) - @ended(next.start) >= added {
    mark = next.end
  }

  mark
}
