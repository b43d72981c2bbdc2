// Counts the fewest sequences of whole precincts that any allowed order has. ordering.stet finds an
// order that has so few.
//
// All that a group passes on to the next is its *reach*: which sequence it ends in, and where in
// the scan. An earlier sequence is always better, since the next group is free to begin a new one,
// and in the same sequence an earlier end is. So each group takes the least reach that it can.
import ./span { Span }

part lemmas/fewest

pub data Reach { sequence: Size = 0, end: Size = 0 }

// Any way of giving each precinct one of `count` sequences.
pub spec data Numbering { numbers: List<Int>, count: Int }

pub spec fn Numbering.number(self, precinct: Int) -> Int { @numbers.get(precinct) else 0 }

pub spec fn is_present(extent: Span) -> Bool { extent.start < extent.end }

// Says whether no two precincts in one sequence overlap.
pub spec fn Numbering.never_mixes(self, extents: [Span]) -> Bool {
  every a in 0..extents.size {
    every b in 0..extents.size {
      a == b
        or @number(a) != @number(b)
        or max(extents[a].start, extents[b].start) >= min(extents[a].end, extents[b].end)
    }
  }
}

// Says whether the sequences, laid end to end, have each precinct in one piece and the groups in
// order.
pub spec fn Numbering.gathers(self, extents: [Span], groups: [Size]) -> Bool {
  @count >= 0
    and @numbers.size == extents.size
    and @never_mixes(extents)
    and every a in 0..extents.size {
      if is_present(extents[a]) {
        0 <= @number(a) < @count and every end in groups {
          every b in 0..extents.size {
            if a < end <= b and is_present(extents[b]) {
              @number(a) + Int(extents[b].start < extents[a].end) <= @number(b)
            }
          }
        }
      }
    }
}

// Says whether the sequences, laid end to end, have the precincts in the listed order.
pub spec fn Numbering.sorts(self, extents: [Span]) -> Bool {
  @count >= 0 and every a in 0..extents.size {
    if is_present(extents[a]) {
      0 <= @number(a) < @count and every b in a + 1..extents.size {
        not is_present(extents[b])
          or @number(a) + Int(extents[b].start < extents[a].end) <= @number(b)
      }
    }
  }
}

// Says whether a group's precincts are unmixed, and all come after `from`.
spec fn Numbering.follows(self, extents: [Span], from: Reach) -> Bool {
  opaque

  @never_mixes(extents) and every at in 0..extents.size {
    if is_present(extents[at]) {
      @number(at) >= from.sequence + Int(extents[at].start < from.end)
    }
  }
}

// Says whether some precinct ends at `reach` or beyond it.
spec fn Numbering.gets_to(self, extents: [Span], reach: Reach) -> Bool {
  opaque

  any at in 0..extents.size {
    is_present(extents[at]) and @number(at) >= reach.sequence + Int(extents[at].end < reach.end)
  }
}

// `groups` has where each group ends in the list of precincts.
pub fn sequence_count(extents: [Span], groups: [Size]) -> Size {
  // No allowed order has fewer.
  claim every other: Numbering {
    if other.gathers(extents, groups) { result <= other.count }
  }

  var reach = Reach {}, start = 0
  for end in groups {
    invariant every other: Numbering {
      if other.gathers(extents, groups) {
        reach == Reach {} or other.gets_to(extents[..start], reach)
      }
    }

    spec from = reach
    reach = least_reach(extents[start..end], reach)
    prove every other: Numbering {
      if other.gathers(extents, groups) {
        reach == Reach {} or other.gets_to(extents[..end], reach)
      }
    } by {
      one_more_group(other, extents, groups, start, end, from, reach)
    }

    start = end
  }

  if reach.end == 0 { 0 } else { reach.sequence + 1 }
}

// `extents` are one group's, and `from` is the reach of the groups before it.
pub fn least_reach(extents: [Span], from: Reach) -> Reach {
  claim is_unavoidable(result, extents, from)

  group = Group.new(extents)
  reach = group.crowded_reach(from)
  added = reach.sequence - from.sequence
  if added == 0 { return reach }

  // The sequence that runs on from the group before comes first, so it can't be the last one too.
  // If it's the only one that can be free at the mark, the last has to end beyond that.
  mark = group.forced_end(from, added)
  if group.begun(mark) - group.ended(mark) < added { return reach }
  later = Reach { ..reach, end: group.next_end(mark) }
  prove every other: Numbering {
    if other.follows(extents, from) { other.gets_to(extents, later) }
  } by {
    crowd_gets_to(other, extents, mark, mark, from.sequence + 1, later)
  }

  if later.end > reach.end { later } else { reach }
}

// Says whether a group gets at least as far as `reach`, whatever its order.
pub spec fn is_unavoidable(reach: Reach, extents: [Span], from: Reach) -> Bool {
  reach == from or every other: Numbering {
    if other.follows(extents, from) { other.gets_to(extents, reach) }
  }
}

// The extents of a group's precincts that have envelopes, and their ends, both in order.
type Group { by_start: List<Span>, ends: List<Size>, extents: ProofOnly<List<Span>> }
  claim @by_start.is_sorted_by(extent => extent.start) and @ends.is_sorted()
  claim is_permutation(@by_start, present(@extents))
  claim is_permutation(@ends, present(@extents).map(extent => extent.end))

fn Group.new(extents: [Span]) -> Group {
  claim result.extents == extents

  var by_start = extents.filter(extent => extent.start < extent.end)
  ends = by_start.map(extent => extent.end).sorted()
  by_start.sort_by_int(extent => extent.start)
  Group { by_start, ends, extents: proof_only(extents) }
}

// How many precincts have an envelope ahead of this position.
fn Group.begun(self, position: Size) -> Size {
  claim result == count_begun(@extents, position)
  claim result >= @by_start.size or @by_start[result].start >= position

  count = @by_start.partition_point(extent => extent.start < position)
  proof counted_by_search(@by_start, present(@extents), extent => extent.start < position, count)
  count
}

// How many precincts have all of their envelopes ahead of this position.
fn Group.ended(self, position: Size) -> Size {
  claim result == count_ended(@extents, position)

  count = @ends.partition_point(end => end <= position)
  proof counted_by_search(
    @ends,
    present(@extents).map(extent => extent.end),
    end => end <= position,
    count,
  )
  count
}

fn Group.next_end(self, position: Size) -> Size {
  claim is_next_end(@extents, position, result)

  prove every extent in @extents {
    if is_present(extent) { @ends.has(extent.end) }
  }

  @ends[@ended(position)]
}

// Precincts that overlap at one place each need a sequence of their own, and a new one if that's
// ahead of `from.end`. The last of those sequences can't end before one of the precincts does.
fn Group.crowded_reach(self, from: Reach) -> Reach {
  claim result.sequence >= from.sequence and is_unavoidable(result, @extents, from)

  var reach = from
  for extent in @by_start {
    invariant reach.sequence >= from.sequence and is_unavoidable(reach, @extents, from)

    crowd = @begun(extent.start + 1) - @ended(extent.start)
    sequence = from.sequence + crowd - Int(extent.start >= from.end)
    if sequence < reach.sequence { continue }
    reach = Reach { sequence, end: @next_end(extent.start) }
    prove every other: Numbering {
      if other.follows(@extents, from) { other.gets_to(@extents, reach) }
    } by {
      crowd_gets_to(other, @extents, extent.start + 1, extent.start, sequence + 1 - crowd, reach)
    }
  }

  reach
}

// The sequence that runs on has to take any precinct that begins while all of the `added` others
// are in use. Returns how far that carries it before it first has a choice.
fn Group.forced_end(self, from: Reach, added: Size) -> Size {
  claim is_forced(@extents, from, added, result)

  var mark = from.end
  while @by_start.get(@begun(mark)) is some(next) and @begun(mark) - @ended(next.start) >= added {
    invariant is_forced(@extents, from, added, mark)

    proof has_to_take(@extents, from, added, mark, next)
    mark = next.end
  }

  mark
}
