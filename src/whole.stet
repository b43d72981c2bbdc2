// Splits a stack into sequences of whole precincts. Each precinct then has one bin in each pass, so
// the sorter counts nothing, and an envelope that drops out can't send another astray.
import ./fewest { Numbering, is_present }
import ./sequences { Placement, Sequences }
import ./span { Span }
import ./stack { Precinct, Stack }

// Returns each precinct's *extent*, which runs from its first envelope to its last. It's from 0 to
// 0 if the precinct has none.
pub fn extents_in(stack: Stack) -> List<Span> {
  claim result.size == stack.precinct_count and are_extents(result, stack.envelopes, stack.readable)

  var extents = List.filled(stack.precinct_count, Span { start: 0, end: 0 }), done = 0
  stack.each_run((precinct, span) => {
    invariant are_extents(extents, stack.envelopes, done)

    if span.start != done { panic("a run was skipped") }
    edit extent = extents[precinct]
    if extent.end == 0 { extent.start = span.start }
    extent.end = span.end
    done = span.end
  })

  if done != stack.readable { panic("a run was skipped") }
  extents
}

// Says whether these are the precincts' extents among the first `done` envelopes.
pub spec fn are_extents(extents: [Span], envelopes: [Precinct], done: Int) -> Bool {
  0 <= done <= envelopes.size
    and (every at in 0..done {
      envelopes[at] < extents.size
        and extents[envelopes[at]].start <= at < extents[envelopes[at]].end
    })
    and every precinct in 0..extents.size {
      (start, end) = (extents[precinct].start, extents[precinct].end)
      end == 0
        or (start < end <= done and envelopes[start] == precinct and envelopes[end - 1] == precinct)
    }
}

// Begins a new sequence wherever a precinct starts before the one ahead of it has ended.
pub fn sequences_for(extents: [Span]) -> Sequences {
  claim result.placements.size == extents.size and result.are_whole()

  // They put the precincts in the listed order, and no fewer could.
  claim numbering_of(result).sorts(extents)
  claim every other: Numbering {
    if other.sorts(extents) { result.count <= other.count }
  }

  var placements = List<Placement>(), sequence = 0, walked = 0
  for done, extent in extents {
    invariant placements.size == done and (walked > 0 or sequence == 0)
    invariant every a in 0..done {
      if is_present(extents[a]) {
        walked > 0
          and placements[a].sequence + Int(walked < extents[a].end) <= sequence
          and every b in a + 1..done {
            not is_present(extents[b])
              or placements[a].sequence + Int(extents[b].start < extents[a].end)
                <= placements[b].sequence
          }
      }
    }

    invariant walked == 0 or any last in 0..done {
      is_present(extents[last]) and extents[last].end == walked and every other: Numbering {
        if other.sorts(extents) { sequence <= other.number(last) }
      }
    }

    if extent.size() > 0 {
      if extent.start < walked { sequence += 1 }
      walked = extent.end
    }

    placements.push(Placement { sequence, passed: 0 })
  }

  Sequences { count: if walked == 0 { 0 } else { sequence + 1 }, placements }
}

pub spec fn numbering_of(found: Sequences) -> Numbering {
  Numbering {
    numbers: found.placements.map(placement => Int(placement.sequence)),
    count: found.count,
  }
}

// Returns where each precinct lies in the sorted stack.
pub fn final_places(sizes: [Size]) -> List<Span> {
  claim are_places(result, sizes) and result.size == sizes.size

  var places = List<Span>(), start = 0
  for size in sizes {
    places.push(Span { start, end: start + size })
    start += size
  }

  places
}

pub spec fn are_places(places: [Span], sizes: [Size]) -> Bool {
  places.size <= sizes.size and every precinct in 0..places.size {
    places[precinct].start == sizes[..precinct].sum()
      and places[precinct].end == places[precinct].start + sizes[precinct]
  }
}
