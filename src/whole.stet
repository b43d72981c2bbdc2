// Splits a stack into sequences of whole precincts. Each precinct then has one bin in each pass, so
// the sorter counts nothing, and an envelope that drops out can't send another astray.
import ./part { Span }
import ./sequences { Placement, Sequences }
import ./stack { Stack }

// Returns each precinct's *extent*, which runs from its first envelope to its last. It's from 0 to
// 0 if the precinct has none.
pub fn extents_in(stack: Stack) -> List<Span> {
  var extents = List.filled(stack.precinct_count, Span { start: 0, end: 0 })
  stack.each_run((precinct, span) => {
    edit extent = extents[precinct]
    if extent.end == 0 { extent.start = span.start }
    extent.end = span.end
  })

  extents
}

// Begins a new sequence wherever a precinct starts before the one ahead of it has ended.
pub fn sequences_for(extents: [Span]) -> Sequences {
  var placements = List<Placement>(), sequence = 0, walked = 0
  for extent in extents {
    if extent.size() > 0 {
      if extent.start < walked { sequence += 1 }
      walked = extent.end
    }

    placements.push(Placement { sequence, passed: 0 })
  }

  Sequences { count: if walked == 0 { 0 } else { sequence + 1 }, placements }
}

// Returns where each precinct lies in the sorted stack.
pub fn places_for(sizes: [Size]) -> List<Span> {
  var places = List<Span>(), start = 0
  for size in sizes {
    places.push(Span { start, end: start + size })
    start += size
  }

  places
}
