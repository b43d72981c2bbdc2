// What the simulation's proofs say about sections and spans.
part of simulation

spec fn places_at_section(stack: Stack, tally: Tally, layout: Layout, section: Size) -> [Int] {
  opaque

  if section == 0 { return layout.piles.map(pile => pile.start) }
  if section == stack.sections.size { return layout.piles.map(pile => pile.end) }
  tallied_places(stack, tally, layout, section) else []
}

spec fn went_right(
  section_run: SectionRun,
  stack: Stack,
  tally: Tally,
  layout: Layout,
  capacity: Int,
  number: Size,
) -> Bool {
  opaque

  :done(log) = section_run else return true
  section = stack.sections.get(number) else return false
  own = sweep_from(
    stack,
    layout,
    capacity,
    section.start,
    places_at_section(stack, tally, layout, number),
  )
  end = section.start + section.part.readable
  own.accepts(section.start, end)
    and sorter.are_true(log.notes, own)
    and own.places(end) == places_at_section(stack, tally, layout, number + 1)
}

// A sweep that starts where another has got to goes on just as that one does.
proof fn sweeps_join(full: Sweep, own: Sweep, end: Int, notes: [Note]) {
  require full.origin <= own.origin <= end <= full.envelopes.size
  require identical(own, Sweep { ..full, origin: own.origin, from: full.places(own.origin) })
  claim own.places(end) == full.places(end)
  claim if own.accepts(own.origin, end) { full.accepts(own.origin, end) }
  claim if sorter.are_true(notes, own) { sorter.are_true(notes, full) }

  prove every at in own.origin..=full.envelopes.size { own.places(at) == full.places(at) }
  prove every note in notes {
    every pass in 0..own.layout.loads.size {
      every at in own.origin..full.envelopes.size {
        own.fills(pass, at, note.pile, note.tray, note.after)
          == full.fills(pass, at, note.pile, note.tray, note.after)
      }
    }
  }
}

// Says whether the spans from `left` on, and `taken` of the one before, are the first `count`
// positions.
spec fn has_taken(spans: [Span], left: Int, taken: Int, positions: [Int], count: Int) -> Bool {
  0 <= left <= spans.size
    and 0 <= taken <= count <= positions.size
    and spans[left..].sum(span => span.end - span.start) == count - taken
    and takes_just(spans[left..], positions[..count - taken])
    and (taken == 0
      or (left > 0 and every at in count - taken..count {
        positions[at] == spans[left - 1].start + at - (count - taken)
      }))
}

// A span that's behind all of the others can be taken first, since that shifts none of them.
proof fn one_more_span(spans: [Span], positions: [Int], from: Int, to: Int) {
  require not spans.is_empty(), 0 <= from < to <= positions.size
  require spans[0].end - spans[0].start == to - from
  require every at in from..to { positions[at] == spans[0].start + at - from }
  require every at in 0..from { positions[at] < positions[from] }
  require takes_just(spans[1..], positions[..from])
  claim takes_just(spans, positions[..to])

  prove every position: Int {
    if spans[0].start <= position < spans[0].end { positions[..to].has(position) }
  } by {
    prove positions[..to][from + position - spans[0].start] == position
  }
}
