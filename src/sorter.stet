// Feeds one section of the stack through all of the passes, and notes when each bin is full.
import ./block { ShortCode }
import ./counters { Counters }
import ./layout { Fault, Layout, scanned_pile }
import ./part { Code, Span, Unpacker }
import ./passes { Capacity, review_bin }
import ./stack { Section, Stack, Tally }
import ./tray_log { Note, TrayLog }

// Returns the trays that one section fills. Its counts have to end where the next section's start,
// and the last section's with every pile complete.
pub fn run_section(
  stack: Stack,
  tally: Tally,
  layout: Layout,
  capacity: Capacity,
  number: Size,
) -> TrayLog fails Fault {
  from = layout.places_after(stack.count_ahead(tally, number))
  to: List<Size> = if number + 1 < stack.sections.size {
    layout.places_after(stack.count_ahead(tally, number + 1))
  } else {
    layout.piles.map(pile => pile.end)
  }

  section = stack.sections[number]
  var sorter = Sorter {
    layout,
    section,
    capacity,
    log: TrayLog.new(layout, capacity, from, to, review_trays(layout, section, capacity)),
    counters: Counters.new(from, layout.loads.size, section.precincts.size),
    last_places: to,
    groups: first_groups(layout, section, stack.precinct_count),
  }

  sorter.feed_readable()
  sorter.feed_unreadable()
  for pile, place in sorter.last_places {
    if sorter.counters.next_place(pile) != place { fail :envelopes_changed }
  }

  take sorter.log
}

// Returns the first group of each of a section's codes.
fn first_groups(layout: Layout, section: Section, precinct_count: Size) -> List<u32> {
  var by_precinct = List.filled(precinct_count, u32(layout.groups.size))
  for number, group in reverse layout.groups { by_precinct[group.precinct] = u32(number) }
  section.precincts.map(precinct => by_precinct[precinct])
}

// Returns the review bin's trays that a section fills.
fn review_trays(layout: Layout, section: Section, capacity: Capacity) -> Span {
  load = layout.loads[0][review_bin]
  Span {
    start: tray_log.trays_filled(load, section.unreadable_ahead, capacity),
    end: tray_log.trays_filled(load, section.unreadable_ahead + section.part.gaps.size, capacity),
  }
}

// A sorter that's fed one section. `last_places` has where each pile's count should end, `groups`
// has the first group for each code, and `gaps_passed` counts the unreadable envelopes ahead
// of the first pass's latest emptying.
type Sorter {
  layout: read Layout,
  section: read Section,
  capacity: Capacity,
  log: TrayLog,
  counters: Counters,
  last_places: List<Size>,
  groups: List<u32>,
  gaps_passed: Size = 0,
}

fn Sorter.feed_readable(edit self) fails Fault {
  stored = @section.part
  var unpacker = Unpacker.new(stored)
  for index in 0..stored.stretch_count() {
    stretch = stored.stretch(index)
    start = stretch.span.start
    match stretch.content {
      :run(code) => @feed_run(code, stretch.span)
      :block(number) => @feed_block(unpacker.codes(number), start)
      :list(number) => for at, code in stored.lists[number] {
        @feed_run(code, Span { start: start + at, end: start + at + 1 })
      }
    }
  }
}

fn Sorter.feed_block(edit self, codes: [ShortCode], start: Size) fails Fault {
  var at = @counters.add_while_allowed(codes)
  while at < codes.size {
    @feed_one(codes[at], start + at)
    at += 1 + @counters.add_while_allowed(codes[at + 1..])
  }
}

// While a group's pile has an allowance, the group is open and its route is known.
inline fn Sorter.feed_one(edit self, code: Code, position: Size) fails Fault {
  pass_count = @layout.loads.size
  if not @counters.has_allowance(code, pass_count - 1) {
    return @feed_run(code, Span { start: position, end: position + 1 })
  }

  var source = scanned_pile
  for pass in 0..pass_count {
    pile = @counters.pile(code, pass)
    if not @counters.add_if_allowed(pile, 1) {
      @receive(pass, pile, 1, if pass == 0 { position } else { @counters.next_place(source) - 1 })
    }

    source = pile
  }
}

// Follows envelopes of one precinct, which are next to each other in the section. It goes from the
// last pass back to the first, since the place that they get in one pass is when the next feeds
// them.
fn Sorter.feed_run(edit self, code: Code, span: Span) fails Fault {
  var position = span.start
  while position < span.end {
    var pile = @open_pile(code)
    count = min(span.end - position, @layout.piles[pile].end - @counters.next_place(pile))
    for pass in reverse 0..@layout.loads.size {
      source = @layout.piles[pile].source
      @counters.set_route(code, pass, pile)
      if not @counters.add_if_allowed(pile, count) {
        @receive(pass, pile, count, if pass == 0 { position } else { @counters.next_place(source) })
      }

      pile = source
    }

    position += count
  }
}

// Returns the pile in which the next envelope with this code will end up. A group's first envelope
// always comes through here, since its pile has no allowance until then.
fn Sorter.open_pile(edit self, code: Code) -> Size fails Fault {
  first = @layout.first_group_pile()
  var next: Size? = none
  for number in @groups[code]..@layout.groups.size {
    group = @layout.groups[number]
    if group.precinct != @section.precincts[code] { break }
    if @is_complete(first + number) { continue }
    if next is some(other) and @layout.groups[other].skipped <= group.skipped { continue }
    next = number
  }

  pile = first + (next else fail :envelopes_changed)
  if @layout.is_shared(pile) and not @is_complete(pile - 1) { fail :out_of_order }
  pile
}

fn Sorter.is_complete(self, pile: Size) -> Bool {
  @counters.next_place(pile) == @layout.piles[pile].end
}

// Adds `count` envelopes to a pile, when `fed` have been fed before them in the pass. In the first
// pass, that counts just the section's readable envelopes.
fn Sorter.receive(edit self, pass: Size, pile: Size, count: Size, fed: Size) fails Fault {
  place = @counters.next_place(pile)
  left_in_pile = @last_places[pile] - place - count
  if left_in_pile < 0 { fail :envelopes_changed }

  load = @layout.loads[pass][@layout.piles[pile].bin]
  received = place - load.start
  var tray = received / @capacity, room = @capacity - received % @capacity
  while room <= count {
    if received + room < load.envelopes {
      after = if pass == 0 { @count_scanned(fed + room) } else { fed + room }
      @log.add(Note { pile, tray, after })
    }

    tray += 1
    room += @capacity
  }

  // The envelope that fills the bin has to be noticed, and so does one too many for the pile.
  @counters.set(pile, place + count, min(room - count - 1, left_in_pile))
}

// Returns how many envelopes are in the scan, up to the last of the section's first `readable`.
fn Sorter.count_scanned(edit self, readable: Size) -> Size {
  gaps = @section.part.gaps
  while @gaps_passed < gaps.size and gaps.get(@gaps_passed) < readable { @gaps_passed += 1 }
  @section.start + @section.unreadable_ahead + readable + @gaps_passed
}

// These all go to the review bin in the first pass.
fn Sorter.feed_unreadable(edit self) {
  (ahead, trays) = (@section.unreadable_ahead, review_trays(@layout, @section, @capacity))
  for tray in trays.start..trays.end {
    after = @section.unreadable_position((tray + 1) * @capacity - 1 - ahead) + 1
    @log.add(Note { pile: scanned_pile, tray, after })
  }
}
