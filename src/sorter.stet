// Feeds one section of the stack through all of the passes, and notes when each bin is full.
import ./audit { has_precincts_in_order, is_wired }
import ./block { ShortCode }
import ./counters { Counters, Routing }
import ./course { position_in_scan }
import ./layout { Fault, Layout, scanned_pile }
import ./machine { Capacity, review_bin }
import ./part { Code, Unpacker }
import ./span { Span }
import ./stack { Section }
import ./sweep { Sweep, is_open }
import ./tray_log { Note, TrayLog }

part lemmas/sorter

// Returns the trays that a section fills. Each pile's next place has to go from its item in `from`
// to its item in `to`.
pub fn feed(
  layout: Layout,
  section: Section,
  capacity: Capacity,
  take from: List<Size>,
  take to: List<Size>,
  take model: ProofOnly<Sweep>,
) -> TrayLog fails Fault {
  proved require is_model(model, layout, section, capacity)
    and model.from == from
    and to.size == from.size
  spec end = section.start + section.part.readable
  claim if succeeds {
    model.accepts(section.start, end) and model.places(end) == to
  }

  claim if succeeds { are_true(result.notes, model) }

  var sorter = Sorter {
    layout,
    section,
    capacity,
    log: TrayLog.new(layout, capacity, from, to, review_trays(layout, section, capacity)),
    counters: Counters.new(from, layout.loads.size, section.precincts.size),
    last_places: to,
    bundles: first_bundles(layout, section),
    model,
  }

  sorter.feed_readable()
  sorter.feed_unreadable()
  for pile, place in sorter.last_places {
    if sorter.counters.next_place(pile) != place { fail :envelopes_changed }
  }

  take sorter.log
}

pub spec fn is_model(model: Sweep, layout: Layout, section: Section, capacity: Int) -> Bool {
  identical(model.layout, layout)
    and is_wired(layout)
    and has_precincts_in_order(layout)
    and model.capacity == capacity
    and model.origin == section.start
    and model.from.size == layout.piles.size
    and section.has_envelopes(model.envelopes)
    and section.has_gaps(model.gaps)
}

pub spec fn are_true(notes: [Note], model: Sweep) -> Bool {
  every note in notes { model.is_filled(note.pile, note.tray, note.after) }
}

// Returns the first bundle of each of a section's codes.
fn first_bundles(layout: Layout, section: Section) -> List<u32> {
  claim skip_none(result, layout, section)

  count = max(section.precincts.max() else 0, layout.bundles.last()?.precinct else 0)
  var by_precinct = List.filled(Int(count) + 1, u32(layout.bundles.size))
  for number, bundle in reverse layout.bundles {
    invariant every later in number..layout.bundles.size {
      (by_precinct.get(layout.bundles[later].precinct) else 0) <= later
    }

    by_precinct[bundle.precinct] = u32(number)
  }

  section.precincts.map(precinct => by_precinct[precinct])
}

// Returns the review bin's trays that a section fills.
fn review_trays(layout: Layout, section: Section, capacity: Capacity) -> Span {
  load = layout.loads[0][review_bin]
  Span {
    start: tray_log.trays_filled(load, section.unreadable_ahead, capacity),
    end: tray_log.trays_filled(load, section.unreadable_ahead + section.part.gaps.size, capacity),
  }
}

// A sorter that's fed one section. `last_places` has where each pile's count should end, `bundles`
// has the first bundle for each code, and `gaps_passed` counts the unreadable envelopes ahead
// of the first pass's latest emptying.
type Sorter {
  layout: read Layout,
  section: read Section,
  capacity: Capacity,
  log: TrayLog,
  counters: Counters,
  last_places: List<Size>,
  bundles: List<u32>,
  gaps_passed: Size = 0,
  model: ProofOnly<Sweep>,
}
  claim is_model(@model, @layout, @section, @capacity) and skip_none(@bundles, @layout, @section)
  claim @counters.pile_count() == @layout.piles.size and @counters.pass_count == @layout.loads.size
  claim has_safe_allowances(@counters, @layout) and are_true(@log.notes, @model)

// Says whether it has been fed just the section's first `position` readable envelopes.
spec fn Sorter.is_at(self, position: Int) -> Bool {
  at = @model.origin + position
  has_places(@counters, @model, at)
    and has_open_routes(@counters.routing(), @model, @section.precincts, at)
    and @model.accepts(@model.origin, at)
}

fn Sorter.feed_readable(edit self) fails Fault {
  proved require @is_at(0)
  claim if succeeds { @is_at(@section.part.readable) }

  stored = @section.part
  var unpacker = Unpacker.new(stored)
  for index in 0..stored.stretch_count() {
    invariant @is_at(part.end_of(stored.stretches, index)) and identical(unpacker.part, stored)

    stretch = stored.stretch(index)
    start = stretch.span.start
    match stretch.content {
      :run(code) => @feed_run(code, stretch.span)
      :block(number) => @feed_block(unpacker.codes(number), start)
      :list(number) => for at, code in stored.lists[number] {
        invariant @is_at(start + at)

        @feed_run(code, Span { start: start + at, end: start + at + 1 })
      }
    }
  }
}

fn Sorter.feed_block(edit self, codes: [ShortCode], start: Size) fails Fault {
  proved require @is_at(start) and @has_codes(codes, start)
  claim if succeeds { @is_at(start + codes.size) }

  var at = @feed_while_allowed(codes, start)
  while at < codes.size {
    @feed_one(codes[at], start + at)
    at += 1 + @feed_while_allowed(codes[at + 1..], start + at + 1)
  }
}

inline fn Sorter.feed_while_allowed(edit self, codes: [ShortCode], position: Size) -> Size {
  proved require @is_at(position) and @has_codes(codes, position)
  claim result <= codes.size and @is_at(position + result)

  spec (before, start) = (@counters, @model.origin + position)
  proof open_routes_have_no_loops(@counters.routing(), @model, @section.precincts, start)
  count = @counters.add_while_allowed(codes)
  proof routes_hold_while_allowed(before, @model, @section.precincts, start, codes, count)
  count
}

// While a bundle's pile has an allowance, the bundle is open and its route is known.
inline fn Sorter.feed_one(edit self, code: Code, position: Size) fails Fault {
  proved require @is_at(position) and @has_code(code, position, position + 1)
  claim if succeeds { @is_at(position + 1) }

  pass_count = @layout.loads.size
  if not @counters.has_allowance(code, pass_count - 1) {
    return @feed_run(code, Span { start: position, end: position + 1 })
  }

  spec (at, bundle) = (@model.origin + position, @counters.routing().pile(code, pass_count - 1))
  prove has_open_route(@counters.routing(), @model, @section.precincts, at, code)
  proof sweep.routes_have_no_loops(@layout, bundle)
  proof sweep.an_open_bundle_takes_a_run(@model, bundle, at, at + 1)

  var source = scanned_pile
  for pass in 0..pass_count {
    invariant is_partway(@counters, @model, bundle, at, 1, 0, pass)
    invariant pass == 0 or source == @layout.pile_after(pass - 1, bundle)

    pile = @counters.pile(code, pass)
    if not @counters.add_if_allowed(pile, 1) {
      fed = if pass == 0 { position } else { @counters.next_place(source) - 1 }
      @receive(pass, pile, 1, fed, proof_only(position))
    }

    source = pile
  }

  proof sweep.places_in_a_run(@model, bundle, at, at + 1)
  proof routes_stay_open(@counters.routing(), @model, @section.precincts, at, at + 1)
}

// Follows envelopes of one precinct, which are next to each other in the section.
fn Sorter.feed_run(edit self, code: Code, span: Span) fails Fault {
  proved require @is_at(span.start) and @has_code(code, span.start, span.end)
  claim if succeeds { @is_at(span.end) }

  var position = span.start
  while position < span.end {
    invariant span.start <= position <= span.end and @is_at(position)

    bundle = @open_pile(code, proof_only(position))
    count = min(span.end - position, @layout.piles[bundle].end - @counters.next_place(bundle))
    spec at = @model.origin + position
    proof sweep.an_open_bundle_takes_a_run(@model, bundle, at, at + count)
    @set_route(code, bundle, proof_only(position))
    @feed_bundle(bundle, position, count)
    position += count
  }
}

inline fn Sorter.set_route(edit self, code: Code, bundle: Size, position: ProofOnly<Size>) {
  proved require @is_at(position)
    and @section.precincts.get(code) == @layout.bundle(bundle).precinct
  proved require is_open(@layout, @model.places(@model.origin + position), bundle)
  claim @is_at(position)

  if not @counters.has_routes() { return }
  spec before = @counters.routing()
  var pile = bundle
  for pass in reverse 0..@layout.loads.size {
    invariant pile == @layout.pile_after(pass - 1, bundle)
    invariant every each: Code {
      every step in 0..@layout.loads.size {
        @counters.routing().pile(each, step)
          == if each == code and step >= pass {
            @layout.pile_after(step, bundle)
          } else {
            before.pile(each, step)
          }
      }
    }

    @counters.set_route(code, pass, pile)
    pile = @layout.piles[pile].source
  }

  proof sweep.routes_have_no_loops(@layout, bundle)
}

// This goes from the last pass back to the first, since the place that envelopes get in one pass is
// when the next feeds them.
inline fn Sorter.feed_bundle(edit self, bundle: Size, position: Size, count: Size) fails Fault {
  spec at = old @model.origin + position
  proved require @is_at(position) and position < position + count <= @section.part.readable
  proved require @model.is_run(bundle, at, at + count)
  claim if succeeds { @is_at(position + count) }

  proof sweep.routes_have_no_loops(@layout, bundle)
  var pile = bundle
  for pass in reverse 0..@layout.loads.size {
    invariant pile == @layout.pile_after(pass - 1, bundle)
    invariant is_partway(@counters, @model, bundle, at, count, pass, @layout.loads.size)

    source = @layout.piles[pile].source
    prove source == @layout.pile_after(pass - 1, bundle)
    if not @counters.add_if_allowed(pile, count) {
      fed = if pass == 0 { position } else { @counters.next_place(source) }
      @receive(pass, pile, count, fed, proof_only(position))
    }

    pile = source
  }

  proof sweep.places_in_a_run(@model, bundle, at, at + count)
  proof routes_stay_open(@counters.routing(), @model, @section.precincts, at, at + count)
}

// Returns the pile in which the next envelope with this code will end up. A bundle's first envelope
// always comes through here, since its pile has no allowance until then.
fn Sorter.open_pile(self, code: Code, position: ProofOnly<Size>) -> Size fails Fault {
  spec places = @model.places(@model.origin + position)
  proved require has_places(@counters, @model, @model.origin + position)
  claim if succeeds {
    code < @section.precincts.size
      and sweep.can_take(@layout, places, @section.precincts[code], result)
  }

  (first, precinct) = (@layout.first_bundle_pile(), @section.precincts[code])
  var next: Size? = none, number: Size = @bundles[code]
  while number < @layout.bundles.size and @layout.bundles[number].precinct == precinct {
    invariant is_earliest(@layout, places, precinct, next, number)

    is_earlier = next is none
      or (next is some(other) and @layout.bundles[number].skipped < @layout.bundles[other].skipped)
    if is_earlier and not @is_complete(first + number) { next = number }
    number += 1
  }

  pile = first + (next else fail :envelopes_changed)
  if @layout.is_shared(pile) and not @is_complete(pile - 1) { fail :out_of_order }
  pile
}

fn Sorter.is_complete(self, pile: Size) -> Bool {
  @counters.next_place(pile) >= @layout.piles[pile].end
}

// Adds `count` envelopes to a pile, when `fed` have been fed before them in the pass. In the first
// pass, that counts just the section's readable envelopes.
fn Sorter.receive(
  edit self,
  pass: Size,
  pile: Size,
  count: Size,
  fed: Size,
  position: ProofOnly<Size>,
) fails Fault {
  spec at = old @model.origin + position
  proved require pass < @layout.loads.size and @model.is_run(@model.bundle(at), at, at + count)
  proved require position + count <= @section.part.readable
  proved require pile == @model.pile_after(pass, at)
    and @counters.place(pile) == @model.place(at, pile)
  proved require fed == if pass == 0 { position } else { @model.place_after(pass - 1, at) }
  claim if succeeds {
    @counters.place(pile) == (old @counters).place(pile) + count
      and @counters.differs_only_in(old @counters, pile)
  }

  proof sweep.piles_are_in_their_pass(@layout, @model.bundle(at), pass)
  place = @counters.next_place(pile)
  left_in_pile = min(@last_places[pile], @layout.piles[pile].end) - place - count
  if left_in_pile < 0 { fail :envelopes_changed }

  load = @layout.loads[pass][@layout.piles[pile].bin]
  received: Size = place - load.start
  var tray = received / @capacity, room = @capacity - received % @capacity
  while room <= count {
    invariant room > 0 and received + room == (tray + 1) * @capacity

    if received + room < load.envelopes {
      after = if pass == 0 { @count_scanned(fed + room) } else { fed + room }
      proof a_run_fills_a_tray(@model, pass, at, room, tray, after)
      @log.add(Note { pile, tray, after })
    }

    tray += 1
    room += @capacity
  }

  // The envelope that fills the bin has to be noticed, and so does one too many for the pile.
  @counters.set(pile, place + count, min(room - count - 1, left_in_pile))
}

// Returns how many envelopes are in the scan, up to the last of the section's first `readable`.
fn Sorter.count_scanned(edit self, readable: Size) -> Size {
  proved require 0 < readable <= @section.part.readable
  claim result == position_in_scan(@model.gaps, @model.origin + readable - 1) + 1

  gaps = @section.part.gaps
  if @gaps_passed > 0 and gaps.get(@gaps_passed - 1) >= readable { panic("the scan went backward") }
  while @gaps_passed < gaps.size and gaps.get(@gaps_passed) < readable { @gaps_passed += 1 }

  proof gaps_ahead(
    @model.gaps,
    @model.origin + readable - 1,
    @section.unreadable_ahead + @gaps_passed,
  )
  @section.start + @section.unreadable_ahead + readable + @gaps_passed
}

// These all go to the review bin in the first pass.
fn Sorter.feed_unreadable(edit self) {
  (ahead, trays) = (@section.unreadable_ahead, review_trays(@layout, @section, @capacity))
  for tray in trays.start..trays.end {
    after = @section.unreadable_position((tray + 1) * @capacity - 1 - ahead) + 1
    prove @model.is_filled(scanned_pile, tray, after)
    @log.add(Note { pile: scanned_pile, tray, after })
  }
}
