// Says, for proofs, what counting envelopes into a layout's piles comes to, one envelope at a time.
// sorter.stet is proved to do just this, and restacking.stet that a real sorter then does too.
import ./audit { is_wired }
import ./course
import ./layout { Layout, scanned_pile }
import ./stack { Precinct }

// It starts at the envelope `origin`, with each pile's next place in `from`.
pub spec data Sweep {
  layout: Layout,
  envelopes: List<Precinct>,
  gaps: List<Size>,
  capacity: Int,
  origin: Int,
  from: List<Int>,
}

pub spec fn Sweep.precinct(self, at: Int) -> Int { @envelopes.get(at) else -1 }

// Each pile's next place, when an envelope's turn comes.
pub spec fn Sweep.places(self, at: Int) -> [Int] {
  opaque

  decreases max(at - @origin, 0)
  claim result.size == @from.size

  if at <= @origin { return @from }
  before = @places(at - 1)
  bundle = next_bundle(@layout, before, @precinct(at - 1))
  range_list(0, before.size).map(pile => before[pile] + Int(visits(@layout, bundle, pile)))
}

pub spec fn Sweep.place(self, at: Int, pile: Int) -> Int { @places(at).get(pile) else 0 }

// The bundle that an envelope joins.
pub spec fn Sweep.bundle(self, at: Int) -> Int { next_bundle(@layout, @places(at), @precinct(at)) }

// Says whether each of these envelopes has a bundle that can take it.
pub spec fn Sweep.accepts(self, start: Int, end: Int) -> Bool {
  every at in start..end { @layout.is_bundle(@bundle(at)) }
}

// This is no bundle's number if none can take the envelope.
pub spec fn next_bundle(layout: Layout, places: [Int], precinct: Int) -> Int {
  opaque

  claim not layout.is_bundle(result) or can_take(layout, places, precinct, result)

  range_list(0, layout.piles.size).find_where(bundle => can_take(layout, places, precinct, bundle))
    else layout.piles.size
}

pub spec fn can_take(layout: Layout, places: [Int], precinct: Int, bundle: Int) -> Bool {
  layout.bundle(bundle).precinct == precinct
    and is_open(layout, places, bundle)
    and not is_complete(layout, places, bundle)
}

// A bundle is open once its precinct's earlier ones are complete, and any that's ahead in its pile.
pub spec fn is_open(layout: Layout, places: [Int], bundle: Int) -> Bool {
  opaque

  claim not result or layout.is_bundle(bundle)

  layout.is_bundle(bundle)
    and (not shares_pile(layout, bundle) or is_complete(layout, places, bundle - 1))
    and every other in 0..layout.piles.size {
      not layout.is_scanned_before(other, bundle) or is_complete(layout, places, other)
    }
}

pub spec fn shares_pile(layout: Layout, bundle: Int) -> Bool {
  (ahead, own) = (layout.pile(bundle - 1), layout.pile(bundle))
  layout.is_bundle(bundle - 1) and ahead.source == own.source and ahead.bin == own.bin
}

pub spec fn is_complete(layout: Layout, places: [Int], pile: Int) -> Bool {
  (places.get(pile) else 0) >= layout.pile(pile).end
}

pub spec fn visits(layout: Layout, bundle: Int, pile: Int) -> Bool {
  opaque

  any pass in 0..layout.loads.size { layout.pile_after(pass, bundle) == pile }
}

pub spec fn Sweep.pile_after(self, pass: Int, at: Int) -> Int {
  @layout.pile_after(pass, @bundle(at))
}

// An envelope's place in the stack after a pass.
pub spec fn Sweep.place_after(self, pass: Int, at: Int) -> Int { @place(at, @pile_after(pass, at)) }

// How many envelopes are fed before this one in a pass.
pub spec fn Sweep.turn(self, pass: Int, at: Int) -> Int {
  if pass == 0 { course.position_in_scan(@gaps, at) } else { @place_after(pass - 1, at) }
}

// Says whether an envelope goes to `pile` in a pass, and fills `tray` when `after` have been fed.
pub spec fn Sweep.fills(self, pass: Int, at: Int, pile: Int, tray: Int, after: Int) -> Bool {
  opaque

  load = @layout.load(pass, @layout.pile(pile).bin)
  @pile_after(pass, at) == pile
    and @place(at, pile) + 1 - load.start == (tray + 1) * @capacity
    and after == @turn(pass, at) + 1
}

// Says whether a tray is really filled at this moment. The review bin's go under `scanned_pile`.
pub spec fn Sweep.is_filled(self, pile: Int, tray: Int, after: Int) -> Bool {
  opaque

  if pile == scanned_pile {
    count = (tray + 1) * @capacity
    return @gaps.get(count - 1) is some(gap) and after == gap + count
  }

  any pass in 0..@layout.loads.size {
    any at in @origin..@envelopes.size { @fills(pass, at, pile, tray, after) }
  }
}

pub proof fn piles_are_in_their_pass(layout: Layout, bundle: Int, pass: Int) {
  require is_wired(layout), layout.is_bundle(bundle), 0 <= pass < layout.loads.size
  decreases layout.loads.size - pass

  spec pile = layout.pile_after(pass, bundle)
  claim layout.is_made_in(pass, pile) and scanned_pile < pile < layout.piles.size
  claim layout.pile_after(pass - 1, bundle) == layout.pile(pile).source
  claim pass > 0 or layout.pile(pile).source == scanned_pile

  if pass + 1 < layout.loads.size { piles_are_in_their_pass(layout, bundle, pass + 1) }
}

pub proof fn one_pile_a_pass(layout: Layout, bundle: Int, pass: Int, pile: Int) {
  require is_wired(layout), layout.is_bundle(bundle), layout.is_made_in(pass, pile)
  claim 0 <= pass < layout.loads.size and scanned_pile < pile < layout.piles.size
  claim every other in 0..layout.loads.size {
    other == pass or layout.pile_after(other, bundle) != pile
  }

  claim visits(layout, bundle, pile) == (layout.pile_after(pass, bundle) == pile)

  prove every other in 0..layout.loads.size {
    other == pass or layout.pile_after(other, bundle) != pile
  } by {
    piles_are_in_their_pass(layout, bundle, other)
  }
}

// A bundle's piles are all real ones, and all different.
pub proof fn routes_have_no_loops(layout: Layout, bundle: Int) {
  require is_wired(layout), layout.is_bundle(bundle)
  claim layout.loads.size > 0 and layout.pile_after(layout.loads.size - 1, bundle) == bundle
  claim every pass in 0..layout.loads.size {
    scanned_pile < layout.pile_after(pass, bundle) < layout.piles.size
      and every other in 0..layout.loads.size {
        other == pass or layout.pile_after(other, bundle) != layout.pile_after(pass, bundle)
      }
  } by {
    piles_are_in_their_pass(layout, bundle, pass)
    one_pile_a_pass(layout, bundle, pass, layout.pile_after(pass, bundle))
  }
}

pub proof fn one_step(sweep: Sweep, at: Int) {
  require at >= sweep.origin
  claim every pile in 0..sweep.from.size {
    sweep.place(at + 1, pile)
      == sweep.place(at, pile) + Int(visits(sweep.layout, sweep.bundle(at), pile))
  }
}

pub proof fn places_rise(sweep: Sweep, start: Int, end: Int) {
  require sweep.origin <= start <= end
  decreases end - start
  claim every pile in 0..sweep.from.size { sweep.place(start, pile) <= sweep.place(end, pile) }

  if start < end { places_rise(sweep, start, end - 1) }
}

pub proof fn bundles_stay_open(sweep: Sweep, start: Int, end: Int, bundle: Int) {
  require sweep.origin <= start <= end
  claim if is_open(sweep.layout, sweep.places(start), bundle) {
    is_open(sweep.layout, sweep.places(end), bundle)
  }
}

pub proof fn only_one_can_take(layout: Layout, places: [Int], precinct: Int, bundle: Int) {
  require can_take(layout, places, precinct, bundle), bundle >= 0
  claim next_bundle(layout, places, precinct) == bundle
}

// Says whether the envelopes from `start` up to `end` all join this bundle.
pub spec fn Sweep.is_run(self, bundle: Int, start: Int, end: Int) -> Bool {
  @layout.is_bundle(bundle)
    and @origin <= start <= end <= @envelopes.size
    and every at in start..end { @bundle(at) == bundle }
}

pub proof fn places_in_a_run(sweep: Sweep, bundle: Int, start: Int, end: Int) {
  require sweep.is_run(bundle, start, end)
  decreases end - start
  claim every pile in 0..sweep.from.size {
    sweep.place(end, pile)
      == sweep.place(start, pile) + if visits(sweep.layout, bundle, pile) { end - start } else { 0 }
  }

  if start < end { places_in_a_run(sweep, bundle, start, end - 1) }
}

pub proof fn an_open_bundle_takes_a_run(sweep: Sweep, bundle: Int, start: Int, end: Int) {
  require sweep.origin <= start <= end <= sweep.envelopes.size, 0 <= bundle < sweep.from.size
  require is_open(sweep.layout, sweep.places(start), bundle)
  require sweep.place(start, bundle) + end - start <= sweep.layout.pile(bundle).end
  require every at in start..end { sweep.precinct(at) == sweep.layout.bundle(bundle).precinct }
  decreases end - start
  claim sweep.is_run(bundle, start, end)

  if start < end {
    an_open_bundle_takes_a_run(sweep, bundle, start, end - 1)
    places_in_a_run(sweep, bundle, start, end - 1)
    bundles_stay_open(sweep, start, end - 1, bundle)
  }
}
