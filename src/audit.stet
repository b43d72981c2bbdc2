// Checks a layout against the rules, on every run. The proofs about the simulation start from
// what's checked here, so they don't depend on how the layout was worked out.
import ./layout { Fault, Layout, scanned_pile }
import ./machine { Machine, review_bin }
import ./passes { Rule }
import ./span { Span }

// Returns the rules that it was given, for proofs.
pub fn check(
  layout: Layout,
  machine: Machine,
  rules_for: fn(Size) -> List<Rule>,
) -> ProofOnly<List<List<Rule>>> fails Fault {
  claim if succeeds { is_sound(layout, machine, result) }
  claim if succeeds {
    result.size == layout.loads.size
      and every pass in 0..layout.loads.size { result[pass] == rules_for(pass) }
  }

  check_wiring(layout)
  check_precincts(layout)

  // This goes back from the last pass, with the pile that each bundle has reached.
  var reached =
    List.filled_by(layout.bundles.size, number => u32(layout.first_bundle_pile() + number))
  spec var given: List<List<Rule>> = range_list(0, layout.loads.size).map(_ => List<Rule>())
  for pass in reverse 0..layout.loads.size {
    invariant given.size == layout.loads.size and have_reached(layout, pass - 1, reached)
    invariant every later in pass..layout.loads.size {
      given[later] == rules_for(later)
        and is_stacked(layout, later, machine)
        and follows(layout, later, given[later])
    }

    rules = rules_for(pass)
    check_stacking(layout, pass, machine)
    check_rules(layout, pass, reached, rules)
    spec given = given.with_item_at(pass, rules)
    for edit pile in reached { pile = layout.piles[pile].source }
  }

  proof_only(given)
}

pub spec fn is_sound(layout: Layout, machine: Machine, rules: [List<Rule>]) -> Bool {
  is_wired(layout)
    and has_precincts_in_order(layout)
    and rules.size == layout.loads.size
    and every pass in 0..rules.size {
      is_stacked(layout, pass, machine) and follows(layout, pass, rules[pass])
    }
}

// Says whether each pass has piles of its own, which come from those of the pass before.
pub spec fn is_wired(layout: Layout) -> Bool {
  opaque

  spans = layout.piles_by_pass
  0 < spans.size == layout.loads.size
    and spans[spans.size - 1].start == layout.piles.size - layout.bundles.size
    and spans[spans.size - 1].end == layout.piles.size
    and every pass in 0..spans.size { is_wired_in(layout, pass) }
}

spec fn is_wired_in(layout: Layout, pass: Int) -> Bool {
  span = layout.piles_by_pass.get(pass) else return false
  scanned_pile < span.start <= span.end <= layout.piles.size
    and (every earlier in 0..pass { layout.piles_by_pass[earlier].end <= span.start })
    and every pile in span.start..span.end {
      source = layout.pile(pile).source
      if pass == 0 { source == scanned_pile } else { layout.is_made_in(pass - 1, source) }
    }
}

fn check_wiring(layout: Layout) fails Fault {
  claim if succeeds { is_wired(layout) }

  var sources = Span { start: scanned_pile, end: scanned_pile + 1 }
  for pass, span in layout.piles_by_pass {
    invariant sources
      == if pass == 0 { Span { start: 0, end: 1 } } else { layout.piles_by_pass[pass - 1] }

    demand(sources.end <= span.start <= span.end <= layout.piles.size)
    for pile in span.start..span.end {
      demand(sources.start <= layout.piles[pile].source < sources.end)
    }

    sources = span
  }

  demand(0 < layout.piles_by_pass.size == layout.loads.size)
  demand(sources.start + layout.bundles.size == sources.end == layout.piles.size)
}

pub spec fn has_precincts_in_order(layout: Layout) -> Bool {
  opaque

  bundles = layout.bundles
  every later in 0..bundles.size {
    every earlier in 0..later { bundles[earlier].precinct <= bundles[later].precinct }
  }
}

fn check_precincts(layout: Layout) fails Fault {
  claim if succeeds { has_precincts_in_order(layout) }

  if not layout.bundles.is_sorted_by(bundle => bundle.precinct) { fail :out_of_order }
}

// Says whether a pass's piles lie as they're restacked, and each is within its bin's load.
pub spec fn is_stacked(layout: Layout, pass: Int, machine: Machine) -> Bool {
  opaque

  span = layout.piles_by_pass.get(pass) else return false
  loads_fit(layout, pass) and every number in span.start..span.end {
    is_in_load(layout, pass, number, machine)
      and every earlier in span.start..number { lies_before(layout, earlier, number) }
  }
}

pub spec fn loads_fit(layout: Layout, pass: Int) -> Bool {
  loads = layout.loads.get(pass) else return false
  every bin in review_bin + 1..loads.size {
    loads[bin].start + loads[bin].envelopes <= layout.readable
  }
}

pub spec fn is_in_load(layout: Layout, pass: Int, number: Int, machine: Machine) -> Bool {
  pile = layout.pile(number)
  load = layout.load(pass, pile.bin)
  machine.can_sort_into(pile.bin)
    and load.start <= pile.start < pile.end <= load.start + load.envelopes
    and pile.end <= layout.readable
}

pub spec fn lies_before(layout: Layout, earlier: Int, later: Int) -> Bool {
  (a, b) = (layout.pile(earlier), layout.pile(later))
  a.end <= b.start
    and a.bin <= b.bin
    and (a.bin < b.bin
      or a.source < b.source
      or (a.source == b.source and layout.is_bundle(earlier)))
}

fn check_stacking(layout: Layout, pass: Size, machine: Machine) fails Fault {
  claim if succeeds { is_stacked(layout, pass, machine) }

  for bin, load in layout.loads[pass] {
    demand(bin == review_bin or load.start + load.envelopes <= layout.readable)
  }

  span = layout.piles_by_pass[pass]
  for number in span.start..span.end {
    pile = layout.piles[number]
    load = layout.loads[pass].get(pile.bin) else fail :wrong_layout
    demand(review_bin < pile.bin <= machine.bins and machine.jammed != Int(pile.bin))
    demand(pile.end <= layout.readable)
    demand(load.start <= pile.start < pile.end <= load.start + load.envelopes)
    if number == span.start { continue }

    ahead = layout.piles[number - 1]
    demand(ahead.end <= pile.start)
    demand((ahead.bin, ahead.source) < (pile.bin, pile.source) or layout.is_shared(number))
  }
}

// Says whether a pass's rules send all of each bundle to the bin that its pile comes through.
pub spec fn follows(layout: Layout, pass: Int, rules: [Rule]) -> Bool {
  opaque

  every bundle in layout.piles.size - layout.bundles.size..layout.piles.size {
    bundle_follows(layout, pass, rules, bundle)
  }
}

pub spec fn bundle_follows(layout: Layout, pass: Int, rules: [Rule], bundle: Int) -> Bool {
  opaque

  rule = rules.get(layout.bundle(bundle).precinct) else return false
  seen = fed_before(layout, pass, bundle, layout.piles.size)
  bin = layout.pile(layout.pile_after(pass, bundle)).bin
  (bin == rule.first_bin and seen + size_of(layout, bundle) <= rule.first_count)
    or (bin == rule.other_bin and seen >= rule.first_count)
}

pub spec fn size_of(layout: Layout, pile: Int) -> Int {
  layout.pile(pile).end - layout.pile(pile).start
}

// How many of its precinct's envelopes a pass feeds before a bundle, from the bundles below `end`.
pub spec fn fed_before(layout: Layout, pass: Int, bundle: Int, end: Int) -> Int {
  opaque

  decreases max(end, 0)

  if end <= 0 { return 0 }
  fed_before(layout, pass, bundle, end - 1)
    + if is_fed_before(layout, pass, end - 1, bundle) { size_of(layout, end - 1) } else { 0 }
}

pub spec fn is_fed_before(layout: Layout, pass: Int, a: Int, b: Int) -> Bool {
  layout.is_bundle(a)
    and layout.bundle(a).precinct == layout.bundle(b).precinct
    and layout.pile_after(pass - 1, a)
      < layout.pile_after(pass - 1, b) + Int(layout.is_scanned_before(a, b))
}

proof fn other_precincts_add_nothing(layout: Layout, pass: Int, bundle: Int, start: Int, end: Int) {
  require 0 <= start <= end
  require every other in start..end {
    not layout.is_bundle(other) or layout.bundle(other).precinct != layout.bundle(bundle).precinct
  }

  decreases end - start
  claim fed_before(layout, pass, bundle, end) == fed_before(layout, pass, bundle, start)

  if start < end {
    other_precincts_add_nothing(layout, pass, bundle, start, end - 1)
  }
}

spec fn have_reached(layout: Layout, pass: Int, reached: [u32]) -> Bool {
  reached.size == layout.bundles.size and every number in 0..reached.size {
    reached[number] == layout.pile_after(pass, layout.piles.size - reached.size + number)
  }
}

fn check_rules(layout: Layout, pass: Size, reached: [u32], rules: [Rule]) fails Fault {
  proved require have_reached(layout, pass, reached)
    and pass < layout.loads.size
    and has_precincts_in_order(layout)
  claim if succeeds { follows(layout, pass, rules) }

  first = layout.first_bundle_pile()
  var own_start: Size = 0  // This is where the precinct's bundles start.
  for number, bundle in layout.bundles {
    if layout.bundles[own_start].precinct != bundle.precinct { own_start = number }
    rule = rules.get(bundle.precinct) else fail :wrong_layout
    seen = count_fed_before(layout, proof_only(pass), reached, number, own_start)
    (pile, bin) = (layout.piles[first + number], layout.piles[reached[number]].bin)
    demand(
      (bin == rule.first_bin and seen + pile.end - pile.start <= rule.first_count)
        or (bin == rule.other_bin and seen >= rule.first_count)
    )
  }
}

inline fn count_fed_before(
  layout: Layout,
  pass: ProofOnly<Size>,
  reached: [u32],
  number: Size,
  own_start: Size,
) -> Int {
  proved require have_reached(layout, pass, reached)
    and pass < layout.loads.size
    and has_precincts_in_order(layout)
  proved require own_start <= number < reached.size
    and layout.bundles[own_start].precinct == layout.bundles[number].precinct
  proved require own_start == 0
    or layout.bundles[own_start - 1].precinct < layout.bundles[own_start].precinct
  claim result
    == fed_before(layout, pass, layout.piles.size - reached.size + number, layout.piles.size)

  (first, bundle) = (layout.first_bundle_pile(), layout.bundles[number])
  source = layout.piles[reached[number]].source
  proof other_precincts_add_nothing(layout, pass, first + number, 0, first + own_start)
  var seen = 0, other = own_start
  while other < reached.size and layout.bundles[other].precinct == bundle.precinct {
    invariant own_start <= other <= reached.size
      and seen == fed_before(layout, pass, first + number, first + other)

    key = (layout.piles[reached[other]].source, layout.bundles[other].skipped, other)
    is_before = key < (source, bundle.skipped, number)
    prove is_before == is_fed_before(layout, pass, first + other, first + number)
    if is_before {
      seen += layout.piles[first + other].end - layout.piles[first + other].start
    }

    other += 1
  }

  seen
}

inline fn demand(holds: Bool) fails Fault {
  if not holds { fail :wrong_layout }
}
