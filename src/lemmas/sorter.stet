// What a sorter keeps true, and lemmas that its shortcuts give what a sweep does.
part of sorter

spec fn skip_none(firsts: [u32], layout: Layout, section: Section) -> Bool {
  opaque

  firsts.size == section.precincts.size and every code in 0..firsts.size {
    every number in 0..min(Int(firsts[code]), layout.bundles.size) {
      layout.bundles[number].precinct != section.precincts[code]
    }
  }
}

spec fn has_safe_allowances(counters: Counters, layout: Layout) -> Bool {
  every pile in 0..layout.piles.size {
    counters.allowance(pile) == 0
      or (pile != scanned_pile
        and counters.place(pile) + counters.allowance(pile) <= layout.pile(pile).end)
  }
}

spec fn has_places(counters: Counters, model: Sweep, at: Int) -> Bool {
  every pile in 0..model.from.size { counters.place(pile) == model.place(at, pile) }
}

spec fn has_open_routes(routing: Routing, model: Sweep, precincts: [u32], at: Int) -> Bool {
  opaque

  every code: Code {
    has_no_route(routing, code) or has_open_route(routing, model, precincts, at, code)
  }
}

spec fn has_no_route(routing: Routing, code: Int) -> Bool {
  every pass in 0..routing.pass_count { routing.pile(code, pass) == 0 }
}

spec fn has_open_route(
  routing: Routing,
  model: Sweep,
  precincts: [u32],
  at: Int,
  code: Int,
) -> Bool {
  bundle = routing.pile(code, routing.pass_count - 1)
  is_open(model.layout, model.places(at), bundle)
    and precincts.get(code) == model.layout.bundle(bundle).precinct
    and every pass in 0..routing.pass_count {
      routing.pile(code, pass) == model.layout.pile_after(pass, bundle)
    }
}

// Says whether a run has been counted in just the passes from `first` up to `last`.
spec fn is_partway(
  counters: Counters,
  model: Sweep,
  bundle: Int,
  start: Int,
  count: Int,
  first: Int,
  last: Int,
) -> Bool {
  every pile in 0..model.from.size {
    is_counted = any pass in first..last { model.layout.pile_after(pass, bundle) == pile }
    counters.place(pile) == model.place(start, pile) + if is_counted { count } else { 0 }
  }
}

proof fn routes_stay_open(routing: Routing, model: Sweep, precincts: [u32], start: Int, end: Int) {
  require has_open_routes(routing, model, precincts, start), model.origin <= start <= end
  claim has_open_routes(routing, model, precincts, end)

  prove every code: Code {
    has_no_route(routing, code) or has_open_route(routing, model, precincts, end, code)
  } by {
    sweep.bundles_stay_open(model, start, end, routing.pile(code, routing.pass_count - 1))
  }
}

proof fn open_routes_have_no_loops(routing: Routing, model: Sweep, precincts: [u32], at: Int) {
  require has_open_routes(routing, model, precincts, at),
    is_wired(model.layout),
    routing.pass_count == model.layout.loads.size
  claim routing.has_no_loops() and model.layout.piles.size > 0

  prove every code: ShortCode {
    routing.pile(code, 0) == 0 or every pass in 0..routing.pass_count {
      every other in 0..pass { routing.pile(code, other) != routing.pile(code, pass) }
    }
  } by {
    if not has_no_route(routing, code) {
      sweep.routes_have_no_loops(model.layout, routing.pile(code, routing.pass_count - 1))
    }
  }
}

// Envelopes that the allowances cover go just where their routes say.
proof fn routes_hold_while_allowed(
  counters: Counters,
  model: Sweep,
  precincts: [u32],
  start: Int,
  codes: [ShortCode],
  count: Int,
) {
  spec routing = counters.routing()

  require is_wired(model.layout),
    routing.pass_count == model.layout.loads.size,
    model.from.size == model.layout.piles.size
  require model.origin <= start, 0 <= count <= codes.size
  require has_places(counters, model, start),
    has_open_routes(routing, model, precincts, start),
    has_safe_allowances(counters, model.layout)
  require every at in 0..count {
    precincts.get(codes[at]) is some(precinct) and precinct == model.precinct(start + at)
  }

  require every pile in 0..model.from.size {
    routing.arrivals(codes, count, pile) <= counters.allowance(pile)
  }

  decreases count

  claim model.accepts(start, start + count)
  claim every pile in 0..model.from.size {
    model.place(start + count, pile)
      == model.place(start, pile) + routing.arrivals(codes, count, pile)
  }

  if count == 0 { return }
  (code, at) = (Code(codes[count - 1]), start + count - 1)
  prove every pile in 0..model.from.size {
    routing.arrivals(codes, count, pile)
      == routing.arrivals(codes, count - 1, pile) + Int(routing.visits(code, pile))
  }

  routes_hold_while_allowed(counters, model, precincts, start, codes, count - 1)
  prove model.from.size > 0 and routing.pass_count > 0
  prove not routing.visits(code, scanned_pile)
  bundle = routing.pile(code, routing.pass_count - 1)
  sweep.bundles_stay_open(model, start, at, bundle)
  sweep.only_one_can_take(model.layout, model.places(at), model.precinct(at), bundle)
  sweep.one_step(model, at)
  prove every pile in 0..model.from.size {
    routing.visits(code, pile) == sweep.visits(model.layout, bundle, pile)
  }
}

spec fn Sorter.has_code(self, code: Int, start: Int, end: Int) -> Bool {
  0 <= start <= end <= @section.part.readable
    and every at in start..end { @section.part.codes[at] == code }
}

spec fn Sorter.has_codes(self, codes: [ShortCode], start: Size) -> Bool {
  start + codes.size <= @section.part.readable
    and every at in 0..codes.size { @section.part.codes[start + at] == codes[at] }
}

// Says whether `next` is the precinct's earliest bundle that has room, among the first `count`.
spec fn is_earliest(layout: Layout, places: [Int], precinct: Int, next: Size?, count: Int) -> Bool {
  first = layout.piles.size - layout.bundles.size
  best = first + (next else 0)
  (next is none
      or (best < first + count
        and layout.is_bundle(best)
        and layout.bundle(best).precinct == precinct
        and not sweep.is_complete(layout, places, best)))
    and every bundle in first..min(first + count, layout.piles.size) {
      layout.bundle(bundle).precinct != precinct
        or sweep.is_complete(layout, places, bundle)
        or (next is not none and not layout.is_scanned_before(bundle, best))
    }
}

proof fn a_run_fills_a_tray(
  model: Sweep,
  pass: Size,
  start: Int,
  count: Int,
  tray: Int,
  after: Int,
) {
  spec (bundle, pile, last) =
    (model.bundle(start), model.pile_after(pass, start), start + count - 1)

  require is_wired(model.layout),
    model.from.size == model.layout.piles.size,
    pass < model.layout.loads.size
  require count > 0, model.is_run(bundle, start, start + count)
  require model.place(start, pile)
      + count
      - model.layout.load(pass, model.layout.pile(pile).bin).start
    == (tray + 1) * model.capacity
  require after
    == if pass == 0 {
      position_in_scan(model.gaps, last) + 1
    } else {
      model.place_after(pass - 1, start) + count
    }

  claim model.is_filled(pile, tray, after)

  sweep.routes_have_no_loops(model.layout, bundle)
  sweep.places_in_a_run(model, bundle, start, last)
  prove model.fills(pass, last, pile, tray, after)
}

proof fn gaps_ahead(gaps: [Size], envelope: Int, count: Int) {
  require 0 <= count <= gaps.size,
    every number in 0..gaps.size { (gaps[number] <= envelope) == (number < count) }
  claim position_in_scan(gaps, envelope) == envelope + count
}
