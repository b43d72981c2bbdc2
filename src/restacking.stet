// Proves that if a sweep fills a sound layout, each envelope goes just where a real sorter would
// send it.
import ./audit
import ./course { Course }
import ./layout { scanned_pile }
import ./machine { Machine }
import ./passes { Rule }
import ./sweep { Sweep, is_complete, is_open }

// Says whether the sweep starts with empty piles, takes every envelope and ends with full ones.
pub spec fn fills_its_layout(model: Sweep, machine: Machine) -> Bool {
  (layout, count) = (model.layout, model.envelopes.size)
  audit.is_wired(layout)
    and (every pass in 0..layout.loads.size { audit.is_stacked(layout, pass, machine) })
    and model.origin == 0
    and model.from == layout.piles.map(pile => pile.start)
    and model.accepts(0, count)
    and model.places(count) == layout.piles.map(pile => pile.end)
}

// The course in which each envelope goes through the bins of its piles.
pub spec fn course_of(model: Sweep) -> Course {
  opaque

  claim result.bins.size == model.layout.loads.size
  claim every pass in 0..result.bins.size {
    every at in 0..model.envelopes.size {
      result.bin(pass, at) == model.layout.pile(model.pile_after(pass, at)).bin
    }
  }

  Course {
    bins: range_list(0, model.layout.loads.size).map(pass => {
      range_list(0, model.envelopes.size)
        .map(at => Int(model.layout.pile(model.pile_after(pass, at)).bin))
    }),
  }
}

pub proof fn lies_in_its_pile(model: Sweep, machine: Machine, pass: Int, at: Int) {
  require fills_its_layout(model, machine),
    0 <= pass < model.layout.loads.size,
    0 <= at < model.envelopes.size

  spec number = model.pile_after(pass, at)
  spec pile = model.layout.pile(number)
  claim model.layout.is_made_in(pass, number) and scanned_pile < number < model.from.size
  claim audit.is_in_load(model.layout, pass, number, machine)
  claim model.pile_after(pass - 1, at) == pile.source and (pass > 0 or pile.source == scanned_pile)
  claim pile.start <= model.place(at, number) < model.place(at + 1, number) <= pile.end

  sweep.piles_are_in_their_pass(model.layout, model.bundle(at), pass)
  sweep.places_rise(model, 0, at)
  sweep.places_rise(model, at + 1, model.envelopes.size)
}

proof fn a_complete_bundle_gets_no_more(model: Sweep, machine: Machine, at: Int, turn: Int) {
  require fills_its_layout(model, machine), 0 <= turn <= at < model.envelopes.size
  claim not is_complete(model.layout, model.places(turn), model.bundle(at))

  sweep.places_rise(model, turn, at)
}

proof fn a_begun_bundle_is_open(model: Sweep, machine: Machine, bundle: Int, turn: Int) {
  require fills_its_layout(model, machine),
    0 <= turn <= model.envelopes.size,
    model.layout.is_bundle(bundle)
  decreases turn
  claim model.place(turn, bundle) == model.layout.pile(bundle).start
    or is_open(model.layout, model.places(turn), bundle)

  if turn == 0 { return }
  a_begun_bundle_is_open(model, machine, bundle, turn - 1)
  sweep.one_pile_a_pass(model.layout, model.bundle(turn - 1), model.layout.loads.size - 1, bundle)
}

// Bundles that share a pile don't mix, since each is complete before any behind it is open.
proof fn shared_piles_fill_in_order(
  model: Sweep,
  machine: Machine,
  ahead: Int,
  bundle: Int,
  turn: Int,
) {
  spec layout = model.layout

  require fills_its_layout(model, machine), 0 <= turn <= model.envelopes.size
  require layout.is_bundle(ahead), ahead < bundle, is_open(layout, model.places(turn), bundle)
  require layout.pile(ahead).bin == layout.pile(bundle).bin,
    layout.pile(ahead).source == layout.pile(bundle).source
  decreases bundle - ahead

  claim is_complete(layout, model.places(turn), ahead)

  last = layout.loads.size - 1
  prove layout.is_made_in(last, ahead)
    and layout.is_made_in(last, bundle)
    and audit.is_stacked(layout, last, machine)
  if ahead < bundle - 1 {
    a_begun_bundle_is_open(model, machine, bundle - 1, turn)
    shared_piles_fill_in_order(model, machine, ahead, bundle - 1, turn)
  }
}

// A real sorter feeds one pile after another, each in the order of the scan.
pub proof fn fed_pile_by_pile(model: Sweep, machine: Machine, pass: Int, a: Int, b: Int) {
  require fills_its_layout(model, machine), 0 <= pass <= model.layout.loads.size
  require 0 <= a < model.envelopes.size, 0 <= b < model.envelopes.size
  decreases pass
  claim course_of(model).is_ahead(pass, a, b)
    == (model.pile_after(pass - 1, a) + Int(a >= b) <= model.pile_after(pass - 1, b))

  lies_in_its_pile(model, machine, max(pass - 1, 0), a)
  lies_in_its_pile(model, machine, max(pass - 1, 0), b)
  if pass == 0 { return }
  fed_pile_by_pile(model, machine, pass - 1, a, b)
  piles_lie_as_restacked(model, machine, pass - 1, a, b)
  piles_lie_as_restacked(model, machine, pass - 1, b, a)
}

pub proof fn piles_lie_as_restacked(model: Sweep, machine: Machine, pass: Int, a: Int, b: Int) {
  require fills_its_layout(model, machine), 0 <= pass < model.layout.loads.size
  require 0 <= a < model.envelopes.size, 0 <= b < model.envelopes.size

  spec (earlier, later) = (model.pile_after(pass, a), model.pile_after(pass, b))
  spec (front, back) = (model.layout.pile(earlier), model.layout.pile(later))
  claim if earlier < later {
    front.end <= back.start
      and (front.bin < back.bin
        or (front.bin == back.bin and Int(front.source) + Int(a >= b) <= back.source))
  }

  if earlier >= later { return }
  lies_in_its_pile(model, machine, pass, a)
  lies_in_its_pile(model, machine, pass, b)
  prove audit.is_stacked(model.layout, pass, machine)
  prove audit.lies_before(model.layout, earlier, later)
  if front.bin == back.bin and front.source == back.source and a >= b {
    prove pass == model.layout.loads.size - 1
    prove earlier == model.bundle(a) and later == model.bundle(b)
    shared_piles_fill_in_order(model, machine, earlier, later, b)
    a_complete_bundle_gets_no_more(model, machine, a, b)
  }
}

pub proof fn ends_in_order(model: Sweep, machine: Machine) {
  require fills_its_layout(model, machine), audit.has_precincts_in_order(model.layout)
  claim course_of(model).sorts(model.envelopes)
    and course_of(model).keeps_to(machine, model.envelopes.size)

  (count, pass_count) = (model.envelopes.size, model.layout.loads.size)
  prove every a in 0..count {
    every b in 0..count {
      model.envelopes[a] >= model.envelopes[b] or course_of(model).is_ahead(pass_count, a, b)
    }
  } by {
    fed_pile_by_pile(model, machine, pass_count, a, b)
  }

  prove every pass in 0..pass_count {
    every at in 0..count { machine.can_sort_into(course_of(model).bin(pass, at)) }
  } by {
    lies_in_its_pile(model, machine, pass, at)
  }
}

// A bundle's count is the number of envelopes that have joined it.
proof fn a_bundle_counts_its_own(model: Sweep, machine: Machine, bundle: Int, turn: Int) {
  require fills_its_layout(model, machine),
    0 <= turn <= model.envelopes.size,
    model.layout.is_bundle(bundle)
  decreases turn
  claim joined(model, bundle, turn) == model.place(turn, bundle) - model.layout.pile(bundle).start

  if turn == 0 { return }
  a_bundle_counts_its_own(model, machine, bundle, turn - 1)
  sweep.one_pile_a_pass(model.layout, model.bundle(turn - 1), model.layout.loads.size - 1, bundle)
}

spec fn joined(model: Sweep, bundle: Int, turn: Int) -> Int {
  decreases max(turn, 0)

  if turn <= 0 {
    0
  } else {
    joined(model, bundle, turn - 1) + Int(model.bundle(turn - 1) == bundle)
  }
}

// How many of the first `turn` envelopes are in bundles below `end` that a pass feeds before
// `bundle`.
spec fn joined_before(model: Sweep, pass: Int, bundle: Int, end: Int, turn: Int) -> Int {
  decreases max(turn, 0)

  if turn <= 0 { return 0 }
  other = model.bundle(turn - 1)
  joined_before(model, pass, bundle, end, turn - 1)
    + Int(0 <= other < end and audit.is_fed_before(model.layout, pass, other, bundle))
}

proof fn one_more_bundle(model: Sweep, pass: Int, bundle: Int, other: Int, turn: Int) {
  require other >= 0, turn >= 0
  decreases turn
  claim joined_before(model, pass, bundle, 0, turn) == 0
  claim joined_before(model, pass, bundle, other + 1, turn)
    == joined_before(model, pass, bundle, other, turn)
      + if audit.is_fed_before(model.layout, pass, other, bundle) {
        joined(model, other, turn)
      } else {
        0
      }

  if turn > 0 { one_more_bundle(model, pass, bundle, other, turn - 1) }
}

proof fn bundles_add_up(model: Sweep, machine: Machine, pass: Int, bundle: Int, end: Int) {
  require fills_its_layout(model, machine), end >= 0
  decreases end
  claim joined_before(model, pass, bundle, end, model.envelopes.size)
    == audit.fed_before(model.layout, pass, bundle, end)

  one_more_bundle(model, pass, bundle, max(end - 1, 0), model.envelopes.size)
  if end == 0 { return }
  bundles_add_up(model, machine, pass, bundle, end - 1)
  if model.layout.is_bundle(end - 1) {
    a_bundle_counts_its_own(model, machine, end - 1, model.envelopes.size)
  }
}

proof fn ahead_in_a_precinct(model: Sweep, machine: Machine, pass: Int, a: Int, b: Int) {
  require fills_its_layout(model, machine), 0 <= pass < model.layout.loads.size
  require 0 <= a < model.envelopes.size, 0 <= b < model.envelopes.size
  claim 0 <= model.bundle(a) < model.layout.piles.size
  claim (model.envelopes[a] == model.envelopes[b] and course_of(model).is_ahead(pass, a, b))
    == if model.bundle(a) == model.bundle(b) {
      a < b
    } else {
      audit.is_fed_before(model.layout, pass, model.bundle(a), model.bundle(b))
    }

  fed_pile_by_pile(model, machine, pass, a, b)
  a_complete_bundle_gets_no_more(model, machine, max(a, b), min(a, b))
  prove sweep.can_take(model.layout, model.places(a), model.envelopes[a], model.bundle(a))
  prove sweep.can_take(model.layout, model.places(b), model.envelopes[b], model.bundle(b))
  prove model.bundle(a) > 0 and model.bundle(b) > 0
}

proof fn seen_by_bundles(model: Sweep, machine: Machine, pass: Int, at: Int, turn: Int) {
  require fills_its_layout(model, machine), 0 <= pass < model.layout.loads.size
  require 0 <= at < model.envelopes.size, 0 <= turn <= model.envelopes.size
  decreases turn

  spec (envelopes, bundle) = (model.envelopes, model.bundle(at))
  claim range_list(0, turn).count(
    other => envelopes.get(other) == envelopes.get(at)
      and course_of(model).is_ahead(pass, other, at)
  )
    == joined_before(model, pass, bundle, model.layout.piles.size, turn)
      + joined(model, bundle, min(at, turn))

  if turn == 0 { return }
  seen_by_bundles(model, machine, pass, at, turn - 1)
  ahead_in_a_precinct(model, machine, pass, turn - 1, at)
}

pub proof fn obeys_the_rules(model: Sweep, machine: Machine, rules: [List<Rule>]) {
  require fills_its_layout(model, machine), audit.is_sound(model.layout, machine, rules)
  claim course_of(model).obeys(model.envelopes, rules)

  prove every pass in 0..rules.size {
    every at in 0..model.envelopes.size {
      course_of(model).is_sent_by(model.envelopes, rules[pass], pass, at)
    }
  } by {
    obeys_one_rule(model, machine, rules[pass], pass, at)
  }
}

proof fn obeys_one_rule(model: Sweep, machine: Machine, rules: [Rule], pass: Int, at: Int) {
  require fills_its_layout(model, machine), audit.follows(model.layout, pass, rules)
  require 0 <= pass < model.layout.loads.size, 0 <= at < model.envelopes.size
  claim course_of(model).is_sent_by(model.envelopes, rules, pass, at)

  (layout, bundle) = (model.layout, model.bundle(at))
  seen_by_bundles(model, machine, pass, at, model.envelopes.size)
  bundles_add_up(model, machine, pass, bundle, layout.piles.size)
  a_bundle_counts_its_own(model, machine, bundle, at)
  lies_in_its_pile(model, machine, layout.loads.size - 1, at)
  prove audit.bundle_follows(layout, pass, rules, bundle)
}
