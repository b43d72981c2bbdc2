// `make` panics if its plan fails the simulation, so each of these tests checks that too.
import random
import ./helpers { Envelope, precinct_count, spell, stack_from, stack_of }
import ./machine { BinCount }
import ./samples { made_up }

fn plan_for(letters: Str, bins: Int, capacity: Int = 2) -> Plan {
  make(stack_of(letters, precinct_count), Machine { bins, capacity })
}

fn pass_count(letters: Str, bins: Int) -> Size { plan_for(letters, bins).handlings.size }

test pass_count {
  "", 2       => 0
  "???", 2    => 0
  "aabcff", 2 => 0
  "daebfc", 2 => 1  // Six precincts would take three passes, but these are two merged runs.
  "ccbbaa", 2 => 2
  "fedcba", 2 => 3
  "fedcba", 3 => 2
  "fedcba", 6 => 1
}

test "splitting a precinct saves a pass" {
  // Kept whole, each precinct would be a sequence. Split, they make ab and bcc.
  expect pass_count("bcabc", 2) == 1
}

test "an ordered stack takes no pass, wherever its unreadable envelopes are" (
  envelopes: List<Envelope>,
  bins: BinCount,
) {
  var ordered = envelopes.filter(envelope => envelope is not :unreadable).sorted_by(e => Int(e))
  for position, envelope in envelopes {
    if envelope is :unreadable { ordered.insert(position, envelope) }
  }

  expect pass_count(spell(ordered), bins) == 0
}

test "with no pass, unreadable envelopes are taken by hand" {
  expect plan_for("?a??b", 2).taken_by_hand
    == [Span { start: 2, end: 4 }, Span { start: 0, end: 1 }]
  expect plan_for("?b??a", 2).taken_by_hand.is_empty()
}

test "a jam can cost a pass" {
  machine = Machine { bins: 6, capacity: 2, jammed: each(1..=6) }
  expect make(stack_of("edcba"), machine).handlings.size == 1
  expect make(stack_of("fedcba"), machine).handlings.size == 2
}

test "one working bin is only enough for an ordered stack" {
  machine = Machine { bins: 2, capacity: 2, jammed: each(1, 2) }
  expect make(stack_of("a?ab"), machine).handlings.is_empty()
  expect make(stack_of("aba"), machine) fails radix.TooFewBins {}
}

test "one working bin is enough for whole precincts that may stay as they lie" {
  machine = Machine { bins: 2, capacity: 2, jammed: each(1, 2) }
  var scanned = Scan { names: ["a", "b"], stack: stack_of("bba", 2) }
  expect make_whole(edit scanned, [1, 2], machine) fails radix.TooFewBins {}
  expect make_whole(edit scanned, [2], machine).handlings.is_empty()
  expect scanned.names == ["b", "a"]
}

test "any stack can be planned on any machine that could sort it" (
  envelopes: List<Envelope>,
  machine: Machine,
) {
  letters = spell(envelopes)
  stack = stack_of(letters, precinct_count)
  if machine.bins == 2
      and machine.jammed is not none
      and not letters.replace("?", "").bytes.is_sorted() {
    expect make(stack, machine) fails radix.TooFewBins {}
    return
  }

  plan = make(stack, machine)
  expect plan.tally.unreadable == envelopes.count(envelope => envelope is :unreadable)
}

// The planner's rules are proved to sort the stack, so a panic would be the simulation's mistake.
fn expect_accepted(envelopes: [Size?], precincts: Size, part_size: Size, machine: Machine) {
  fed = Span { start: 0, end: envelopes.size }
  uncut = make(stack_from(envelopes, precincts), machine)
  cut = make(stack_from(envelopes, precincts, part_size), machine)
  expect cut.handlings.map(handling => handling.emptyings(fed))
    == uncut.handlings.map(handling => handling.emptyings(fed))
}

test "the simulation accepts the plan for every short stack, in one section or several" {
  set_time_limit(120s)
  (size, part_size) = (each(1..=5), each(1, 2))
  for choices in 0..5.pow(size) {
    envelopes = List.filled_by(size, at => Size.of(choices / 5.pow(at) % 5 - 1))
    expect_accepted(envelopes, 4, part_size, Machine { bins: 2, capacity: part_size })
  }
}

test "the simulation accepts a plan in which a split precinct lies across every carry" {
  bins = each(2, 3, 5)
  reversed = List<Size?>.filled_by(260, at => 259 - at)
  envelopes = reversed + reversed[..259]
  found = make(stack_from(envelopes, 260), Machine { bins, capacity: 3 }).sequences
  expect found.placements.count(placement => placement.passed > 0) == 259
  expect_accepted(envelopes, 260, each(7, 260), Machine { bins, capacity: 3 })
}

test "the simulation accepts the plan for a made-up stack, wherever that's cut" (seed: u32) {
  var rng = random.new(seed)
  precincts = 1 + rng.below([4, 40, 400][rng.below(3)])
  machine = Machine { bins: 2 + rng.below(4), capacity: 1 + rng.below(50) }
  envelopes = made_up(edit rng, rng.below(1000), precincts)
  expect_accepted(envelopes, precincts, 20 + rng.below(300), machine)
}

// Tries every way of sending each envelope to a bin, in each pass.
fn can_be_sorted(letters: [u8], bins: Int, pass_limit: Int) -> Bool {
  if letters.is_sorted() { return true }
  if pass_limit == 0 { return false }
  for choices in 0..bins.pow(letters.size) {
    var restacked = List<u8>()
    for bin in 0..bins {
      for position, letter in letters {
        if choices / bins.pow(position) % bins == bin { restacked.push(letter) }
      }
    }

    if can_be_sorted(restacked, bins, pass_limit - 1) { return true }
  }

  false
}

test "no plan has fewer passes, for any stack of up to five envelopes" {
  bins = each(2, 3)
  for size in 1..=5 {
    for choices in 0..size.pow(size) {
      var letters = ""
      for position in 0..size { letters.push('a' + u8(choices / size.pow(position) % size)) }

      // A stack that skips a letter is just another with its precincts renamed.
      if letters.bytes.any(letter => letter > 'a' and not letters.has(letter - 1)) { continue }
      count = pass_count(letters, bins)
      expect count == 0 or not can_be_sorted(letters, bins, count - 1)
    }
  }
}
