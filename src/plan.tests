// `make` panics if its plan fails the simulation, so each of these tests checks that too.
import ./helpers { Envelope, precinct_count, spell, stack_of }

fn plan_for(letters: Str, bins: Int, capacity: Int = 2) -> Plan {
  make(stack_of(letters, precinct_count), Machine { bins, capacity })
}

fn pass_count(letters: Str, bins: Int) -> Size { plan_for(letters, bins).handlings.size }

test pass_count {
  "", 2       => 0
  "???", 2    => 0
  "aabcff", 2 => 0
  "daebfc", 2 => 1  // Six precincts would take three passes, but these are two merged runs.
  "ccbbaa", 2 => 2
  "fedcba", 2 => 3
  "fedcba", 3 => 2
  "fedcba", 6 => 1
}

test "splitting a precinct saves a pass" {
  // Kept whole, each precinct would be a sequence. Split, they make ab and bcc.
  expect pass_count("bcabc", 2) == 1
}

test "an ordered stack takes no pass, wherever its unreadable envelopes are" (
  envelopes: List<Envelope>,
  bins: radix.Base,
) {
  var ordered = envelopes.filter(envelope => envelope is not :unreadable).sorted_by(e => Int(e))
  for position, envelope in envelopes {
    if envelope is :unreadable { ordered.insert(position, envelope) }
  }

  expect pass_count(spell(ordered), bins) == 0
}

test "with no pass, unreadable envelopes are taken by hand" {
  expect plan_for("?a??b", 2).taken_by_hand
    == [Span { start: 0, end: 1 }, Span { start: 2, end: 4 }]
  expect plan_for("?b??a", 2).taken_by_hand.is_empty()
}

test "any stack can be planned on any machine" (envelopes: List<Envelope>, machine: Machine) {
  plan = make(stack_of(spell(envelopes), precinct_count), machine)
  expect plan.tally.unreadable == envelopes.count(envelope => envelope is :unreadable)
}

// Tries every way of sending each envelope to a bin, in each pass.
fn can_be_sorted(letters: [u8], bins: Int, pass_limit: Int) -> Bool {
  if letters.is_sorted() { return true }
  if pass_limit == 0 { return false }
  for choices in 0..bins.pow(letters.size) {
    var restacked = List<u8>()
    for bin in 0..bins {
      for position, letter in letters {
        if choices / bins.pow(position) % bins == bin { restacked.push(letter) }
      }
    }

    if can_be_sorted(restacked, bins, pass_limit - 1) { return true }
  }

  false
}

test "no plan has fewer passes, for any stack of up to five envelopes" {
  bins = each(2, 3)
  for size in 1..=5 {
    for choices in 0..size.pow(size) {
      var letters = ""
      for position in 0..size { letters.push('a' + u8(choices / size.pow(position) % size)) }

      // A stack that skips a letter is just another with its precincts renamed.
      if letters.bytes.any(letter => letter > 'a' and not letters.has(letter - 1)) { continue }
      count = pass_count(letters, bins)
      expect count == 0 or not can_be_sorted(letters, bins, count - 1)
    }
  }
}
