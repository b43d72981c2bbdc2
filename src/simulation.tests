import ./helpers { all_to, letters_of, stack_of }
import ./passes { Emptying, Load }

// This stack takes one pass, by the rules and handling below.
fn start(letters: Str = "bb?aab?a?") -> Simulation {
  Simulation.new(stack_of(letters), 2, Machine { bins: 2, capacity: 2 })
}

const good_rules = [all_to(1), all_to(2)]

const good_handling = Handling {
  emptyings: [
    Emptying { after: 2, bin: 2 },
    Emptying { after: 5, bin: 1 },
    Emptying { after: 7, bin: review_bin },
  ],
  loads: List.filled(3, Load { envelopes: 3, trays: 1 }),
}

// Returns the stack at the end.
fn follow(rules: [Rule], handling: Handling) -> Text {
  var simulation = start()
  simulation.run_pass(rules, handling)
  simulation.check_outcome()
  letters_of(simulation.stack)
}

test "a good pass is accepted" { expect follow(good_rules, good_handling) == "aaabbb" }

test "a split precinct's first envelopes go to their own bin" {
  var simulation = start("bab")
  simulation.run_pass([all_to(1), Rule { first_count: 1, first_bin: 2, other_bin: 1 }], Handling {
    emptyings: [],
    loads: [Load {}, Load { envelopes: 2 }, Load { envelopes: 1 }],
  })

  expect letters_of(simulation.stack) == "abb"
}

test "a bin that isn't emptied overflows, even the review bin" {
  var handling = good_handling
  skipped = handling.emptyings.remove(each(0..3))
  expect follow(good_rules, handling) fails :overfilled(bin) and bin == skipped.bin
}

test "a bin that's emptied too late overflows" {
  var handling = good_handling
  handling.emptyings[1].after = 8
  expect follow(good_rules, handling) fails :overfilled(1)
}

test "an emptying that never comes is noticed" {
  var handling = good_handling
  handling.emptyings.push(Emptying { after: 10, bin: 1 })
  expect follow(good_rules, handling) fails :missed_emptying
}

test "a wrong count of envelopes or trays is noticed" {
  var handling = good_handling
  handling.loads[2] = each(
    Load { envelopes: 2, trays: 1 },
    Load { envelopes: 4, trays: 1 },
    Load { envelopes: 3, trays: 2 },
  )

  expect follow(good_rules, handling) fails :wrong_load(2)
}

test "a bin that the machine doesn't have is noticed" {
  expect follow([all_to(1), all_to(3)], good_handling) fails :no_such_bin(3)

  var handling = good_handling
  handling.loads.push(Load {})
  expect follow(good_rules, handling) fails :no_such_bin(3)
}

test "a readable envelope can't go to review, and an unreadable one can't stay" {
  expect follow([all_to(1), all_to(review_bin)], good_handling) fails :readable_in_review
  expect start("a?b").check_outcome() fails :unreadable_in_stack
}

test "a stack that ends out of order is noticed" {
  var handling = good_handling
  handling.emptyings[0].bin = 1
  handling.emptyings[1].bin = 2
  expect follow([all_to(2), all_to(1)], handling) fails :out_of_order
}

test "an envelope that was lost or changed is noticed" {
  var simulation = start("aab")
  simulation.stack = stack_of(each("ab", "abb"))
  expect simulation.check_outcome() fails :envelopes_changed
}

test "just the unreadable envelopes may be taken by hand" {
  var simulation = start("a??b?")
  simulation.take_by_hand([Span { start: 1, end: 3 }, Span { start: 4, end: 5 }])
  expect letters_of(simulation.stack) == "ab" and simulation.reviewed == 3

  simulation = start("a?")
  expect simulation.take_by_hand([Span { start: 0, end: 2 }]) fails :readable_in_review

  simulation = start("a?")
  expect simulation.take_by_hand([Span { start: 1, end: 3 }]) fails :no_such_envelope
}
