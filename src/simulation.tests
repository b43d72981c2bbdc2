import random
import ./helpers { all_to, stack_from, stack_of }
import ./passes { Emptying }
import ./plain
import ./plan
import ./samples { made_up }

const small_machine = Machine { bins: 2, capacity: 2 }

// Runs one pass, and returns its emptyings.
fn follow(letters: Str, rules: [Rule]) -> List<Emptying> {
  stack = stack_of(letters, rules.size)
  outcome = run(stack, stack.tally(), small_machine, 1, _ => copy rules)
  outcome.handlings[0].emptyings(Span { start: 0, end: letters.size })
}

test "full bins are emptied in the order that they fill, even the review bin" {
  expect follow("aabb??b?aaa", [all_to(1), all_to(2)]) == [
    Emptying { after: 2, bin: 1, tray: 1 },
    Emptying { after: 4, bin: 2, tray: 1 },
    Emptying { after: 6, bin: review_bin, tray: 1 },
    Emptying { after: 10, bin: 1, tray: 2 },
  ]
}

test "a split precinct's first envelopes go to their own bin" {
  expect follow("bab", [all_to(1), Rule { first_count: 1, first_bin: 2, other_bin: 1 }]) == []
  expect follow("bab", [
    all_to(1),
    Rule { first_count: 1, first_bin: 1, other_bin: 2 },
  ]) fails :out_of_order
}

test "a bin that the machine doesn't have is noticed" {
  expect follow("ab", [all_to(1), all_to(3)]) fails :no_such_bin(3)
}

test "a jammed bin is noticed, even if just part of a precinct goes there" {
  (stack, jammed) = (stack_of("bab", 2), each(1, 2))
  rules: List<Rule> = [all_to(1), Rule { first_count: 1, first_bin: 2, other_bin: 1 }]
  machine = Machine { bins: 3, capacity: 2, jammed }
  expect run(stack, stack.tally(), machine, 1, _ => rules) fails :jammed(bin) and bin == jammed
}

test "a readable envelope can't go to review, and an unreadable one can't stay" {
  expect follow("ab", [all_to(1), all_to(review_bin)]) fails :readable_in_review
  expect take_by_hand(stack_of("a?b"), []) fails :unreadable_in_stack
}

test "a stack that ends out of order is noticed" {
  expect follow("ab", [all_to(2), all_to(1)]) fails :out_of_order
  expect follow("aba", [all_to(1), all_to(1)]) fails :out_of_order
  expect take_by_hand(stack_of("aba"), []) fails :out_of_order
}

test "an envelope that was lost or changed is noticed" {
  tally = stack_of("aab", 2).tally()
  stack = stack_of(each("ab", "abb", "aabb", "aab?"), 2)
  expect run(stack, tally, small_machine, 1, _ => [all_to(1), all_to(2)]) fails :envelopes_changed
}

test "a section that starts from the wrong counts is noticed" {
  stack = stack_from([0, 1, 1, 0, 1, 1], 2, 3)
  var tally = stack.tally()
  tally.by_code[0] = [2, 1]
  expect run(stack, tally, small_machine, 1, _ => [all_to(1), all_to(2)]) fails :envelopes_changed
}

test "a bin that isn't emptied is noticed, even the review bin" {
  var handling = Handling.new(passes.loads_for([3, 3, 3], 2))
  skipped = each(0..3)
  for tray, after in [7, 5, 2] {
    if tray != skipped { handling.filled_after.set(tray, after) }
  }

  expect check_trays(handling, 2) fails :overfilled(bin) and bin == skipped
}

test "just the unreadable envelopes may be taken by hand" {
  (front, back) = (Span { start: 1, end: 3 }, Span { start: 4, end: 5 })
  take_by_hand(stack_of("a??b?"), [back, front])
  expect take_by_hand(stack_of("a??b?"), [front, back]) fails :unreadable_in_stack
  expect take_by_hand(stack_of("a?"), [Span { start: 0, end: 2 }]) fails :readable_in_review
  expect take_by_hand(stack_of("a?"), [Span { start: 1, end: 3 }]) fails :no_such_envelope
}

// Runs any rules, right or wrong, and compares the outcome with that of really restacking.
fn expect_plain_outcome(envelopes: [Size?], rules: [List<Rule>], machine: Machine) {
  var restacked = copy envelopes, wanted = List<List<(Size, Size, Size)>>()
  for pass_rules in rules {
    done = plain.run_pass(restacked, pass_rules, machine.capacity)
    wanted.push(done.emptyings)
    restacked = done.stack
  }

  stack = stack_from(envelopes, rules[0].size, 1 + envelopes.size / 3)
  outcome = run(stack, stack.tally(), machine, rules.size, pass => rules[pass]) catch fault {
    expect fault == :out_of_order and not restacked.filter_map(envelope => envelope).is_sorted()
    return
  }

  expect restacked.filter_map(envelope => envelope).is_sorted()
  for pass, handling in outcome.handlings {
    emptyings = handling.emptyings(Span { start: 0, end: envelopes.size })
    expect emptyings.map(emptying => (emptying.after, emptying.bin, emptying.tray)) == wanted[pass]
  }
}

fn any_rule(edit rng: random.Rng, bins: Int) -> Rule {
  Rule { first_count: rng.below(5), first_bin: 1 + rng.below(bins), other_bin: 1 + rng.below(bins) }
}

test "made-up rules are accepted just if they sort the stack" (seed: u32) {
  var rng = random.new(seed)
  for _ in 0..20 {
    (precincts, bins) = (1 + rng.below(3), 2 + rng.below(2))
    envelopes = made_up(edit rng, rng.below(12), precincts)
    rules = List.filled_by(
      1 + rng.below(4),
      _ => List.filled_by(precincts, _ => any_rule(edit rng, bins)),
    )
    expect_plain_outcome(envelopes, rules, Machine { bins, capacity: 1 + rng.below(3) })
  }
}

test "a real plan with one rule changed is accepted just if it sorts the stack" (seed: u32) {
  var rng = random.new(seed)
  precincts = 2 + rng.below(40)
  machine = Machine { bins: 2 + rng.below(3), capacity: 1 + rng.below(30) }
  envelopes = made_up(edit rng, rng.below(500), precincts)
  real = plan.make(stack_from(envelopes, precincts), machine)
  var rules =
    List.filled_by(real.handlings.size, pass => real.rules(pass, Span { start: 0, end: precincts }))
  if rules.is_empty() { return }

  edit rule = rules[rng.below(rules.size)][rng.below(precincts)]
  if rng.chance(0.5) { rule.first_count += 1 } else { rule = any_rule(edit rng, machine.bins) }
  expect_plain_outcome(envelopes, rules, machine)
}
