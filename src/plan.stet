// Puts a whole plan together, and runs it in the simulation before anyone can see it.
import ./course { Course }
import ./method
import ./part { Span }
import ./passes { Handling, Machine, Rule }
import ./radix
import ./sequences { Sequences }
import ./simulation
import ./stack { Stack, Tally }

// `handlings` has an item for each pass. The first pass sends the unreadable envelopes to review,
// and if there's no pass, they're listed in `taken_by_hand`.
pub type Plan {
  pub readonly machine: Machine,
  pub readonly tally: Tally,
  pub readonly sequences: Sequences,
  pub readonly handlings: List<Handling> = [],
  pub readonly taken_by_hand: List<Span> = [],
}

pub fn make(stack: Stack, machine: Machine) -> Plan {
  (found, tally, pass_count) = choose_passes(stack, machine.bins)
  var plan = Plan { machine, tally, sequences: found }
  plan.fill_in(stack, pass_count) catch fault {
    panic("the plan failed its simulated run: {fault}")
  }

  plan
}

// Returns the sequences, the tally, and how many passes they need.
fn choose_passes(stack: Stack, bins: radix.Base) -> (Sequences, Tally, Size) {
  claim is_fewest(result.2, stack, bins)
  claim if stack.is_ordered() { result.2 == 0 }

  // The rules for that many passes sort the stack, whatever the simulation may say.
  claim every rules: List<List<Rule>> {
    if rules.size == result.2 and every pass in 0..rules.size {
      passes.are_planned(rules[pass], result.0.placements, bins, pass)
    } {
      course = method.by_digits(result.0.split(stack.envelopes), bins, rules.size)
      course.obeys(stack.envelopes, rules) and course.sorts(stack.envelopes)
    }
  } by {
    method.planned_rules_sort(stack.envelopes, result.0, bins, rules)
  }

  (found, tally) = sequences.find(stack)
  pass_count = radix.passes_needed(found.count, bins)
  prove every other: Course {
    if other.keeps_to(bins, stack.readable) and other.sorts(stack.envelopes) {
      pass_count <= other.bins.size
    }
  } by {
    method.every_sort_is_a_split(other, bins, stack.envelopes)
    prove found.count <= bins.power(other.bins.size)
    if other.bins.size < pass_count {
      power_grows_with_exponent(bins, other.bins.size, pass_count - 1)
    }
  }

  (found, tally, pass_count)
}

// Says whether no way of sending envelopes to these bins sorts the stack in fewer passes.
pub spec fn is_fewest(pass_count: Int, stack: Stack, bins: Int) -> Bool {
  every other: Course {
    if other.keeps_to(bins, stack.readable) and other.sorts(stack.envelopes) {
      pass_count <= other.bins.size
    }
  }
}

// When a bin fills depends on the order that the last pass left, so the simulation reports that.
fn Plan.fill_in(edit self, stack: Stack, pass_count: Size) {
  if pass_count == 0 {
    @taken_by_hand = passes.unreadable_spans(stack)
    simulation.take_by_hand(stack, @taken_by_hand)
  } else {
    outcome = simulation.run(stack, @tally, @machine, pass_count, pass => @rules(pass))
    @handlings = take outcome.handlings
  }
}

// These aren't stored, since with many precincts they'd take more memory than the envelopes do.
pub fn Plan.rules(self, pass: Size) -> List<Rule> {
  passes.rules_for(@sequences.placements, @machine, pass)
}
