// Puts a whole plan together, and runs it in the simulation before anyone can see it.
import ./part { Span }
import ./passes { Handling, Machine, Rule }
import ./radix
import ./sequences { Sequences }
import ./simulation
import ./stack { Stack, Tally }

// `handlings` has an item for each pass. The first pass sends the unreadable envelopes to review,
// and if there's no pass, they're listed in `taken_by_hand`.
pub type Plan {
  pub readonly machine: Machine,
  pub readonly tally: Tally,
  pub readonly sequences: Sequences,
  pub readonly handlings: List<Handling> = [],
  pub readonly taken_by_hand: List<Span> = [],
}

pub fn make(stack: Stack, machine: Machine) -> Plan {
  (found, tally) = sequences.find(stack)
  var plan = Plan { machine, tally, sequences: found }
  plan.fill_in(stack) catch fault { panic("the plan failed its simulated run: {fault}") }

  plan
}

// When a bin fills depends on the order that the last pass left, so the simulation reports that.
fn Plan.fill_in(edit self, stack: Stack) {
  pass_count = radix.passes_needed(@sequences.count, @machine.bins)
  if pass_count == 0 {
    @taken_by_hand = passes.unreadable_spans(stack)
    simulation.take_by_hand(stack, @taken_by_hand)
  } else {
    handlings = simulation.run(stack, @tally, @machine, pass_count, pass => @rules(pass))
    @handlings = handlings
  }
}

// These aren't stored, since with many precincts they'd take more memory than the envelopes do.
pub fn Plan.rules(self, pass: Size) -> List<Rule> {
  passes.rules_for(@sequences.placements, @machine, pass)
}
