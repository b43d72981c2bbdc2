// Puts a whole plan together, and runs it in the simulation before anyone can see it.
import ./passes { Handling, Machine, Rule, Span }
import ./radix
import ./sequences { Sequences }
import ./simulation { Simulation }
import ./stack { Stack, Tally }

// `handlings` has an item for each pass. The first pass sends the unreadable envelopes to review,
// and if there's no pass, they're listed in `taken_by_hand`.
pub type Plan {
  pub readonly machine: Machine,
  pub readonly tally: Tally,
  pub readonly sequences: Sequences,
  pub readonly handlings: List<Handling> = [],
  pub readonly taken_by_hand: List<Span> = [],
}

pub fn make(take stack: Stack, precinct_count: Size, machine: Machine) -> Plan {
  tally = stack.tally(precinct_count)
  found = sequences.find(stack, tally)
  var plan = Plan { machine, tally, sequences: found }
  plan.fill_in(Simulation.new(stack, precinct_count, machine)) catch fault {
    panic("the plan failed its simulated run: {fault}")
  }

  plan
}

// When a bin fills depends on the order that the last pass left, so each pass is planned from the
// simulation's stack and then run on it.
fn Plan.fill_in(edit self, take simulation: Simulation) {
  var run = simulation
  for pass in 0..radix.passes_needed(@sequences.count, @machine.bins) {
    rules = @rules(pass)
    handling = passes.handling_for(run.stack, rules, @machine.capacity)
    run.run_pass(rules, handling)
    @handlings.push(handling)
  }

  if @handlings.is_empty() {
    @taken_by_hand = passes.unreadable_spans(run.stack)
    run.take_by_hand(@taken_by_hand)
  }

  run.check_outcome()
}

// These aren't stored, since with many precincts they'd take more memory than the envelopes do.
pub fn Plan.rules(self, pass: Size) -> List<Rule> { passes.rules_for(@sequences, @machine, pass) }
