// A plan, which has to pass the simulation before anyone can see it. The two planners are in plan/.
import ./by_hand
import ./course { Course, survives_dropouts, takes_just }
import ./fewest
import ./layout { Fault }
import ./machine { Machine, review_bin }
import ./method
import ./ordering
import ./passes { Handling, Rule }
import ./radix
import ./scan { Scan }
import ./sequences { Sequences }
import ./simulation
import ./span { Span }
import ./stack { Precinct, Stack, Tally, count_before }
import ./whole

part plan/split_precincts, plan/whole_precincts, plan/specs, lemmas/plan

// `handlings` has an item for each pass. The first pass sends the unreadable envelopes to review,
// and if there's no pass, `taken_by_hand` lists them in the order to take them. Only a plan by
// whole precincts has `places`, which are where each precinct ends. For proofs, `all_rules` has
// each pass's rules, and `course` has where they send each envelope.
pub type Plan {
  pub readonly machine: Machine,
  pub readonly tally: Tally,
  pub readonly sequences: Sequences,
  pub readonly handlings: List<Handling> = [],
  pub readonly taken_by_hand: List<Span> = [],
  pub readonly places: List<Span>? = none,
  pub readonly all_rules: ProofOnly<List<List<Rule>>> = proof_only([]),
  pub readonly course: ProofOnly<Course> = proof_only(Course { bins: [] }),
}
  claim @all_rules.size == @handlings.size
  claim every pass in 0..@all_rules.size {
    passes.are_planned(@all_rules[pass], @sequences.placements, @machine, pass)
  }

// When a bin fills depends on the order that the last pass left, so the simulation reports that.
fn simulated(
  stack: Stack,
  machine: Machine,
  take found: Sequences,
  take tally: Tally,
  pass_count: Size,
) -> Plan fails Fault {
  claim if succeeds {
    result.machine == machine
      and result.sequences == found
      and result.tally == tally
      and result.handlings.size == pass_count
  }

  claim if succeeds {
    result.is_followed(stack) and result.is_within_capacity(stack) and result.adds_up(stack)
  }

  claim if succeeds {
    result.course.sorts(stack.envelopes) and result.course.keeps_to(machine, stack.readable)
  }

  if pass_count == 0 {
    simulation.check_tally(stack, tally)
    taken_by_hand = by_hand.unreadable_spans(stack)
    simulation.take_by_hand(stack, taken_by_hand)
    return Plan { machine, tally, sequences: found, taken_by_hand }
  }

  simulation.Outcome { handlings, rules, course } = simulation.run(
    stack,
    tally,
    machine,
    pass_count,
    pass => passes.rules_for(found.placements, machine, pass),
  )
  Plan { machine, tally, sequences: found, handlings, all_rules: rules, course }
}

// These aren't stored, since with many precincts they'd take more memory than the envelopes do.
pub fn Plan.rules(self, pass: Size, precincts: Span) -> List<Rule> {
  // These are the very rules that were simulated.
  claim pass >= @all_rules.size or result == @all_rules[pass][precincts.start..precincts.end]

  passes.rules_for(@sequences.placements[precincts.start..precincts.end], @machine, pass)
}
