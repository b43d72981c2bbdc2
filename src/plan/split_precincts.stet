// The planner that's used without --whole. It may split a precinct between two sequences.
part of plan

pub fn make(stack: Stack, machine: Machine) -> Plan fails radix.TooFewBins {
  // The course is that of a real sorter that's given the plan's rules.
  claim if succeeds { result.is_followed(stack) and result.machine == machine }

  // The precincts end in order.
  claim if succeeds { result.course.sorts(stack.envelopes) }

  // Unless a precinct is split, that holds whichever envelopes drop out.
  claim if succeeds and result.sequences.are_whole() {
    survives_dropouts(stack.envelopes, result.all_rules)
  } by {
    whole_rules_are_safe(result, stack.envelopes)
  }

  // No bin is overfilled, and only the machine's working bins are used.
  claim if succeeds {
    result.is_within_capacity(stack) and result.course.keeps_to(machine, stack.readable)
  }

  // The counts are real and add up, and just the unreadable envelopes go to review.
  claim if succeeds { result.adds_up(stack) and result.tally.is_for(stack) }

  // The sequences that the plan lists sort the stack, and no way of splitting it has fewer.
  claim if succeeds { result.sequences.are_fewest(stack.envelopes) }

  // No plan takes fewer passes, and an ordered stack takes none.
  claim if succeeds { is_fewest(result.handlings.size, stack, machine) }
  claim if succeeds and stack.is_ordered() { result.handlings.is_empty() }

  // It's refused only with one working bin, and then only if no plan at all would sort the stack.
  claim if fails {
    machine.working_bins() == 1 and is_unsortable(stack, machine)
  }

  (found, tally, pass_count) = choose_passes(stack, machine)
  simulated(stack, machine, found, tally, pass_count) catch fault {
    panic("the plan failed its simulated run: {fault}")
  }
}

// Returns the sequences, the tally, and how many passes they need.
fn choose_passes(stack: Stack, machine: Machine) -> (Sequences, Tally, Size)
    fails radix.TooFewBins {
  claim if succeeds { result.0.are_fewest(stack.envelopes) }
  claim if succeeds {
    is_fewest(result.2, stack, machine) and result.1.is_for(stack)
  }

  claim if succeeds and stack.is_ordered() { result.2 == 0 }
  claim if fails {
    machine.working_bins() == 1 and is_unsortable(stack, machine)
  }

  // The rules for that many passes sort the stack, whatever the simulation may say.
  claim every rules: List<List<Rule>> {
    if succeeds and rules.size == result.2 and every pass in 0..rules.size {
      passes.are_planned(rules[pass], result.0.placements, machine, pass)
    } {
      course = method.by_digits(result.0.split(stack.envelopes), machine, rules.size)
      course.obeys(stack.envelopes, rules) and course.sorts(stack.envelopes)
    }
  } by {
    method.planned_rules_sort(stack.envelopes, result.0, machine, rules)
  }

  (found, tally) = sequences.find(stack)
  proof one_bin_sorts_nothing(stack, found, machine)
  pass_count = radix.passes_needed(found.count, machine.working_bins())
  prove every other: Course {
    if other.keeps_to(machine, stack.readable) and other.sorts(stack.envelopes) {
      pass_count <= other.bins.size
    }
  } by {
    method.every_sort_is_a_split(other, machine, stack.envelopes)
    if other.bins.size < pass_count {
      power_grows_with_exponent(machine.working_bins(), other.bins.size, pass_count - 1)
    }
  }

  (found, tally, pass_count)
}
