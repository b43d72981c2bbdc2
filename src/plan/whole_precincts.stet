// The planner for --whole. It never splits a precinct, but may reorder those in a group.
part of plan

// Makes a plan that sends each precinct to just one bin in each pass, and leaves the scan's
// precincts in the order that it chose. `groups` has where each group ends among them.
pub fn make_whole(edit scan: Scan, groups: [Size], machine: Machine) -> Plan
    fails radix.TooFewBins {
  // It's still the stack that was scanned, and each precinct is still within its group.
  claim is_regrouped(scan, old scan, groups)

  // These are as in `make`, for the chosen order.
  claim if succeeds { result.is_followed(scan.stack) and result.machine == machine }
  claim if succeeds { result.course.sorts(scan.stack.envelopes) }
  claim if succeeds {
    result.is_within_capacity(scan.stack) and result.course.keeps_to(machine, scan.stack.readable)
  }

  claim if succeeds {
    result.adds_up(scan.stack) and result.tally.is_for(scan.stack)
  }

  // No precinct is split, and whichever envelopes drop out, the rest end in order.
  claim if succeeds { result.course.keeps_whole(scan.stack.envelopes) }
  claim if succeeds { survives_dropouts(scan.stack.envelopes, result.all_rules) }

  // With none dropped, each precinct ends in one piece, where the plan says, within its group.
  claim if succeeds {
    result.ends_in_place(scan.stack) and result.course.gathers(old scan.stack.envelopes, groups)
  }

  // No whole-precinct plan takes fewer passes, for any order that the groups allow.
  claim if succeeds {
    is_fewest_whole(result.handlings.size, old scan.stack, groups, machine)
  }

  // The sequences are the chosen order's. That's the listed one, unless it saves a pass and has the
  // fewest sequences of any.
  spec listed = whole.extents_in(old scan.stack)
  claim if succeeds {
    result.sequences == whole.sequences_for(whole.extents_in(scan.stack))
  }

  claim if succeeds and not identical(scan, old scan) {
    whole.sequences_for(listed).count > machine.working_bins().power(result.handlings.size)
      and result.sequences.count == fewest.sequence_count(listed, groups)
  }

  // It's refused only with one working bin, and then only if no whole-precinct plan would do.
  claim if fails {
    machine.working_bins() == 1 and is_unsortable_whole(old scan.stack, groups, machine)
  }

  (found, pass_count) = choose_order(edit scan, groups, machine)
  stack = scan.stack
  checked = simulated(stack, machine, found, stack.tally(), pass_count) catch fault {
    panic("the plan failed its simulated run: {fault}")
  }

  places = whole.final_places(checked.tally.by_precinct)
  proof whole_rules_are_safe(checked, stack.envelopes)
  proof sorted_into_places(checked.course, stack, checked.tally, places)
  proof sorting_gathers(checked.course, scan, old scan, groups)
  Plan { ..checked, places }
}

// Keeps the listed order unless another takes fewer passes. Returns the sequences, and how many
// passes they need.
fn choose_order(edit scan: Scan, groups: [Size], machine: Machine) -> (Sequences, Size)
    fails radix.TooFewBins {
  claim if succeeds {
    is_regrouped(scan, old scan, groups) and result.0.are_whole()
  }

  claim if succeeds { is_fewest_whole(result.1, old scan.stack, groups, machine) }
  claim if fails {
    machine.working_bins() == 1 and is_unsortable_whole(old scan.stack, groups, machine)
  }

  extents = whole.extents_in(scan.stack)
  least = fewest.sequence_count(extents, groups)
  proof one_bin_gathers_nothing(scan.stack, extents, groups, machine, least)
  pass_count = radix.passes_needed(least, machine.working_bins())
  proof no_whole_plan_is_shorter(scan.stack, extents, groups, machine, least, pass_count)

  // The listed order's own passes aren't counted, since with one working bin no number may do.
  listed = whole.sequences_for(extents)
  if listed.count <= machine.working_bins().pow(pass_count) { return (listed, pass_count) }

  scan.reorder(ordering.best_order(extents, groups))
  found = whole.sequences_for(whole.extents_in(scan.stack))
  if found.count != least { panic("the chosen order doesn't have the fewest sequences") }
  (found, pass_count)
}
