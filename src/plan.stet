// Puts a whole plan together, and runs it in the simulation before anyone can see it.
import ./course { Course, survives_dropouts, takes_just }
import ./fewest
import ./layout { Fault }
import ./method
import ./ordering
import ./part { Span }
import ./passes { Handling, Machine, Rule, review_bin }
import ./radix
import ./scan { Scan }
import ./sequences { Sequences }
import ./simulation
import ./stack { Precinct, Stack, Tally, count_before }
import ./whole

part lemmas/plan

// `handlings` has an item for each pass. The first pass sends the unreadable envelopes to review,
// and if there's no pass, `taken_by_hand` lists them in the order to take them. Only a plan by
// whole precincts has `places`, which are where each precinct ends. For proofs, `all_rules` has
// each pass's rules, and `course` has where they send each envelope.
pub type Plan {
  pub readonly machine: Machine,
  pub readonly tally: Tally,
  pub readonly sequences: Sequences,
  pub readonly handlings: List<Handling> = [],
  pub readonly taken_by_hand: List<Span> = [],
  pub readonly places: List<Span> = [],
  pub readonly all_rules: ProofOnly<List<List<Rule>>> = proof_only([]),
  pub readonly course: ProofOnly<Course> = proof_only(Course { bins: [] }),
}
  claim @all_rules.size == @handlings.size
  claim every pass in 0..@all_rules.size {
    passes.are_planned(@all_rules[pass], @sequences.placements, @machine, pass)
  }

pub fn make(stack: Stack, machine: Machine) -> Plan fails radix.TooFewBins {
  // The course is that of a real sorter that's given the plan's rules.
  claim if succeeds { result.is_followed(stack) and result.machine == machine }

  // The precincts end in order.
  claim if succeeds { result.course.sorts(stack.envelopes) }

  // Unless a precinct is split, that holds whichever envelopes drop out.
  claim if succeeds and result.sequences.are_whole() {
    survives_dropouts(stack.envelopes, result.all_rules)
  } by {
    whole_rules_are_safe(result, stack.envelopes)
  }

  // No bin is overfilled, and only the machine's working bins are used.
  claim if succeeds {
    result.is_within_capacity(stack) and result.course.keeps_to(machine, stack.readable)
  }

  // The counts are real and add up, and just the unreadable envelopes go to review.
  claim if succeeds { result.adds_up(stack) and result.tally.is_for(stack) }

  // The sequences that the plan lists sort the stack, and no way of splitting it has fewer.
  claim if succeeds { result.sequences.are_fewest(stack.envelopes) }

  // No plan takes fewer passes, and an ordered stack takes none.
  claim if succeeds { is_fewest(result.handlings.size, stack, machine) }
  claim if succeeds and stack.is_ordered() { result.handlings.is_empty() }

  // It's refused only with one working bin, and then only if no plan at all would sort the stack.
  claim if fails {
    machine.working_bins() == 1 and is_unsortable(stack, machine)
  }

  (found, tally, pass_count) = choose_passes(stack, machine)
  simulated(stack, machine, found, tally, pass_count) catch fault {
    panic("the plan failed its simulated run: {fault}")
  }
}

// Makes a plan that sends each precinct to just one bin in each pass, and leaves the scan's
// precincts in the order that it chose. `groups` has where each group ends among them.
pub fn make_whole(edit scan: Scan, groups: [Size], machine: Machine) -> Plan
    fails radix.TooFewBins {
  // It's still the stack that was scanned, and each precinct is still within its group.
  claim is_regrouped(scan, old scan, groups)

  // These are as in `make`, for the chosen order.
  claim if succeeds { result.is_followed(scan.stack) and result.machine == machine }
  claim if succeeds { result.course.sorts(scan.stack.envelopes) }
  claim if succeeds {
    result.is_within_capacity(scan.stack) and result.course.keeps_to(machine, scan.stack.readable)
  }

  claim if succeeds {
    result.adds_up(scan.stack) and result.tally.is_for(scan.stack)
  }

  // No precinct is split, and whichever envelopes drop out, the rest end in order.
  claim if succeeds { result.course.keeps_whole(scan.stack.envelopes) }
  claim if succeeds { survives_dropouts(scan.stack.envelopes, result.all_rules) }

  // With none dropped, each precinct ends in one piece, where the plan says, within its group.
  claim if succeeds {
    result.ends_in_place(scan.stack) and result.course.gathers(old scan.stack.envelopes, groups)
  }

  // No whole-precinct plan takes fewer passes, for any order that the groups allow.
  claim if succeeds {
    is_fewest_whole(result.handlings.size, old scan.stack, groups, machine)
  }

  // The sequences are the chosen order's. That's the listed one, unless it saves a pass and has the
  // fewest sequences of any.
  spec listed = whole.extents_in(old scan.stack)
  claim if succeeds {
    result.sequences == whole.sequences_for(whole.extents_in(scan.stack))
  }

  claim if succeeds and not identical(scan, old scan) {
    whole.sequences_for(listed).count > machine.working_bins().power(result.handlings.size)
      and result.sequences.count == fewest.sequence_count(listed, groups)
  }

  // It's refused only with one working bin, and then only if no whole-precinct plan would do.
  claim if fails {
    machine.working_bins() == 1 and is_unsortable_whole(old scan.stack, groups, machine)
  }

  (found, pass_count) = choose_order(edit scan, groups, machine)
  stack = scan.stack
  (tally, _) = stack.tally(List<Size>.filled(stack.precinct_count, 0))
  checked = simulated(stack, machine, found, tally, pass_count) catch fault {
    panic("the plan failed its simulated run: {fault}")
  }

  places = whole.final_places(checked.tally.by_precinct)
  proof whole_rules_are_safe(checked, stack.envelopes)
  proof sorted_into_places(checked.course, stack, checked.tally, places)
  proof sorting_gathers(checked.course, scan, old scan, groups)
  Plan { ..checked, places }
}

pub spec fn is_regrouped(chosen: Scan, listed: Scan, groups: [Size]) -> Bool {
  opaque

  identical(chosen, listed) or any order: List<Int> {
    chosen.is_reordered(listed, order) and ordering.is_allowed(order, groups)
  }
}

pub spec fn Plan.is_followed(self, stack: Stack) -> Bool {
  @course.obeys(stack.envelopes, @all_rules)
}

pub spec fn Plan.never_assigns(self, bin: Int) -> Bool {
  every rules in @all_rules {
    every rule in rules { rule.first_bin != bin and rule.other_bin != bin }
  }
}

pub spec fn Plan.is_within_capacity(self, stack: Stack) -> Bool {
  every pass in 0..@handlings.size {
    @handlings[pass].has_every_moment()
      and @course.never_overfills(stack, pass, @handlings[pass], @machine.capacity)
  }
}

// Says whether each precinct has as many places as envelopes, and each of those ends in one.
pub spec fn Plan.ends_in_place(self, stack: Stack) -> Bool {
  are_final_places(@places, @course, stack)
}

spec fn are_final_places(places: [Span], course: Course, stack: Stack) -> Bool {
  opaque

  places.size == stack.precinct_count
    and (every precinct in 0..places.size {
      places[precinct].end - places[precinct].start
        == count_before(stack.envelopes, precinct, stack.readable)
    })
    and every at in 0..stack.readable {
      ahead =
        range_list(0, stack.readable).count(other => course.is_ahead(course.bins.size, other, at))
      places[stack.envelopes[at]].start <= ahead < places[stack.envelopes[at]].end
    }
}

pub spec fn Plan.adds_up(self, stack: Stack) -> Bool {
  is_hand_work_right = if @handlings.is_empty() {
    takes_just(@taken_by_hand, stack.unreadable_positions())
  } else {
    @taken_by_hand.is_empty()
  }

  @tally.by_precinct.sum() == stack.readable
    and @tally.unreadable == stack.unreadable
    and is_hand_work_right
    and every pass in 0..@handlings.size {
      @course.is_as_counted(stack, pass, @handlings[pass], @machine.capacity)
        and @handlings[pass].loads.size > review_bin
        and @handlings[pass].loads[review_bin + 1..].sum(load => load.envelopes) == stack.readable
    }
}

// Returns the sequences, the tally, and how many passes they need.
fn choose_passes(stack: Stack, machine: Machine) -> (Sequences, Tally, Size)
    fails radix.TooFewBins {
  claim if succeeds { result.0.are_fewest(stack.envelopes) }
  claim if succeeds {
    is_fewest(result.2, stack, machine) and result.1.is_for(stack)
  }

  claim if succeeds and stack.is_ordered() { result.2 == 0 }
  claim if fails {
    machine.working_bins() == 1 and is_unsortable(stack, machine)
  }

  // The rules for that many passes sort the stack, whatever the simulation may say.
  claim every rules: List<List<Rule>> {
    if succeeds and rules.size == result.2 and every pass in 0..rules.size {
      passes.are_planned(rules[pass], result.0.placements, machine, pass)
    } {
      course = method.by_digits(result.0.split(stack.envelopes), machine, rules.size)
      course.obeys(stack.envelopes, rules) and course.sorts(stack.envelopes)
    }
  } by {
    method.planned_rules_sort(stack.envelopes, result.0, machine, rules)
  }

  (found, tally) = sequences.find(stack)
  proof one_bin_sorts_nothing(stack, found, machine)
  pass_count = radix.passes_needed(found.count, machine.working_bins())
  prove every other: Course {
    if other.keeps_to(machine, stack.readable) and other.sorts(stack.envelopes) {
      pass_count <= other.bins.size
    }
  } by {
    method.every_sort_is_a_split(other, machine, stack.envelopes)
    if other.bins.size < pass_count {
      power_grows_with_exponent(machine.working_bins(), other.bins.size, pass_count - 1)
    }
  }

  (found, tally, pass_count)
}

// Says whether no way of sending envelopes to these bins sorts the stack in fewer passes.
pub spec fn is_fewest(pass_count: Int, stack: Stack, machine: Machine) -> Bool {
  every other: Course {
    if other.keeps_to(machine, stack.readable) and other.sorts(stack.envelopes) {
      pass_count <= other.bins.size
    }
  }
}

pub spec fn is_unsortable(stack: Stack, machine: Machine) -> Bool {
  opaque

  every other: Course {
    not (other.keeps_to(machine, stack.readable) and other.sorts(stack.envelopes))
  }
}

// Keeps the listed order unless another takes fewer passes. Returns the sequences, and how many
// passes they need.
fn choose_order(edit scan: Scan, groups: [Size], machine: Machine) -> (Sequences, Size)
    fails radix.TooFewBins {
  claim if succeeds {
    is_regrouped(scan, old scan, groups) and result.0.are_whole()
  }

  claim if succeeds { is_fewest_whole(result.1, old scan.stack, groups, machine) }
  claim if fails {
    machine.working_bins() == 1 and is_unsortable_whole(old scan.stack, groups, machine)
  }

  extents = whole.extents_in(scan.stack)
  least = fewest.sequence_count(extents, groups)
  proof one_bin_gathers_nothing(scan.stack, extents, groups, machine, least)
  pass_count = radix.passes_needed(least, machine.working_bins())
  proof no_whole_plan_is_shorter(scan.stack, extents, groups, machine, least, pass_count)

  // The listed order's own passes aren't counted, since with one working bin no number may do.
  listed = whole.sequences_for(extents)
  if listed.count <= machine.working_bins().pow(pass_count) { return (listed, pass_count) }

  scan.reorder(ordering.best_order(extents, groups))
  found = whole.sequences_for(whole.extents_in(scan.stack))
  if found.count != least { panic("the chosen order doesn't have the fewest sequences") }
  (found, pass_count)
}

pub spec fn is_fewest_whole(
  pass_count: Int,
  stack: Stack,
  groups: [Size],
  machine: Machine,
) -> Bool {
  opaque

  every other: Course {
    if other.keeps_to(machine, stack.readable)
        and other.keeps_whole(stack.envelopes)
        and other.gathers(stack.envelopes, groups) {
      pass_count <= other.bins.size
    }
  }
}

pub spec fn is_unsortable_whole(stack: Stack, groups: [Size], machine: Machine) -> Bool {
  opaque

  every other: Course {
    if other.keeps_to(machine, stack.readable) and other.keeps_whole(stack.envelopes) {
      not other.gathers(stack.envelopes, groups)
    }
  }
}

// When a bin fills depends on the order that the last pass left, so the simulation reports that.
fn simulated(
  stack: Stack,
  machine: Machine,
  take found: Sequences,
  take tally: Tally,
  pass_count: Size,
) -> Plan fails Fault {
  claim if succeeds {
    result.machine == machine
      and result.sequences == found
      and result.tally == tally
      and result.handlings.size == pass_count
  }

  claim if succeeds {
    result.is_followed(stack) and result.is_within_capacity(stack) and result.adds_up(stack)
  }

  claim if succeeds {
    result.course.sorts(stack.envelopes) and result.course.keeps_to(machine, stack.readable)
  }

  if pass_count == 0 {
    simulation.check_tally(stack, tally)
    taken_by_hand = passes.unreadable_spans(stack)
    simulation.take_by_hand(stack, taken_by_hand)
    return Plan { machine, tally, sequences: found, taken_by_hand }
  }

  simulation.Outcome { handlings, rules, course } = simulation.run(
    stack,
    tally,
    machine,
    pass_count,
    pass => passes.rules_for(found.placements, machine, pass),
  )
  Plan { machine, tally, sequences: found, handlings, all_rules: rules, course }
}

// These aren't stored, since with many precincts they'd take more memory than the envelopes do.
pub fn Plan.rules(self, pass: Size, precincts: Span) -> List<Rule> {
  // These are the very rules that were simulated.
  claim pass >= @all_rules.size or result == @all_rules[pass][precincts.start..precincts.end]

  passes.rules_for(@sequences.placements[precincts.start..precincts.end], @machine, pass)
}
