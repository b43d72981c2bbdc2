// Lemmas about a plan by whole precincts, and about a machine with one working bin.
part of plan

proof fn whole_rules_are_safe(plan: Plan, envelopes: [Precinct]) {
  require plan.sequences.are_whole()
  require plan.course.obeys(envelopes, plan.all_rules), plan.course.sorts(envelopes)
  claim plan.course.keeps_whole(envelopes) and survives_dropouts(envelopes, plan.all_rules)

  rules = plan.all_rules

  // Each rule names just one bin, so it doesn't matter what the sorter has counted.
  prove every pass in 0..rules.size {
    every at in 0..envelopes.size {
      rules[pass].get(envelopes[at]) is some(rule)
        and rule.first_bin == rule.other_bin
        and plan.course.bin(pass, at) == rule.other_bin
    }
  }

  prove every actual: Course {
    every a in 0..envelopes.size {
      every b in 0..envelopes.size {
        if actual.stays_in(envelopes, rules, a) and actual.stays_in(envelopes, rules, b) {
          envelopes[a] >= envelopes[b] or actual.is_ahead(rules.size, a, b)
        }
      }
    }
  } by {
    only_own_bins_matter(plan.course, actual, rules.size, a, b)
  }
}

// Which of two envelopes is ahead doesn't depend on any third.
proof fn only_own_bins_matter(planned: Course, actual: Course, pass: Int, a: Int, b: Int) {
  require every earlier in 0..pass {
    planned.bin(earlier, a) == actual.bin(earlier, a)
      and planned.bin(earlier, b) == actual.bin(earlier, b)
  }

  decreases max(pass, 0)
  claim planned.is_ahead(pass, a, b) == actual.is_ahead(pass, a, b)

  if pass > 0 { only_own_bins_matter(planned, actual, pass - 1, a, b) }
}

proof fn never_both_ahead(course: Course, pass: Int, a: Int, b: Int) {
  decreases max(pass, 0)
  claim not (course.is_ahead(pass, a, b) and course.is_ahead(pass, b, a))

  if pass > 0 { never_both_ahead(course, pass - 1, a, b) }
}

proof fn sorting_gathers(course: Course, chosen: Scan, listed: Scan, groups: [Size]) {
  require is_regrouped(chosen, listed, groups), course.sorts(chosen.stack.envelopes)
  claim course.gathers(listed.stack.envelopes, groups)

  envelopes = chosen.stack.envelopes
  prove every a in 0..envelopes.size {
    every b in 0..envelopes.size {
      envelopes[a] == envelopes[b]
        or course.is_ahead(course.bins.size, a, b) == (envelopes[a] < envelopes[b])
    }
  } by {
    never_both_ahead(course, course.bins.size, a, b)
  }
}

proof fn sorted_into_places(course: Course, stack: Stack, tally: Tally, places: [Span]) {
  require course.sorts(stack.envelopes), tally.is_for(stack)
  require places.size == stack.precinct_count, whole.are_places(places, tally.by_precinct)
  claim are_final_places(places, course, stack)

  prove every at in 0..stack.readable {
    ahead =
      range_list(0, stack.readable).count(other => course.is_ahead(course.bins.size, other, at))
    places[stack.envelopes[at]].start <= ahead < places[stack.envelopes[at]].end
  } by {
    sizes_add_up(stack, tally, stack.envelopes[at])
    behind_earlier_precincts(course, stack.envelopes, at, stack.readable)
  }
}

// How many of the first `end` envelopes are from the precincts before this one.
spec fn count_below(envelopes: [Precinct], precinct: Int, end: Int) -> Int {
  decreases max(end, 0)
  claim precinct > 0 or result == 0

  last = envelopes.get(end - 1) else return 0
  count_below(envelopes, precinct, end - 1) + Int(last < precinct)
}

proof fn one_more_precinct(envelopes: [Precinct], precinct: Int, end: Int) {
  require 0 <= end <= envelopes.size
  decreases end
  claim count_below(envelopes, precinct + 1, end)
    == count_below(envelopes, precinct, end) + count_before(envelopes, precinct, end)

  if end > 0 { one_more_precinct(envelopes, precinct, end - 1) }
}

proof fn sizes_add_up(stack: Stack, tally: Tally, precinct: Int) {
  require tally.is_for(stack), 0 <= precinct <= stack.precinct_count
  decreases precinct
  claim tally.by_precinct[..precinct].sum()
    == count_below(stack.envelopes, precinct, stack.readable)

  if precinct > 0 {
    sizes_add_up(stack, tally, precinct - 1)
    one_more_precinct(stack.envelopes, precinct - 1, stack.readable)
  }
}

// An envelope ends behind all of the earlier precincts, and at most the rest of its own.
proof fn behind_earlier_precincts(course: Course, envelopes: [Precinct], at: Int, end: Int) {
  require course.sorts(envelopes), 0 <= at < envelopes.size, 0 <= end <= envelopes.size
  decreases end

  spec ahead = range_list(0, end).count(other => course.is_ahead(course.bins.size, other, at))
  claim 0
    <= ahead - count_below(envelopes, envelopes[at], end)
    <= count_before(envelopes, envelopes[at], end) - Int(at < end)

  if end > 0 {
    behind_earlier_precincts(course, envelopes, at, end - 1)
    never_both_ahead(course, course.bins.size, at, end - 1)
  }
}

proof fn no_whole_plan_is_shorter(
  stack: Stack,
  extents: [Span],
  groups: [Size],
  machine: Machine,
  least: Int,
  pass_count: Size,
) {
  require whole.are_extents(extents, stack.envelopes, stack.readable)
  require every other: fewest.Numbering {
    if other.gathers(extents, groups) { least <= other.count }
  }

  require pass_count == 0 or machine.working_bins().power(pass_count - 1) < least
  claim is_fewest_whole(pass_count, stack, groups, machine)

  prove every other: Course {
    if other.keeps_to(machine, stack.readable)
        and other.keeps_whole(stack.envelopes)
        and other.gathers(stack.envelopes, groups) {
      pass_count <= other.bins.size
    }
  } by {
    method.every_gathering_is_a_numbering(other, machine, stack.envelopes, extents, groups)
    if other.bins.size < pass_count {
      power_grows_with_exponent(machine.working_bins(), other.bins.size, pass_count - 1)
    }
  }
}

proof fn one_bin_sorts_nothing(stack: Stack, found: Sequences, machine: Machine) {
  require found.are_fewest(stack.envelopes)
  claim if machine.working_bins() == 1 and found.count > 1 { is_unsortable(stack, machine) }

  if machine.working_bins() > 1 { return }
  prove every other: Course {
    if other.keeps_to(machine, stack.readable) and other.sorts(stack.envelopes) { found.count <= 1 }
  } by {
    method.every_sort_is_a_split(other, machine, stack.envelopes)
    base_one_never_grows(other.bins.size)
  }
}

proof fn one_bin_gathers_nothing(
  stack: Stack,
  extents: [Span],
  groups: [Size],
  machine: Machine,
  least: Int,
) {
  require whole.are_extents(extents, stack.envelopes, stack.readable)
  require every other: fewest.Numbering {
    if other.gathers(extents, groups) { least <= other.count }
  }

  claim if machine.working_bins() == 1 and least > 1 { is_unsortable_whole(stack, groups, machine) }

  if machine.working_bins() > 1 { return }
  prove every other: Course {
    if other.keeps_to(machine, stack.readable)
        and other.keeps_whole(stack.envelopes)
        and other.gathers(stack.envelopes, groups) {
      least <= 1
    }
  } by {
    method.every_gathering_is_a_numbering(other, machine, stack.envelopes, extents, groups)
    base_one_never_grows(other.bins.size)
  }
}

proof fn base_one_never_grows(pass: Int) {
  require pass >= 0
  decreases pass
  claim radix.weight(1, pass) == 1

  if pass > 0 { base_one_never_grows(pass - 1) }
}
