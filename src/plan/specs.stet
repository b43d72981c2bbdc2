// The terms in which the planners' claims judge a plan. Those that are just for --whole come last.
part of plan

pub spec fn Plan.is_followed(self, stack: Stack) -> Bool {
  @course.obeys(stack.envelopes, @all_rules)
}

pub spec fn Plan.never_assigns(self, bin: Int) -> Bool {
  every rules in @all_rules {
    every rule in rules { rule.first_bin != bin and rule.other_bin != bin }
  }
}

pub spec fn Plan.is_within_capacity(self, stack: Stack) -> Bool {
  every pass in 0..@handlings.size {
    @handlings[pass].has_every_moment()
      and @course.never_overfills(stack, pass, @handlings[pass], @machine.capacity)
  }
}

pub spec fn Plan.adds_up(self, stack: Stack) -> Bool {
  is_hand_work_right = if @handlings.is_empty() {
    takes_just(@taken_by_hand, stack.unreadable_positions())
  } else {
    @taken_by_hand.is_empty()
  }

  @tally.by_precinct.sum() == stack.readable
    and @tally.unreadable == stack.unreadable
    and is_hand_work_right
    and every pass in 0..@handlings.size {
      @course.is_as_counted(stack, pass, @handlings[pass], @machine.capacity)
        and @handlings[pass].loads.size > review_bin
        and @handlings[pass].loads[review_bin + 1..].sum(load => load.envelopes) == stack.readable
    }
}

// Says whether no way of sending envelopes to these bins sorts the stack in fewer passes.
pub spec fn is_fewest(pass_count: Int, stack: Stack, machine: Machine) -> Bool {
  every other: Course {
    if other.keeps_to(machine, stack.readable) and other.sorts(stack.envelopes) {
      pass_count <= other.bins.size
    }
  }
}

pub spec fn is_unsortable(stack: Stack, machine: Machine) -> Bool {
  opaque

  every other: Course {
    not (other.keeps_to(machine, stack.readable) and other.sorts(stack.envelopes))
  }
}

pub spec fn is_regrouped(chosen: Scan, listed: Scan, groups: [Size]) -> Bool {
  opaque

  identical(chosen, listed) or any order: List<Int> {
    chosen.is_reordered(listed, order) and ordering.is_allowed(order, groups)
  }
}

// Says whether each precinct has as many places as envelopes, and each of those ends in one.
pub spec fn Plan.ends_in_place(self, stack: Stack) -> Bool {
  @places is some(places) and are_final_places(places, @course, stack)
}

spec fn are_final_places(places: [Span], course: Course, stack: Stack) -> Bool {
  opaque

  places.size == stack.precinct_count
    and (every precinct in 0..places.size {
      places[precinct].end - places[precinct].start
        == count_before(stack.envelopes, precinct, stack.readable)
    })
    and every at in 0..stack.readable {
      ahead =
        range_list(0, stack.readable).count(other => course.is_ahead(course.bins.size, other, at))
      places[stack.envelopes[at]].start <= ahead < places[stack.envelopes[at]].end
    }
}

pub spec fn is_fewest_whole(
  pass_count: Int,
  stack: Stack,
  groups: [Size],
  machine: Machine,
) -> Bool {
  opaque

  every other: Course {
    if other.keeps_to(machine, stack.readable)
        and other.keeps_whole(stack.envelopes)
        and other.gathers(stack.envelopes, groups) {
      pass_count <= other.bins.size
    }
  }
}

pub spec fn is_unsortable_whole(stack: Stack, groups: [Size], machine: Machine) -> Bool {
  opaque

  every other: Course {
    if other.keeps_to(machine, stack.readable) and other.keeps_whole(stack.envelopes) {
      not other.gathers(stack.envelopes, groups)
    }
  }
}
