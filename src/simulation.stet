// Follows a plan's rules as a sorter would, notes when each bin is full, and fails if anything goes
// wrong.
//
// It follows one envelope at a time through all of the passes, and gives it the next place in each
// pile that it reaches. So it only counts, and never has to copy the stack. The tally says where
// each section's counts should start, so that the sections can run side by side.
import parallel
import ./audit
import ./course { Course, takes_just }
import ./filling
import ./layout { Fault, Layout }
import ./machine { Capacity, Machine, review_bin }
import ./passes { Handling, Rule }
import ./restacking
import ./sorter
import ./span { Span }
import ./stack { Precinct, Stack, Tally, are_ordered, readable_in, unreadable_in }
import ./sweep { Sweep }
import ./tray_log { Note, TrayLog }

part lemmas/simulation

// `handlings` has an item for each pass. For proofs, `rules` has the rules that were followed, and
// `course` has where they sent each envelope.
pub data Outcome {
  handlings: List<Handling>,
  rules: ProofOnly<List<List<Rule>>>,
  course: ProofOnly<Course>,
}

// `rules_for` gives a pass's rules, and the first pass is 0.
pub fn run(
  stack: Stack,
  tally: Tally,
  machine: Machine,
  pass_count: Size,
  rules_for: fn(Size) -> List<Rule>,
) -> Outcome fails Fault {
  // Rules are only accepted if a real sorter that follows them ends with the stack in order.
  claim if succeeds {
    result.rules.size == pass_count
      and every pass in 0..pass_count { result.rules[pass] == rules_for(pass) }
  }

  claim if succeeds {
    result.course.obeys(stack.envelopes, result.rules) and result.course.sorts(stack.envelopes)
  }

  claim if succeeds { result.course.keeps_to(machine, stack.readable) }

  // The emptyings keep every bin within its capacity, the review bin too, and the loads are real.
  claim if succeeds {
    every pass in 0..result.handlings.size {
      result.course.never_overfills(stack, pass, result.handlings[pass], machine.capacity)
        and result.course.is_as_counted(stack, pass, result.handlings[pass], machine.capacity)
        and result.handlings[pass].has_every_moment()
    }
  }

  // After every pass, the stack and the review pile add up to what was scanned.
  claim if succeeds {
    result.handlings.size == pass_count
      and result.handlings[0].loads[review_bin].envelopes == stack.unreadable
      and every handling in result.handlings {
        handling.loads[review_bin + 1..].sum(load => load.envelopes) == stack.readable
      }
  }

  layout = Layout.new(tally, machine, pass_count, rules_for)
  check_tally(stack, tally)
  rules = audit.check(layout, machine, rules_for)

  logs = run_sections(stack, tally, layout, machine.capacity)
  handlings = parallel.filled_by(pass_count, pass => tray_log.fill_trays(layout, pass, logs))
  for handling in handlings { check_trays(handling, machine.capacity) }

  spec full = full_sweep(stack, layout, machine.capacity)
  prove restacking.fills_its_layout(full, machine)
  proof restacking.obeys_the_rules(full, machine, rules)
  proof restacking.ends_in_order(full, machine)
  prove every pass in 0..pass_count {
    course = restacking.course_of(full)
    course.never_overfills(stack, pass, handlings[pass], machine.capacity)
      and course.is_as_counted(stack, pass, handlings[pass], machine.capacity)
  } by {
    filling.logged_moments_are_safe(full, stack, machine, pass, handlings[pass], logs)
  }

  Outcome { handlings, rules, course: proof_only(restacking.course_of(full)) }
}

pub fn check_tally(stack: Stack, tally: Tally) fails Fault {
  if stack.readable != tally.by_precinct.sum() or stack.unreadable != tally.unreadable {
    fail :envelopes_changed
  }
}

// A sweep through the whole stack, from empty piles.
spec fn full_sweep(stack: Stack, layout: Layout, capacity: Int) -> Sweep {
  sweep_from(stack, layout, capacity, 0, layout.piles.map(pile => pile.start))
}

spec fn sweep_from(stack: Stack, layout: Layout, capacity: Int, origin: Int, from: [Int]) -> Sweep {
  Sweep { layout, envelopes: stack.envelopes, gaps: stack.gaps, capacity, origin, from }
}

// The proofs know nothing of a parallel loop's results if it can fail, so each fault is returned.
type SectionRun = done(TrayLog) | faulty(Fault)

// Returns the trays that each section fills. A section's counts have to end where the next one's
// start, and the last one's with every pile complete.
fn run_sections(stack: Stack, tally: Tally, layout: Layout, capacity: Capacity) -> List<TrayLog>
    fails Fault {
  proved require audit.is_wired(layout) and audit.has_precincts_in_order(layout)
  spec full = full_sweep(stack, layout, capacity)
  claim if succeeds {
    full.accepts(0, stack.readable)
      and full.places(stack.readable) == layout.piles.map(pile => pile.end)
  }

  claim if succeeds {
    every log in result { sorter.are_true(log.notes, full) }
  }

  // Each run has counters for every pile, which can take more memory than the stack itself.
  count = stack.sections.size
  runs = if layout.piles.size * count <= stack.readable {
    parallel.filled_by(count, number => run_section(stack, tally, layout, capacity, number))
  } else {
    List.filled_by(count, number => run_section(stack, tally, layout, capacity, number))
  }

  if count == 0 and layout.piles.any(pile => pile.start != pile.end) { fail :envelopes_changed }
  prove every number in 0..count {
    went_right(runs[number], stack, tally, layout, capacity, number)
  }

  var logs = List<TrayLog>()
  for number, section_run in take runs {
    invariant full.accepts(0, readable_in(stack.sections, number))
    invariant full.places(readable_in(stack.sections, number))
      == places_at_section(stack, tally, layout, number)
    invariant every log in logs { sorter.are_true(log.notes, full) }

    prove went_right(section_run, stack, tally, layout, capacity, number)
    match take section_run {
      :done(log) => {
        spec section = stack.sections[number]
        spec own = sweep_from(stack, layout, capacity, section.start, full.places(section.start))
        proof sweeps_join(full, own, section.start + section.part.readable, log.notes)
        logs.push(log)
      }
      :faulty(fault) => fail fault
    }
  }

  logs
}

fn run_section(
  stack: Stack,
  tally: Tally,
  layout: Layout,
  capacity: Capacity,
  number: Size,
) -> SectionRun {
  proved require audit.is_wired(layout) and audit.has_precincts_in_order(layout)
  claim went_right(result, stack, tally, layout, capacity, number)

  section = stack.sections[number]
  (from, to) =
    (places_ahead(stack, tally, layout, number), places_ahead(stack, tally, layout, number + 1))
  model: ProofOnly<Sweep> = proof_only(sweep_from(stack, layout, capacity, section.start, from))
  SectionRun.done(sorter.feed(layout, section, capacity, from, to, model)) catch fault {
    SectionRun.faulty(fault)
  }
}

// Returns where each pile's count should be after the sections ahead of this one.
fn places_ahead(stack: Stack, tally: Tally, layout: Layout, section: Size) -> List<Size> {
  claim result.size == layout.piles.size
    and result == places_at_section(stack, tally, layout, section)

  if section == 0 { return layout.piles.map(pile => pile.start) }
  if section == stack.sections.size { return layout.piles.map(pile => pile.end) }
  tallied_places(stack, tally, layout, section) else never
}

// The result is only optional so that a claim can name it, without proving that the call returns.
fn tallied_places(stack: Stack, tally: Tally, layout: Layout, section: Size) -> List<Size>? {
  claim result is some(places) and places.size == layout.piles.size

  layout.places_after(stack.count_ahead(tally, section))
}

// Checks that every tray was filled, with at least a binful of envelopes fed since the one before.
fn check_trays(handling: Handling, capacity: Capacity) fails Fault {
  claim if succeeds { handling.has_every_moment() }

  for bin, load in handling.loads {
    var previous = 0
    for tray in 0..load.trays {
      invariant handling.has_moments(bin, tray)
        and previous == if tray == 0 { 0 } else { handling.moment(bin, tray - 1) }

      after = handling.filled_after.get(load.first_tray + tray)
      if after - previous < capacity { fail :overfilled(bin) }
      previous = after
    }
  }
}

// Checks a plan with no pass: `spans` has just the unreadable envelopes, from back to front, and
// the others are in order.
pub fn take_by_hand(stack: Stack, spans: [Span]) fails Fault {
  claim if succeeds { spans.sum(span => span.end - span.start) == stack.unreadable }
  claim if succeeds { takes_just(spans, stack.unreadable_positions()) }

  // Only an ordered stack is accepted.
  claim if succeeds { stack.is_ordered() }

  check_spans(stack, spans)
  check_order(stack)
}

fn check_spans(stack: Stack, spans: [Span]) fails Fault {
  claim if succeeds {
    has_taken(spans, 0, 0, stack.unreadable_positions(), stack.unreadable)
  }

  // From the front of the stack, this has met all but the first `left` spans, and `taken` of the
  // last of those.
  var left = spans.size, taken = 0
  spec positions = stack.unreadable_positions()
  for done, section in stack.sections {
    invariant has_taken(spans, left, taken, positions, unreadable_in(stack.sections, done))

    for number in 0..section.part.gaps.size {
      invariant has_taken(spans, left, taken, positions, section.unreadable_ahead + number)

      position = section.unreadable_position(number)
      spec met = section.unreadable_ahead + number
      prove position == positions[met]
      span = spans.get(left - 1) else fail :unreadable_in_stack
      if position < span.start + taken { fail :unreadable_in_stack }
      if position > span.start + taken { fail :readable_in_review }
      if position + 1 == span.end {
        proof one_more_span(spans[left - 1..], positions, met - taken, met + 1)
        (left, taken) = (left - 1, 0)
      } else {
        taken += 1
      }
    }
  }

  if spans.get(left - 1) is some(span) {
    fail if span.start + taken < stack.readable + stack.unreadable {
      Fault.readable_in_review
    } else {
      Fault.no_such_envelope
    }
  }
}

fn check_order(stack: Stack) fails Fault {
  claim if succeeds { stack.is_ordered() }

  var previous: Precinct = 0, done: Size = 0
  stack.each_run((precinct, span) => {
    invariant are_ordered(stack.envelopes, done)
      and every at in 0..done { stack.envelopes[at] <= previous }

    if span.start != done { fail Fault.envelopes_changed }
    if precinct < previous { fail Fault.out_of_order }
    (previous, done) = (precinct, span.end)
  })

  if done != stack.readable { fail :envelopes_changed }
}
