// Writes a plan as instructions for the sorter's operator, who counts everything from 1.
import ./part { Span }
import ./passes { Handling, Rule, review_bin }
import ./plan { Plan }
import ./radix

// Calls `line` with each line. `names` has the precincts' names, in the requested order.
pub fn write<E>(plan: Plan, names: [Text], line: fn(Str) fails E) {
  write_summary(plan, line)
  if plan.handlings.is_empty() {
    write_hand_work(plan, line)
  } else {
    write_sequences(plan, names, line)
  }

  for pass, handling in plan.handlings {
    fed = if pass == 0 { scanned(plan) } else { readable(plan) }
    line("")
    line("Pass {pass + 1} of {plan.handlings.size}: feed {envelopes(fed)}, front first")
    write_assignments(plan, pass, names, line)
    write_emptyings(handling, Span { start: 0, end: fed }, line)
    write_restacking(handling, line)
    write_count(handling.loads[review_bin + 1..].sum(load => load.envelopes), plan, line)
  }

  line("")
  line("A simulated run of this plan ended with the precincts in order.")
}

fn write_summary<E>(plan: Plan, line: fn(Str) fails E) {
  precincts = plan.tally.by_precinct.count(size => size > 0).with_noun("precinct")
  unreadable = plan.tally.unreadable.with_commas()
  line("Stack: {envelopes(scanned(plan))}, {precincts}, {unreadable} unreadable")

  capacity = envelopes(plan.machine.capacity)
  line("Sorter: {plan.machine.bins.with_noun("bin")} and a review bin, each holding {capacity}")

  pass_count = plan.handlings.size.with_noun("pass", "passes")
  line("Plan: {pass_count}, for {plan.sequences.count.with_noun("ordered sequence")}")
}

fn write_hand_work<E>(plan: Plan, line: fn(Str) fails E) {
  if plan.taken_by_hand.is_empty() { return }
  line("")
  line("Move the unreadable envelopes to the review pile by hand")
  line("  Find them by their places in the scan")
  for span in plan.taken_by_hand {
    first = (span.start + 1).with_commas()
    if span.end == span.start + 1 {
      line("    envelope {first}")
    } else {
      line("    envelopes {first} to {span.end.with_commas()}")
    }
  }

  write_count(readable(plan), plan, line)
}

fn write_sequences<E>(plan: Plan, names: [Text], line: fn(Str) fails E) {
  line("")
  line("Each precinct's sequence, numbered in base {plan.machine.bins}")
  for precinct, placement in plan.sequences.placements {
    size = plan.tally.by_precinct[precinct]
    if size == 0 { continue }
    number = numeral(placement.sequence, plan)
    place = if placement.passed == 0 {
      "all in {number}"
    } else {
      next = numeral(placement.sequence + 1, plan)
      "first {placement.passed.with_commas()} in {next}, the rest in {number}"
    }

    line("  {names[precinct]}: {envelopes(size)}, {place}")
  }
}

// Returns a sequence's number, with a digit for each pass. Above base 10, colons separate them.
fn numeral(sequence: Size, plan: Plan) -> Text {
  var text = ""
  for pass in reverse 0..plan.handlings.size {
    text.add_int(radix.digit(sequence, plan.machine.bins, pass))
    if pass > 0 and plan.machine.bins > 10 { text.push(':') }
  }

  text
}

fn write_assignments<E>(plan: Plan, pass: Size, names: [Text], line: fn(Str) fails E) {
  line("  Assign the bins")
  for precinct, rule in plan.rules(pass) {
    if plan.tally.by_precinct[precinct] > 0 { line("    {names[precinct]}: {destination(rule)}") }
  }

  if plan.handlings[pass].loads[review_bin].envelopes > 0 { line("    ?: review bin") }
}

fn destination(rule: Rule) -> Text {
  if rule.first_count == 0 { return "bin {rule.other_bin}" }
  first = rule.first_count.with_commas()
  "first {first} to bin {rule.first_bin}, the rest to bin {rule.other_bin}"
}

// Tray 2-3 is the third that's filled from bin 2.
fn write_emptyings<E>(handling: Handling, fed: Span, line: fn(Str) fails E) {
  if handling.filled_after.size == 0 { return }
  line("  Empty full bins")
  for emptying in handling.emptyings(fed) {
    bin = emptying.bin
    after = emptying.after.with_commas()
    if bin == review_bin {
      line("    after envelope {after}: review bin onto the review pile")
    } else {
      line("    after envelope {after}: bin {bin} into tray {bin}-{emptying.tray}")
    }
  }
}

fn write_restacking<E>(handling: Handling, line: fn(Str) fails E) {
  line("  Restack from front to back, keeping the order of arrival")
  for bin, load in handling.loads {
    if bin == review_bin or load.envelopes == 0 { continue }
    trays = match load.trays {
      0 => ""
      1 => "tray {bin}-1, then "
      else => "trays {bin}-1 to {bin}-{load.trays}, then "
    }

    line("    {trays}bin {bin}: {envelopes(load.envelopes)}")
  }

  if handling.loads[review_bin].envelopes > 0 {
    line("  Empty the review bin onto the review pile")
  }
}

fn write_count<E>(stacked: Int, plan: Plan, line: fn(Str) fails E) {
  reviewed = plan.tally.unreadable
  total = (stacked + reviewed).with_commas()
  line(
    "  Count {stacked.with_commas()} in the stack + {reviewed.with_commas()} in review = {total}"
  )
}

fn readable(plan: Plan) -> Int { plan.tally.by_precinct.sum() }

fn scanned(plan: Plan) -> Int { readable(plan) + plan.tally.unreadable }

fn envelopes(count: Int) -> Text { count.with_noun("envelope") }
