// The plain way to make a plan and print it, which the real one is compared with. It keeps a list
// of envelopes, and really restacks it after each pass. Nothing here should be made faster.
import ./machine { Machine }
import ./passes { Rule }

// Each envelope is its precinct's place in the order, or none if it's unreadable.
pub type Envelopes = List<Size?>

pub data Placement { sequence: Size, passed: Size }

fn positions_in(stack: [Size?], precinct_count: Size) -> List<List<Int>> {
  var positions = List.filled(precinct_count, List<Int>())
  for position, envelope in stack {
    if envelope is some(precinct) { positions[precinct].push(position) }
  }

  positions
}

pub fn placements(stack: [Size?], precinct_count: Size) -> List<Placement> {
  var found = List<Placement>(), sequence = 0, walked = 0
  for own in positions_in(stack, precinct_count) {
    passed = own.count(position => position < walked)
    if passed == 0 {
      found.push(Placement { sequence, passed })
      if own.last() is some(last) { walked = last + 1 }
    } else {
      is_all_passed = passed == own.size
      found.push(Placement {
        sequence: sequence + Int(is_all_passed),
        passed: if is_all_passed { 0 } else { passed },
      })

      sequence += 1
      walked = own[passed - 1] + 1
    }
  }

  found
}

// A precinct stays in the sequence if it begins in the scan after the one before it has ended.
fn whole_placements(stack: [Size?], precinct_count: Size) -> List<Placement> {
  var found = List<Placement>(), sequence = 0, before = List<Int>()
  for own in positions_in(stack, precinct_count) {
    if own.first() is some(first) {
      if before.any(position => position > first) { sequence += 1 }
      before = own
    }

    found.push(Placement { sequence, passed: 0 })
  }

  found
}

// What came of a pass. Bin 0 is the review bin, and an emptying is (envelopes fed, bin, tray).
pub data Pass { stack: Envelopes, loads: List<Size>, emptyings: List<(Size, Size, Size)> }

pub fn run_pass(stack: [Size?], rules: [Rule], capacity: Int) -> Pass {
  last_bin = rules.map(rule => max(rule.first_bin, rule.other_bin)).max() else 0
  var bins = List.filled(last_bin + 1, List<Int>()), seen = List.filled(rules.size, 0)
  for position, envelope in stack {
    var bin = 0
    if envelope is some(precinct) {
      rule = rules[precinct]
      bin = if seen[precinct] < rule.first_count { rule.first_bin } else { rule.other_bin }
      seen[precinct] += 1
    }

    bins[bin].push(position)
  }

  var emptyings = List<(Size, Size, Size)>()
  for bin, positions in bins {
    for held in 1..positions.size {
      if held % capacity == 0 {
        emptyings.push((positions[held - 1] + 1, bin, held / capacity))
      }
    }
  }

  Pass {
    stack: bins[1..].flatten().map(position => stack[position]),
    loads: bins.map(positions => positions.size),
    emptyings: emptyings.sorted(),
  }
}

pub fn report(scanned: [Size?], names: [Text], machine: Machine, is_whole: Bool) -> Text {
  bins = machine.bins
  working = List.filled_by(bins, at => at + 1).filter(bin => machine.jammed != bin)
  found = if is_whole {
    whole_placements(scanned, names.size)
  } else {
    placements(scanned, names.size)
  }

  var sizes = List.filled(names.size, 0), sequences = 0, pass_count = 0
  for precinct in scanned.filter_map(envelope => envelope) {
    sizes[precinct] += 1
    sequences = max(sequences, found[precinct].sequence + 1 + Int(found[precinct].passed > 0))
  }

  while working.size.pow(pass_count) < sequences { pass_count += 1 }

  unreadable = scanned.size - sizes.sum()
  count = "  Count {sizes.sum().with_commas()} in the stack + {unreadable.with_commas()} in review"
    + " = {scanned.size.with_commas()}\n"
  var text = "Stack: {envelopes(scanned.size)}, "
  text.add("{sizes.count(size => size > 0).with_noun("precinct")}, ")
  text.add("{unreadable.with_commas()} unreadable\n")
  text.add("Sorter: {bins.with_noun("bin")} and a review bin, ")
  text.add("each holding {envelopes(machine.capacity)}")
  text.add(if machine.jammed is some(bin) { "; bin {bin} is jammed\n" } else { "\n" })
  text.add("Plan: {pass_count.with_noun("pass", "passes")}, ")
  text.add("for {sequences.with_noun("ordered sequence")}\n")
  if found.any(placement => placement.passed > 0) {
    text.add("Caution: if an envelope drops out, the rest may end out of order; ")
    text.add("--whole avoids this\n")
  }

  if pass_count > 0 {
    text.add("\nEach precinct's sequence, numbered in base {bins}\n")
    for precinct, placement in found {
      if sizes[precinct] == 0 { continue }
      text.add("  {names[precinct]}: {envelopes(sizes[precinct])}, ")
      text.add("{describe_placement(placement, bins, working, pass_count)}\n")
    }
  } else if unreadable > 0 {
    text.add(hand_work(scanned) + count)
  }

  var stack = copy scanned
  for pass in 0..pass_count {
    text.add("\nPass {pass + 1} of {pass_count}: feed {envelopes(stack.size)}, front first\n")
    text.add("  Assign the bins\n")
    rules = found.map(placement => rule_for(placement, working, pass))
    for precinct, rule in rules {
      if sizes[precinct] > 0 { text.add("    {names[precinct]}: {describe_rule(rule)}\n") }
    }

    done = run_pass(stack, rules, machine.capacity)
    text.add(describe_pass(done) + count)
    stack = done.stack
  }

  if is_whole and sizes.sum() > 0 { text.add(final_stack(stack, names)) }
  text + "\nA simulated run of this plan ended with the precincts in order.\n"
}

// `working` has the numbers that are painted on the bins that aren't jammed.
fn bin_for(sequence: Int, working: [Int], pass: Int) -> Int {
  working[sequence / working.size.pow(pass) % working.size]
}

fn rule_for(placement: Placement, working: [Int], pass: Int) -> Rule {
  other_bin = bin_for(placement.sequence, working, pass)
  first_bin = if placement.passed > 0 {
    bin_for(placement.sequence + 1, working, pass)
  } else {
    other_bin
  }

  Rule {
    first_count: if first_bin == other_bin { 0 } else { placement.passed },
    first_bin,
    other_bin,
  }
}

fn numeral(sequence: Int, bins: Int, working: [Int], pass_count: Int) -> Text {
  digits = List.filled_by(pass_count, pass => "{bin_for(sequence, working, pass) - 1}")
  digits.reversed().join(if bins > 10 { ":" } else { "" })
}

fn describe_placement(placement: Placement, bins: Int, working: [Int], pass_count: Int) -> Text {
  number = numeral(placement.sequence, bins, working, pass_count)
  if placement.passed == 0 { return "all in {number}" }
  next = numeral(placement.sequence + 1, bins, working, pass_count)
  "first {placement.passed.with_commas()} in {next}, the rest in {number}"
}

fn describe_rule(rule: Rule) -> Text {
  if rule.first_count == 0 { return "bin {rule.other_bin}" }
  first = rule.first_count.with_commas()
  "first {first} to bin {rule.first_bin}, the rest to bin {rule.other_bin}"
}

fn describe_pass(pass: Pass) -> Text {
  var text = "", trays = List.filled(pass.loads.size, 0)
  if pass.loads[0] > 0 { text.add("    ?: review bin\n") }
  if not pass.emptyings.is_empty() { text.add("  Empty full bins\n") }
  for (after, bin, tray) in pass.emptyings {
    trays[bin] = tray
    text.add("    after envelope {after.with_commas()}: ")
    text.add(
      if bin == 0 {
        "review bin onto the review pile\n"
      } else {
        "bin {bin} into tray {bin}-{tray}\n"
      }
    )
  }

  text.add("  Restack from front to back, keeping the order of arrival\n")
  for bin, load in pass.loads {
    if bin == 0 or load == 0 { continue }
    text.add("    ")
    if trays[bin] == 1 { text.add("tray {bin}-1, then ") }
    if trays[bin] > 1 { text.add("trays {bin}-1 to {bin}-{trays[bin]}, then ") }
    text.add("bin {bin}: {envelopes(load)}\n")
  }

  if pass.loads[0] > 0 { text.add("  Empty the review bin onto the review pile\n") }
  text
}

fn hand_work(scanned: [Size?]) -> Text {
  var lines = List<Text>(), start = 0
  for run in scanned.chunks_by(envelope => envelope is none) {
    (first, last) = ((start + 1).with_commas(), (start + run.size).with_commas())
    start += run.size
    if run[0] is not none { continue }
    lines.push(
      if first == last { "    envelope {first}\n" } else { "    envelopes {first} to {last}\n" }
    )
  }

  "\nMove the unreadable envelopes to the review pile by hand\n"
    + "  Take them in this order, counting from the front\n"
    + lines.reversed().join("")
}

fn final_stack(stack: [Size?], names: [Text]) -> Text {
  var text = "\nThe final stack, from front to back\n", start = 0
  readable = stack.filter_map(envelope => envelope)
  for own in readable.chunks_by(precinct => precinct) {
    (first, last) = ((start + 1).with_commas(), (start + own.size).with_commas())
    start += own.size
    text.add("  {names[own[0]]}: ")
    text.add(if first == last { "envelope {first}\n" } else { "envelopes {first} to {last}\n" })
  }

  text
}

fn envelopes(count: Int) -> Text { count.with_noun("envelope") }
