// Works out the instructions for one pass through the sorter.
import ./radix
import ./sequences { Placement, Sequences }
import ./stack { Stack }

pub type Capacity = Int where it >= 1, "has to be 1 or more"

// `bins` doesn't count the review bin, which has the same capacity as the others.
pub data Machine { bins: radix.Base, capacity: Capacity }

// The sorting bins are numbered from 1, as the operator sees them.
pub type BinNumber = Size
pub const review_bin = 0

// Of a precinct's envelopes, the first `first_count` to be fed go to `first_bin` and the rest to
// `other_bin`. So the sorter only has to read the precinct and count.
pub data Rule { first_count: Size, first_bin: BinNumber, other_bin: BinNumber }

// A bin is to be emptied once `after` envelopes have been fed.
pub data Emptying { after: Size, bin: BinNumber }

// All that a bin receives in a pass, and how many trays are filled from it on the way.
pub data Load { envelopes: Size = 0, trays: Size = 0 }

// What the operator does during and after a pass. `loads` is indexed by bin number, and stops at
// the last bin that a rule names.
pub data Handling { emptyings: List<Emptying>, loads: List<Load> }

// Returns a rule for each precinct. The first pass is 0.
pub fn rules_for(sequences: Sequences, machine: Machine, pass: Size) -> List<Rule> {
  // No readable envelope is sent to review, or to a bin that the machine doesn't have.
  claim every rule in result {
    review_bin < rule.first_bin <= machine.bins and review_bin < rule.other_bin <= machine.bins
  }

  sequences.placements.map(placement => rule_for(placement, machine.bins, pass))
}

// A split precinct's passed envelopes start out ahead of its others. The two parts are in
// consecutive sequences, whose numbers differ in a digit only if adding 1 carries that far. Then in
// every earlier pass the passed ones had the digit 0 and the others had the highest, so the passed
// ones are still ahead, and counting is enough to tell the parts apart.
fn rule_for(placement: Placement, base: radix.Base, pass: Size) -> Rule {
  other_bin = radix.digit(placement.sequence, base, pass) + 1
  first_bin = radix.digit(placement.sequence + 1, base, pass) + 1
  if placement.passed == 0 or first_bin == other_bin {
    Rule { first_count: 0, first_bin: other_bin, other_bin }
  } else {
    Rule { first_count: placement.passed, first_bin, other_bin }
  }
}

// A bin is emptied as soon as it's full, unless it has already had its last envelope of the pass.
pub fn handling_for(stack: Stack, rules: [Rule], capacity: Capacity) -> Handling {
  last_bin = rules.map(rule => max(rule.first_bin, rule.other_bin)).max() else review_bin
  var loads = List.filled(last_bin + 1, Load {}), room = List.filled(last_bin + 1, Int(capacity))
  var filled_after = List<Size>.filled(last_bin + 1, 0), seen = List<Size>.filled(rules.size, 0)
  var emptyings = List<Emptying>()
  for position in 0..stack.size() {
    var bin = review_bin
    if stack.get(position) is some(precinct) {
      rule = rules[precinct]
      bin = if seen[precinct] < rule.first_count { rule.first_bin } else { rule.other_bin }
      seen[precinct] += 1
    }

    if room[bin] == 0 {
      emptyings.push(Emptying { after: filled_after[bin], bin })
      loads[bin].trays += 1
      room[bin] = capacity
    }

    room[bin] -= 1
    filled_after[bin] = position + 1
    loads[bin].envelopes += 1
  }

  // Each was only noticed when its bin's next envelope came.
  emptyings.sort_by_int(emptying => emptying.after)
  Handling { emptyings, loads }
}

// The envelopes at positions from `start` up to, but not including, `end`.
pub data Span { start: Size, end: Size }

// Returns what to take out by hand from a stack that needs no pass.
pub fn unreadable_spans(stack: Stack) -> List<Span> {
  var spans = List<Span>()
  for position in 0..stack.size() {
    if stack.get(position) is not none { continue }
    if edit spans.last() is some(span) and span.end == position {
      span.end += 1
    } else {
      spans.push(Span { start: position, end: position + 1 })
    }
  }

  spans
}
