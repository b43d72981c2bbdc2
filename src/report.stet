// Writes a plan as instructions for the sorter's operator, who counts everything from 1. The text
// comes in passages, which can be worded side by side and printed as they're ready.
import ./digits
import ./machine { review_bin }
import ./passes { Emptying, Handling, Rule }
import ./plan { Plan }
import ./span { Span }

// A passage has about this many lines, at most.
const passage_lines = 1024

pub type Passage =
  | words(Text)
  | by_hand(Span)            // These are indexes into the plan's `taken_by_hand`.
  | sequences(Span)          // These are precincts.
  | assignments(Size, Span)  // This has a pass and its precincts.
  | emptyings(Size, Span)    // This has a pass and the envelopes that are fed in it.
  | places(Span)             // These are precincts.

pub fn passages(plan: Plan) -> List<Passage> {
  var passages: List<Passage> = [:words(summary(plan))]
  precincts = cut(plan.tally.by_precinct.size, passage_lines)
  if not plan.handlings.is_empty() {
    passages.push(:words("\nEach precinct's sequence, numbered in base {plan.machine.bins}\n"))
    for span in precincts { passages.push(:sequences(span)) }
  } else if not plan.taken_by_hand.is_empty() {
    passages.push(:words("\nMove the unreadable envelopes to the review pile by hand\n"))
    passages.push(:words("  Take them in this order, counting from the front\n"))
    for span in cut(plan.taken_by_hand.size, passage_lines) { passages.push(:by_hand(span)) }
    passages.push(:words(count_line(readable(plan), plan)))
  }

  for pass, handling in plan.handlings {
    fed = if pass == 0 { scanned(plan) } else { readable(plan) }
    heading = "Pass {pass + 1} of {plan.handlings.size}: feed {envelopes(fed)}, front first"
    passages.push(:words("\n{heading}\n  Assign the bins\n"))
    for span in precincts { passages.push(:assignments(pass, span)) }
    if handling.loads[review_bin].envelopes > 0 { passages.push(:words("    ?: review bin\n")) }
    if handling.filled_after.size > 0 {
      // Each passage has to search every bin's trays, so with many bins they're longer.
      count = handling.filled_after.size.ceil_div(max(passage_lines, handling.loads.size))
      passages.push(:words("  Empty full bins\n"))
      for span in cut(fed, fed.ceil_div(count)) { passages.push(:emptyings(pass, span)) }
    }

    stacked = handling.loads[review_bin + 1..].sum(load => load.envelopes)
    passages.push(:words(restacking(handling) + count_line(stacked, plan)))
  }

  if plan.places is not none and readable(plan) > 0 {
    passages.push(:words("\nThe final stack, from front to back\n"))
    for span in precincts { passages.push(:places(span)) }
  }

  passages.push(:words("\nA simulated run of this plan ended with the precincts in order.\n"))
  passages
}

fn cut(size: Size, step: Size) -> List<Span> {
  List.filled_by(size.ceil_div(step), k => Span { start: k * step, end: min((k + 1) * step, size) })
}

// `names` has the precincts' names, in the requested order.
pub fn Passage.text(self, plan: Plan, names: [Text]) -> List<u8> {
  match self {
    :words(text) => copy text.bytes
    :by_hand(span) => hand_work(plan.taken_by_hand[span.start..span.end]).into_bytes()
    :sequences(precincts) => sequences(plan, precincts, names).into_bytes()
    :assignments(pass, precincts) => assignments(plan, pass, precincts, names).into_bytes()
    :emptyings(pass, fed) => emptyings(plan.handlings[pass].emptyings(fed))
    :places(precincts) => places(plan, precincts, names).into_bytes()
  }
}

fn summary(plan: Plan) -> Text {
  precincts = plan.tally.by_precinct.count(size => size > 0).with_noun("precinct")
  unreadable = plan.tally.unreadable.with_commas()
  var text = "Stack: {envelopes(scanned(plan))}, {precincts}, {unreadable} unreadable\n"

  capacity = envelopes(plan.machine.capacity)
  text.add("Sorter: {plan.machine.bins.with_noun("bin")} and a review bin, each holding {capacity}")
  if plan.machine.jammed is some(bin) { text.add("; bin {bin} is jammed") }
  text.push('\n')

  pass_count = plan.handlings.size.with_noun("pass", "passes")
  text.add("Plan: {pass_count}, for {plan.sequences.count.with_noun("ordered sequence")}\n")
  if plan.sequences.has_split_precinct() {
    text.add(
      "Caution: if an envelope drops out, the rest may end out of order; --whole avoids this\n"
    )
  }

  text
}

fn hand_work(spans: [Span]) -> Text {
  var text = ""
  for span in spans {
    text.add("    ")
    add_span_line(edit text, span)
  }

  text
}

fn places(plan: Plan, precincts: Span, names: [Text]) -> Text {
  spans = plan.places else panic("only a plan by whole precincts lists its places")
  var text = ""
  for precinct in precincts.start..precincts.end {
    if plan.tally.by_precinct[precinct] == 0 { continue }
    text.add("  {names[precinct]}: ")
    add_span_line(edit text, spans[precinct])
  }

  text
}

fn add_span_line(edit text: Text, span: Span) {
  first = (span.start + 1).with_commas()
  if span.size() == 1 {
    text.add("envelope {first}\n")
  } else {
    text.add("envelopes {first} to {span.end.with_commas()}\n")
  }
}

fn sequences(plan: Plan, precincts: Span, names: [Text]) -> Text {
  var text = ""
  for precinct in precincts.start..precincts.end {
    (size, placement) = (plan.tally.by_precinct[precinct], plan.sequences.placements[precinct])
    if size == 0 { continue }
    text.add("  {names[precinct]}: {envelopes(size)}, ")
    if placement.passed == 0 {
      text.add("all in ")
    } else {
      text.add("first {placement.passed.with_commas()} in ")
      add_numeral(edit text, placement.sequence + 1, plan)
      text.add(", the rest in ")
    }

    add_numeral(edit text, placement.sequence, plan)
    text.push('\n')
  }

  text
}

// Adds a sequence's number, with a digit for each pass. The digit 0 means bin 1, whichever bin is
// jammed. Above base 10, colons separate the digits.
fn add_numeral(edit text: Text, sequence: Size, plan: Plan) {
  for pass in reverse 0..plan.handlings.size {
    text.add_int(plan.machine.bin_for(sequence, pass) - 1)
    if pass > 0 and plan.machine.bins > 10 { text.push(':') }
  }
}

fn assignments(plan: Plan, pass: Size, precincts: Span, names: [Text]) -> Text {
  var text = ""
  for index, rule in plan.rules(pass, precincts) {
    precinct = precincts.start + index
    if plan.tally.by_precinct[precinct] > 0 { add_assignment(edit text, names[precinct], rule) }
  }

  text
}

fn add_assignment(edit text: Text, name: Str, rule: Rule) {
  if rule.first_count == 0 {
    text.add("    {name}: bin {rule.other_bin}\n")
  } else {
    first = rule.first_count.with_commas()
    text.add(
      "    {name}: first {first} to bin {rule.first_bin}, the rest to bin {rule.other_bin}\n"
    )
  }
}

// An emptying's line has up to four numbers, and its words come to just under 40 bytes. The review
// bin's line has more words, but only one number.
const longest_emptying = 40 + 4 * digits.most_bytes

// The text starts with this much room for each line, so that even in a large plan it seldom grows.
const usual_emptying = "    after envelope 30,000,000: bin 12 into tray 12-6250\n".size

// This is enough for many lines, so that the text doesn't have to grow again for each one.
const extra_room = 8 * longest_emptying

// Tray 2-3 is the third that's filled from bin 2. Most of a large plan is these lines.
fn emptyings(due: [Emptying]) -> List<u8> {
  var text = List.filled(usual_emptying * due.size, u8(0)), end: Size = 0
  for emptying in due {
    if text.size < end + longest_emptying { text.grow_to(end + extra_room, 0) }
    end += write_emptying(edit text[end..][..longest_emptying], emptying)
  }

  text.truncate(end)
  text
}

// Returns the line's size.
inline fn write_emptying(edit line: [u8], emptying: Emptying) -> Size {
  var at = write_words(edit line, 0, "    after envelope ")
  at = digits.write_with_commas(edit line, at, emptying.after)
  if emptying.bin == review_bin {
    return write_words(edit line, at, ": review bin onto the review pile\n")
  }

  at = write_words(edit line, at, ": bin ")
  at = digits.write(edit line, at, emptying.bin)
  at = write_words(edit line, at, " into tray ")
  at = digits.write(edit line, at, emptying.bin)
  at = write_words(edit line, at, "-")
  at = digits.write(edit line, at, emptying.tray)
  write_words(edit line, at, "\n")
}

inline fn write_words(edit line: [u8], at: Size, words: [u8]) -> Size {
  line[at..at + words.size].copy_from(words)
  at + words.size
}

fn restacking(handling: Handling) -> Text {
  var text = "  Restack from front to back, keeping the order of arrival\n"
  for bin, load in handling.loads {
    if bin == review_bin or load.envelopes == 0 { continue }
    trays = match load.trays {
      0 => ""
      1 => "tray {bin}-1, then "
      else => "trays {bin}-1 to {bin}-{load.trays}, then "
    }

    text.add("    {trays}bin {bin}: {envelopes(load.envelopes)}\n")
  }

  if handling.loads[review_bin].envelopes > 0 {
    text.add("  Empty the review bin onto the review pile\n")
  }

  text
}

fn count_line(stacked: Int, plan: Plan) -> Text {
  reviewed = plan.tally.unreadable
  total = (stacked + reviewed).with_commas()
  "  Count {stacked.with_commas()} in the stack + {reviewed.with_commas()} in review = {total}\n"
}

fn readable(plan: Plan) -> Int { plan.tally.by_precinct.sum() }

fn scanned(plan: Plan) -> Int { readable(plan) + plan.tally.unreadable }

fn envelopes(count: Int) -> Text { count.with_noun("envelope") }
