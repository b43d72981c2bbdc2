// Proves that sorting by the digits of the sequences' numbers works, and that nothing is quicker.
// None of this relies on the simulation.
import ./course { Course }
import ./fewest { Numbering }
import ./machine { Machine }
import ./passes { Rule, are_planned }
import ./radix { Base, digit_of, weight }
import ./sequences { Sequences, Split }
import ./span { Span }
import ./stack { Precinct, count_before }
import ./whole { are_extents }

// The course in which each envelope goes to the bin for its sequence's digit.
pub spec fn by_digits(split: Split, machine: Machine, pass_count: Int) -> Course {
  opaque

  claim result.bins.size == max(pass_count, 0) and follows_digits(result, split, machine)

  Course {
    bins: range_list(0, pass_count)
      .map(pass => split.numbers.map(number => machine.bin_of(number, pass))),
  }
}

spec fn follows_digits(course: Course, split: Split, machine: Machine) -> Bool {
  every pass in 0..course.bins.size {
    every at in 0..split.numbers.size {
      course.bin(pass, at) == machine.bin_of(split.numbers[at], pass)
    }
  }
}

// A sorter that's given the planner's rules follows the digits, and ends with the stack in order.
pub proof fn planned_rules_sort(
  envelopes: [Precinct],
  found: Sequences,
  machine: Machine,
  rules: [List<Rule>],
) {
  require found.split(envelopes).sorts(envelopes),
    found.count <= weight(machine.working_bins(), rules.size)
  require every precinct in envelopes { precinct < found.placements.size }
  require every pass in 0..rules.size { are_planned(rules[pass], found.placements, machine, pass) }

  spec course = by_digits(found.split(envelopes), machine, rules.size)
  claim course.obeys(envelopes, rules) and course.sorts(envelopes)

  digits_sort(course, found.split(envelopes), machine, envelopes)
  prove every pass in 0..rules.size {
    every at in 0..envelopes.size {
      rule = rules[pass][envelopes[at]]
      course.bin(pass, at)
        == if course.seen_before(envelopes, pass, at) < rule.first_count {
          rule.first_bin
        } else {
          rule.other_bin
        }
    }
  } by {
    counting_tells_the_parts_apart(course, envelopes, found, machine, pass, at)
  }
}

// This is why "first N" works. In a pass that sends a precinct to two bins, its envelopes come in
// the order that they were scanned.
proof fn counting_tells_the_parts_apart(
  course: Course,
  envelopes: [Precinct],
  found: Sequences,
  machine: Machine,
  pass: Int,
  at: Int,
) {
  require follows_digits(course, found.split(envelopes), machine), 0 <= pass < course.bins.size
  require 0 <= at < envelopes.size, envelopes[at] < found.placements.size

  spec sequence = found.placements[envelopes[at]].sequence
  claim machine.bin_of(sequence, pass) == machine.bin_of(sequence + 1, pass)
    or course.seen_before(envelopes, pass, at) == count_before(envelopes, envelopes[at], at)

  if machine.bin_of(sequence, pass) == machine.bin_of(sequence + 1, pass) { return }

  // Adding 1 carried this far, so the passed envelopes have had the digit 0 in every earlier pass.
  prove low_digits(sequence + 1, machine.working_bins(), pass) == 0
  prove every other in 0..envelopes.size {
    if envelopes[other] == envelopes[at] { course.is_ahead(pass, other, at) == (other < at) }
  } by {
    ordered_by_low_digits(course, found.split(envelopes), machine, pass, other, at)
  }

  counted_by_position(envelopes, at, envelopes.size)
}

proof fn counted_by_position(envelopes: [Precinct], at: Int, end: Int) {
  require 0 <= at < envelopes.size, end >= 0
  decreases end
  claim range_list(0, end).count(other => envelopes.get(other) == envelopes.get(at) and other < at)
    == count_before(envelopes, envelopes[at], min(at, end))

  if end > 0 { counted_by_position(envelopes, at, end - 1) }
}

// What the digits of the passes before this one come to.
spec fn low_digits(number: Int, base: Base, pass: Int) -> Int {
  opaque

  claim number < 0 or 0 <= result < weight(base, pass)

  number % weight(base, pass)
}

proof fn one_more_digit(number: Int, base: Base, pass: Int) {
  require number >= 0, pass >= 0
  claim low_digits(number, base, pass + 1)
    == digit_of(number, base, pass) * weight(base, pass) + low_digits(number, base, pass)

  unit = weight(base, pass)
  division_is_unique(
    number,
    unit * base,
    number / unit / base,
    number / unit % base * unit + number % unit,
  )
}

proof fn ordered_by_low_digits(
  course: Course,
  split: Split,
  machine: Machine,
  pass: Int,
  a: Int,
  b: Int,
) {
  require follows_digits(course, split, machine), 0 <= pass <= course.bins.size
  require 0 <= a < split.numbers.size,
    0 <= b < split.numbers.size,
    split.numbers[a] >= 0,
    split.numbers[b] >= 0
  decreases pass
  claim course.is_ahead(pass, a, b)
    == (low_digits(split.numbers[a], machine.working_bins(), pass) + Int(a >= b)
      <= low_digits(split.numbers[b], machine.working_bins(), pass))

  if pass > 0 {
    ordered_by_low_digits(course, split, machine, pass - 1, a, b)
    one_more_digit(split.numbers[a], machine.working_bins(), pass - 1)
  }
}

proof fn digits_sort(course: Course, split: Split, machine: Machine, envelopes: [Precinct]) {
  require follows_digits(course, split, machine),
    split.sorts(envelopes),
    split.count <= weight(machine.working_bins(), course.bins.size)
  claim course.sorts(envelopes)

  prove every a in 0..envelopes.size {
    every b in 0..envelopes.size {
      envelopes[a] >= envelopes[b] or course.is_ahead(course.bins.size, a, b)
    }
  } by {
    ordered_by_low_digits(course, split, machine, course.bins.size, a, b)
  }
}

// Reads the bins that an envelope has gone to as the digits of a number.
spec fn spelled_number(course: Course, machine: Machine, pass: Int, envelope: Int) -> Int {
  decreases max(pass, 0)

  if pass <= 0 { return 0 }
  bin = course.bin(pass - 1, envelope)
  digit = bin - 1 - Int(machine.jammed is some(jammed) and jammed < bin)
  spelled_number(course, machine, pass - 1, envelope)
    + digit * weight(machine.working_bins(), pass - 1)
}

// Envelopes that go to the same bins in every pass are a sequence.
pub spec fn split_by(course: Course, machine: Machine, count: Int) -> Split {
  Split {
    numbers: range_list(0, count).map(at => spelled_number(course, machine, course.bins.size, at)),
    count: weight(machine.working_bins(), course.bins.size),
  }
}

// Any way of sorting a stack splits it into as many sequences as its passes' digits can number.
pub proof fn every_sort_is_a_split(course: Course, machine: Machine, envelopes: [Precinct]) {
  require course.keeps_to(machine, envelopes.size), course.sorts(envelopes)
  claim split_by(course, machine, envelopes.size).sorts(envelopes)

  split = split_by(course, machine, envelopes.size)
  prove every a in 0..envelopes.size { 0 <= split.numbers[a] < split.count } by {
    ordered_by_spelling(course, machine, envelopes.size, course.bins.size, a, a)
  }

  prove every a in 0..envelopes.size {
    every b in 0..envelopes.size {
      envelopes[a] >= envelopes[b] or split.numbers[a] + Int(a >= b) <= split.numbers[b]
    }
  } by {
    ordered_by_spelling(course, machine, envelopes.size, course.bins.size, a, b)
  }
}

// Gives each precinct the sequence of its first envelope.
pub spec fn numbering_by(course: Course, machine: Machine, extents: [Span]) -> Numbering {
  Numbering {
    numbers: extents.map(extent => spelled_number(course, machine, course.bins.size, extent.start)),
    count: weight(machine.working_bins(), course.bins.size),
  }
}

// The same goes for any way of gathering whole precincts into their groups.
pub proof fn every_gathering_is_a_numbering(
  course: Course,
  machine: Machine,
  envelopes: [Precinct],
  extents: [Span],
  groups: [Size],
) {
  require course.keeps_to(machine, envelopes.size), course.keeps_whole(envelopes)
  require course.gathers(envelopes, groups), are_extents(extents, envelopes, envelopes.size)
  claim numbering_by(course, machine, extents).gathers(extents, groups)

  (numbering, last) = (numbering_by(course, machine, extents), course.bins.size)
  prove every a in 0..envelopes.size {
    numbering.number(envelopes[a]) == spelled_number(course, machine, last, a)
  }

  prove every a in 0..envelopes.size { 0 <= numbering.number(envelopes[a]) < numbering.count } by {
    ordered_by_spelling(course, machine, envelopes.size, last, a, a)
  }

  prove every a in 0..envelopes.size {
    every b in 0..envelopes.size {
      course.is_ahead(last, a, b)
        == (numbering.number(envelopes[a]) + Int(a >= b) <= numbering.number(envelopes[b]))
    }
  } by {
    ordered_by_spelling(course, machine, envelopes.size, last, a, b)
  }

  // A precinct that began inside another, in the same sequence, would end inside it too.
  prove every outer in 0..extents.size {
    every inner in 0..extents.size {
      if extents[inner].end > 0
          and extents[outer].start < extents[inner].start < extents[outer].end {
        numbering.number(outer) != numbering.number(inner)
      }
    }
  }
}

proof fn ordered_by_spelling(
  course: Course,
  machine: Machine,
  count: Int,
  pass: Int,
  a: Int,
  b: Int,
) {
  require course.keeps_to(machine, count),
    0 <= pass <= course.bins.size,
    0 <= a < count,
    0 <= b < count
  decreases pass
  claim 0 <= spelled_number(course, machine, pass, a) < weight(machine.working_bins(), pass)
  claim 0 <= spelled_number(course, machine, pass, b) < weight(machine.working_bins(), pass)
  claim course.is_ahead(pass, a, b)
    == (spelled_number(course, machine, pass, a) + Int(a >= b)
      <= spelled_number(course, machine, pass, b))

  if pass > 0 { ordered_by_spelling(course, machine, count, pass - 1, a, b) }
}
