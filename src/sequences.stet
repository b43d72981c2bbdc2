// Splits a stack into the fewest sequences that are already in the right relative order.
//
// Picture walking from the front of the stack to the back, and picking out the first precinct's
// envelopes, then whichever of the second's are still ahead, and so on. A precinct can't be begun
// until the one before it is complete, so if some of its envelopes were passed, it takes a new walk
// from the front to get them. Each walk is a sequence, and laid end to end they're the sorted
// stack.
//
// Taking all that's ahead is never worse than leaving some, so no split has fewer sequences. It
// relies on a precinct's envelopes being interchangeable: in b a b, the last b follows a for free.
import ./part { Code, Unpacker }
import ./run_index { Index }
import ./stack { Precinct, Stack, Tally, count_before, end_of_last, readable_in }

part lemmas/sequences

// A search goes by at least this many envelopes in the time that it takes to index one.
const search_speedup = 16

// Where a precinct's envelopes belong. The first `passed` of them in the stack are in the sequence
// after `sequence`, and the rest are in `sequence` itself.
pub data Placement { sequence: Size, passed: Size }

// `placements` has an item for each precinct, including any that has no envelopes.
pub data Sequences { count: Size, placements: List<Placement> }

// Any way of giving each readable envelope one of `count` sequences.
pub spec data Split { numbers: List<Int>, count: Int }

// Says whether the sequences, laid end to end, have the precincts in order.
pub spec fn Split.sorts(self, envelopes: [Precinct]) -> Bool {
  opaque

  @count >= 0 and @numbers.size == envelopes.size and every a in 0..envelopes.size {
    0 <= @numbers[a] < @count and every b in 0..envelopes.size {
      envelopes[a] >= envelopes[b]
        or @numbers[a] < @numbers[b]
        or (@numbers[a] == @numbers[b] and a < b)
    }
  }
}

pub spec fn Sequences.split(self, envelopes: [Precinct]) -> Split {
  Split {
    numbers: range_list(0, envelopes.size).map(at => @number_of(envelopes, at)),
    count: @count,
  }
}

pub spec fn Sequences.number_of(self, envelopes: [Precinct], at: Int) -> Int {
  opaque

  precinct = envelopes.get(at) else return 0
  placement = @placements.get(precinct) else return 0
  placement.sequence + Int(count_before(envelopes, precinct, at) < placement.passed)
}

// Says whether the sequences sort the stack, and no way of splitting it has fewer.
pub spec fn Sequences.are_fewest(self, envelopes: [Precinct]) -> Bool {
  @split(envelopes).sorts(envelopes) and every other: Split {
    if other.sorts(envelopes) { @count <= other.count }
  }
}

// Says whether no precinct is split.
pub spec fn Sequences.are_whole(self) -> Bool {
  every placement in @placements { placement.passed == 0 }
}

pub fn Sequences.has_split_precinct(self) -> Bool {
  claim result == not @are_whole()

  @placements.any(placement => placement.passed > 0)
}

// Returns the stack's tally too, since the same sweep counts both.
pub fn find(stack: Stack) -> (Sequences, Tally) {
  claim result.0.are_fewest(stack.envelopes)

  // An ordered stack is at most one sequence.
  claim if stack.is_ordered() { result.0.count <= 1 }
  claim result.0.placements.size == stack.precinct_count and result.1.is_for(stack)

  search_limit = search_speedup * stack.sections.sum(section => section.part.run_count())
  marks = walk_by_search(stack, search_limit) catch SearchTooLong {} { walk_by_index(stack) }
  (tally, passed_by_precinct) = stack.tally_with_marks(marks)
  found = place(stack, tally.by_precinct, passed_by_precinct)
  proof walking_sorts(stack.envelopes, found)
  prove every other: Split {
    if other.sorts(stack.envelopes) { found.count <= other.count }
  } by {
    no_split_beats_walking(stack.envelopes, other, stack.precinct_count)
  }

  proof if stack.is_ordered() { one_walk_if_ordered(stack.envelopes, stack.precinct_count) }

  (found, tally)
}

fn place(stack: Stack, sizes: [Size], passed_by_precinct: [Size]) -> Sequences {
  proved require sizes.size == passed_by_precinct.size and every precinct in 0..sizes.size {
    sizes[precinct] == count_before(stack.envelopes, precinct, stack.readable)
      and passed_by_precinct[precinct] == passed_of(stack.envelopes, precinct)
  }

  claim result.placements.size == sizes.size and are_walked(stack.envelopes, result.placements)
  claim result.count
    == if stack.readable == 0 { 0 } else { walk_for(stack.envelopes, sizes.size) + 1 }

  var placements = List<Placement>(), sequence = 0
  for precinct, passed in passed_by_precinct {
    invariant sequence == walk_for(stack.envelopes, precinct)
    invariant placements.size == precinct and are_walked(stack.envelopes, placements)

    // If all of them were passed, the precinct isn't split, and just begins the next sequence.
    placements.push(
      if passed > 0 and passed == sizes[precinct] {
        Placement { sequence: sequence + 1, passed: 0 }
      } else {
        Placement { sequence, passed }
      }
    )

    if passed > 0 { sequence += 1 }
  }

  Sequences { count: if stack.readable == 0 { 0 } else { sequence + 1 }, placements }
}

// How many of a precinct's envelopes the walk has gone by when its turn comes.
spec fn passed_of(envelopes: [Precinct], precinct: Int) -> Int {
  count_before(envelopes, precinct, mark_for(envelopes, precinct))
}

// The number of the walk that's under way when a precinct's turn comes.
spec fn walk_for(envelopes: [Precinct], precinct: Int) -> Int {
  opaque

  decreases max(precinct, 0)
  claim result >= 0

  if precinct <= 0 { return 0 }
  walk_for(envelopes, precinct - 1) + Int(passed_of(envelopes, precinct - 1) > 0)
}

spec fn are_walked(envelopes: [Precinct], placements: [Placement]) -> Bool {
  every precinct in 0..placements.size {
    (placement, passed) = (placements[precinct], passed_of(envelopes, precinct))
    is_all_passed = 0 < passed == count_before(envelopes, precinct, envelopes.size)
    placement.sequence == walk_for(envelopes, precinct) + Int(is_all_passed)
      and placement.passed == if is_all_passed { 0 } else { passed }
  }
}

// How many envelopes the walk has gone by when a precinct's turn comes.
spec fn mark_for(envelopes: [Precinct], precinct: Int) -> Int {
  opaque

  decreases max(precinct, 0)
  claim result == 0 or (0 < result <= envelopes.size and envelopes[result - 1] < precinct)

  if precinct <= 0 { return 0 }
  walked = mark_for(envelopes, precinct - 1)
  passed = end_of_last(envelopes, precinct - 1, walked)
  if passed > 0 {
    passed
  } else {
    max(walked, end_of_last(envelopes, precinct - 1, envelopes.size))
  }
}

spec fn are_marks(envelopes: [Precinct], marks: [Size]) -> Bool {
  every precinct in 0..marks.size { marks[precinct] == mark_for(envelopes, precinct) }
}

type SearchTooLong {}

// Searches backward for each precinct, which needs no index. In a shuffled stack the next one is
// never far away. In others this could take quadratic time, so it goes by only `limit` envelopes.
fn walk_by_search(stack: Stack, limit: Size) -> List<Size> fails SearchTooLong {
  claim if succeeds {
    result.size == stack.precinct_count and are_marks(stack.envelopes, result)
  }

  codes = stack.sections.map(section => section.codes(stack.precinct_count))
  var left: Int = limit, unpackers = stack.sections.map(section => Unpacker.new(section.part))
  var marks = List<Size>(), walked = 0
  for precinct in 0..stack.precinct_count {
    invariant marks.size == precinct and are_marks(stack.envelopes, marks)
    invariant walked == mark_for(stack.envelopes, precinct) and can_search(stack, codes, unpackers)

    marks.push(walked)
    walked = search(stack, codes, edit unpackers, precinct, walked, edit left)
      else search(stack, codes, edit unpackers, precinct, stack.readable, edit left)
      else walked
  }

  marks
}

spec fn can_search(stack: Stack, codes: [List<Code?>], unpackers: [Unpacker]) -> Bool {
  codes.size == stack.sections.size
    and unpackers.size == codes.size
    and every number in 0..codes.size {
      identical(unpackers[number].part, stack.sections[number].part)
        and stack.sections[number].has_codes(codes[number])
    }
}

// Returns the position just past a precinct's last envelope that's ahead of `position`.
fn search(
  stack: Stack,
  codes: [List<Code?>],
  edit unpackers: [Unpacker],
  precinct: Precinct,
  position: Size,
  edit left: Int,
) -> Size? fails SearchTooLong {
  proved require can_search(stack, codes, unpackers)
  claim can_search(stack, codes, unpackers)
  claim if succeeds {
    result != 0 and (result else 0) == end_of_last(stack.envelopes, precinct, position)
  }

  for number, section in reverse stack.sections {
    invariant can_search(stack, codes, unpackers)
    invariant every at in readable_in(stack.sections, number)..min(position, stack.readable) {
      stack.envelopes[at] != precinct
    }

    prove section.has_envelopes(stack.envelopes) and section.has_codes(codes[number])
    code = codes[number][precinct] else continue
    end = min(position - section.start, section.part.readable)
    if end <= 0 { continue }
    found = unpackers[number].find_last(code, end)
    left -= end - (found else 0)
    if left < 0 { fail SearchTooLong {} }
    if found is some(at) { return some(section.start + at + 1) }
  }

  none
}

// A walk only stops at the end of a run, so never inside one.
fn walk_by_index(stack: Stack) -> List<Size> {
  claim result.size == stack.precinct_count and are_marks(stack.envelopes, result)

  index = Index.new(stack)
  var marks = List<Size>(), walked = 0
  for precinct in 0..stack.precinct_count {
    invariant marks.size == precinct and are_marks(stack.envelopes, marks)
    invariant walked == mark_for(stack.envelopes, precinct)

    marks.push(walked)
    walked = index.last_end(precinct, walked, stack.envelopes)
      else index.last_end(precinct, stack.readable, stack.envelopes)
      else walked
  }

  marks
}
