// Splits a stack into the fewest sequences that are already in the right relative order.
//
// Picture walking from the front of the stack to the back, and picking out the first precinct's
// envelopes, then whichever of the second's are still ahead, and so on. A precinct can't be begun
// until the one before it is complete, so if some of its envelopes were passed, it takes a new walk
// from the front to get them. Each walk is a sequence, and laid end to end they're the sorted
// stack.
//
// Taking all that's ahead is never worse than leaving some, so no split has fewer sequences. It
// relies on a precinct's envelopes being interchangeable: in b a b, the last b follows a for free.
import ./packed { Packed }
import ./part { Unpacker }
import ./stack { Precinct, Stack, Tally }

// A search goes by at least this many envelopes in the time that it takes to index one.
const search_speedup = 16

// Where a precinct's envelopes belong. The first `passed` of them in the stack are in the sequence
// after `sequence`, and the rest are in `sequence` itself.
pub data Placement { sequence: Size, passed: Size }

// `placements` has an item for each precinct, including any that has no envelopes.
pub data Sequences { count: Size, placements: List<Placement> }

// Returns the stack's tally too, since the same sweep counts both.
pub fn find(stack: Stack) -> (Sequences, Tally) {
  search_limit = search_speedup * stack.sections.sum(section => section.part.run_count())
  marks = walk_by_search(stack, search_limit) catch SearchTooLong {} { walk_by_index(stack) }
  (tally, passed_by_precinct) = stack.tally(marks)
  var placements = List<Placement>(), sequence = 0
  for precinct, passed in passed_by_precinct {
    // If all of them were passed, the precinct isn't split, and just begins the next sequence.
    placements.push(
      if passed > 0 and passed == tally.by_precinct[precinct] {
        Placement { sequence: sequence + 1, passed: 0 }
      } else {
        Placement { sequence, passed }
      }
    )

    if passed > 0 { sequence += 1 }
  }

  (Sequences { count: if stack.readable == 0 { 0 } else { sequence + 1 }, placements }, tally)
}

// Returns, for each precinct, how many envelopes the walk has gone by when its turn comes.
// `last_end` gives the position just past a precinct's last envelope that's ahead of a position.
inline fn walk<E>(stack: Stack, last_end: fn(Precinct, Size) -> Size? fails E) -> List<Size> {
  var marks = List<Size>(), walked = 0
  for precinct in 0..stack.precinct_count {
    marks.push(walked)
    walked = last_end(precinct, walked) else last_end(precinct, stack.readable) else walked
  }

  marks
}

type SearchTooLong {}

// Searches backward for each precinct, which needs no index. In a shuffled stack the next one is
// never far away. In others this could take quadratic time, so it goes by only `limit` envelopes.
fn walk_by_search(stack: Stack, limit: Size) -> List<Size> fails SearchTooLong {
  codes = stack.sections.map(section => section.codes(stack.precinct_count))
  var searched = 0, unpackers = stack.sections.map(section => Unpacker.new(section.part))
  walk(stack, (precinct, position) => {
    for number, section in reverse stack.sections {
      code = codes[number][precinct] else continue
      end = min(position - section.start, section.part.readable)
      if end <= 0 { continue }
      found = unpackers[number].find_last(code, end)
      searched += end - (found else 0)
      if searched > limit { fail SearchTooLong {} }
      if found is some(at) { return some(section.start + at + 1) }
    }

    none
  })
}

// Lists where each precinct's runs end. A walk only stops at the end of a run, so never inside one.
fn walk_by_index(stack: Stack) -> List<Size> {
  var starts = List<Size>.filled(stack.precinct_count + 1, 0)
  stack.each_run((precinct, _) => { starts[precinct + 1] += 1 })
  for precinct in 0..stack.precinct_count { starts[precinct + 1] += starts[precinct] }

  var ends = Packed.zeros(starts[stack.precinct_count], stack.readable), next = copy starts
  stack.each_run((precinct, span) => {
    ends.set(next[precinct], span.end)
    next[precinct] += 1
  })

  walk(stack, (precinct, position) => {
    beyond = ends.find_above(position, starts[precinct], starts[precinct + 1])
    if beyond == starts[precinct] { none } else { some(ends.get(beyond - 1)) }
  })
}
