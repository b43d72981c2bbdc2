// Splits a stack into the fewest sequences that are already in the right relative order.
//
// Picture walking from the front of the stack to the back, and picking out the first precinct's
// envelopes, then whichever of the second's are still ahead, and so on. A precinct can't be begun
// until the one before it is complete, so if some of its envelopes were passed, it takes a new walk
// from the front to get them. Each walk is a sequence, and laid end to end they're the sorted
// stack.
//
// Taking all that's ahead is never worse than leaving some, so no split has fewer sequences. It
// relies on a precinct's envelopes being interchangeable: in b a b, the last b follows a for free.
import ./packed { Packed }
import ./stack { Stack, Tally }

// Where a precinct's envelopes belong. The first `passed` of them in the stack are in the sequence
// after `sequence`, and the rest are in `sequence` itself.
pub data Placement { sequence: Size, passed: Size }

// `placements` has an item for each precinct, including any that has no envelopes.
pub data Sequences { count: Size, placements: List<Placement> }

pub fn find(stack: Stack, tally: Tally) -> Sequences {
  positions = positions_by_precinct(stack, tally)
  var placements = List<Placement>()
  var sequence = 0, walked = 0  // This walk has gone by the first `walked` envelopes.
  var start = 0
  for envelopes in tally.by_precinct {
    var passed = 0
    while passed < envelopes and positions.get(start + passed) < walked { passed += 1 }

    if passed == 0 {
      placements.push(Placement { sequence, passed })
      if envelopes > 0 { walked = positions.get(start + envelopes - 1) + 1 }
    } else {
      // If all of them were passed, the precinct isn't split, and just begins the next sequence.
      placements.push(
        if passed == envelopes {
          Placement { sequence: sequence + 1, passed: 0 }
        } else {
          Placement { sequence, passed }
        }
      )

      sequence += 1
      walked = positions.get(start + passed - 1) + 1
    }

    start += envelopes
  }

  Sequences { count: if positions.size == 0 { 0 } else { sequence + 1 }, placements }
}

// Returns the positions of the first precinct's envelopes from front to back, then those of the
// second, and so on. Searching the stack for each precinct would take quadratic time.
fn positions_by_precinct(stack: Stack, tally: Tally) -> Packed {
  var next_slots = List<Size>(), readable = 0
  for envelopes in tally.by_precinct {
    next_slots.push(readable)
    readable += envelopes
  }

  var positions = Packed.zeros(readable, stack.size())
  for position in 0..stack.size() {
    precinct = stack.get(position) else continue
    positions.set(next_slots[precinct], position)
    next_slots[precinct] += 1
  }

  positions
}
