import random
import ./helpers { envelopes_of, stack_from, stack_of }
import ./samples { made_up }

test "a stack gives back what was pushed" (seed: u32, part_size: u8) {
  var rng = random.new(seed)
  envelopes = made_up(edit rng, 500, 5)
  expect envelopes_of(stack_from(envelopes, 5, Int(part_size) + 1)) == envelopes
}

test "a tally counts each precinct, and the unreadable" {
  tally = stack_of("ca?c", 4).tally()
  expect tally.by_precinct == [1, 0, 2, 0] and tally.unreadable == 1
}

test "a tally counts what's ahead of each precinct's mark" (seed: u32, part_size: u8) {
  var rng = random.new(seed)
  envelopes = made_up(edit rng, 500, 5)
  readable = envelopes.filter_map(envelope => envelope)
  marks = List<Size>.filled_by(5, _ => rng.below(readable.size + 1))
  (tally, ahead) = stack_from(envelopes, 5, Int(part_size) + 1).tally_with_marks(marks)
  for precinct, mark in marks {
    expect tally.by_precinct[precinct] == readable.count(each => each == precinct)
    expect ahead[precinct] == readable[..mark].count(each => each == precinct)
  }
}
