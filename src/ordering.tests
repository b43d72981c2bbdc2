import random
import ./samples { for_each_small_case, made_up_extents, made_up_groups }
import ./whole

// fewest.tests compares that count with a search through every order.
fn expect_best(extents: [Span], groups: [Size]) {
  order = best_order(extents, groups)
  for end in groups {
    expect order[..end].sorted() == List<Size>.filled_by(end, at => at)
  }

  expect whole.sequences_for(order.map(precinct => extents[precinct])).count
    == fewest.sequence_count(extents, groups)
}

test "the order is allowed and has the fewest sequences, however a few precincts overlap" {
  set_time_limit(120s)
  for_each_small_case(each(1..=4), expect_best)
}

test "the order is allowed and has the fewest sequences, for hundreds of precincts" (seed: u32) {
  var rng = random.new(seed)
  for largest in [2, 4, 8, 30, 300] {
    extents = made_up_extents(edit rng, rng.below(300))
    expect_best(extents, made_up_groups(edit rng, extents.size, largest))
  }
}
