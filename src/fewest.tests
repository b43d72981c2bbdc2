import random
import ./helpers { stack_of }
import ./samples { for_each_small_case, made_up_extents, made_up_groups }
import ./whole

// The groups are written as in "ab c".
fn count_for(letters: Str, listed: Str) -> Size {
  groups = listed.words().map(word => Size(word[word.size - 1] - 'a' + 1))
  sequence_count(whole.extents_in(stack_of(letters)), groups)
}

test count_for {
  "", "ab c"           => 0
  "cba", "a b c"       => 3
  "cba", "abc"         => 1
  "abcabc", "abc"      => 3
  "badc", "ab cd"      => 1  // A sequence runs on into the next group.
  "bafe", "ab cd ef"   => 1  // It does so past a group with no envelopes, too.
  "bacb", "ab c"       => 2  // The precinct that ends first goes last, so that c can follow it.
  "cabdc", "a bc d"    => 3  // b can follow a, or go just before d, but not both.
  "cabdbec", "a bcd e" => 3
  "cabcdeb", "a bcd e" => 2
}

// Tries every precinct that may come next. It knows nothing of reaches, and only merges orders
// that have used the same precincts and finished with the same one.
fn count_by_search(extents: [Span], groups: [Size]) -> Int {
  beyond = Int.max_value()  // The first precinct begins a sequence.
  var counts = Map.of_pairs([((0, beyond), 0)]), start = 0
  for end in groups {
    members = List.filled_by(end - start, at => start + at).filter(at => extents[at].size() > 0)
    for _ in members {
      for (used, walked), count in replace(edit counts, Map()) {
        for next in members {
          if (used & (1 << next)) != 0 { continue }
          edit least = counts.get_or_insert((used | (1 << next), extents[next].end), beyond)
          least = min(least, count + Int(extents[next].start < walked))
        }
      }
    }

    start = end
  }

  counts.values().min() else panic("there's always an order")
}

test "the count is the true minimum, however a few precincts overlap and are grouped" {
  set_time_limit(120s)
  for_each_small_case(each(1..=4), (extents, groups) => {
    expect sequence_count(extents, groups) == count_by_search(extents, groups)
  })
}

test "the count is the true minimum for dozens of precincts" (seed: u32) {
  var rng = random.new(seed)
  for _ in 0..10 {
    extents = made_up_extents(edit rng, rng.below(40))
    groups = made_up_groups(edit rng, extents.size, 7)
    expect sequence_count(extents, groups) == count_by_search(extents, groups)
  }
}
