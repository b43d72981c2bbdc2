import random
import ./helpers { Envelope, precinct_count, spell, stack_from, stack_of }
import ./samples { made_up }

// Returns the letters of each sequence that `find` describes, from front to back.
fn found_in(letters: Str) -> List<Text> {
  (sequences, _) = find(stack_of(letters, precinct_count))
  var found = List<Text>.filled(sequences.count, ""), seen = List.filled(precinct_count, 0)
  for letter in letters.bytes {
    if letter == '?' { continue }
    precinct = letter - 'a'
    placement = sequences.placements[precinct]
    found[placement.sequence + Int(seen[precinct] < placement.passed)].push(letter)
    seen[precinct] += 1
  }

  found
}

test found_in {
  ""        => []
  "??"      => []
  "aab?ccf" => ["aabccf"]
  "cba"     => ["a", "b", "c"]
  "adbecf"  => ["abc", "def"]
  "bab"     => ["ab", "b"]
  "bcabc"   => ["ab", "bcc"]
  "fa"      => ["a", "f"]
}

// Walks through the stack again and again, and takes each envelope that can come next.
fn found_by_walking(letters: Str) -> List<Text> {
  var left = letters.bytes.filter(letter => letter != '?'), walks = List<Text>()
  while not left.is_empty() {
    var walk = "", position = 0
    while position < left.size {
      if left.min() == left[position] { walk.push(left.remove(position)) } else { position += 1 }
    }

    walks.push(walk)
  }

  walks
}

test "finds what repeated walks through the stack find" (envelopes: List<Envelope>) {
  letters = spell(envelopes)
  expect found_in(letters) == found_by_walking(letters)
}

test "searching and indexing walk the same way" (seed: u32, part_size: u8) {
  var rng = random.new(seed)
  precincts = 1 + rng.below(30)
  stack = stack_from(made_up(edit rng, 600, precincts), precincts, Int(part_size) + 1)
  expect walk_by_search(stack, 1 << 40) == walk_by_index(stack)
}

test "a search gives up at its limit" {
  expect walk_by_search(stack_of("abcdef"), 10) fails SearchTooLong {}
}
