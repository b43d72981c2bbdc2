import ./helpers { precinct_count, stack_of }

// Returns the precincts of each sequence, from front to back.
fn found_in(letters: Str) -> List<Text> {
  sequences = sequences_for(extents_in(stack_of(letters, precinct_count)))
  var found = List<Text>.filled(sequences.count, "")
  for precinct, placement in sequences.placements {
    letter = 'a' + u8(precinct)
    if letters.bytes.has(letter) { found[placement.sequence].push(letter) }
  }

  found
}

test found_in {
  ""        => []
  "??"      => []
  "aab?ccf" => ["abcf"]
  "cba"     => ["a", "b", "c"]
  "adbecf"  => ["abc", "def"]
  "bab"     => ["a", "b"]
  "aba"     => ["a", "b"]
  "bcabc"   => ["a", "b", "c"]
  "fb"      => ["b", "f"]
}
