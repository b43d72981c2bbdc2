// Lemmas that walking sorts the stack, in the fewest sequences.
part of sequences

// The number of the walk that picks an envelope up.
spec fn walk_of(envelopes: [Precinct], at: Int) -> Int {
  precinct = envelopes.get(at) else return 0
  walk_for(envelopes, precinct) + Int(at < mark_for(envelopes, precinct))
}

// When a precinct's turn comes, all of the earlier ones' envelopes have been picked up.
proof fn none_is_left_behind(envelopes: [Precinct], at: Int, precinct: Int) {
  require 0 <= at < envelopes.size, envelopes[at] < precinct
  decreases precinct
  claim walk_of(envelopes, at) + Int(at >= mark_for(envelopes, precinct))
    <= walk_for(envelopes, precinct)

  if envelopes[at] < precinct - 1 { none_is_left_behind(envelopes, at, precinct - 1) }
}

proof fn placed_as_walked(envelopes: [Precinct], found: Sequences, at: Int) {
  require are_walked(envelopes, found.placements),
    0 <= at < envelopes.size,
    envelopes[at] < found.placements.size
  claim found.number_of(envelopes, at) == walk_of(envelopes, at)
}

proof fn walking_sorts(envelopes: [Precinct], found: Sequences) {
  require are_walked(envelopes, found.placements),
    every precinct in envelopes { precinct < found.placements.size }
  require envelopes.is_empty() or found.count == walk_for(envelopes, found.placements.size) + 1
  claim found.split(envelopes).sorts(envelopes)

  numbers = found.split(envelopes).numbers
  prove every at in 0..envelopes.size { numbers[at] == walk_of(envelopes, at) < found.count } by {
    placed_as_walked(envelopes, found, at)
    none_is_left_behind(envelopes, at, found.placements.size)
  }

  prove every a in 0..envelopes.size {
    every b in 0..envelopes.size {
      if envelopes[a] < envelopes[b] { numbers[a] + Int(a >= b) <= numbers[b] }
    }
  } by {
    none_is_left_behind(envelopes, a, envelopes[b])
  }
}

// In any split, the envelope that the walk picked up last is in at least as late a sequence.
proof fn no_split_beats_walking(envelopes: [Precinct], other: Split, precinct: Int) {
  require other.numbers.size == envelopes.size, other.sorts(envelopes), precinct >= 0
  decreases precinct
  claim walk_for(envelopes, precinct)
    <= (other.numbers.get(mark_for(envelopes, precinct) - 1) else 0)

  if precinct > 0 { no_split_beats_walking(envelopes, other, precinct - 1) }
}

proof fn one_walk_if_ordered(envelopes: [Precinct], precinct: Int) {
  require stack.are_ordered(envelopes, envelopes.size), precinct >= 0
  decreases precinct
  claim walk_for(envelopes, precinct) == 0

  if precinct > 0 { one_walk_if_ordered(envelopes, precinct - 1) }
}
