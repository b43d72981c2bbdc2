test passes_needed {
  0, 1                     => 0
  1, 1                     => 0
  0, 2                     => 0
  1, 2                     => 0
  2, 2                     => 1
  3, 2                     => 2
  1000, 10                 => 3
  1001, 10                 => 4
  1 << 56, 2               => 56
  1 << 56, Int.max_value() => 1
}

test "the passes' digits spell a sequence's number" (sequence: u32, base: Base) {
  if base == 1 and sequence > 0 {
    expect passes_needed(Int(sequence) + 1, base) fails TooFewBins {}
    return
  }

  var number = 0
  for pass in reverse 0..passes_needed(Int(sequence) + 1, base) {
    expect digit(sequence, base, pass) < base
    number = number * base + digit(sequence, base, pass)
  }

  expect number == sequence
}
