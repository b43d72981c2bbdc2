// Sequences are numbered in a base equal to the number of working bins. Each pass sorts by one
// digit, starting with the last, so there are as many passes as the largest number has digits.

pub type Base = Int where it >= 1

// With one bin, a pass would leave the stack as it was.
pub data TooFewBins {}

pub fn passes_needed(sequences: Size, base: Base) -> Size fails TooFewBins {
  claim fails == (base == 1 and sequences > 1)

  // There are enough digits to number every sequence, and with one fewer there wouldn't be.
  claim if succeeds { sequences <= base.power(result) }
  claim if succeeds { result == 0 or base.power(result - 1) < sequences }
  claim if succeeds { (result == 0) == (sequences <= 1) }

  if base == 1 and sequences > 1 { fail TooFewBins {} }

  var passes = 0, piles = sequences
  while piles > 1 {
    invariant (piles - 1) * base.power(passes) < sequences <= piles * base.power(passes)

    piles = piles.ceil_div(base)
    passes += 1
  }

  passes
}

// Returns the digit of a sequence's number that a pass sorts by. The first pass is 0.
pub fn digit(sequence: Size, base: Base, pass: Size) -> Size {
  claim result < base and result == digit_of(sequence, base, pass)

  sequence / base.pow(pass) % base
}

pub spec fn digit_of(number: Int, base: Base, pass: Int) -> Int {
  opaque

  number / weight(base, pass) % base
}

// What a 1 is worth in a pass's digit.
pub spec fn weight(base: Base, pass: Int) -> Int {
  claim result >= 1

  base.power(pass)
}
