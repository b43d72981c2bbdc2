// Sequences are numbered in a base equal to the number of bins. Each pass sorts by one digit,
// starting with the last, so there are as many passes as the largest number has digits.

// With one bin, a pass would leave the stack as it was.
pub type Base = Int where it >= 2, "has to be 2 or more"

pub fn passes_needed(sequences: Size, base: Base) -> Size {
  // There are enough digits to number every sequence, and with one fewer there wouldn't be.
  claim sequences <= base.power(result)
  claim result == 0 or base.power(result - 1) < sequences
  claim (result == 0) == (sequences <= 1)

  var passes = 0, piles = sequences
  while piles > 1 {
    invariant (piles - 1) * base.power(passes) < sequences <= piles * base.power(passes)

    piles = piles.ceil_div(base)
    passes += 1
  }

  passes
}

// Returns the digit of a sequence's number that a pass sorts by. The first pass is 0.
pub fn digit(sequence: Size, base: Base, pass: Size) -> Size {
  claim result < base and result == digit_of(sequence, base, pass)

  sequence / base.pow(pass) % base
}

pub spec fn digit_of(number: Int, base: Base, pass: Int) -> Int {
  opaque

  number / weight(base, pass) % base
}

// What a 1 is worth in a pass's digit.
pub spec fn weight(base: Base, pass: Int) -> Int {
  claim result >= 1

  base.power(pass)
}
