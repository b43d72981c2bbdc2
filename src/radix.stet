// Sequences are numbered in a base equal to the number of bins. Each pass sorts by one digit,
// starting with the last, so there are as many passes as the largest number has digits.

// With one bin, a pass would leave the stack as it was.
pub type Base = Int where it >= 2, "has to be 2 or more"

pub fn passes_needed(sequences: Size, base: Base) -> Size {
  var passes = 0, piles = sequences
  while piles > 1 {
    piles = piles.ceil_div(base)
    passes += 1
  }

  passes
}

// Returns the digit of a sequence's number that a pass sorts by. The first pass is 0.
pub fn digit(sequence: Size, base: Base, pass: Size) -> Size { sequence / base.pow(pass) % base }
