import ./packed { Packed }

// A precinct's place in a list of precincts, counting from 0.
pub type Precinct = Size

// The precinct of each envelope, or none if it's unreadable. Position 0 is the front, which is fed
// first. Nothing else is kept, since a sorter treats the envelopes of one precinct alike.
//
// The code for an unreadable envelope is 0, and any other's is its precinct plus one.
pub type Stack { codes: Packed }

pub fn Stack.new() -> Stack { Stack.blank(0, 0) }

// Returns a stack of unreadable envelopes, each of which can be set to any of the precincts.
pub fn Stack.blank(size: Size, precinct_count: Size) -> Stack {
  Stack { codes: Packed.zeros(size, precinct_count) }
}

pub inline fn Stack.size(self) -> Size { @codes.size }

pub inline fn Stack.get(self, position: Int) -> Precinct? {
  code = @codes.get(position)
  if code == 0 { none } else { code - 1 }
}

pub inline fn Stack.set(edit self, position: Int, precinct: Precinct) {
  @codes.set(position, precinct + 1)
}

pub fn Stack.push(edit self, envelope: Precinct?) {
  @codes.push(if envelope is some(precinct) { precinct + 1 } else { 0 })
}

// How many envelopes of each kind a stack has.
pub data Tally { by_precinct: List<Size>, unreadable: Size }

pub fn Stack.tally(self, precinct_count: Size) -> Tally {
  var tally = Tally { by_precinct: List.filled(precinct_count, 0), unreadable: 0 }
  for position in 0..@size() {
    match @get(position) {
      some(precinct) => tally.by_precinct[precinct] += 1
      none => tally.unreadable += 1
    }
  }

  tally
}
