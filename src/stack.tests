import ./helpers { letters_of, stack_of }

test "a stack gives back what was pushed" (envelopes: List<u32?>) {
  var stack = Stack.new()
  for envelope in envelopes { stack.push(envelope.map(precinct => Int(precinct))) }
  expect stack.size() == envelopes.size
  for position, envelope in envelopes {
    expect stack.get(position) == envelope.map(precinct => Int(precinct))
  }
}

test "a blank stack has room for its last precinct" {
  precinct_count = each(1, 255, 256, 65_535, 65_536)
  var stack = Stack.blank(2, precinct_count)
  stack.set(0, precinct_count - 1)
  expect stack.get(0) == precinct_count - 1 and stack.get(1) is none
}

test "a tally counts each precinct, and the unreadable" {
  stack = stack_of("ca?c")
  expect letters_of(stack) == "ca?c"
  expect stack.tally(4) == Tally { by_precinct: [1, 0, 2, 0], unreadable: 1 }
}
