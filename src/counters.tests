test "envelopes are counted in every pass, until one has no allowance" {
  pass_count = each(1..=6)
  (short_pass, allowed) = (each(0..pass_count), each(0..=9))
  var counters = Counters.new(List.filled(pass_count + 1, 0), pass_count, 1)
  for pass in 0..pass_count {
    counters.set(pass + 1, 100, if pass == short_pass { allowed } else { 1 << 40 })
    counters.set_route(0, pass, pass + 1)
  }

  expect counters.add_while_allowed([0; 9]) == allowed
  for pile in 1..=pass_count { expect counters.next_place(pile) == 100 + allowed }
}

test "a code with no route isn't counted, and nor is any if there are too many piles" {
  var counters = Counters.new(List.filled(each(2, most_piles + 1), 0), 1, 2)
  counters.set(1, 0, 5)
  counters.set_route(0, 0, 1)
  expect counters.add_while_allowed([0, 1, 0]) == Int(counters.limits.size == 2)
}
