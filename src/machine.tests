test "the digits step over a jammed bin" {
  for (jammed, wanted) in [(1, [2, 3, 4]), (2, [1, 3, 4]), (3, [1, 2, 4]), (4, [1, 2, 3])] {
    machine = Machine { bins: 4, capacity: 1, jammed }
    for digit, bin in wanted {
      expect machine.bin_for(digit, 0) == bin and machine.bin_for(3 * digit, 1) == bin
    }
  }
}
