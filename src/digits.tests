fn expect_written(number: Size) {
  var text = List.filled(1 + most_bytes, u8('>'))
  plain_end = write(edit text, 1, number)
  expect text[..plain_end] == ">{number}".bytes

  end = write_with_commas(edit text, 1, number)
  expect text[..end] == ">{number.with_commas()}".bytes
}

test "numbers are written as std writes them" (number: Size) { expect_written(number) }

test "numbers on each side of a power of ten, and the largest, are written as std writes them" {
  expect_written(10.pow(each(0..=16)) - each(0, 1))
  expect_written(1 << 56)
}
