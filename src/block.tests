import random

test "codes come back at every width, however full the block is" {
  (largest, bits) = each(
    (255, Bits.eight),
    (256, Bits.twelve),
    (4095, Bits.twelve),
    (4096, Bits.sixteen),
    (65_535, Bits.sixteen),
  )
  var rng = random.new(1), bytes: List<u8> = [9, 9, 9], unpacked = buffer()
  var codes = List.filled_by(each(1, 2, 3, 101, most_codes), _ => u16(rng.below(largest)))
  codes[0] = u16(largest)
  block = Block.pack(codes, edit bytes)
  block.unpack(bytes, edit unpacked)
  expect unpacked[..block.size] == codes and block.bits == bits
}

test "a search finds the last match, wherever it is" {
  var codes = List.filled(150, ShortCode(0x105))
  expect find_last(codes, 5) is none
  for at in 0..codes.size {
    codes[at] = 5
    expect find_last(codes, 5) == at
  }
}
