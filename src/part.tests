import random

fn part_of(codes: [Code]) -> Part {
  var builder = Builder.new()
  for code in codes { builder.add(code, 1) }
  builder.finish()
}

fn Part.codes(self) -> List<Code> {
  var codes = List<Code>()
  @each_run((code, span) => {
    expect span.start == codes.size
    codes.grow_by(span.size(), code)
  })

  codes
}

test "codes come back at every width, however full the last block is" {
  (largest, bits) =
    each((255, 8), (256, 12), (4095, 12), (4096, 16), (65_535, 16), (65_536, 24), (0xffff_ffff, 32))
  var rng = random.new(1)
  var codes = List.filled_by(each(1, 2, 3, 100, block_size + 1), _ => Code(rng.below(largest)))
  codes[0] = Code(largest)
  part = part_of(codes)
  expect part.codes() == codes and part.blocks[0].bits == bits
}

test "runs of any length come back" (runs: List<(Code, u8)>) {
  codes = runs.flat_map(run => List.filled(run.1, run.0))
  expect part_of(codes).codes() == codes
}

test "a long run is kept whole, even across unreadable envelopes" {
  var builder = Builder.new()
  builder.add_unreadable()
  builder.add(7, 3)
  builder.add_unreadable()
  builder.add(7, 1000)
  part = builder.finish()
  expect part.stretches == [Stretch { end: 1003, content: :run(7) }]
  expect part.unreadable_position(0) == 0 and part.unreadable_position(1) == 4
}
