import random

fn part_of(codes: [Code]) -> Part {
  var builder = Builder.new()
  for code in codes { builder.add(code, 1) }
  builder.finish()
}

fn Part.codes(self) -> List<Code> {
  var codes = List<Code>()
  @each_run((code, span) => {
    expect span.start == codes.size
    codes.grow_by(span.size(), code)
  })

  codes
}

test "codes come back at every width, however full the last block is" {
  largest = each(255, 256, 4095, 4096, 65_535, 65_536, 0xffff_ffff)
  var rng = random.new(1)
  var codes =
    List.filled_by(each(1, 2, 3, 100, block.most_codes + 1), _ => Code(rng.below(largest)))
  codes[0] = Code(largest)
  expect part_of(codes).codes() == codes
}

test "runs of any length come back" (runs: List<(Code, u8)>) {
  codes = runs.flat_map(run => List.filled(run.1, run.0))
  expect part_of(codes).codes() == codes
}

test "a long run is kept whole, even across unreadable envelopes" {
  var builder = Builder.new()
  builder.add_unreadable()
  builder.add(7, 3)
  builder.add_unreadable()
  builder.add(7, 1000)
  part = builder.finish()
  expect part.stretch(0) == Stretch { span: Span { start: 0, end: 1003 }, content: :run(7) }
  expect part.unreadable_position(0) == 0 and part.unreadable_position(1) == 4
}

test "a search finds the last of a code, and not one that only ends in the same byte" (seed: u32) {
  var rng = random.new(seed), codes = List<Code>()
  choices = [Code(5), 0x105, 0xf05, 0x1005, 0x1_0005, 0x100_0005][..1 + rng.below(6)].list()
  for _ in 0..rng.below(60) {
    codes.grow_by(if rng.chance(0.1) { 40 } else { 1 }, choices[rng.below(choices.size)])
  }

  part = part_of(codes)
  var unpacker = Unpacker.new(part)
  for code in choices {
    for end in 0..=codes.size {
      expect unpacker.find_last(code, end) == codes[..end].find_last(code)
    }
  }
}
