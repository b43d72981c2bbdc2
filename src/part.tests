import random

fn part_of(codes: [Code]) -> Part {
  var builder = Builder.new()
  for code in codes { builder.add(code, 1) }
  builder.finish()
}

fn Part.visited(self) -> List<Code> {
  var codes = List<Code>()
  @each_run((code, span) => {
    expect span.start == codes.size
    codes.grow_by(span.size(), code)
  })

  codes
}

test "codes come back at every width, however full the last block is" {
  largest = each(255, 256, 4095, 4096, 65_535, 65_536, 0xffff_ffff)
  var rng = random.new(1)
  var codes =
    List.filled_by(each(1, 2, 3, 100, block.most_codes + 1), _ => Code(rng.below(largest)))
  codes[0] = Code(largest)
  expect part_of(codes).visited() == codes
}

// A code that's added singly may need more than 16 bits.
type Step = add(u16, Bool, u8) | in_bulk(List<u16>) | unreadable

test "envelopes stay in order, however they're added" (steps: List<Step>) {
  var builder = Builder.new(), wanted = List<Code>(), gaps = List<Int>()
  for step in steps {
    match step {
      :add(low, is_long, count) => {
        code = Code(low) | (Code(Int(is_long)) << 16)
        builder.add(code, count)
        wanted.grow_by(count, code)
      }
      :in_bulk(codes) => {
        count = builder.add_codes((edit room) => {
          size = min(codes.size, room.size)
          room[..size].copy_from(codes[..size])
          size
        })

        for code in codes[..count] { wanted.push(code) }
      }
      :unreadable => {
        builder.add_unreadable()
        gaps.push(wanted.size)
      }
    }
  }

  part = builder.finish()
  expect part.visited() == wanted and part.gaps.size == gaps.size
  for number, gap in gaps { expect part.unreadable_position(number) == gap + number }
}

test "runs of any length come back" (runs: List<(Code, u8)>) {
  codes = runs.flat_map(run => List.filled(run.1, run.0))
  expect part_of(codes).visited() == codes
}

test "a long run is kept as one stretch, even across unreadable envelopes" {
  var builder = Builder.new()
  builder.add_unreadable()
  builder.add(7, 3)
  builder.add_unreadable()
  builder.add(7, 1000)
  part = builder.finish()
  expect part.stretch(0) == Stretch { span: Span { start: 0, end: 1003 }, content: :run(7) }
  expect part.unreadable_position(0) == 0 and part.unreadable_position(1) == 4
}

test "a search finds the last of a code, and not one that only ends in the same byte" (seed: u32) {
  var rng = random.new(seed), codes = List<Code>()
  choices = [Code(5), 0x105, 0xf05, 0x1005, 0x1_0005, 0x100_0005][..1 + rng.below(6)].list()
  for _ in 0..rng.below(60) {
    codes.grow_by(if rng.chance(0.1) { 40 } else { 1 }, choices[rng.below(choices.size)])
  }

  part = part_of(codes)
  var unpacker = Unpacker.new(part)
  for code in choices {
    for end in 0..=codes.size {
      expect unpacker.find_last(code, end) == codes[..end].find_last(code)
    }
  }
}

test "codes that are added in bulk never get ahead of the first long one" {
  var builder = Builder.new(), wanted: List<Code> = [1, 2, 3, 4, 5, 65_536]
  for code in wanted { builder.add(code, 1) }
  expect builder.is_mixed()

  count = builder.add_codes((edit codes) => {
    codes[0] = 7
    1
  })

  wanted.grow_by(count, 7)
  expect builder.finish().visited() == wanted
}
