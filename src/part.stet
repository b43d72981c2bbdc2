// Stores consecutive envelopes compactly. Each readable one is a code, which stands for its
// precinct. A long run of one code is kept as its length, and other codes take as few bits as fit.
//
// Positions count only the readable envelopes, from 0, unless they're said to be in the scan.
import ./packed { Packed }

pub type Code = u32

// The most codes in a block. They're unpacked together, and should then fit in the fastest cache.
pub const block_size = 4096

// A shorter run would take more room by itself than in a block.
const shortest_run = 32

// The envelopes at positions from `start` up to, but not including, `end`.
pub data Span { start: Size, end: Size }

pub fn Span.size(self) -> Size { @end - @start }

// The envelopes from the end of the stretch before, up to `end`.
pub data Stretch { end: Size, content: Content }
pub type Content = run(Code) | block(u32)

// A block's codes start at `offset` in its part's bytes: first the lowest byte of each, then the
// next byte of each, and so on. With 12 bits, the two halves of the block share the second bytes.
data Block { offset: Size, size: u16, bits: u8 }

// `gaps` has, for each unreadable envelope, how many readable ones are ahead of it.
pub type Part {
  pub readonly stretches: List<Stretch> = [],
  blocks: List<Block> = [],
  bytes: List<u8> = [],
  pub readonly gaps: Packed = Packed.zeros(0, 0),
}

pub fn Part.readable(self) -> Size { @stretches.last()?.end else 0 }

// Returns about how many steps `each_run` takes.
pub fn Part.run_count(self) -> Size { @stretches.size + @blocks.sum(block => Int(block.size)) }

// Returns the position in the scan of an unreadable envelope. The first of them is 0.
pub fn Part.unreadable_position(self, number: Size) -> Size { @gaps.get(number) + number }

// Calls `visit` with the envelopes' codes, from front to back. A run may come in several pieces.
pub inline fn Part.each_run<E>(self, visit: fn(Code, Span) fails E) {
  var codes = List.filled(block_size, Code(0)), start = 0
  for stretch in @stretches {
    match stretch.content {
      :run(code) => visit(code, Span { start, end: stretch.end })
      :block(number) => for at, code in codes[..@unpack(number, edit codes)] {
        visit(code, Span { start: start + at, end: start + at + 1 })
      }
    }

    start = stretch.end
  }
}

// Returns the last position ahead of `end` that has this code.
pub fn Part.find_last(self, code: Code, end: Size) -> Size? {
  last = @stretches.partition_point(stretch => stretch.end < end)
  for number in reverse 0..min(last + 1, @stretches.size) {
    start = if number == 0 { 0 } else { @stretches[number - 1].end }
    size = min(end, @stretches[number].end) - start
    match @stretches[number].content {
      :run(found) => if found == code and size > 0 { return start + size - 1 }
      :block(block) => if @find_last_in(@blocks[block], code, size) is some(at) {
        return start + at
      }
    }
  }

  none
}

// Searches the codes' lowest bytes, and only looks at the rest of one that matches.
fn Part.find_last_in(self, block: Block, code: Code, end: Size) -> Size? {
  bytes = @bytes[block.offset..]
  var at = end
  loop {
    at = try bytes[..at].find_last(u8.wrap(code))
    if block.code_at(bytes, at) == code { return at }
  }
}

fn Block.code_at(self, bytes: [u8], at: Size) -> Code {
  size = Int(@size)
  if @bits == 12 {
    half = size.ceil_div(2)
    is_second = Int(at >= half)
    high = (bytes[size + at - half * is_second] >> (4 * is_second)) & 15
    return Code(bytes[at]) | (Code(high) << 8)
  }

  var code: Code = 0
  for byte in 0..Int(@bits) / 8 { code |= Code(bytes[byte * size + at]) << (8 * byte) }
  code
}

// Writes a block's codes at the start of `codes`, and returns how many there are.
pub fn Part.unpack(self, number: u32, edit codes: [Code]) -> Size {
  block = @blocks[number]
  if block.bits == 12 {
    unpack_12_bits(@bytes[block.offset..], edit codes[..block.size])
  } else {
    unpack_bytes(@bytes[block.offset..], block.bits / 8, edit codes[..block.size])
  }

  block.size
}

simd fn unpack_bytes(bytes: [u8], width: Size, edit codes: [Code]) {
  codes.fill(0)
  for byte in reverse 0..width {
    row = bytes.chunk(byte, codes.size)
    for at, edit code in codes { code = ((code & 0xff_ffff) << 8) | Code(row[at]) }
  }
}

simd fn unpack_12_bits(bytes: [u8], edit codes: [Code]) {
  half = codes.size.ceil_div(2)
  (low, high) = (bytes[..codes.size], bytes[codes.size..][..half])
  for at in 0..half { codes[at] = Code(low[at]) | (Code(high[at] & 15) << 8) }
  for at in half..codes.size {
    codes[at] = Code(low[at]) | (Code(high[at - half] >> 4) << 8)
  }
}

// Appends the codes to `bytes`, and returns how many bits each took.
simd fn pack(codes: [Code], edit bytes: List<u8>) -> u8 {
  var all: Code = 0
  for code in codes { all |= code }

  for code in codes { bytes.push(u8.wrap(code)) }
  if 8 < all.bit_width() <= 12 {
    half = codes.size.ceil_div(2)
    for at in 0..codes.size - half {
      bytes.push(u8.wrap(codes[at] >> 8) | (u8.wrap(codes[half + at] >> 4) & 0xf0))
    }

    if codes.size % 2 == 1 { bytes.push(u8.wrap(codes[half - 1] >> 8)) }
    return 12
  }

  width = max(all.bit_width().ceil_div(8), 1)
  for byte in 1..width {
    for code in codes { bytes.push(u8.wrap(code >> (8 * byte))) }
  }

  u8(8 * width)
}

// A part that's being read. After those in `part` come the first `waiting` of `codes`, and then
// `run_size` envelopes with `run_code`.
pub type Builder {
  part: Part = Part {},
  codes: List<Code> = List.filled(block_size, 0),
  waiting: Size = 0,
  run_code: Code = 0,
  run_size: Size = 0,
  short_runs: Size = 0,  // This many have come in a row.
}

pub fn Builder.new() -> Builder { Builder {} }

pub fn Builder.add(edit self, code: Code, count: Size) {
  if code != @run_code {
    @end_run()
    @run_code = code
  }

  @run_size += count
}

pub fn Builder.add_unreadable(edit self) { @part.gaps.push(@readable()) }

// Says whether runs have lately been too short to be worth looking for.
pub fn Builder.is_mixed(self) -> Bool { @short_runs >= 4 }

// Lets `fill` write codes straight into the block. It returns how many it wrote, and so does this.
pub inline fn Builder.add_codes(edit self, fill: fn(edit [Code]) -> Size) -> Size {
  if @run_size > 0 { @end_run() }
  count = fill(edit @codes[@waiting..])
  @waiting += count
  if @waiting == block_size {
    if @codes[block_size - 1] == @codes[block_size - 2] { @short_runs = 0 }
    @end_block()
  }

  count
}

// Returns how many envelopes have been added, readable or not.
pub fn Builder.size(self) -> Size { @readable() + @part.gaps.size }

fn Builder.readable(self) -> Size { @part.readable() + @waiting + @run_size }

pub fn Builder.finish(take self) -> Part {
  var builder = self
  builder.end_run()
  builder.end_block()
  take builder.part
}

fn Builder.end_run(edit self) {
  if @run_size >= shortest_run {
    @end_block()
    @part.stretches.push(Stretch { end: @readable(), content: :run(@run_code) })
    @short_runs = 0
  } else {
    @short_runs += 1
    for _ in 0..@run_size {
      @codes[@waiting] = @run_code
      @waiting += 1
      if @waiting == block_size { @end_block() }
    }
  }

  @run_size = 0
}

fn Builder.end_block(edit self) {
  if @waiting == 0 { return }
  end = @part.readable() + @waiting
  @part.stretches.push(Stretch { end, content: :block(u32(@part.blocks.size)) })

  offset = @part.bytes.size
  bits = pack(@codes[..@waiting], edit @part.bytes)
  @part.blocks.push(Block { offset, size: u16(@waiting), bits })
  @waiting = 0
}
