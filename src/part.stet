// Stores consecutive envelopes compactly. Each readable one is a code, which stands for its
// precinct. A long run of one code is kept as its length, and other codes take as few bits as fit.
//
// Positions count only the readable envelopes, from 0, unless they're said to be in the scan.
import ./block { Block, ShortCode }
import ./packed { Packed }
import ./span { Span }

pub type Code = u32

// A shorter run would take more room by itself than in a block.
const shortest_run = 32

pub data Stretch { span: Span, content: Content }

// A block holds short codes. Once a part needs longer ones, they're just listed.
pub type Content = run(Code) | block(u32) | list(u32)

fn Content.number(self) -> Size {
  match self {
    :run(code) => 4 * Int(code)
    :block(number) => 4 * Int(number) + 1
    :list(number) => 4 * Int(number) + 2
  }
}

// A stretch has an item in each of `ends` and `contents`. `gaps` has, for each unreadable envelope,
// how many readable ones are ahead of it. For proofs, `codes` has each readable envelope's code,
// and `unpacked` has each block's.
pub type Part {
  pub readonly readable: Size = 0,
  ends: Packed = Packed.zeros(0, 0),
  contents: Packed = Packed.zeros(0, 0),
  blocks: List<Block> = [],
  bytes: List<u8> = [],
  pub readonly lists: List<List<Code>> = [],
  pub readonly gaps: Packed = Packed.zeros(0, 0),
  pub readonly codes: ProofOnly<List<Code>> = proof_only([]),
  pub readonly stretches: ProofOnly<List<Stretch>> = proof_only([]),
  pub readonly unpacked: ProofOnly<List<List<ShortCode>>> = proof_only([]),
}
  claim @codes.size == @readable and end_of(@stretches, @stretches.size) == @readable
  claim @ends.size == @stretches.size and @contents.size == @stretches.size
  claim @blocks.size == @unpacked.size
  claim are_stored(@stretches, @ends.items, @contents.items)
  claim all_match(@stretches, @codes, @unpacked, @lists)
  claim every number in 0..@blocks.size { @blocks[number].holds(@bytes, @unpacked[number]) }
  claim are_gaps(@gaps.items, @readable)

// Where the first `count` stretches end.
pub spec fn end_of(stretches: [Stretch], count: Int) -> Int {
  if 0 < count <= stretches.size { stretches[count - 1].span.end } else { 0 }
}

spec fn are_stored(stretches: [Stretch], ends: [Size], contents: [Size]) -> Bool {
  opaque

  ends.size == stretches.size
    and contents.size == stretches.size
    and every index in 0..stretches.size {
      stretches[index].span.start == end_of(stretches, index)
        and stretches[index].span.end == ends[index]
        and stretches[index].content.number() == contents[index]
    }
}

spec fn all_match(
  stretches: [Stretch],
  codes: [Code],
  unpacked: [List<ShortCode>],
  lists: [List<Code>],
) -> Bool {
  opaque

  every stretch in stretches { stretch.matches(codes, unpacked, lists) }
}

// Says whether the stretch's content is just what `codes` has in its span.
pub spec fn Stretch.matches(
  self,
  codes: [Code],
  unpacked: [List<ShortCode>],
  lists: [List<Code>],
) -> Bool {
  (start, end) = (@span.start, @span.end)
  start < end <= codes.size and match @content {
    :run(code) => every at in start..end { codes[at] == code }
    :block(number) => number < unpacked.size
      and unpacked[number].size == end - start
      and every at in start..end { codes[at] == unpacked[number][at - start] }
    :list(number) => number < lists.size
      and lists[number].size == end - start
      and every at in start..end { codes[at] == lists[number][at - start] }
  }
}

// Says whether these can be the counts of readable envelopes that are ahead of each unreadable one.
pub spec fn are_gaps(gaps: [Int], readable: Int) -> Bool {
  opaque

  every later in 0..gaps.size {
    0 <= gaps[later] <= readable and every earlier in 0..later { gaps[earlier] <= gaps[later] }
  }
}

pub fn Part.stretch_count(self) -> Size { @ends.size }

pub inline fn Part.stretch(self, index: Size) -> Stretch {
  claim result.span.start == end_of(@stretches, index)
  claim result.span.end == end_of(@stretches, index + 1)
  claim result.matches(@codes, @unpacked, @lists)

  span = Span { start: if index == 0 { 0 } else { @ends.get(index - 1) }, end: @ends.get(index) }
  (number, kind) = (u32(@contents.get(index) / 4), @contents.get(index) % 4)
  Stretch {
    span,
    content: match kind {
      0 => :run(number)
      1 => :block(number)
      else => :list(number)
    },
  }
}

fn Part.add_stretch(edit self, size: Size, content: Content, codes: ProofOnly<List<Code>>) {
  proved require 0 < size == codes.size and match content {
    :run(code) => every at in 0..size { codes[at] == code }
    :block(number) => number < @unpacked.size
      and @unpacked[number].size == size
      and every at in 0..size { codes[at] == @unpacked[number][at] }
    :list(number) => number < @lists.size and codes == @lists[number]
  }

  claim @codes == old @codes + codes

  stretch = Stretch { span: Span { start: @readable, end: @readable + size }, content }
  @readable = stretch.span.end
  @ends.push(@readable)
  @contents.push(content.number())
  @stretches = proof_only(@stretches + [stretch])
  @codes = proof_only(@codes + codes)
}

fn Part.add_block(edit self, codes: [ShortCode]) {
  require not codes.is_empty()
  claim @codes == old @codes + widened(codes)

  packed = Block.pack(codes, edit @bytes)

  @blocks.push(packed)
  @unpacked = proof_only(@unpacked + [codes])
  @add_stretch(codes.size, :block(u32(@blocks.size - 1)), proof_only(widened(codes)))
}

fn Part.add_list(edit self, take codes: List<Code>) {
  require not codes.is_empty()
  claim @codes == old @codes + codes

  number = @lists.size
  @lists.push(codes)
  @add_stretch(@lists[number].size, :list(u32(number)), proof_only(@lists[number]))
}

pub spec fn widened(codes: [ShortCode]) -> [Code] { codes.map(code => Code(code)) }

pub spec fn copies(code: Code, count: Int) -> [Code] { range_list(0, count).map(_ => code) }

// Returns about how many steps `each_run` takes.
pub fn Part.run_count(self) -> Size {
  @ends.size + @blocks.sum(each => each.size) + @lists.sum(codes => codes.size)
}

// Returns the position in the scan of an unreadable envelope. The first of them is 0.
pub fn Part.unreadable_position(self, number: Size) -> Size { @gaps.get(number) + number }

// Calls `visit` with the envelopes' codes, from front to back. A run may come in several pieces.
pub inline fn Part.each_run<E>(self, visit: fn(Code, Span) fails E) {
  var unpacker = Unpacker.new(self)
  for index in 0..@stretch_count() {
    stretch = @stretch(index)
    start = stretch.span.start
    match stretch.content {
      :run(code) => visit(code, stretch.span)
      :block(number) => for at, code in unpacker.codes(number) {
        visit(code, Span { start: start + at, end: start + at + 1 })
      }
      :list(number) => for at, code in @lists[number] {
        visit(code, Span { start: start + at, end: start + at + 1 })
      }
    }
  }
}

// Unpacks a part's blocks, and keeps the latest.
pub type Unpacker {
  pub readonly part: read Part,
  pub readonly buffer: List<ShortCode>,
  latest: u32? = none,
}
  claim if @latest is some(number) {
    number < @part.unpacked.size and @part.unpacked[number].is_prefix_of(@buffer)
  }

pub fn Unpacker.new(part: Part) -> Unpacker { Unpacker { part, buffer: block.buffer() } }

// `step` says which way the caller is going, so that the next block can be on its way.
pub fn Unpacker.codes(edit self, number: u32, step: Int = 1) -> edit [ShortCode] {
  if @latest != number { @load(number, step) }
  @buffer[..@part.blocks[number].size]
}

fn Unpacker.load(edit self, number: u32, step: Int) {
  claim @latest == number

  packed = @part.blocks[number]
  packed.unpack(@part.bytes, edit @buffer)

  // The buffer now has the very codes that were packed.
  proof block.holds_one_list(packed, @part.bytes, @part.unpacked[number], @buffer[..packed.size])
  @latest = number
  if @part.blocks.get(Int(number) + step) is some(next) { next.prefetch(@part.bytes) }
}

// Returns the last position ahead of `end` that has this code.
pub fn Unpacker.find_last(edit self, code: Code, end: Size) -> Size? {
  claim identical(@part, old @part)
  claim if result is some(at) { at < min(end, @part.readable) and @part.codes[at] == code }
  claim every at in (result else -1) + 1..min(end, @part.readable) { @part.codes[at] != code }

  count = @part.stretch_count()
  for index in reverse 0..min(@part.ends.find_above(end, 0, count) + 1, count) {
    invariant every at in end_of(@part.stretches, index)..min(end, @part.readable) {
      @part.codes[at] != code
    }

    stretch = @part.stretch(index)
    size = min(end, stretch.span.end) - stretch.span.start
    found: Int? = match stretch.content {
      :run(repeated) => if repeated == code and size > 0 { size - 1 } else { none }
      :block(number) => {
        short = ShortCode.of(code) else continue
        block.find_last(@codes(number, step: -1)[..size], short)
      }
      :list(number) => @part.lists[number][..size].find_last(code)
    }

    if found is some(at) { return stretch.span.start + at }
  }

  none
}

// A part that's being read. After those in `part` come the first `waiting` of `codes`, or else
// those in `listed`, and then `run_size` envelopes with `run_code`. For proofs, `added` has them
// all.
pub type Builder {
  part: Part = Part {},
  codes: List<ShortCode> = block.buffer(),
  waiting: Size = 0,
  listed: List<Code> = [],
  has_long_codes: Bool = false,
  run_code: Code = 0,
  run_size: Size = 0,
  short_runs: Size = 0,  // This many have come in a row.
  pub readonly gaps: Packed = Packed.zeros(0, 0),
  pub readonly added: ProofOnly<List<Code>> = proof_only([]),
}
  claim @waiting <= @codes.size
  claim @listed.is_empty() or (@waiting == 0 and @has_long_codes)
  claim @added == @part.codes + widened(@codes[..@waiting]) + @listed + copies(@run_code, @run_size)
  claim are_gaps(@gaps.items, @added.size)

pub fn Builder.new() -> Builder {
  claim result.added.is_empty() and result.gaps.size == 0

  Builder {}
}

pub fn Builder.add(edit self, code: Code, count: Size) {
  claim @added == old @added + copies(code, count) and @gaps.items == old @gaps.items

  if code != @run_code {
    @end_run()
    @run_code = code
  }

  @run_size += count
  @added = proof_only(@added + copies(code, count))
}

pub fn Builder.add_unreadable(edit self) {
  claim @added == old @added and @gaps.items == old @gaps.items + [@added.size]

  @gaps.push(@readable())
}

// Says whether runs have lately been too short to be worth looking for.
pub fn Builder.is_mixed(self) -> Bool { @short_runs >= 4 }

// Lets `fill` write codes straight into the block. It returns how many it wrote, and so does this.
pub inline fn Builder.add_codes(edit self, fill: fn(edit [ShortCode]) -> Size) -> Size {
  if @run_size > 0 { @end_run() }
  if @has_long_codes { return 0 }  // A block would be stored ahead of `listed`.

  count = fill(edit @codes[@waiting..])
  if count > @codes.size - @waiting { panic("more codes were written than there was room for") }
  @added = proof_only(@added + widened(@codes[@waiting..@waiting + count]))
  @waiting += count
  if @waiting == block.most_codes {
    if @codes[block.most_codes - 1] == @codes[block.most_codes - 2] { @short_runs = 0 }
    @end_block()
  }

  count
}

// Returns how many envelopes have been added, readable or not.
pub fn Builder.size(self) -> Size { @readable() + @gaps.size }

fn Builder.readable(self) -> Size {
  claim result == @added.size

  @part.readable + @waiting + @listed.size + @run_size
}

pub fn Builder.finish(take self) -> Part {
  // The part has just the envelopes that were added, in the same order.
  claim result.codes == @added and result.gaps.items == @gaps.items

  var builder = self
  builder.end_run()
  builder.end_block()
  builder.end_list()
  var finished = take builder.part
  finished.gaps = take builder.gaps
  finished
}

fn Builder.end_run(edit self) {
  claim @run_size == 0

  if @run_size >= shortest_run {
    @end_block()
    @end_list()
    @part.add_stretch(@run_size, :run(@run_code), proof_only(copies(@run_code, @run_size)))
    @short_runs = 0
  } else if ShortCode.of(@run_code) is some(code) and not @has_long_codes {
    @short_runs += 1
    while @run_size > 0 {
      @codes[@waiting] = code
      @waiting += 1
      @run_size -= 1
      if @waiting == block.most_codes { @end_block() }
    }
  } else {
    @end_block()
    (@has_long_codes, @short_runs) = (true, 0)
    @listed.grow_by(@run_size, @run_code)
  }

  @run_size = 0
}

fn Builder.end_block(edit self) {
  claim @waiting == 0

  if @waiting == 0 { return }
  @part.add_block(@codes[..@waiting])
  @waiting = 0
}

fn Builder.end_list(edit self) {
  claim @listed.is_empty()

  if not @listed.is_empty() { @part.add_list(@listed.take()) }
}
