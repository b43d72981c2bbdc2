// Stores consecutive envelopes compactly. Each readable one is a code, which stands for its
// precinct. A long run of one code is kept as its length, and other codes take as few bits as fit.
//
// Positions count only the readable envelopes, from 0, unless they're said to be in the scan.
import ./block { Block, ShortCode }
import ./packed { Packed }

pub type Code = u32

// A shorter run would take more room by itself than in a block.
const shortest_run = 32

// The envelopes at positions from `start` up to, but not including, `end`.
pub data Span { start: Size, end: Size }

pub fn Span.size(self) -> Size { @end - @start }

pub data Stretch { span: Span, content: Content }

// A block holds short codes. Once a part needs longer ones, they're just listed.
pub type Content = run(Code) | block(u32) | list(u32)

// A stretch has an item in each of `ends` and `contents`. `gaps` has, for each unreadable envelope,
// how many readable ones are ahead of it.
pub type Part {
  pub readonly readable: Size = 0,
  ends: Packed = Packed.zeros(0, 0),
  contents: Packed = Packed.zeros(0, 0),
  blocks: List<Block> = [],
  bytes: List<u8> = [],
  pub readonly lists: List<List<Code>> = [],
  pub readonly gaps: Packed = Packed.zeros(0, 0),
}

pub fn Part.stretch_count(self) -> Size { @ends.size }

pub inline fn Part.stretch(self, index: Size) -> Stretch {
  span = Span { start: if index == 0 { 0 } else { @ends.get(index - 1) }, end: @ends.get(index) }
  (number, kind) = (u32(@contents.get(index) / 4), @contents.get(index) % 4)
  Stretch {
    span,
    content: match kind {
      0 => :run(number)
      1 => :block(number)
      else => :list(number)
    },
  }
}

fn Part.add_stretch(edit self, size: Size, content: Content) {
  @readable += size
  @ends.push(@readable)
  @contents.push(match content {
    :run(code) => 4 * Int(code)
    :block(number) => 4 * Int(number) + 1
    :list(number) => 4 * Int(number) + 2
  })
}

// Returns about how many steps `each_run` takes.
pub fn Part.run_count(self) -> Size {
  @ends.size + @blocks.sum(each => each.size) + @lists.sum(codes => codes.size)
}

// Returns the position in the scan of an unreadable envelope. The first of them is 0.
pub fn Part.unreadable_position(self, number: Size) -> Size { @gaps.get(number) + number }

// Calls `visit` with the envelopes' codes, from front to back. A run may come in several pieces.
pub inline fn Part.each_run<E>(self, visit: fn(Code, Span) fails E) {
  var unpacker = Unpacker.new(self)
  for index in 0..@stretch_count() {
    stretch = @stretch(index)
    start = stretch.span.start
    match stretch.content {
      :run(code) => visit(code, stretch.span)
      :block(number) => for at, code in unpacker.codes(number) {
        visit(code, Span { start: start + at, end: start + at + 1 })
      }
      :list(number) => for at, code in @lists[number] {
        visit(code, Span { start: start + at, end: start + at + 1 })
      }
    }
  }
}

// Unpacks a part's blocks, and keeps the latest.
pub type Unpacker { part: read Part, buffer: List<ShortCode>, latest: u32? = none }

pub fn Unpacker.new(part: Part) -> Unpacker { Unpacker { part, buffer: block.buffer() } }

// `step` says which way the caller is going, so that the next block can be on its way.
pub fn Unpacker.codes(edit self, number: u32, step: Int = 1) -> edit [ShortCode] {
  if @latest != number {
    @part.blocks[number].unpack(@part.bytes, edit @buffer)
    @latest = number
    if @part.blocks.get(Int(number) + step) is some(next) { next.prefetch(@part.bytes) }
  }

  @buffer[..@part.blocks[number].size]
}

// Returns the last position ahead of `end` that has this code.
pub fn Unpacker.find_last(edit self, code: Code, end: Size) -> Size? {
  count = @part.stretch_count()
  for index in reverse 0..min(@part.ends.find_above(end, 0, count) + 1, count) {
    stretch = @part.stretch(index)
    size = min(end, stretch.span.end) - stretch.span.start
    found: Int? = match stretch.content {
      :run(repeated) => if repeated == code and size > 0 { size - 1 } else { none }
      :block(number) => {
        short = ShortCode.of(code) else continue
        block.find_last(@codes(number, step: -1)[..size], short)
      }
      :list(number) => @part.lists[number][..size].find_last(code)
    }

    if found is some(at) { return stretch.span.start + at }
  }

  none
}

// A part that's being read. After those in `part` come the first `waiting` of `codes`, or else
// those in `listed`, and then `run_size` envelopes with `run_code`.
pub type Builder {
  part: Part = Part {},
  codes: List<ShortCode> = block.buffer(),
  waiting: Size = 0,
  listed: List<Code> = [],
  has_long_codes: Bool = false,
  run_code: Code = 0,
  run_size: Size = 0,
  short_runs: Size = 0,  // This many have come in a row.
}

pub fn Builder.new() -> Builder { Builder {} }

pub fn Builder.add(edit self, code: Code, count: Size) {
  if code != @run_code {
    @end_run()
    @run_code = code
  }

  @run_size += count
}

pub fn Builder.add_unreadable(edit self) { @part.gaps.push(@readable()) }

// Says whether runs have lately been too short to be worth looking for.
pub fn Builder.is_mixed(self) -> Bool { @short_runs >= 4 }

// Lets `fill` write codes straight into the block. It returns how many it wrote, and so does this.
pub inline fn Builder.add_codes(edit self, fill: fn(edit [ShortCode]) -> Size) -> Size {
  if @run_size > 0 { @end_run() }
  if @has_long_codes { return 0 }  // A block would be stored ahead of `listed`.

  count = fill(edit @codes[@waiting..])
  @waiting += count
  if @waiting == block.most_codes {
    if @codes[block.most_codes - 1] == @codes[block.most_codes - 2] { @short_runs = 0 }
    @end_block()
  }

  count
}

// Returns how many envelopes have been added, readable or not.
pub fn Builder.size(self) -> Size { @readable() + @part.gaps.size }

fn Builder.readable(self) -> Size { @part.readable + @waiting + @listed.size + @run_size }

pub fn Builder.finish(take self) -> Part {
  var builder = self
  builder.end_run()
  builder.end_block()
  builder.end_list()
  take builder.part
}

fn Builder.end_run(edit self) {
  if @run_size >= shortest_run {
    @end_block()
    @end_list()
    @part.add_stretch(@run_size, :run(@run_code))
    @short_runs = 0
  } else if ShortCode.of(@run_code) is some(code) and not @has_long_codes {
    @short_runs += 1
    for _ in 0..@run_size {
      @codes[@waiting] = code
      @waiting += 1
      if @waiting == block.most_codes { @end_block() }
    }
  } else {
    @end_block()
    (@has_long_codes, @short_runs) = (true, 0)
    @listed.grow_by(@run_size, @run_code)
  }

  @run_size = 0
}

fn Builder.end_block(edit self) {
  if @waiting == 0 { return }
  @part.add_stretch(@waiting, :block(u32(@part.blocks.size)))
  @part.blocks.push(Block.pack(@codes[..@waiting], edit @part.bytes))
  @waiting = 0
}

fn Builder.end_list(edit self) {
  if @listed.is_empty() { return }
  @part.add_stretch(@listed.size, :list(u32(@part.lists.size)))
  @part.lists.push(@listed.take())
}
