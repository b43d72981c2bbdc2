// Reads a scan, which has a line for each envelope, and puts its precincts in the requested order.
import masks
import parallel
import ./line_cache { LineCache }
import ./part { Code, Part, Span }
import ./stack { Stack }

const unreadable_mark = "?"
const unreadable_line = "{unreadable_mark}\n"
const byte_order_mark = "\u{feff}"

// A precinct's number in the stack is its place in `names`, which is the requested order.
pub data Scan { names: List<Text>, stack: Stack }

// What can be wrong with a line of a scan or of an order.
pub type Problem = blank | not_text | mark_in_order | repeated(Text) | not_in_order(Text)

Problem is Shown {
  fn text(self) -> Text {
    match self {
      :blank => "the line is blank"
      :not_text => "the line isn't UTF-8, or has a control character"
      :mark_in_order => "? stands for an unreadable envelope, and can't be a precinct"
      :repeated(name) => "precinct {name} is listed twice"
      :not_in_order(name) => "precinct {name} isn't in the requested order"
    }
  }
}

// Precincts' names, numbered from 0.
pub type Order { numbers: Map<Text, u32> = Map() }

pub fn Order.new() -> Order { Order {} }

// Reads a line of an order, which names the next precinct.
pub fn Order.add_line(edit self, line: [u8]) {
  if line.trim() == unreadable_mark.bytes { fail Problem.mark_in_order }
  name = checked_name(line.trim())
  if @numbers.has(name) { fail Problem.repeated(name) }
  _ = @number(name)
}

// Adds the name if it's new.
fn Order.number(edit self, take name: Text) -> u32 {
  @numbers.get_or_insert(name, u32(@numbers.size))
}

fn Order.into_names(take self) -> List<Text> {
  var names = List<Text>()
  for name, _ in take @numbers { names.push(name) }
  names
}

// Names are printed in the plan, so they have to be safe to show on a terminal.
fn checked_name(name: [u8]) -> Text {
  if name.is_empty() { fail Problem.blank }
  text = name.utf8() else fail Problem.not_text
  if text.chars.any(char => char.is_unsafe_to_print()) { fail Problem.not_text }
  text
}

pub data BadLine { number: Int, problem: Problem }

// Some of a scan's lines, with the name that each of their codes stands for.
pub data Piece { part: Part, names: List<Text> }

// A piece that's being read. `seen` has its precincts so far, numbered by their codes.
pub type Reader {
  requested: read Order?,
  is_first: Bool,
  seen: Order = Order.new(),
  builder: part.Builder = part.Builder.new(),
  cache: LineCache = LineCache.new(),
  line_size: Size = 0,  // The next line is probably as long as the last readable one.
  unfinished: List<u8> = [],
}

pub fn Reader.new(requested: Order?, is_first: Bool) -> Reader { Reader { requested, is_first } }

// Reads the next bytes, which may be cut anywhere.
pub fn Reader.add(edit self, bytes: [u8]) fails BadLine {
  (first, rest) = bytes.cut('\n')
  @unfinished.extend(first)
  others = rest else return
  @add_unfinished_line()

  end = (others.find_last('\n') else -1) + 1
  @add_lines(others[..end])
  @unfinished.extend(others[end..])
}

fn Reader.add_unfinished_line(edit self) fails BadLine {
  line = @unfinished.take()
  is_first = @is_first and @builder.size() == 0
  _ = @add_line(if is_first { line.strip_prefix(byte_order_mark) else line } else { line })
}

// Each line of `text` ends in an LF. Those that repeat the line before, or that the cache can read
// in bulk, have already been checked.
fn Reader.add_lines(edit self, text: [u8]) fails BadLine {
  var at = 0
  while at < text.size {
    if text[at..].starts_with(unreadable_line) {
      @builder.add_unreadable()
      at += unreadable_line.size
    } else {
      start = at
      at += text[at..].find_or_end('\n') + 1
      if @add_line(text[start..at - 1]) is some(code) and not @builder.is_mixed() {
        at = @add_repeats(text, Span { start, end: at }, code)
      }
    }

    if @builder.is_mixed() { at += @add_cached_lines(text[at..]) }
  }
}

// Reads the lines that repeat the one at `line`, with any single unreadable ones between them, and
// returns where they end. Where a line repeats, the text is the same as it was a line earlier.
fn Reader.add_repeats(edit self, text: [u8], line: Span, code: Code) -> Size {
  (repeated, size) = (text[line.start..line.end], line.size())
  var at = line.end
  loop {
    count = common_size(text[at..], text[at - size..]) / size
    @builder.add(code, count)
    at += count * size

    rest = text[at..].strip_prefix(unreadable_line) else return at
    if not rest.starts_with(repeated) { return at }
    @builder.add_unreadable()
    @builder.add(code, 1)
    at += unreadable_line.size + size
  }
}

// Returns how many bytes at the start of `text` are the same in `other`.
simd fn common_size(text: [u8], other: [u8]) -> Size {
  require text.size <= other.size

  var at: Size = 0
  while at + 128 <= text.size {
    low = masks.bitmask_x64(lane => text[at + lane] != other[at + lane])
    high = masks.bitmask_x64(lane => text[at + 64 + lane] != other[at + 64 + lane])
    if (low | high) != 0 {
      return at + if low != 0 { low.trailing_zeros() } else { 64 + high.trailing_zeros() }
    }

    at += 128
  }

  at + text[at..].common_prefix(other[at..]).size
}

// Returns how many bytes were read.
fn Reader.add_cached_lines(edit self, text: [u8]) -> Size {
  edit cache = @cache
  size = @line_size
  (size + 1) * @builder.add_codes((edit codes) => cache.read_lines(text, size, edit codes))
}

// Reads the line for the next envelope, and returns its code if it's readable.
fn Reader.add_line(edit self, line: [u8]) -> Code? fails BadLine {
  code = (@cache.get(line) else @look_up(line)) catch problem {
    fail BadLine { number: @builder.size() + 1, problem }
  }

  if code is some(readable) {
    @builder.add(readable, 1)
    @line_size = line.size
  } else {
    @builder.add_unreadable()
  }

  code
}

fn Reader.look_up(edit self, line: [u8]) -> Code? fails Problem {
  name = line.trim()
  if name == unreadable_mark.bytes { return none }
  code = @seen.numbers.get(name.utf8() else fail :not_text) else @add_name(checked_name(name))
  @cache.add(line, code)
  code
}

fn Reader.add_name(edit self, take name: Text) -> Code fails Problem {
  if @requested is some(order) and not order.numbers.has(name) { fail :not_in_order(name) }
  @seen.number(name)
}

pub fn Reader.finish(take self) -> Piece fails BadLine {
  var reader = self
  if not reader.unfinished.is_empty() { reader.add_unfinished_line() }
  Piece { part: (take reader.builder).finish(), names: (take reader.seen).into_names() }
}

// Lays the pieces end to end. They have to have been read with the same `requested`.
pub fn join(take pieces: List<Piece>, take requested: Order?) -> Scan {
  was_requested = requested is not none
  var order = requested else Order.new(), numbered = List<(Part, List<u32>)>()
  for piece in take pieces {
    var numbers = List<u32>()
    for name in take piece.names { numbers.push(order.number(name)) }
    numbered.push((take piece.part, numbers))
  }

  var names = order.into_names(), stack = Stack.new(names.size)
  sorted = if was_requested { List.filled_by(names.size, number => number) } else { by_name(names) }
  var precincts = List.filled(names.size, u32(0))
  for precinct, number in sorted { precincts[number] = u32(precinct) }
  for (part, numbers) in take numbered {
    stack.push(part, numbers.map(number => precincts[number]))
  }

  Scan { names: sorted.map(number => replace(edit names[number], "")), stack }
}

// Returns the names' indexes, in the natural order of the names.
fn by_name(names: [Text]) -> List<Int> {
  keys = parallel.map(names, name => natural_key(name))
  var sorted = List.filled_by(keys.size, index => index)
  sorted.sort_by(index => keys[index][..])
  sorted
}

// Returns bytes that sort as a person would sort the names, with 9 before 10 and 2-9 before 2-10.
fn natural_key(name: Str) -> List<u8> {
  var key = List<u8>()
  for run in name.bytes.chunks_by(byte => byte.is_digit()) {
    if run[0].is_digit() {
      // A number sorts where a digit would, then by its length, and then by its digits.
      digits = run[run.skip(0, "0")..]
      key.push('0')
      key.put_be64(u64(digits.size))
      key.extend(digits)
    } else {
      key.extend(run)
    }
  }

  // The name itself settles a tie, as between 07 and 7.
  key.push(0)
  key.extend(name)
  key
}
