// Reads a scan, which has a line for each envelope, and puts its precincts in the requested order.
import ./part { Code }
import ./stack { Precinct, Stack }

const unreadable_mark = "?"

// A precinct's number in the stack is its place in `names`, which is the requested order.
pub data Scan { names: List<Text>, stack: Stack }

// What can be wrong with a line of a scan or of an order.
pub type Problem = blank | not_text | mark_in_order | repeated(Text) | not_in_order(Text)

Problem is Shown {
  fn text(self) -> Text {
    match self {
      :blank => "the line is blank"
      :not_text => "the line isn't UTF-8, or has a control character"
      :mark_in_order => "? stands for an unreadable envelope, and can't be a precinct"
      :repeated(name) => "precinct {name} is listed twice"
      :not_in_order(name) => "precinct {name} isn't in the requested order"
    }
  }
}

// Precincts' names, each with its number.
pub type Order { numbers: Map<List<u8>, Precinct> = Map(), names: List<Text> = [] }

pub fn Order.new() -> Order { Order {} }

// Reads a line of an order, which names the next precinct.
pub fn Order.add_line(edit self, line: [u8]) {
  name = line.trim()
  if name == unreadable_mark.bytes { fail Problem.mark_in_order }
  if @numbers.has(name) { fail Problem.repeated(checked_name(name)) }
  _ = @add(name)
}

fn Order.add(edit self, name: [u8]) -> Precinct {
  precinct = @names.size
  @names.push(checked_name(name))
  @numbers[name] = precinct
  precinct
}

// Names are printed in the plan, so they have to be safe to show on a terminal.
fn checked_name(name: [u8]) -> Text {
  if name.is_empty() { fail Problem.blank }
  text = name.utf8() else fail Problem.not_text
  if text.chars.any(char => char.is_unsafe_to_print()) { fail Problem.not_text }
  text
}

// A scan that's being read. If no order was requested, `order` has the precincts seen so far.
pub type Reader { order: Order, was_requested: Bool, builder: part.Builder }

pub fn Reader.new(take requested: Order?) -> Reader {
  was_requested = requested is not none
  Reader { order: requested else Order.new(), was_requested, builder: part.Builder.new() }
}

// Reads the line for the next envelope.
pub fn Reader.add_line(edit self, line: [u8]) {
  name = line.trim()
  if name == unreadable_mark.bytes {
    @builder.add_unreadable()
  } else if @order.numbers.get(name) is some(precinct) {
    @builder.add(Code(precinct), 1)
  } else if @was_requested {
    fail Problem.not_in_order(checked_name(name))
  } else {
    @builder.add(Code(@order.add(name)), 1)
  }
}

pub fn Reader.finish(take self) -> Scan {
  names = take @order.names
  sorted = if @was_requested { List.filled_by(names.size, code => code) } else { by_name(names) }
  var precincts = List.filled(names.size, u32(0)), stack = Stack.new(names.size)
  for precinct, code in sorted { precincts[code] = u32(precinct) }
  stack.push((take @builder).finish(), precincts)
  Scan { names: sorted.map(code => names[code]), stack }
}

// Returns the names' indexes, in the natural order of the names.
fn by_name(names: [Text]) -> List<Int> {
  keys = names.map(name => natural_key(name))
  var sorted = List.filled_by(keys.size, index => index)
  sorted.sort_by(index => keys[index][..])
  sorted
}

// Returns bytes that sort as a person would sort the names, with 9 before 10 and 2-9 before 2-10.
fn natural_key(name: Str) -> List<u8> {
  var key = List<u8>()
  for run in name.bytes.chunks_by(byte => byte.is_digit()) {
    if run[0].is_digit() {
      // A number sorts where a digit would, then by its length, and then by its digits.
      digits = run[run.skip(0, "0")..]
      key.push('0')
      key.put_be64(u64(digits.size))
      key.extend(digits)
    } else {
      key.extend(run)
    }
  }

  // The name itself settles a tie, as between 07 and 7.
  key.push(0)
  key.extend(name)
  key
}
