// Remembers the codes of short lines, byte for byte, so that one that has been read before needs no
// trimming, checking or general hashing. It may forget a line, but never gives it a wrong code.
import ./block { ShortCode }
import ./part { Code }

// A line is compared as one or two 64-bit words, so each size of line has a table of its own.
const longest_line = 16
type LineSize = Int where 1 <= it <= longest_line

// This limit keeps lookups quick, even for names that were chosen to collide.
const most_probes = 8

const golden_ratio: u64 = 0x9e37_79b9_7f4a_7c15

pub type LineCache { tables: List<Table?> = List.filled(longest_line + 1, none) }

pub fn LineCache.new() -> LineCache { LineCache {} }

pub fn LineCache.get(self, line: [u8]) -> Code? {
  if line.size <= longest_line and @tables[line.size] is some(table) {
    table.get(Key.of(line))
  } else {
    none
  }
}

pub fn LineCache.add(edit self, line: [u8], code: Code) {
  size = LineSize.of(line.size) else return
  short_code = u16.of(code) else return
  if @tables[size] is none { @tables[size] = Table.new(short_code) }
  if edit @tables[size] is some(table) { table.add(Key.of(line), short_code) }
}

// Looks up the lines at the start of `text`, for as long as each is known and has `line_size` bytes
// before its LF. It may stop early. Returns how many of `codes` it filled in.
pub fn LineCache.read_lines(
  edit self,
  text: [u8],
  line_size: Size,
  edit codes: [ShortCode],
) -> Size {
  size = LineSize.of(line_size) else return 0
  edit table = @tables[size] else return 0

  // A loop that knows the size is twice as fast.
  count = match size {
    1 => table.read_lines<1>(text, edit codes)
    2 => table.read_lines<2>(text, edit codes)
    3 => table.read_lines<3>(text, edit codes)
    4 => table.read_lines<4>(text, edit codes)
    5 => table.read_lines<5>(text, edit codes)
    6 => table.read_lines<6>(text, edit codes)
    7 => table.read_lines<7>(text, edit codes)
    8 => table.read_lines<8>(text, edit codes)
    9 => table.read_lines<9>(text, edit codes)
    10 => table.read_lines<10>(text, edit codes)
    11 => table.read_lines<11>(text, edit codes)
    12 => table.read_lines<12>(text, edit codes)
    13 => table.read_lines<13>(text, edit codes)
    14 => table.read_lines<14>(text, edit codes)
    15 => table.read_lines<15>(text, edit codes)
    16 => table.read_lines<16>(text, edit codes)
  }

  table.lookups += count
  if table.lookups >= table.next_tuning { table.tune() }
  count
}

// A line's first eight bytes, and if it has more, its last eight.
data Key { head: u64, tail: u64 }

fn Key.of(line: [u8]) -> Key {
  Key {
    head: line.load_le64_padded(),
    tail: if line.size > 8 { line.load_le64(line.size - 8) } else { 0 },
  }
}

// A hash table with linear probing. `heads` and `tails` have the key of each code that's in
// `slots`. An empty slot holds `first_code`, which really has a key, so a match needs no other
// test.
type Table {
  first_code: u16,
  slots: List<u16>,
  heads: List<u64> = [],
  tails: List<u64> = [],
  shift: Shift,
  multiplier: u64 = golden_ratio,
  used: Size = 0,
  displaced: Size = 0,  // This many codes aren't in the slot where their search starts.
  lookups: Size = 0,
  next_tuning: Size = 1 << 16,
}

type Shift = Int where 1 <= it < 64

fn Table.new(first_code: u16) -> Table {
  Table { first_code, slots: List.filled(64, first_code), shift: 64 - 6 }
}

inline fn Table.home(self, key: Key) -> Int {
  Int(((key.head +% key.tail *% golden_ratio) *% @multiplier) >> @shift)
}

inline fn Table.key_of(self, code: u16) -> Key { Key { head: @heads[code], tail: @tails[code] } }

fn Table.get(self, key: Key) -> Code? {
  for probe in 0..most_probes {
    code = @slots[(@home(key) + probe) & (@slots.size - 1)]
    if @key_of(code) == key { return code }
    if code == @first_code { break }
  }

  none
}

// If the code had another line of this size, such as with its spaces elsewhere, that's forgotten.
fn Table.add(edit self, key: Key, code: u16) {
  @heads.grow_to(Int(code) + 1, 0)
  @tails.grow_to(Int(code) + 1, 0)
  (@heads[code], @tails[code]) = (key.head, key.tail)
  @place(code)
  if 4 * @used > @slots.size { @rebuild(@codes(), @shift - 1, @multiplier) }
}

fn Table.place(edit self, code: u16) {
  home = @home(@key_of(code))
  for probe in 0..most_probes {
    edit slot = @slots[(home + probe) & (@slots.size - 1)]
    if slot == code { return }
    if slot == @first_code {
      slot = code
      @used += 1
      @displaced += Int(probe > 0)
      return
    }
  }
}

fn Table.codes(self) -> List<u16> { @slots.filter(code => code != @first_code) }

fn Table.rebuild(edit self, codes: [u16], shift: Shift, multiplier: u64) {
  (@shift, @multiplier, @used, @displaced) = (shift, multiplier, 0, 0)
  @slots.clear()
  @slots.grow_to(1 << (64 - shift), @first_code)
  for code in codes { @place(code) }
}

// Tries other multipliers, since each displaced code costs a mispredicted branch whenever it's
// read. Names that follow a pattern often have one that displaces none. The work is kept to a small
// share of what the lookups have taken.
fn Table.tune(edit self) {
  @next_tuning = 4 * @lookups
  if @displaced == 0 { return }

  codes = @codes()
  var best = (@displaced, @multiplier), multiplier = golden_ratio *% u64(2 * @lookups + 1)
  for _ in 0..min(@lookups / @slots.size, 32) {
    multiplier = multiplier *% golden_ratio
    @rebuild(codes, @shift, multiplier)
    if @displaced == 0 { return }
    best = min(best, (@displaced, multiplier))
  }

  @rebuild(codes, @shift, best.1)
}

fn Table.read_lines<size>(self, text: [u8], edit codes: [ShortCode]) -> Size {
  var count: Size = 0
  loop {
    count += @read_undisplaced<size>(text[count * (size + 1)..], edit codes[count..])
    line = text.slice(count * (size + 1), (count + 1) * (size + 1)) else return count
    if count == codes.size or line[size] != '\n' { return count }
    codes[count] = u16(@get(Key.of(line[..size])) else return count)
    count += 1
  }
}

// The tight loop, which only looks in a key's first slot, and leaves the last few lines.
fn Table.read_undisplaced<size>(self, text: [u8], edit codes: [ShortCode]) -> Size {
  var count: Size = 0, at: Size = 0
  while count + 8 <= codes.size and at + 8 * (size + 1) + 8 <= text.size {
    for step in 0..8 {
      start = at + step * (size + 1)
      if text[start + size] != '\n' { return count + step }
      head = text.load_le64(start) & (u64.max_value() >> (64 - 8 * min(size, 8)))
      tail = if size > 8 { text.load_le64(start + size - 8) } else { 0 }
      code = @slots[@home(Key { head, tail })]
      if @heads[code] != head or (size > 8 and @tails[code] != tail) { return count + step }
      codes[count + step] = code
    }

    count += 8
    at += 8 * (size + 1)
  }

  count
}
