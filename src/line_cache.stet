// Remembers the codes of short lines, byte for byte, so that one that has been read before needs no
// trimming, checking or general hashing. It may forget a line, but never gives it a wrong code.
import ./block { ShortCode }
import ./part { Code }

// A line is compared as one or two 64-bit words, so each size of line has a table of its own.
const longest_line = 16
type LineSize = Int where 1 <= it <= longest_line

// This limit keeps lookups quick, even for names that were chosen to collide.
const most_probes = 8

const golden_ratio: u64 = 0x9e37_79b9_7f4a_7c15

pub data Entry { line: List<u8>, code: Code }

// For proofs, `added` has all that the cache has been told.
pub type LineCache {
  tables: List<Table?> = List.filled(longest_line + 1, none),
  pub readonly added: ProofOnly<List<Entry>> = proof_only([]),
}
  claim every size in 0..@tables.size {
    if @tables[size] is some(table) { table.line_size == size and are_from(table.lines, @added) }
  }

spec fn are_from(lines: [List<u8>], added: [Entry]) -> Bool {
  every code in 0..lines.size {
    lines[code].is_empty() or has_entry(added, lines[code], code)
  }
}

pub spec fn has_entry(added: [Entry], line: [u8], code: Int) -> Bool {
  any entry in added { entry.line == line and entry.code == code }
}

// A line of a text whose lines all have `size` bytes before an LF. It's empty if there's no such.
pub spec fn line_at(text: [u8], size: Int, number: Int) -> [u8] {
  opaque

  start = number * (size + 1)
  is_line = 0 <= start <= start + size < text.size and text[start + size] == '\n'
  if is_line { text[start..start + size] } else { [] }
}

pub fn LineCache.new() -> LineCache { LineCache {} }

pub fn LineCache.get(self, line: [u8]) -> Code? {
  // A line only gets a code that was added for that very line.
  claim if result is some(code) { has_entry(@added, line, code) }

  if line.size <= longest_line and @tables[line.size] is some(table) {
    table.get(line)
  } else {
    none
  }
}

pub fn LineCache.add(edit self, line: [u8], code: Code) {
  claim @added == old @added + [Entry { line, code }]

  @added = proof_only(@added + [Entry { line, code }])
  size = LineSize.of(line.size) else return
  short_code = u16.of(code) else return
  if edit @tables[size] is some(table) {
    table.add(line, short_code)
  } else {
    @tables[size] = Table.new(line, short_code)
  }
}

// Looks up the lines at the start of `text`, for as long as each is known and has `line_size` bytes
// before its LF. It may stop early. Returns how many of `codes` it filled in.
pub fn LineCache.read_lines(
  edit self,
  text: [u8],
  line_size: Size,
  edit codes: [ShortCode],
) -> Size {
  claim result <= codes.size and @added == old @added
  claim every number in 0..result {
    line = line_at(text, line_size, number)
    not line.is_empty() and has_entry(@added, line, codes[number])
  }

  size = LineSize.of(line_size) else return 0
  edit table = @tables[size] else return 0

  // A loop that knows the size is twice as fast.
  count = match size {
    1 => table.read_lines<1>(text, edit codes)
    2 => table.read_lines<2>(text, edit codes)
    3 => table.read_lines<3>(text, edit codes)
    4 => table.read_lines<4>(text, edit codes)
    5 => table.read_lines<5>(text, edit codes)
    6 => table.read_lines<6>(text, edit codes)
    7 => table.read_lines<7>(text, edit codes)
    8 => table.read_lines<8>(text, edit codes)
    9 => table.read_lines<9>(text, edit codes)
    10 => table.read_lines<10>(text, edit codes)
    11 => table.read_lines<11>(text, edit codes)
    12 => table.read_lines<12>(text, edit codes)
    13 => table.read_lines<13>(text, edit codes)
    14 => table.read_lines<14>(text, edit codes)
    15 => table.read_lines<15>(text, edit codes)
    16 => table.read_lines<16>(text, edit codes)
  }

  table.lookups += count
  if table.lookups >= table.next_tuning { table.tune() }
  count
}

// A line's first eight bytes, and if it has more, its last eight.
data Key { head: u64, tail: u64 }

fn Key.of(line: [u8]) -> Key {
  claim result.is_for(line)

  Key {
    head: line.load_le64_padded(),
    tail: if line.size > 8 { line.load_le64(line.size - 8) } else { 0 },
  }
}

spec fn Key.is_for(self, line: [u8]) -> Bool {
  opaque

  (every at in 0..8 { byte_of(@head, at) == (line.get(at) else 0) })
    and @tail == if line.size > 8 { line.load_le64(line.size - 8) } else { 0 }
}

spec fn byte_of(word: u64, at: Int) -> u8 {
  require 0 <= at < 8

  u8.wrap(word >> (8 * at))
}

proof fn a_key_is_for_one_line(key: Key, line: [u8], other: [u8]) {
  require key.is_for(line), key.is_for(other), line.size == other.size <= longest_line
  claim line == other
}

// A hash table with linear probing. `heads` and `tails` have the key of each code that's in
// `slots`. An empty slot holds `first_code`, which really has a key, so a match needs no other
// test. For proofs, `lines` has each code's line, or an empty one.
type Table {
  line_size: LineSize,
  lines: ProofOnly<List<List<u8>>>,
  first_code: u16,
  slots: List<u16>,
  heads: List<u64>,
  tails: List<u64>,
  shift: Shift,
  multiplier: u64 = golden_ratio,
  used: Size = 0,
  displaced: Size = 0,  // This many codes aren't in the slot where their search starts.
  lookups: Size = 0,
  next_tuning: Size = 1 << 16,
}
  claim @heads.size == @lines.size and @tails.size == @lines.size
  claim has_line(@lines, @first_code) and every code in @slots { has_line(@lines, code) }
  claim every code in 0..@lines.size {
    if has_line(@lines, code) {
      @lines[code].size == @line_size
        and Key { head: @heads[code], tail: @tails[code] }.is_for(@lines[code])
    }
  }

spec fn has_line(lines: [List<u8>], code: Int) -> Bool {
  0 <= code < lines.size and not lines[code].is_empty()
}

// Says whether the first `count` of the codes stand for the text's first lines.
spec fn Table.spells(self, text: [u8], codes: [ShortCode], count: Int) -> Bool {
  count <= codes.size and every number in 0..count {
    has_line(@lines, codes[number]) and @lines[codes[number]] == line_at(text, @line_size, number)
  }
}

type Shift = Int where 1 <= it < 64

fn Table.new(line: [u8], first_code: u16) -> Table {
  claim result.line_size == line.size and result.lines == with_line([], first_code, line)

  (key, size) = (Key.of(line), Int(first_code) + 1)
  Table {
    line_size: line.size,
    lines: proof_only(with_line([], first_code, line)),
    first_code,
    slots: List.filled(64, first_code),
    heads: List.filled(size, key.head),
    tails: List.filled(size, key.tail),
    shift: 64 - 6,
  }
}

spec fn with_line(lines: [List<u8>], code: Int, line: [u8]) -> [List<u8>] {
  range_list(0, max(lines.size, code + 1))
    .map(at => if at == code { line } else { lines.get(at) else [] })
}

inline fn Table.home(self, key: Key) -> Int {
  Int(((key.head +% key.tail *% golden_ratio) *% @multiplier) >> @shift)
}

inline fn Table.key_of(self, code: u16) -> Key { Key { head: @heads[code], tail: @tails[code] } }

fn Table.get(self, line: [u8]) -> Code? {
  proved require line.size == @line_size
  claim if result is some(code) { has_line(@lines, code) and @lines[code] == line }

  key = Key.of(line)
  for probe in 0..most_probes {
    code = @slots[(@home(key) + probe) & (@slots.size - 1)]
    if @key_of(code) == key {
      proof a_key_is_for_one_line(key, line, @lines[code])
      return code
    }

    if code == @first_code { break }
  }

  none
}

// If the code had another line of this size, such as with its spaces elsewhere, that's forgotten.
fn Table.add(edit self, line: [u8], code: u16) {
  proved require line.size == @line_size
  claim @lines == with_line(old @lines, code, line)

  key = Key.of(line)
  @lines = proof_only(with_line(@lines, code, line))
  @heads.grow_to(Int(code) + 1, 0)
  @tails.grow_to(Int(code) + 1, 0)
  (@heads[code], @tails[code]) = (key.head, key.tail)
  @place(code)
  if 4 * @used > @slots.size { @rebuild(@codes(), @shift - 1, @multiplier) }
}

fn Table.place(edit self, code: u16) {
  proved require has_line(@lines, code)

  home = @home(@key_of(code))
  for probe in 0..most_probes {
    edit slot = @slots[(home + probe) & (@slots.size - 1)]
    if slot == code { return }
    if slot == @first_code {
      slot = code
      @used += 1
      @displaced += Int(probe > 0)
      return
    }
  }
}

fn Table.codes(self) -> List<u16> { @slots.filter(code => code != @first_code) }

fn Table.rebuild(edit self, codes: [u16], shift: Shift, multiplier: u64) {
  proved require every code in codes { has_line(@lines, code) }

  (@shift, @multiplier, @used, @displaced) = (shift, multiplier, 0, 0)
  @slots.clear()
  @slots.grow_to(1 << (64 - shift), @first_code)
  for code in codes { @place(code) }
}

// Tries other multipliers, since each displaced code costs a mispredicted branch whenever it's
// read. Names that follow a pattern often have one that displaces none. The work is kept to a small
// share of what the lookups have taken.
fn Table.tune(edit self) {
  @next_tuning = 4 * @lookups
  if @displaced == 0 { return }

  codes = @codes()
  var best = (@displaced, @multiplier), multiplier = golden_ratio *% u64(2 * @lookups + 1)
  for _ in 0..min(@lookups / @slots.size, 32) {
    multiplier = multiplier *% golden_ratio
    @rebuild(codes, @shift, multiplier)
    if @displaced == 0 { return }
    best = min(best, (@displaced, multiplier))
  }

  @rebuild(codes, @shift, best.1)
}

fn Table.read_lines<size>(self, text: [u8], edit codes: [ShortCode]) -> Size {
  proved require size == @line_size
  claim @spells(text, codes, result)

  var count: Size = 0
  loop {
    invariant @spells(text, codes, count)

    count += @read_undisplaced<size>(text[count * (size + 1)..], edit codes[count..])
    line = text.slice(count * (size + 1), (count + 1) * (size + 1)) else return count
    if count == codes.size or line[size] != '\n' { return count }
    codes[count] = u16(@get(line[..size]) else return count)
    count += 1
  }
}

// The tight loop, which only looks in a key's first slot, and leaves the last few lines.
fn Table.read_undisplaced<size>(self, text: [u8], edit codes: [ShortCode]) -> Size {
  proved require size == @line_size
  claim @spells(text, codes, result)

  var count: Size = 0, at: Size = 0
  while count + 8 <= codes.size and at + 8 * (size + 1) + 8 <= text.size {
    invariant at == count * (size + 1) and @spells(text, codes, count)

    for step in 0..8 {
      invariant @spells(text, codes, count + step)

      start = at + step * (size + 1)
      if text[start + size] != '\n' { return count + step }
      key = Key.at(text, start, size)
      code = @slots[@home(key)]
      if @heads[code] != key.head or (size > 8 and @tails[code] != key.tail) { return count + step }
      proof a_key_is_for_one_line(key, text[start..start + size], @lines[code])
      prove line_at(text, size, count + step) == @lines[code]
      codes[count + step] = code
    }

    count += 8
    at += 8 * (size + 1)
  }

  count
}

// This reads eight bytes, however short the line is.
inline fn Key.at(text: [u8], start: Size, size: LineSize) -> Key {
  claim start + size <= text.size and result.is_for(text[start..start + size])

  Key {
    head: text.load_le64(start) & (u64.max_value() >> (64 - 8 * min(size, 8))),
    tail: if size > 8 { text.load_le64(start + size - 8) } else { 0 },
  }
}
