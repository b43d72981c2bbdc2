// Reads a piece of a scan, which has a line for each envelope. To be quick, it takes lines that it
// has seen before in bulk.
import masks
import ./line_cache { LineCache, line_at }
import ./name_check { BadLine, Problem, checked_name, trimmed, unreadable_mark }
import ./name_table { NameTable, has_no_repeats }
import ./order_file { Order }
import ./part { Code, Part }
import ./reading { is_named, is_readable, is_complete_lines, name_on, names_in, spells }
import ./span { Span }

part lemmas/scan_reader

const unreadable_line = "{unreadable_mark}\n"
const byte_order_mark = "\u{feff}"

// Some of a scan's lines, with the name that each of their codes stands for.
pub type Piece {
  pub readonly part: Part,
  pub readonly names: List<Text>,
  pub readonly scanned: ProofOnly<List<List<u8>>>,
}
  claim spells(@scanned, @names, @part.codes, @part.gaps.items) and has_no_repeats(@names)

pub fn Piece.into_contents(take self) -> (Part, List<Text>) { (take @part, take @names) }

// A piece that's being read. `seen` has its precincts so far, numbered by their codes. For
// proofs, `lines` is the text ahead of `unfinished`, and `scanned` has the names that were on it.
pub type Reader {
  requested: read Order?,
  pub readonly is_first: Bool,
  seen: NameTable = NameTable.new(),
  builder: part.Builder = part.Builder.new(),
  cache: LineCache = LineCache.new(),
  line_size: Size = 0,  // The next line is probably as long as the last readable one.
  unfinished: List<u8> = [],
  lines: ProofOnly<List<u8>> = proof_only([]),
  scanned: ProofOnly<List<List<u8>>> = proof_only([]),
}
  claim is_complete_lines(@lines) and not @unfinished.has('\n')
  claim spells(@scanned, @seen.names, @builder.added, @builder.gaps.items)
  claim every entry in @cache.added { stands_for(@seen.names, entry.code, entry.line) }

spec fn stands_for(names: [Text], code: Int, line: [u8]) -> Bool {
  not line.has('\n') and is_readable(name_on(line)) and is_named(names, code, name_on(line))
}

// All the bytes that it has been given.
pub spec fn Reader.text(self) -> [u8] { @lines + @unfinished }

// This holds until a line is refused.
pub spec fn Reader.is_sound(self) -> Bool {
  @scanned == names_in(unmarked(@lines, @is_first)) and @scanned.is_empty() == @lines.is_empty()
}

// The name on each of a piece's lines. The last needs no LF, and a file's first may have a
// byte-order mark.
pub spec fn scanned_in(text: [u8], is_first: Bool) -> [List<u8>] {
  opaque

  names_in(unmarked(if is_complete_lines(text) { text } else { text + ['\n'] }, is_first))
}

spec fn unmarked(text: [u8], is_first: Bool) -> [u8] {
  if is_first and byte_order_mark.bytes.is_prefix_of(text) {
    text[byte_order_mark.size..]
  } else {
    text
  }
}

pub fn Reader.new(requested: Order?, is_first: Bool) -> Reader {
  claim result.is_sound() and result.text().is_empty() and result.is_first == is_first

  Reader { requested, is_first }
}

// Reads the next bytes, which may be cut anywhere.
pub fn Reader.add(edit self, bytes: [u8]) fails BadLine {
  claim if (old self).is_sound() and succeeds {
    @is_sound() and @text() == (old self).text() + bytes
  }

  (first, rest) = bytes.cut('\n')
  @unfinished.extend(first)
  others = rest else return
  spec line = @unfinished
  proof next_line(@lines, line, @is_first)
  @add_unfinished_line()
  @lines = proof_only(@lines + line + ['\n'])

  end = (others.find_last('\n') else -1) + 1
  @add_lines(others[..end])
  proof more_lines(@lines, others[..end], @is_first)
  @lines = proof_only(@lines + others[..end])
  @unfinished.extend(others[end..])
}

fn Reader.add_unfinished_line(edit self) fails BadLine {
  claim @unfinished.is_empty()
  claim if succeeds {
    @scanned
      == old @scanned
        + [name_on(unmarked(old @unfinished, @is_first and (old @scanned).is_empty()))]
  }

  line = @unfinished.take()
  proof reading.every_name_is_stored(@scanned)
  is_first = @is_first and @builder.size() == 0
  _ = @add_line(if is_first { line.strip_prefix(byte_order_mark) else line } else { line })
}

// Each line of `text` ends in an LF. Those that repeat the line before, or that the cache can read
// in bulk, have already been checked.
fn Reader.add_lines(edit self, text: [u8]) fails BadLine {
  proved require is_complete_lines(text)
  claim if succeeds { @scanned == old @scanned + names_in(text) }

  var at = 0
  while at < text.size {
    // Each way of reading stops at the end of a line, with just the names on the lines so far.
    invariant has_reached(@scanned, old @scanned, text, at)

    start = at
    if text[at..].starts_with(unreadable_line) {
      @add_unreadable()
      at += unreadable_line.size
      proof an_unreadable_line(text, start)
    } else {
      at += text[at..].find_or_end('\n') + 1
      proof reading.one_more_line(text, start, at)
      if @add_line(text[start..at - 1]) is some(code) and not @builder.is_mixed() {
        at = @add_repeats(text, Span { start, end: at }, code, proof_only(old @scanned))
      }
    }

    if @builder.is_mixed() { at = @add_cached_lines(text, at, proof_only(old @scanned)) }
  }
}

// Reads the lines that repeat the one at `line`, with any single unreadable ones between them, and
// returns where they end. Where a line repeats, the text is the same as it was a line earlier.
fn Reader.add_repeats(
  edit self,
  text: [u8],
  line: Span,
  code: Code,
  earlier: ProofOnly<List<List<u8>>>,
) -> Size {
  proved require has_reached(@scanned, earlier, text, line.end) and line.start < line.end
  proved require stands_for(@seen.names, code, text[line.start..line.end - 1])
  claim has_reached(@scanned, earlier, text, result)

  spec bare = text[line.start..line.end - 1]
  (repeated, size) = (text[line.start..line.end], line.size())
  var at = line.end
  loop {
    invariant has_reached(@scanned, earlier, text, at) and ends_at(text, bare, at)

    count = common_size(text[at..], text[at - size..]) / size
    proof repeated_lines(text, bare, at, count, at + count * size)
    @add_readable(code, count)
    at += count * size

    rest = text[at..].strip_prefix(unreadable_line) else return at
    if not rest.starts_with(repeated) { return at }
    proof an_unreadable_line(text, at)
    proof reading.one_more_line(text, at + 2, at + 2 + size)
    @add_unreadable()
    @add_readable(code, 1)
    at += unreadable_line.size + size
  }
}

// Returns how many bytes at the start of `text` are the same in `other`.
simd fn common_size(text: [u8], other: [u8]) -> Size {
  require text.size <= other.size
  claim result <= text.size and every at in 0..result { text[at] == other[at] }

  var at: Size = 0
  while at + 128 <= text.size {
    low = masks.bitmask_x64(lane => text[at + lane] != other[at + lane])
    high = masks.bitmask_x64(lane => text[at + 64 + lane] != other[at + 64 + lane])
    if (low | high) != 0 {
      return at + if low != 0 { low.trailing_zeros() } else { 64 + high.trailing_zeros() }
    }

    at += 128
  }

  at + text[at..].common_prefix(other[at..]).size
}

// Reads lines from `at`, and returns where they end.
fn Reader.add_cached_lines(
  edit self,
  text: [u8],
  at: Size,
  earlier: ProofOnly<List<List<u8>>>,
) -> Size {
  proved require has_reached(@scanned, earlier, text, at)
  claim has_reached(@scanned, earlier, text, result)

  spec before = @builder.added
  count = add_from_cache(edit @builder, edit @cache, text[at..], @line_size)
  spec lines = first_lines(text[at..], @line_size, count)

  proof equal_lines(text, at, @line_size, count)
  proof reading.more_readable(
    @scanned, @seen.names, before, @builder.gaps.items, lines, @builder.added,
  )
  @scanned = proof_only(@scanned + lines)
  at + count * (@line_size + 1)
}

// Returns how many lines were added.
inline fn add_from_cache(
  edit builder: part.Builder,
  edit cache: LineCache,
  text: [u8],
  size: Size,
) -> Size {
  claim cache.added == old cache.added and builder.gaps.items == old builder.gaps.items
  claim (old builder.added).is_prefix_of(builder.added)
    and builder.added.size == old builder.added.size + result
  claim every number in 0..result {
    line = line_at(text, size, number)
    not line.is_empty()
      and line_cache.has_entry(cache.added, line, builder.added[old builder.added.size + number])
  }

  builder.add_codes((edit codes) => cache.read_lines(text, size, edit codes))
}

inline fn Reader.add_readable(edit self, code: Code, count: Size) {
  proved require code < @seen.names.size and is_readable(@seen.names[code])
  claim @scanned == old @scanned + repeats(@seen.names[code], count)

  spec (before, more) = (@builder.added, repeats(@seen.names[code], count))
  @builder.add(code, count)
  proof reading.more_readable(
    @scanned, @seen.names, before, @builder.gaps.items, more, @builder.added,
  )
  @scanned = proof_only(@scanned + more)
}

inline fn Reader.add_unreadable(edit self) {
  claim @scanned == old @scanned + [unreadable_mark.bytes]

  @builder.add_unreadable()
  @scanned = proof_only(@scanned + [unreadable_mark.bytes])
}

// Reads the line for the next envelope, and returns its code if it's readable.
fn Reader.add_line(edit self, line: [u8]) -> Code? fails BadLine {
  proved require not line.has('\n')
  claim if succeeds { @scanned == old @scanned + [name_on(line)] }
  claim if succeeds and result is some(code) { stands_for(@seen.names, code, line) }

  code = (@cache.get(line) else @look_up(line)) catch problem {
    fail BadLine { number: @builder.size() + 1, problem }
  }

  if code is some(readable) {
    @add_readable(readable, 1)
    @line_size = line.size
  } else {
    @add_unreadable()
  }

  code
}

fn Reader.look_up(edit self, line: [u8]) -> Code? fails Problem {
  proved require not line.has('\n')
  claim if succeeds {
    if result is some(code) {
      stands_for(@seen.names, code, line)
    } else {
      not is_readable(name_on(line))
    }
  }

  name = trimmed(line)
  if name == unreadable_mark.bytes { return none }
  code = @seen.get(name.utf8() else fail :not_utf8) else @add_name(checked_name(name))
  @cache.add(line, code)
  code
}

fn Reader.add_name(edit self, take name: Text) -> Code fails Problem {
  claim if succeeds { is_named(@seen.names, result, name) }

  if @requested is some(order) and not order.precincts.has(name) { fail :not_in_order(name) }
  @seen.number(name)
}

pub fn Reader.finish(take self) -> Piece fails BadLine {
  claim if @is_sound() and succeeds { result.scanned == scanned_in(@text(), @is_first) }

  proof next_line(@lines, @unfinished, @is_first)
  var reader = self
  if not reader.unfinished.is_empty() { reader.add_unfinished_line() }
  Piece {
    part: (take reader.builder).finish(),
    names: (take reader.seen).into_names(),
    scanned: reader.scanned,
  }
}
