// Lemmas about reading lines in bulk, and a file in pieces.
part of scan_reader

proof fn more_lines(lines: [u8], rest: [u8], is_first: Bool) {
  require is_complete_lines(lines), not lines.is_empty()
  claim names_in(unmarked(lines + rest, is_first))
    == names_in(unmarked(lines, is_first)) + names_in(rest)

  reading.names_join(unmarked(lines, is_first), rest)
}

proof fn next_line(lines: [u8], line: [u8], is_first: Bool) {
  require is_complete_lines(lines), not line.has('\n')
  claim names_in(unmarked(lines + line + ['\n'], is_first))
    == names_in(unmarked(lines, is_first))
      + [name_on(unmarked(line, is_first and lines.is_empty()))]

  if not lines.is_empty() { more_lines(lines, line + ['\n'], is_first) }
}

proof fn an_unreadable_line(text: [u8], at: Int) {
  require 0 <= at <= text.size - 2,
    is_complete_lines(text[..at]),
    text[at] == '?',
    text[at + 1] == '\n'
  claim names_in(text[..at + 2]) == names_in(text[..at]) + [unreadable_mark.bytes]

  reading.one_more_line(text, at, at + 2)
}

// Says whether `scanned` has the `earlier` names, and then those on the text's lines ahead of `at`.
spec fn has_reached(scanned: [List<u8>], earlier: [List<u8>], text: [u8], at: Int) -> Bool {
  0 <= at <= text.size
    and is_complete_lines(text[..at])
    and scanned == earlier + names_in(text[..at])
}

spec fn repeats(name: [u8], count: Int) -> [List<u8>] { range_list(0, count).map(_ => name) }

// Says whether the line and its LF are just ahead of `at`.
spec fn ends_at(text: [u8], line: [u8], at: Int) -> Bool {
  line.size < at <= text.size and text[at - 1] == '\n' and text[at - 1 - line.size..at - 1] == line
}

proof fn repeated_lines(text: [u8], line: [u8], at: Int, count: Int, end: Int) {
  require count >= 0, end == at + count * (line.size + 1), at <= end <= text.size
  require ends_at(text, line, at), not line.has('\n')
  require every byte in at..end { text[byte] == text[byte - line.size - 1] }
  decreases count
  claim ends_at(text, line, end)
  claim names_in(text[..end]) == names_in(text[..at]) + repeats(name_on(line), count)

  if count > 0 {
    start = end - line.size - 1
    repeated_lines(text, line, at, count - 1, start)
    reading.one_more_line(text, start, end)
  }
}

// The names on the first `count` lines, which all have `size` bytes.
spec fn first_lines(text: [u8], size: Int, count: Int) -> [List<u8>] {
  range_list(0, count).map(number => name_on(line_at(text, size, number)))
}

proof fn equal_lines(text: [u8], at: Size, size: Size, count: Size) {
  require at <= text.size, is_complete_lines(text[..at])
  require every number in 0..count {
    not line_at(text[at..], size, number).is_empty()
      and not line_at(text[at..], size, number).has('\n')
  }

  decreases count
  claim has_reached(
    names_in(text[..at]) + first_lines(text[at..], size, count),
    [],
    text,
    at + count * (size + 1),
  )

  if count > 0 {
    equal_lines(text, at, size, count - 1)
    start = at + (count - 1) * (size + 1)
    reading.one_more_line(text, start, start + size + 1)
  }
}

// A file reads the same if it's cut after any line.
pub proof fn pieces_join(text: [u8], start: Int, end: Int) {
  require 0 <= start <= end <= text.size, start == text.size or is_complete_lines(text[..start])
  claim scanned_in(text[..end], true)
    == scanned_in(text[..start], true) + scanned_in(text[start..end], start == 0)

  (front, back) = (text[..start], text[start..end])
  if 0 < start < end {
    more_lines(front, back, true)
    more_lines(front, back + ['\n'], true)
  }
}
