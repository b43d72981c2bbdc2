// What a scan's text means, for proofs. Each line is a name, and a stack stores a list of names as
// two lists: the readable envelopes, and how many of those are ahead of each unreadable one.

// Each line of the text, without the space around it.
pub spec fn names_in(text: [u8]) -> [List<u8>] {
  opaque

  if text.is_empty() { return [] }
  end = text.find('\n') else return [name_on(text)]
  [name_on(text[..end])] + names_in(text[end + 1..])
}

// A CR is only ignored at the end of a line.
pub spec fn name_on(line: [u8]) -> [u8] {
  opaque

  line.trim_end_chars(ascii_set(" \t\r")).trim_start_chars(ascii_set(" \t"))
}

pub spec fn is_readable(name: [u8]) -> Bool { name != "?".bytes }

pub spec fn readable_of(scanned: [List<u8>]) -> [List<u8>] {
  scanned.filter(name => is_readable(name))
}

pub spec fn gaps_of(scanned: [List<u8>]) -> [Int] {
  last = scanned.last() else return []
  ahead = scanned[..scanned.size - 1]
  if is_readable(last) { gaps_of(ahead) } else { gaps_of(ahead) + [readable_of(ahead).size] }
}

// Says whether `numbers` and `gaps` stand for just what was scanned. Each number is an index into
// `names`.
pub spec fn spells(scanned: [List<u8>], names: [Text], numbers: [Int], gaps: [Int]) -> Bool {
  opaque

  readable = readable_of(scanned)
  gaps == gaps_of(scanned)
    and numbers.size == readable.size
    and every at in 0..numbers.size { is_named(names, numbers[at], readable[at]) }
}

pub spec fn is_named(names: [Text], number: Int, name: [u8]) -> Bool {
  0 <= number < names.size and names[number].bytes == name
}

pub spec fn is_complete_lines(text: [u8]) -> Bool { text.is_empty() or text[text.size - 1] == '\n' }

pub proof fn names_join(lines: [u8], rest: [u8]) {
  require is_complete_lines(lines)
  claim names_in(lines + rest) == names_in(lines) + names_in(rest)

  if lines.find('\n') is some(end) { names_join(lines[end + 1..], rest) }
}

// A line runs from `start` up to `end`, with its LF.
pub proof fn one_more_line(text: [u8], start: Int, end: Int) {
  require 0 <= start < end <= text.size, is_complete_lines(text[..start])
  require text[end - 1] == '\n', not text[start..end - 1].has('\n')
  claim names_in(text[..end]) == names_in(text[..start]) + [name_on(text[start..end - 1])]

  line = text[start..end]
  names_join(text[..start], line)
}

pub proof fn gaps_join(front: [List<u8>], back: [List<u8>]) {
  claim gaps_of(front + back)
    == gaps_of(front) + gaps_of(back).map(gap => readable_of(front).size + gap)

  if not back.is_empty() { gaps_join(front, back[..back.size - 1]) }
}

pub proof fn more_readable(
  scanned: [List<u8>],
  names: [Text],
  numbers: [Int],
  gaps: [Int],
  more: [List<u8>],
  all: [Int],
) {
  require spells(scanned, names, numbers, gaps)
  require numbers.is_prefix_of(all), all.size == numbers.size + more.size
  require every at in 0..more.size {
    is_readable(more[at]) and is_named(names, all[numbers.size + at], more[at])
  }

  claim spells(scanned + more, names, all, gaps)

  prove every count in 0..=more.size { gaps_of(more[..count]).is_empty() }

  gaps_join(scanned, more)
}

pub proof fn every_name_is_stored(scanned: [List<u8>]) {
  claim readable_of(scanned).size + gaps_of(scanned).size == scanned.size
}

pub proof fn spellings_join(
  front: [List<u8>],
  back: [List<u8>],
  names: [Text],
  front_numbers: [Int],
  front_gaps: [Int],
  back_numbers: [Int],
  back_gaps: [Int],
  numbers: [Int],
  gaps: [Int],
) {
  require spells(front, names, front_numbers, front_gaps),
    spells(back, names, back_numbers, back_gaps)
  require numbers == front_numbers + back_numbers
  require gaps == front_gaps + back_gaps.map(gap => front_numbers.size + gap)
  claim spells(front + back, names, numbers, gaps)

  gaps_join(front, back)
}
