import random
import system { FakeDisk }
import ./helpers { envelopes_of, letters_of, scan_lines }
import ./samples { made_up }

with Fs, Disk, FileInfo, FileControl = FakeDisk.new()

fn read_in(count: Size, text: Str, take requested: Order? = none) -> Scan {
  io.save("scan", text)
  read_pieces(io.open("scan"), text.size, count, requested)
}

test "a scan is the same in any number of pieces" (seed: u32) {
  var rng = random.new(seed)
  envelopes = made_up(edit rng, rng.below(200), 1 + rng.below(30))
  lines = scan_lines(envelopes, precinct => "{precinct}")
  scan = read_in(1 + rng.below(9), lines.join("\n"))

  present = Set.of(envelopes.filter_map(envelope => envelope)).keys().sorted()
  expect scan.names == present.map(precinct => "{precinct}")
  expect envelopes_of(scan.stack).map(envelope => envelope.map(place => present[place]))
    == envelopes
}

test "every piece follows the requested order" {
  var order = Order.new()
  for name in ["z", "unused", "x", "y"] { order.add_line(name) }
  expect letters_of(read_in(each(1..=6), "x\ny\n?\nz\nx\n", order).stack) == "cd?ac"
}

test "every piece follows a change of order" {
  var scan = read_in(each(1..=6), "x\ny\n?\nz\nx\n")
  scan.reorder([2, 0, 1])
  expect scan.names == ["z", "x", "y"] and letters_of(scan.stack) == "bc?ab"
}

test "every piece refuses a precinct that the order leaves out" {
  var order = Order.new(), lines = List<Text>.filled(5, "x")
  order.add_line("x")
  number = each(1..=5)
  lines[number - 1] = "y"
  expect read_in(each(1..=5), lines.join("\n"), order) fails BadFile { line, .. }
    and line == BadLine { number, problem: :not_in_order("y") }
}

test "the first bad line is named, by its number in the whole file" {
  expect read_in(each(1..=9), "a\n?\nb\nc\n?\n\nd\n\te\tf\n") fails BadFile {
    name: "scan",
    line: BadLine { number: 6, problem: :blank },
  }
}

test "a line can be longer than a piece" {
  long = "x".repeat(10_000)
  expect read_in(each(2, 5), "a\n{long}\na").names == ["a", long]
}

test "only the file's own byte-order mark is dropped" {
  expect read_in(each(1..=4), "\u{feff}a\n\u{feff}a\n") fails BadFile {
    name: "scan",
    line: BadLine { number: 2, problem: :invisible('\u{feff}') },
  }
}

test "a file that has become shorter is refused" {
  io.save("scan", "a\nb\n")
  expect read_pieces(io.open("scan"), 6, each(1, 2), none) fails io.Error { reason: :busy, .. }
}

test "a file that was briefly shorter has changed, even if its size and time end as they began" {
  io.save("scan", "a\nb\n")
  file = io.open("scan")
  expect unless_changed(file, () => read_pieces(file, 6, 2, none)) fails io.Error {
    reason: :changed,
    ..,
  }
}

type FileKind = scan | order | groups

// The names and where their groups end, or the number of the line that was refused.
type Verdict = accepted(List<Text>, List<Size>) | refused(Int)

fn verdict_on(kind: FileKind, text: Str) -> Verdict {
  Fs.files["file"] = copy text.bytes
  {
    if kind is :scan { return :accepted(read_scan("file", none).names, []) }
    order = read_order("file", has_groups: kind is :groups)
    Verdict.accepted(joining.join([], order).names, order.groups)
  } catch BadFile(bad) {
    Verdict.refused(bad.line.number)
  }
}

// A line is refused if it has a control character that's neither a tab nor a CR at its end.
// Otherwise, its CRs make no difference.
fn expect_controls_checked(kind: FileKind, line: Str, ending: Str) {
  chars = line.char_list()
  var is_allowed = true
  for at, char in chars {
    is_ending = chars[at..].all(later => later is ' ' | '\t' | '\r')
    if Int(char) is 0..=8 | 10..=31 | 127..=159 and not is_ending { is_allowed = false }
  }

  text = "z\n{line}{ending}"
  wanted = if is_allowed { verdict_on(kind, text.replace("\r", " ")) } else { Verdict.refused(2) }
  expect (line, verdict_on(kind, text)) == (line, wanted)
}

test "a control character is refused anywhere on a line, unless it's a tab or ends the line" {
  (kind, ending) = (each(FileKind.all), each("", "\n", "\r\ny\n"))
  line = each("", "z", " a b ", " ? ", "\ta\t\tb\t")
  for code in 0..160 {
    if code is 10 | 32..=126 { continue }
    for at in 0..=line.size {
      expect_controls_checked(kind, "{line[..at]}{Char(u8(code))}{line[at..]}", ending)
    }
  }
}

test "stray CRs and form feeds are refused on every short line of spaces, tabs and names" {
  (kind, ending, size) = (each(FileKind.all), each("", "\n"), each(1..=4))
  alphabet = [" ", "\t", "\r", "\u{c}", "a", "b", "?"]
  for choices in 0..alphabet.size.pow(size) {
    line = List.filled_by(size, at => alphabet[choices / alphabet.size.pow(at) % alphabet.size])
    expect_controls_checked(kind, line.join(""), ending)
  }
}
