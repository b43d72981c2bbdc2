import random
import ./block
import ./helpers { envelopes_of, scan_lines }
import ./joining { join, scan_of }
import ./order_file { order_of }
import ./samples { made_up }

test "a bad line in a scan is refused" {
  expect scan_of(["a", " "]) fails BadLine { number: 2, problem: :blank }
  expect scan_of(["a\tb"]) fails BadLine { number: 1, problem: :control_character }
  expect scan_of(["b"], order_of(["a"])) fails BadLine { number: 1, problem: :not_in_order("b") }
  expect scan_of(["b"], order_of([])) fails BadLine { number: 1, problem: :not_in_order("b") }

  var reader = Reader.new(none, is_first: true)
  expect reader.add([0xff, '\n']) fails BadLine { number: 1, problem: :not_utf8 }
}

// Each envelope's name, or the first bad line.
type Reading = names(List<Text>) | bad(BadLine)

// Takes one line at a time, and checks every one.
fn read_plainly(text: [u8]) -> Reading {
  var names = List<Text>(), lines = text.split('\n').list()
  if lines[lines.size - 1].is_empty() { lines.pop() }
  for index, line in lines {
    var name = if index == 0 { line.strip_prefix([0xef, 0xbb, 0xbf]) else line } else { line }
    while name is [.., ' ' | '\t' | '\r'] { name = name[..name.size - 1] }
    while name is [' ' | '\t', ..] { name = name[1..] }
    names.push(checked_name(name) catch problem {
      return :bad(BadLine { number: index + 1, problem })
    })
  }

  :names(names)
}

fn read_in_pieces(text: [u8], piece_size: Size) -> Reading {
  var reader = Reader.new(none, is_first: true)
  scan = {
    for piece in text.chunks(piece_size) { reader.add(piece) }
    join([reader.finish()], none)
  } catch line {
    return :bad(line)
  }

  :names(scan_lines(envelopes_of(scan.stack), precinct => scan.names[precinct]))
}

fn made_up_text(edit rng: random.Rng, size: Size) -> List<u8> {
  (precincts, digits) = (1 + rng.below(300), rng.below(20))
  (ending, spaced_share) = (["\n", "\r\n"][rng.below(2)], [0.0, 0.05][rng.below(2)])
  var text = List<u8>()
  if rng.chance(0.2) { text.extend(byte_order_mark) }
  envelopes = made_up(edit rng, size, precincts)
  for line in scan_lines(envelopes, precinct => precinct.zero_pad(digits)) {
    if rng.chance(spaced_share) { text.push(' ') }
    text.extend(line)
    if rng.chance(spaced_share) { text.push('\t') }
    text.extend(ending)
  }

  if rng.chance(0.3) { text.pop() }
  if rng.chance(0.5) and not text.is_empty() {
    text[rng.below(text.size)] = [u8(0), '\n', '\r', 0x0c, ' ', '?', '7', 0xff][rng.below(8)]
  }

  text
}

test "a scan reads as it does line by line, wherever it's cut" (seed: u32) {
  var rng = random.new(seed)
  text = made_up_text(edit rng, rng.below(800))
  expect read_in_pieces(text, 1 + rng.below([10, 20_000][rng.below(2)])) == read_plainly(text)
}

test "a scan that fills several blocks reads as it does line by line" {
  var rng = random.new(each(1..=6))
  text = made_up_text(edit rng, 3 * block.most_codes)
  expect read_in_pieces(text, 1 << 16) == read_plainly(text)
}

test "a byte-order mark is only dropped at the start" {
  text = each("\u{feff}", "\u{feff}a", "a\n\u{feff}a\n", "\u{feff}a\n\u{feff}a\n")
  expect read_in_pieces(text, each(1, 100)) == read_plainly(text)
}
