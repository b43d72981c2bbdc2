import random
import system { FakeDisk }
import ./helpers { envelopes_of, letters_of, made_up }

with Fs, Disk, FileInfo, FileControl = FakeDisk.new()

fn read_in(count: Size, text: Str, take requested: Order? = none) -> Scan {
  io.save("scan", text)
  read_pieces(io.open("scan"), text.size, count, requested)
}

test "a scan is the same in any number of pieces" (seed: u32) {
  var rng = random.new(seed)
  envelopes = made_up(edit rng, rng.below(200), 1 + rng.below(30))
  lines = envelopes.map(envelope => envelope.map(precinct => "{precinct}") else "?")
  scan = read_in(1 + rng.below(9), lines.join("\n"))

  present = Set.of(envelopes.filter_map(envelope => envelope)).keys().sorted()
  expect scan.names == present.map(precinct => "{precinct}")
  expect envelopes_of(scan.stack).map(envelope => envelope.map(place => present[place]))
    == envelopes
}

test "every piece follows the requested order" {
  var order = Order.new()
  for name in ["z", "unused", "x", "y"] { order.add_line(name) }
  expect letters_of(read_in(each(1..=6), "x\ny\n?\nz\nx\n", order).stack) == "cd?ac"
}

test "every piece follows a change of order" {
  var scan = read_in(each(1..=6), "x\ny\n?\nz\nx\n")
  scan.reorder([2, 0, 1])
  expect scan.names == ["z", "x", "y"] and letters_of(scan.stack) == "bc?ab"
}

test "every piece refuses a precinct that the order leaves out" {
  var order = Order.new(), lines = List<Text>.filled(5, "x")
  order.add_line("x")
  number = each(1..=5)
  lines[number - 1] = "y"
  expect read_in(each(1..=5), lines.join("\n"), order) fails BadFile { line, .. }
    and line == BadLine { number, problem: :not_in_order("y") }
}

test "the first bad line is named, by its number in the whole file" {
  expect read_in(each(1..=9), "a\n?\nb\nc\n?\n\nd\n\te\tf\n") fails BadFile {
    name: "scan",
    line: BadLine { number: 6, problem: :blank },
  }
}

test "a line can be longer than a piece" {
  long = "x".repeat(10_000)
  expect read_in(each(2, 5), "a\n{long}\na").names == ["a", long]
}

test "only the file's own byte-order mark is dropped" {
  expect read_in(each(1..=4), "\u{feff}a\n\u{feff}a\n") fails BadFile {
    name: "scan",
    line: BadLine { number: 2, problem: :invisible('\u{feff}') },
  }
}

test "a file that has become shorter is refused" {
  io.save("scan", "a\nb\n")
  expect read_pieces(io.open("scan"), 6, each(1, 2), none) fails io.Error { reason: :busy, .. }
}
