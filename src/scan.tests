import ./helpers { envelopes_of, letters_of }

fn order_of(lines: [Str]) -> Order {
  var order = Order.new()
  for line in lines { order.add_line(line) }
  order
}

fn scan_of(lines: [Str], take requested: Order? = none) -> Scan {
  var reader = Reader.new(requested)
  for line in lines { reader.add_line(line) }
  reader.finish()
}

test "precincts are numbered in the requested order" {
  scan = scan_of(["Elm", " ? ", "Oak Hill\t", "Elm"], order_of(["Oak Hill", "Ash", " Elm"]))
  expect scan.names == ["Oak Hill", "Ash", "Elm"]
  expect letters_of(scan.stack) == "c?ac"
}

test "with no order, they're numbered in natural order" {
  scan = scan_of(["10", "9", "?", "10", "2"])
  expect scan.names == ["2", "9", "10"]
  expect letters_of(scan.stack) == "cb?ca"
}

test "natural order compares numbers by their values, wherever they are" {
  names = [
    "0", "00", "2", "2-9", "2-10", "2A", "007", "7", "10", "99999999999999999999",
    "100000000000000000000", "Ward", "Ward 9", "Ward 10", "ward 1", "Étang",
  ]

  expect scan_of(names.reversed()).names == names.map(name => "{name}")
}

test "numbers come out in numeric order, and each envelope keeps its own" (numbers: List<u32>) {
  lines = numbers.map(number => "{number}")
  scan = scan_of(lines.map(line => line[..]))
  expect scan.names == Set.of(numbers).keys().sorted().map(number => "{number}")
  for position, line in lines {
    expect envelopes_of(scan.stack)[position].map(precinct => scan.names[precinct]) == line
  }
}

test "a bad line in a scan is refused" {
  expect scan_of(["a", " "]) fails :blank
  expect scan_of(["a\tb"]) fails :not_text
  expect scan_of(["b"], order_of(["a"])) fails :not_in_order("b")
  expect scan_of(["b"], order_of([])) fails :not_in_order("b")

  var reader = Reader.new(none)
  expect reader.add_line([0xff]) fails :not_text
}

test "a bad line in an order is refused" {
  expect order_of(["a", "b", "a "]) fails :repeated("a")
  expect order_of(["?"]) fails :mark_in_order
  expect order_of([""]) fails :blank
}
