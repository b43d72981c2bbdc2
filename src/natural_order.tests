import ./helpers { envelopes_of, letters_of }
import ./joining { scan_of }

test "with no order, precincts are numbered in natural order" {
  scan = scan_of(["10", "9", "?", "10", "2"])
  expect scan.names == ["2", "9", "10"]
  expect letters_of(scan.stack) == "cb?ca"
}

test "natural order compares numbers by their values, wherever they are" {
  names = [
    "0", "00", "2", "2-9", "2-10", "2A", "007", "7", "10", "99999999999999999999",
    "100000000000000000000", "Ward", "Ward 9", "Ward 10", "ward 1", "Étang",
  ]

  expect scan_of(names.reversed()).names == names.map(name => "{name}")
}

test "numbers come out in numeric order, and each envelope keeps its own" (numbers: List<u32>) {
  lines = numbers.map(number => "{number}")
  scan = scan_of(lines.map(line => line[..]))
  expect scan.names == Set.of(numbers).keys().sorted().map(number => "{number}")
  for position, line in lines {
    expect envelopes_of(scan.stack)[position].map(precinct => scan.names[precinct]) == line
  }
}
