import ./helpers { letters_of }
import ./order_file { order_of }
import ./scan_reader { Reader }

pub fn scan_of(lines: [Str], take requested: Order? = none) -> Scan {
  var reader = Reader.new(requested, is_first: true)
  for line in lines { reader.add("{line}\n") }
  join([reader.finish()], requested)
}

test "precincts are numbered in the requested order" {
  scan = scan_of(["Elm", " ? ", "Oak Hill\t", "Elm"], order_of(["Oak Hill", "Ash", " Elm"]))
  expect scan.names == ["Oak Hill", "Ash", "Elm"]
  expect letters_of(scan.stack) == "c?ac"
}
