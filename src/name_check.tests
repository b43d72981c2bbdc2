import ./joining { scan_of }
import ./order_file { order_of }

// The first, middle and last character of each range that has a Unicode property.
fn samples_of(property: Str) -> List<Char> {
  ranges = unicode.property_ranges(property) else panic("there's no property {property}")
  var samples = List<Char>()
  for range in ranges.chunks(2) {
    for code in [range[0], (range[0] + range[1]) / 2, range[1]] {
      samples.push_unique(Char.of(u32(code)) else panic("{code} isn't a character"))
    }
  }

  samples
}

test "a line that looks like a name, a ? or a blank never becomes another precinct" {
  looks = each("Elm", "Étang 2", "?", "")
  for unseen in samples_of("White_Space") + samples_of("Default_Ignorable_Code_Point") {
    for line in ["{unseen}{looks}", "{looks}{unseen}", "{unseen} {looks}", " {looks} {unseen}\r"] {
      if line.has('\n') { continue }
      scanned = scan_of(["Ash", line]).names catch _ { [] }
      ordered = scan_of([], order_of(["Ash", line])).names catch _ { [] }
      for name in scanned + ordered { expect name is "Ash" | "Elm" | "Étang 2" }
    }
  }
}

test "a name may have a joiner or any space inside it, but not a byte-order mark" {
  name = each("Oak\u{a0}Hill", "علی\u{200c}آباد", "第1\u{3000}区", "Cafe\u{301}")
  expect scan_of([name], order_of([name])).names == [name]
  expect scan_of(["Oak\u{feff}Elm"]) fails BadLine { number: 1, problem: :invisible('\u{feff}') }
}
