// Writes numbers straight into a buffer, three digits at a time. Each function is given where to
// write, returns where it ended, and may spoil up to three bytes after that.

// The most bytes that a number needs, with its commas and those three.
pub const most_bytes = 25

// The digits of 0 to 999, with no leading zeros. The top byte says how many there are.
const leading_triples = List.filled_by(1000, triple => {
  digits = "{triple}"
  u32(digits.bytes.load_le64_padded()) | (u32(digits.size) << 24)
})

// A comma and three digits, from ,000 to ,999.
const later_triples = List.filled_by(1000, triple => ",{triple.zero_pad(3)}".bytes.load_le32(0))

pub inline fn write(edit text: [u8], at: Size, number: Size) -> Size {
  if number < 1000 { return write_leading(edit text, at, number) }
  end = write_thousands(edit text, at, number / 1000, has_commas: false)
  text.store_le32(end, later_triples[number % 1000] >> 8)
  end + 3
}

pub inline fn write_with_commas(edit text: [u8], at: Size, number: Size) -> Size {
  if number < 1000 { return write_leading(edit text, at, number) }
  end = write_thousands(edit text, at, number / 1000, has_commas: true)
  text.store_le32(end, later_triples[number % 1000])
  end + 4
}

inline fn write_thousands(edit text: [u8], at: Size, number: Size, has_commas: Bool) -> Size {
  if number < 1000 { return write_leading(edit text, at, number) }
  if number < 1_000_000 and has_commas {
    end = write_leading(edit text, at, number / 1000)
    text.store_le32(end, later_triples[number % 1000])
    return end + 4
  }

  words = if has_commas { number.with_commas() } else { "{number}" }
  text[at..at + words.size].copy_from(words)
  at + words.size
}

inline fn write_leading(edit text: [u8], at: Size, triple: Size) -> Size {
  text.store_le32(at, leading_triples[triple])
  at + Int(leading_triples[triple] >> 24)
}
