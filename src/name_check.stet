// Checks the names on the lines of a scan or an order, and says what's wrong with a bad line.
import unicode
import ./reading { name_on }

pub const unreadable_mark = "?"
const leading_space = ascii_set(" \t")
const trailing_space = ascii_set(" \t\r")

// What can be wrong with a line of a scan or of an order.
pub type Problem =
  | blank
  | not_utf8
  | control_character
  | invisible(Char)
  | mark_in_order
  | several_names
  | repeated(Text)
  | not_in_order(Text)

Problem is Shown {
  fn text(self) -> Text {
    match self {
      :blank => "the line is blank"
      :not_utf8 | :control_character => "the line isn't UTF-8, or has a control character"
      :invisible(char) => "the line has the invisible character U+{Int(char).hex(4).upper_ascii()}"
      :mark_in_order => "? stands for an unreadable envelope, and can't be a precinct"
      :several_names => "the line names several precincts, which needs --whole"
      :repeated(name) => "precinct {name} is listed twice"
      :not_in_order(name) => "precinct {name} isn't in the requested order"
    }
  }
}

pub data BadLine { number: Int, problem: Problem }

// Unlike `trim`, this leaves a form feed, or a CR that doesn't end the line, to be refused.
pub inline fn trimmed(line: [u8]) -> [u8] {
  claim result == name_on(line)

  line.trim_end_chars(trailing_space).trim_start_chars(leading_space)
}

// Names are printed in the plan, so they have to be safe to show on a terminal. One with an
// invisible character at either end would pass for another name, a ? or a blank. A byte-order mark
// inside one is where two files were joined without a line ending.
pub fn checked_name(name: [u8]) -> Text {
  if name.is_empty() { fail Problem.blank }
  text = name.utf8() else fail Problem.not_utf8
  for (at, char) in unicode.char_indices(text) {
    if char.is_unsafe_to_print() { fail Problem.control_character }
    is_outermost = at == 0 or at + char.utf8_size() == text.size
    if char == '\u{feff}' or (is_outermost and is_invisible(char)) { fail Problem.invisible(char) }
  }

  text
}

fn is_invisible(char: Char) -> Bool { char.is_space() or unicode.is_default_ignorable(char) }
