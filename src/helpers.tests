// Lets tests write stacks and rules briefly, and converts between the ways of writing a stack:
// - *Envelopes* have each one's precinct number, or none if it's unreadable.
// - *Letters* have one from a to z for each envelope's precinct, or ? if it's unreadable.
// - *Scan lines* have each envelope's precinct name, or ? if it's unreadable.
import ./machine { BinNumber }
import ./part
import ./passes { Rule }
import ./stack { Stack }

pub fn stack_of(letters: Str, precincts: Size = 26) -> Stack {
  envelopes =
    letters.bytes.map(letter => if letter == '?' { none } else { some(Size(letter - 'a')) })
  stack_from(envelopes, precincts)
}

pub fn stack_from(envelopes: [Size?], precincts: Size, part_size: Size = 1 << 20) -> Stack {
  var stack = Stack.new(precincts)
  for chunk in envelopes.chunks(part_size) {
    var builder = part.Builder.new(), codes = Map<u32, u32>()
    for envelope in chunk {
      match envelope {
        some(precinct) => builder.add(codes.get_or_insert(u32(precinct), u32(codes.size)), 1)
        none => builder.add_unreadable()
      }
    }

    stack.push(builder.finish(), codes.keys())
  }

  stack
}

pub fn envelopes_of(stack: Stack) -> List<Size?> {
  var envelopes = List<Size?>(), unreadable = List<Size>()
  stack.each_run((precinct, span) => envelopes.grow_by(span.size(), precinct))
  stack.each_unreadable_backward(position => unreadable.push(position))
  for position in reverse unreadable { envelopes.insert(position, none) }
  envelopes
}

pub fn letters_of(stack: Stack) -> Text {
  var letters = ""
  for envelope in envelopes_of(stack) {
    letters.push(if envelope is some(precinct) { 'a' + u8(precinct) } else { '?' })
  }

  letters
}

pub fn scan_lines(envelopes: [Size?], name_of: fn(Size) -> Text) -> List<Text> {
  envelopes.map(envelope => envelope.map(name_of) else "?")
}

// There are few precincts, so that a generated stack has several envelopes from each.
pub type Envelope = a | b | c | d | e | f | unreadable

pub const precinct_count = 6

pub fn spell(envelopes: [Envelope]) -> Text {
  envelopes.map(envelope => if envelope is :unreadable { "?" } else { envelope.name }).join("")
}

pub fn all_to(bin: BinNumber) -> Rule { Rule { first_count: 0, first_bin: bin, other_bin: bin } }
