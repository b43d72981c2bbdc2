// Reads the lines of the file that --order names.
import ./name_check { Problem, checked_name, trimmed, unreadable_mark }
import ./name_table { NameTable }
import ./reading { is_named, name_on }

// The order that the user asked for. `precincts` numbers them from the front. If they were read as
// groups, `groups` has where each ends.
pub type Order {
  pub readonly precincts: NameTable = NameTable.new(),
  pub readonly groups: List<Size> = [],
}

pub fn Order.new() -> Order { Order {} }

// Reads a line of an order, which names the next precinct.
pub fn Order.add_line(edit self, line: [u8]) {
  claim if succeeds {
    (old @precincts.names).is_prefix_of(@precincts.names)
      and @precincts.names.size == old @precincts.names.size + 1
      and is_named(@precincts.names, old @precincts.names.size, name_on(line))
  }

  bare = trimmed(line)
  if bare.has('\t') { fail Problem.several_names }
  @add_name(bare)
}

// Reads a line of an order that names the next group's precincts, with tabs between them.
pub fn Order.add_group(edit self, line: [u8]) {
  names = trimmed(line)
  if names.is_empty() { fail Problem.blank }
  for padded in names.split('\t') {
    bare = padded.trim_chars(" ")
    if not bare.is_empty() { @add_name(bare) }
  }

  @groups.push(@precincts.size())
}

fn Order.add_name(edit self, bare: [u8]) {
  if bare == unreadable_mark.bytes { fail Problem.mark_in_order }
  name = checked_name(bare)
  if @precincts.has(name) { fail Problem.repeated(name) }
  _ = @precincts.number(name)
}

pub fn Order.into_precincts(take self) -> NameTable { take @precincts }
