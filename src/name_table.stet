// Numbers precincts' names from 0, as they're added.

// For proofs, `names` has the name for each number.
pub type NameTable {
  numbers: Map<Text, u32> = Map(),
  pub readonly names: ProofOnly<List<Text>> = proof_only([]),
}
  claim @names.size == @numbers.size
  claim every number in 0..@names.size {
    entry = @numbers.entry_list()[number]
    entry.key == @names[number] and entry.value == number
  }

pub fn NameTable.new() -> NameTable { NameTable {} }

pub fn NameTable.size(self) -> Size { @numbers.size }

pub fn NameTable.has(self, name: Str) -> Bool { @numbers.has(name) }

pub fn NameTable.get(self, name: Str) -> u32? {
  claim if result is some(number) { number < @names.size and @names[number] == name }

  @numbers.get(name)
}

// Adds the name if it's new.
pub fn NameTable.number(edit self, take name: Text) -> u32 {
  claim result < @names.size and @names[result] == name
  claim @names == if (old @numbers).has(name) { old @names } else { old @names + [name] }

  @names = proof_only(if @numbers.has(name) { @names } else { @names + [name] })
  @numbers.get_or_insert(name, u32(@numbers.size))
}

pub fn NameTable.number_all(edit self, take names: List<Text>) -> List<u32> {
  claim (old @names).is_prefix_of(@names) and renumbers(names, result, @names)

  var numbers = List<u32>()
  for name in take names { numbers.push(@number(name)) }

  numbers
}

pub fn NameTable.into_names(take self) -> List<Text> {
  claim result == @names and has_no_repeats(result)

  var names = List<Text>()
  for name, _ in take @numbers { names.push(name) }
  names
}

pub spec fn has_no_repeats(names: [Text]) -> Bool {
  opaque

  every later in 0..names.size {
    every earlier in 0..later { names[earlier] != names[later] }
  }
}

// Says whether `numbers` has where each of `names` is in `others`.
pub spec fn renumbers(names: [Text], numbers: [u32], others: [Text]) -> Bool {
  numbers.size == names.size and every at in 0..names.size {
    numbers[at] < others.size and others[numbers[at]] == names[at]
  }
}
