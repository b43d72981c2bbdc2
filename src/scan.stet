// A scan that has been read: the stack of envelopes, and the names of its precincts.
import ./name_table { has_no_repeats, renumbers }
import ./reading { spells }
import ./stack { Stack }

// A precinct's number in the stack is its place in `names`, which is the requested order.
pub data Scan { names: List<Text>, stack: Stack }

// Says whether the stack has just the envelopes with these names, in this order.
pub spec fn Scan.has_just(self, scanned: [List<u8>]) -> Bool {
  spells(scanned, @names, @stack.envelopes, @stack.gaps)
}

// Changes the requested order. `order` has each precinct once, from front to back.
pub fn Scan.reorder(edit self, order: [Int]) {
  proved require has_each_index(order, @stack.precinct_count)
  require @names.size == @stack.precinct_count
  claim @is_reordered(old self, order)

  (names, precincts) = rearranged(@names.take(), order)
  @names = names
  @stack.renumber(precincts)
}

// Says whether this is the same stack, envelope for envelope, with its precincts listed in `order`.
pub spec fn Scan.is_reordered(self, before: Scan, order: [Int]) -> Bool {
  opaque

  has_each_index(order, before.names.size)
    and @names.size == order.size
    and (every precinct in 0..order.size { @names[precinct] == before.names.get(order[precinct]) })
    and @stack.gaps == before.stack.gaps
    and @stack.envelopes.size == before.stack.envelopes.size
    and every at in 0..@stack.envelopes.size {
      order.get(@stack.envelopes[at]) == before.stack.envelopes[at]
    }
}

// Says whether the list has each number below `size`, just once.
pub spec fn has_each_index(indexes: [Int], size: Int) -> Bool {
  indexes.size == size and (every index in 0..size { indexes.has(index) }) and every at in 0..size {
    0 <= indexes[at] < size and every other in 0..at { indexes[other] != indexes[at] }
  }
}

// `sorted` has the names' indexes, in their new order. Returns the names in that order, and the new
// number of each.
pub fn rearranged(take unsorted: List<Text>, sorted: [Int]) -> (List<Text>, List<u32>) {
  proved require has_each_index(sorted, unsorted.size)
  claim renumbers(unsorted, result.1, result.0) and result.0.size == sorted.size
  claim every at in 0..sorted.size {
    result.0[at] == unsorted[sorted[at]] and sorted[result.1[at]] == at
  }

  claim if has_no_repeats(unsorted) { has_no_repeats(result.0) }

  var left = unsorted, names = List<Text>(), precincts = List.filled(left.size, u32(0))
  names.reserve(left.size)
  for precinct, number in sorted {
    invariant names.size == precinct and left.size == sorted.size and precincts.size == sorted.size
    invariant every at in 0..precinct {
      precincts[sorted[at]] == at and names[at] == (old unsorted)[sorted[at]]
    }

    invariant every at in precinct..sorted.size { left[sorted[at]] == (old unsorted)[sorted[at]] }

    precincts[number] = u32(precinct)
    names.push(replace(edit left[number], ""))
  }

  (names, precincts)
}
