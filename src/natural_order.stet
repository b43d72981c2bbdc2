// Sorts precincts by their names, which is the order when the user asks for no other.
import parallel
import ./scan { has_each_index }

// Names that come to fewer bytes wouldn't repay making their keys on all cores.
const many_bytes = 1 << 17

// Returns the names' indexes, in the natural order of the names.
pub fn by_name(names: [Text]) -> List<Int> {
  claim has_each_index(result, names.size)

  keys = if names.sum(name => name.size) < many_bytes {
    names.map(name => natural_key(name))
  } else {
    parallel.map(names, name => natural_key(name))
  }

  var sorted = List.filled_by(keys.size, index => index)
  sorted.sort_by(index => keys[index][..])
  sorted
}

// Returns bytes that sort as a person would sort the names, with 9 before 10 and 2-9 before 2-10.
fn natural_key(name: Str) -> List<u8> {
  var key = List<u8>()
  for run in name.bytes.chunks_by(byte => byte.is_digit()) {
    if run[0].is_digit() {
      // A number sorts where a digit would, then by its length, and then by its digits.
      digits = run[run.skip(0, "0")..]
      key.push('0')
      key.put_be64(u64(digits.size))
      key.extend(digits)
    } else {
      key.extend(run)
    }
  }

  // The name itself settles a tie, as between 07 and 7.
  key.push(0)
  key.extend(name)
  key
}
