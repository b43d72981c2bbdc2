// Joins the pieces that a scan was read in, and numbers its precincts in the requested order.
import ./name_table { NameTable, has_no_repeats, renumbers }
import ./natural_order { by_name }
import ./order_file { Order }
import ./part { Part }
import ./reading { spells }
import ./scan { Scan, rearranged }
import ./scan_reader { Piece }
import ./stack { Stack }

// Lays the pieces end to end. They have to have been read with the same `requested`.
pub fn join(take pieces: List<Piece>, take requested: Order?) -> Scan {
  claim result.has_just(all_scanned(pieces)) and has_no_repeats(result.names)
  claim if requested is some(wanted) { result.names == wanted.precincts.names }

  spec given = pieces
  was_requested = requested is not none
  var known = if take requested is some(order) { order.into_precincts() } else { NameTable.new() }
  var numbered = List<(Part, List<u32>)>()
  listed_count = known.size()
  spec listed = known.names
  for done, piece in take pieces {
    invariant numbered.size == done and listed.is_prefix_of(known.names)
    invariant every at in 0..done {
      identical(numbered[at].0, given[at].part)
        and renumbers(given[at].names, numbered[at].1, known.names)
    }

    (part, names) = piece.into_contents()
    numbered.push((part, known.number_all(names)))
  }

  if was_requested and known.size() > listed_count {
    panic("a piece was read without the requested order")
  }

  spec unsorted = known.names
  (names, precincts) = arranged(known.into_names(), was_requested)
  var stack = Stack.new(names.size)
  for done, (part, numbers) in take numbered {
    invariant spells(all_scanned(given[..done]), names, stack.envelopes, stack.gaps)

    spec before = stack
    own = numbers.map(number => precincts[number])
    prove renumbers(given[done].names, numbers, unsorted)
    proof can_be_pushed(given[done], own, names)
    spec envelopes = given[done].part.codes.map(code => Size(own[code]))
    stack.push(part, own)
    proof reading.spellings_join(
      all_scanned(given[..done]),
      given[done].scanned,
      names,
      before.envelopes,
      before.gaps,
      envelopes,
      given[done].part.gaps.items,
      stack.envelopes,
      stack.gaps,
    )
  }

  Scan { names, stack }
}

// Returns the names in their final order, and the place that each has got there.
fn arranged(take unsorted: List<Text>, was_requested: Bool) -> (List<Text>, List<u32>) {
  claim renumbers(unsorted, result.1, result.0) and (not was_requested or result.0 == unsorted)
  claim if has_no_repeats(unsorted) { has_no_repeats(result.0) }

  sorted = if was_requested {
    List.filled_by(unsorted.size, number => number)
  } else {
    by_name(unsorted)
  }

  rearranged(unsorted, sorted)
}

pub spec fn all_scanned(pieces: [Piece]) -> [List<u8>] {
  last = pieces.last() else return []
  all_scanned(pieces[..pieces.size - 1]) + last.scanned
}

proof fn can_be_pushed(piece: Piece, precincts: [u32], names: [Text]) {
  require renumbers(piece.names, precincts, names)
  claim stack.are_distinct(precincts)
  claim (every code in piece.part.codes { code < precincts.size })
    and spells(
      piece.scanned,
      names,
      piece.part.codes.map(code => Size(precincts[code])),
      piece.part.gaps.items,
    )
}
