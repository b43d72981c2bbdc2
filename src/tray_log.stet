// Notes when trays are filled during one section's run, and puts the sections' notes together.
import ./layout { Layout, Pile, scanned_pile }
import ./machine { BinNumber, Capacity, review_bin }
import ./packed { Packed }
import ./passes { Handling, Load, are_apart }
import ./span { Span }

// One of a bin's trays was filled from `pile`, when `after` envelopes had been fed. The first is 0.
pub data Note { pile: Size, tray: Size, after: Size }

// The tally says which trays each pile will fill, so each gets its own stretch of `filled_after`,
// and only the number of its first tray has to be stored. The review bin's trays go under
// `scanned_pile`. For proofs, `notes` has all that the log has been told.
pub type TrayLog {
  filled_after: Packed,
  starts: List<Size>,
  first_trays: Packed,
  pub readonly notes: ProofOnly<List<Note>> = proof_only([]),
}
  claim @starts.size == @first_trays.size + 1
  claim every later in 0..@starts.size {
    @starts[later] <= @filled_after.size
      and every earlier in 0..later { @starts[earlier] <= @starts[later] }
  }
  claim every pile in 0..@first_trays.size {
    every slot in @starts[pile]..@starts[pile + 1] {
      after = @filled_after.items[slot]
      after == 0 or has_note(@notes, pile, @first_trays.items[pile] + slot - @starts[pile], after)
    }
  }

pub spec fn has_note(notes: [Note], pile: Int, tray: Int, after: Int) -> Bool {
  any note in notes {
    note.pile == pile and note.tray == tray and note.after == after
  }
}

// Each pile's next place will go from its item in `from` to its item in `to`.
pub fn TrayLog.new(
  layout: Layout,
  capacity: Capacity,
  from: [Size],
  to: [Size],
  review_trays: Span,
) -> TrayLog {
  claim result.notes.is_empty()

  scanned = layout.loads[0].sum(load => load.envelopes)
  var starts: List<Size> = [0, review_trays.size()]
  var first_trays = Packed.zeros(layout.piles.size, scanned / capacity)
  first_trays.set(scanned_pile, review_trays.start)
  var pass = 0
  for pile in scanned_pile + 1..layout.piles.size {
    invariant starts.size == pile + 1 and first_trays.size == layout.piles.size

    while pile >= layout.piles_by_pass[pass].end { pass += 1 }
    load = layout.loads[pass][layout.piles[pile].bin]
    trays = Span {
      start: trays_filled(load, from[pile], capacity),
      end: trays_filled(load, to[pile], capacity),
    }

    if trays.size() > 0 { first_trays.set(pile, trays.start) }
    starts.push(starts[pile] + trays.size())
  }

  TrayLog { filled_after: Packed.zeros(starts[layout.piles.size], scanned), starts, first_trays }
}

// Returns how many of a bin's trays are filled by its envelopes that are ahead of `place`.
pub fn trays_filled(load: Load, place: Size, capacity: Capacity) -> Size {
  min((place - load.start) / capacity, load.trays)
}

pub inline fn TrayLog.add(edit self, note: Note) {
  claim @notes == old @notes + [note]

  slot = @starts[note.pile] + note.tray - @first_trays.get(note.pile)
  if not (@starts[note.pile] <= slot < @starts[note.pile + 1]) {
    panic("the pile has no such tray")
  }

  @filled_after.set(slot, note.after)
  @notes = proof_only(@notes + [note])
}

// Says whether one of the logs has this moment for a bin's tray.
pub spec fn is_logged(
  layout: Layout,
  logs: [TrayLog],
  pass: Int,
  bin: Int,
  tray: Int,
  after: Int,
) -> Bool {
  opaque

  any log in logs {
    any note in log.notes {
      note.tray == tray and note.after == after and comes_through(layout, pass, note.pile, bin)
    }
  }
}

pub spec fn comes_through(layout: Layout, pass: Int, pile: Int, bin: Int) -> Bool {
  (layout.is_made_in(pass, pile) and layout.pile(pile).bin == bin)
    or (pile == scanned_pile and pass == 0 and bin == review_bin)
}

// Says whether each tray has no moment yet, or one from the logs.
pub spec fn is_from_logs(handling: Handling, layout: Layout, logs: [TrayLog], pass: Int) -> Bool {
  opaque

  every bin in 0..handling.loads.size {
    every tray in 0..handling.loads[bin].trays {
      handling.moment(bin, tray) == 0
        or is_logged(layout, logs, pass, bin, tray, handling.moment(bin, tray))
    }
  }
}

// Returns one pass's handling. `logs` has a complete log for each section.
pub fn fill_trays(layout: Layout, pass: Size, logs: [TrayLog]) -> Handling {
  proved require every loads in layout.loads { are_apart(loads) }
  claim layout.loads.get(pass) == result.loads and is_from_logs(result, layout, logs, pass)

  var handling = Handling.new(layout.loads[pass])
  if pass == 0 {
    copy_trays(edit handling, layout, pass, scanned_pile, review_bin, logs)
  }

  piles = layout.piles_by_pass[pass]
  for pile in piles.start..piles.end {
    copy_trays(edit handling, layout, pass, pile, layout.piles[pile].bin, logs)
  }

  handling
}

inline fn copy_trays(
  edit handling: Handling,
  layout: Layout,
  pass: Size,
  pile: Size,
  bin: BinNumber,
  logs: [TrayLog],
) {
  proved require comes_through(layout, pass, pile, bin) and are_apart(handling.loads)
  proved require is_from_logs(handling, layout, logs, pass)
  claim is_from_logs(handling, layout, logs, pass)

  for log in logs {
    invariant is_from_logs(handling, layout, logs, pass)

    for slot in log.starts[pile]..log.starts[pile + 1] {
      (tray, after) =
        (log.first_trays.get(pile) + slot - log.starts[pile], log.filled_after.get(slot))
      handling.set_moment(bin, tray, after)
    }
  }
}
