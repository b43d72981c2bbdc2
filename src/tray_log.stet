// Notes when trays are filled during one section's run, and puts the sections' notes together.
import ./layout { Layout, Pile, scanned_pile }
import ./packed { Packed }
import ./part { Span }
import ./passes { Capacity, Handling, Load }

// The tally says how many trays each pile will fill, so each gets its own stretch of
// `filled_after`, and no tray's number has to be stored. `next` has each pile's next index there.
// The review bin's trays go under `scanned_pile`.
pub type TrayLog { filled_after: Packed, next: List<Size> }

// Each pile's next place will go from its item in `from` to its item in `to`.
pub fn TrayLog.new(
  layout: Layout,
  capacity: Capacity,
  from: [Size],
  to: [Size],
  review_trays: Size,
) -> TrayLog {
  var next: List<Size> = [0], size = review_trays
  for pass, piles in layout.piles_by_pass {
    for pile in piles.start..piles.end {
      load = layout.loads[pass][layout.piles[pile].bin]
      next.push(size)
      size += trays_filled(load, to[pile], capacity) - trays_filled(load, from[pile], capacity)
    }
  }

  scanned = layout.loads[0].sum(load => load.envelopes)
  TrayLog { filled_after: Packed.zeros(size, scanned), next }
}

// Returns how many of a bin's trays are filled by its envelopes that are ahead of `place`.
pub fn trays_filled(load: Load, place: Size, capacity: Capacity) -> Size {
  min((place - load.start) / capacity, load.trays)
}

// Notes that a pile's next tray was filled when `after` envelopes had been fed.
pub inline fn TrayLog.add(edit self, pile: Size, after: Size) {
  @filled_after.set(@next[pile], after)
  @next[pile] += 1
}

// Returns one pass's handling. `logs` has a complete log for each section.
pub fn fill_trays(layout: Layout, pass: Size, logs: [TrayLog], capacity: Capacity) -> Handling {
  claim layout.loads.get(pass) == result.loads

  (piles, numbers) = (layout.piles[..], layout.piles_by_pass[pass])
  var handling = Handling.new(layout.loads[pass])
  if pass == 0 {
    copy_trays(edit handling.filled_after, 0, scanned_pile, logs)
  }

  for pile in numbers.start..numbers.end {
    load = handling.loads[piles[pile].bin]
    tray = load.first_tray + trays_filled(load, piles[pile].start, capacity)
    copy_trays(edit handling.filled_after, tray, pile, logs)
  }

  handling
}

fn copy_trays(edit filled_after: Packed, first_tray: Size, pile: Size, logs: [TrayLog]) {
  var tray = first_tray
  for log in logs {
    for index in (if pile == 0 { 0 } else { log.next[pile - 1] })..log.next[pile] {
      filled_after.set(tray, log.filled_after.get(index))
      tray += 1
    }
  }
}
