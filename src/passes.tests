import ./helpers { all_to }

const three_bins = Machine { bins: 3, capacity: 1 }

test "a whole precinct goes to the bin for its sequence's digit" {
  placement = Placement { sequence: 5, passed: 0 }  // This is 12 in base 3.
  expect rule_for(placement, three_bins, 0) == all_to(3)
  expect rule_for(placement, three_bins, 1) == all_to(2)
}

test "a split precinct has two bins only where its sequences' digits differ" {
  placement = Placement { sequence: 5, passed: 4 }  // Its sequences are 012 and 020 in base 3.
  expect rule_for(placement, three_bins, 0) == Rule { first_count: 4, first_bin: 1, other_bin: 3 }
  expect rule_for(placement, three_bins, 1) == Rule { first_count: 4, first_bin: 3, other_bin: 2 }
  expect rule_for(placement, three_bins, 2) == all_to(1)
}

test "a full bin that gets nothing more needs no tray" {
  expect loads_for([3, 5, 0, 2], 2) == [
    Load { envelopes: 3, trays: 1, start: 0, first_tray: 0 },
    Load { envelopes: 5, trays: 2, start: 0, first_tray: 1 },
    Load { envelopes: 0, trays: 0, start: 5, first_tray: 3 },
    Load { envelopes: 2, trays: 0, start: 5, first_tray: 3 },
  ]
}

test "emptyings come in order, wherever the pass is cut in two" {
  var handling = Handling.new(loads_for([3, 5, 3], 2))
  for tray, after in [6, 2, 10, 4] { handling.filled_after.set(tray, after) }

  cut = each(0..=11)
  expect handling.emptyings(Span { start: 0, end: cut })
      + handling.emptyings(Span { start: cut, end: 11 })
    == [
      Emptying { after: 2, bin: 1, tray: 1 },
      Emptying { after: 4, bin: 2, tray: 1 },
      Emptying { after: 6, bin: review_bin, tray: 1 },
      Emptying { after: 10, bin: 1, tray: 2 },
    ]
}
