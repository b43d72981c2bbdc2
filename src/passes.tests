import ./helpers { all_to, stack_of }

test "a whole precinct goes to the bin for its sequence's digit" {
  placement = Placement { sequence: 5, passed: 0 }  // This is 12 in base 3.
  expect rule_for(placement, 3, 0) == all_to(3)
  expect rule_for(placement, 3, 1) == all_to(2)
}

test "a split precinct has two bins only where its sequences' digits differ" {
  placement = Placement { sequence: 5, passed: 4 }  // Its sequences are 012 and 020 in base 3.
  expect rule_for(placement, 3, 0) == Rule { first_count: 4, first_bin: 1, other_bin: 3 }
  expect rule_for(placement, 3, 1) == Rule { first_count: 4, first_bin: 3, other_bin: 2 }
  expect rule_for(placement, 3, 2) == all_to(1)
}

test "full bins are emptied in the order that they fill" {
  expect handling_for(stack_of("aabb??b?aaa"), [all_to(1), all_to(2)], 2) == Handling {
    emptyings: [
      Emptying { after: 2, bin: 1 },
      Emptying { after: 4, bin: 2 },
      Emptying { after: 6, bin: review_bin },
      Emptying { after: 10, bin: 1 },
    ],
    loads: [
      Load { envelopes: 3, trays: 1 },
      Load { envelopes: 5, trays: 2 },
      Load { envelopes: 3, trays: 1 },
    ],
  }
}

test "a full bin that gets nothing more isn't emptied" {
  rule = Rule { first_count: 2, first_bin: 3, other_bin: 1 }
  expect handling_for(stack_of("aaa"), [rule], 2) == Handling {
    emptyings: [],
    loads: [Load {}, Load { envelopes: 1 }, Load {}, Load { envelopes: 2 }],
  }
}
