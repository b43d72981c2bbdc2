// Works out the instructions for one pass through the sorter.
import parallel
import ./machine { BinNumber, Capacity, Machine, review_bin }
import ./packed { Packed }
import ./sequences { Placement }
import ./span { Span }

// Fewer wouldn't repay working out their rules on all cores.
const many_precincts = 20_000

// Of a precinct's envelopes, the first `first_count` to be fed go to `first_bin` and the rest to
// `other_bin`. So the sorter only has to read the precinct and count.
pub data Rule { first_count: Size, first_bin: BinNumber, other_bin: BinNumber }

// All that a bin receives in a pass, and how many trays are filled from it on the way. `start` is
// where its envelopes go in the next stack, and `first_tray` counts the trays of the bins before
// it.
pub data Load { envelopes: Size, trays: Size, start: Size, first_tray: Size }

// What the operator does during and after a pass. `loads` is indexed by bin number, and stops at
// the last bin that's used. `filled_after` has how many envelopes have been fed when each tray is
// filled, for one bin after another.
pub data Handling { loads: List<Load>, filled_after: Packed }

// A bin is to be emptied into its tray number `tray`, from 1, once `after` envelopes have been fed.
pub data Emptying { after: Size, bin: BinNumber, tray: Size }

// Returns a rule for each precinct's placement. The first pass is 0.
pub fn rules_for(placements: [Placement], machine: Machine, pass: Size) -> List<Rule> {
  // No readable envelope is sent to review, a jammed bin or one that the machine doesn't have.
  claim every rule in result {
    machine.can_sort_into(rule.first_bin) and machine.can_sort_into(rule.other_bin)
  }

  claim are_planned(result, placements, machine, pass)

  if placements.size < many_precincts {
    placements.map(placement => rule_for(placement, machine, pass))
  } else {
    parallel.map(placements, placement => rule_for(placement, machine, pass))
  }
}

pub spec fn are_planned(
  rules: [Rule],
  placements: [Placement],
  machine: Machine,
  pass: Int,
) -> Bool {
  rules.size == placements.size and every precinct in 0..rules.size {
    rules[precinct].is_for(placements[precinct], machine, pass)
  }
}

spec fn Rule.is_for(self, placement: Placement, machine: Machine, pass: Int) -> Bool {
  @other_bin == machine.bin_of(placement.sequence, pass)
    and @first_bin == machine.bin_of(placement.sequence + Int(placement.passed > 0), pass)
    and @first_count == if @first_bin == @other_bin { 0 } else { placement.passed }
}

// A split precinct's passed envelopes start out ahead of its others. The two parts are in
// consecutive sequences, whose numbers differ in a digit only if adding 1 carries that far. Then in
// every earlier pass the passed ones had the digit 0 and the others had the highest, so the passed
// ones are still ahead, and counting is enough to tell the parts apart. method.stet proves that.
fn rule_for(placement: Placement, machine: Machine, pass: Size) -> Rule {
  other_bin = machine.bin_for(placement.sequence, pass)
  first_bin = if placement.passed == 0 {
    other_bin
  } else {
    machine.bin_for(placement.sequence + 1, pass)
  }

  if first_bin == other_bin {
    Rule { first_count: 0, first_bin: other_bin, other_bin }
  } else {
    Rule { first_count: placement.passed, first_bin, other_bin }
  }
}

// Returns the loads for bins that get this many envelopes each. A bin is emptied as soon as it's
// full, unless it has already had its last envelope of the pass.
pub fn loads_for(envelopes_by_bin: [Size], capacity: Capacity) -> List<Load> {
  claim result.map(load => load.envelopes) == envelopes_by_bin and are_loads(result, capacity)

  var loads = List<Load>(), start = 0, first_tray = 0
  for bin, envelopes in envelopes_by_bin {
    trays = max(envelopes - 1, 0) / capacity
    loads.push(Load { envelopes, trays, start, first_tray })
    if bin != review_bin { start += envelopes }
    first_tray += trays
  }

  loads
}

// Says whether the loads are apart, and each fits in its trays and its bin.
pub spec fn are_loads(loads: [Load], capacity: Int) -> Bool {
  are_apart(loads) and every load in loads { load.envelopes <= (load.trays + 1) * capacity }
}

// Says whether each load's trays and envelopes come after those of the loads before it.
pub spec fn are_apart(loads: [Load]) -> Bool {
  opaque

  every bin in 0..loads.size {
    every earlier in 0..bin {
      load = loads[earlier]
      load.first_tray + load.trays <= loads[bin].first_tray
        and (earlier == review_bin or load.start + load.envelopes <= loads[bin].start)
    }
  }
}

// Returns a handling with no tray filled yet.
pub fn Handling.new(take loads: List<Load>) -> Handling {
  filled_after = Packed.zeros(loads.sum(load => load.trays), loads.sum(load => load.envelopes))
  Handling { loads, filled_after }
}

pub spec fn Handling.trays(self, bin: Int) -> Int { @loads.get(bin)?.trays else 0 }

// How many envelopes have been fed when a bin is emptied into a tray. Its first tray is 0 here.
pub spec fn Handling.moment(self, bin: Int, tray: Int) -> Int {
  opaque

  load = @loads.get(bin) else return 0
  @filled_after.items.get(load.first_tray + tray) else 0
}

// Says whether every tray has a moment, and each bin's are in order.
pub spec fn Handling.has_every_moment(self) -> Bool {
  opaque

  every bin in 0..@loads.size { @has_moments(bin, @trays(bin)) }
}

pub spec fn Handling.has_moments(self, bin: Int, count: Int) -> Bool {
  every tray in 0..count {
    @moment(bin, tray) > 0
      and every earlier in 0..tray { @moment(bin, earlier) < @moment(bin, tray) }
  }
}

pub inline fn Handling.set_moment(edit self, bin: BinNumber, tray: Size, after: Size) {
  require bin < @loads.size and tray < @loads[bin].trays
  proved require are_apart(@loads)
  claim every each in 0..@loads.size {
    every number in 0..@loads[each].trays {
      @moment(each, number)
        == if each == bin and number == tray { after } else { (old self).moment(each, number) }
    }
  }

  @filled_after.set(@loads[bin].first_tray + tray, after)
}

// Returns the emptyings that the envelopes in `fed` bring about, in the order that they happen.
pub fn Handling.emptyings(self, fed: Span) -> List<Emptying> {
  // None is left out or made up.
  claim if @has_every_moment() {
    every bin in 0..@loads.size { @are_listed(result, fed, bin, @trays(bin)) }
  }

  claim if @has_every_moment() {
    every emptying in result { @is_due(emptying, fed) }
  }

  claim result.is_sorted_by(emptying => emptying.after)

  var emptyings = List<Emptying>()
  for bin, load in @loads {
    invariant if @has_every_moment() {
      (every emptying in emptyings { @is_due(emptying, fed) })
        and every done in 0..bin { @are_listed(emptyings, fed, done, @trays(done)) }
    }

    end = load.first_tray + load.trays
    skipped = @filled_after.find_above(fed.start, load.first_tray, end) - load.first_tray
    prove skipped == 0 or @moment(bin, skipped - 1) <= fed.start
    prove skipped >= load.trays or @moment(bin, skipped) > fed.start
    for tray in skipped..load.trays {
      invariant if @has_every_moment() {
        (every emptying in emptyings { @is_due(emptying, fed) })
          and @are_listed(emptyings, fed, bin, tray)
          and every done in 0..bin { @are_listed(emptyings, fed, done, @trays(done)) }
      }

      after = @filled_after.get(load.first_tray + tray)
      prove after == @moment(bin, tray)
      if after > fed.end { break }
      emptyings.push(Emptying { after, bin, tray: tray + 1 })
    }
  }

  emptyings.sort_by_int(emptying => emptying.after)
  emptyings
}

pub spec fn Handling.is_due(self, emptying: Emptying, fed: Span) -> Bool {
  0 < emptying.tray <= @trays(emptying.bin)
    and fed.start < emptying.after <= fed.end
    and emptying.after == @moment(emptying.bin, emptying.tray - 1)
}

// Says whether the list has each of a bin's first `count` trays that's filled in `fed`.
pub spec fn Handling.are_listed(self, listed: [Emptying], fed: Span, bin: Int, count: Int) -> Bool {
  every tray in 0..count {
    if fed.start < @moment(bin, tray) <= fed.end {
      any emptying in listed { emptying.bin == bin and emptying.tray == tray + 1 }
    }
  }
}
