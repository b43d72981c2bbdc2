// What happens on a real sorter, for proofs. The claims about a plan are made in these words, so
// they're as plain as possible, and know nothing of how a plan is made or simulated.
//
// An envelope is known by its position among the readable ones in the scan.
import ./machine { Machine, review_bin }
import ./passes { Handling, Rule }
import ./span { Span }
import ./stack { Precinct, Stack }

// `bins` has, for each pass, the bin that each readable envelope goes to.
pub spec data Course { bins: List<List<Int>> }

pub spec fn Course.bin(self, pass: Int, envelope: Int) -> Int {
  opaque

  if 0 <= pass < @bins.size { @bins[pass].get(envelope) else 0 } else { 0 }
}

// Says whether `a` is fed before `b` in a pass. The bins of the pass before were restacked in order
// of number, each in the order that its envelopes arrived.
pub spec fn Course.is_ahead(self, pass: Int, a: Int, b: Int) -> Bool {
  opaque

  decreases max(pass, 0)

  if pass <= 0 { return a < b }
  (bin_a, bin_b) = (@bin(pass - 1, a), @bin(pass - 1, b))
  if bin_a == bin_b { @is_ahead(pass - 1, a, b) } else { bin_a < bin_b }
}

// Says whether the last pass leaves the precincts in order.
pub spec fn Course.sorts(self, envelopes: [Precinct]) -> Bool {
  opaque

  every a in 0..envelopes.size {
    every b in 0..envelopes.size { envelopes[a] >= envelopes[b] or @is_ahead(@bins.size, a, b) }
  }
}

// Says whether the last pass leaves the groups in order, and each precinct in one piece. `groups`
// has where each group ends in the list of precincts.
pub spec fn Course.gathers(self, envelopes: [Precinct], groups: [Size]) -> Bool {
  opaque

  every a in 0..envelopes.size {
    every b in 0..envelopes.size {
      if @is_ahead(@bins.size, a, b) {
        envelopes[a] == envelopes[b] or every c in 0..envelopes.size {
          envelopes[c] != envelopes[a] or not @is_ahead(@bins.size, b, c)
        }
      } else {
        every end in groups { not (envelopes[a] < end <= envelopes[b]) }
      }
    }
  }
}

// Says whether each of `count` envelopes always goes to a numbered bin that isn't jammed.
pub spec fn Course.keeps_to(self, machine: Machine, count: Int) -> Bool {
  opaque

  every pass in 0..@bins.size {
    every envelope in 0..count { machine.can_sort_into(@bin(pass, envelope)) }
  }
}

// Says whether each precinct goes to just one bin in each pass.
pub spec fn Course.keeps_whole(self, envelopes: [Precinct]) -> Bool {
  opaque

  every pass in 0..@bins.size {
    every a in 0..envelopes.size {
      every b in 0..envelopes.size {
        envelopes[a] != envelopes[b] or @bin(pass, a) == @bin(pass, b)
      }
    }
  }
}

// Says whether an envelope goes, in every pass, to a bin that its precinct's rule names. That's all
// that's certain of it once others have dropped out, since any count may then be wrong.
pub spec fn Course.stays_in(
  self,
  envelopes: [Precinct],
  rules: [List<Rule>],
  envelope: Int,
) -> Bool {
  opaque

  precinct = envelopes.get(envelope) else return false
  every pass in 0..rules.size {
    rules[pass].get(precinct) is some(rule)
      and (@bin(pass, envelope) == rule.first_bin or @bin(pass, envelope) == rule.other_bin)
  }
}

// Says whether any two envelopes that stay in end in order, whatever becomes of the others.
pub spec fn survives_dropouts(envelopes: [Precinct], rules: [List<Rule>]) -> Bool {
  opaque

  every actual: Course {
    every a in 0..envelopes.size {
      every b in 0..envelopes.size {
        if actual.stays_in(envelopes, rules, a) and actual.stays_in(envelopes, rules, b) {
          envelopes[a] >= envelopes[b] or actual.is_ahead(rules.size, a, b)
        }
      }
    }
  }
}

// How many of its own precinct's envelopes are fed before this one in a pass.
pub spec fn Course.seen_before(self, envelopes: [Precinct], pass: Int, envelope: Int) -> Int {
  opaque

  range_list(0, envelopes.size).count(
    other => envelopes.get(other) == envelopes.get(envelope) and @is_ahead(pass, other, envelope)
  )
}

// Says whether every envelope goes where its precinct's rule says. `rules` has a list for each
// pass.
pub spec fn Course.obeys(self, envelopes: [Precinct], rules: [List<Rule>]) -> Bool {
  opaque

  @bins.size == rules.size and every pass in 0..rules.size {
    every envelope in 0..envelopes.size { @is_sent_by(envelopes, rules[pass], pass, envelope) }
  }
}

pub spec fn Course.is_sent_by(
  self,
  envelopes: [Precinct],
  rules: [Rule],
  pass: Int,
  envelope: Int,
) -> Bool {
  precinct = envelopes.get(envelope) else return false
  rule = rules.get(precinct) else return false
  is_early = @seen_before(envelopes, pass, envelope) < rule.first_count
  @bin(pass, envelope) == if is_early { rule.first_bin } else { rule.other_bin }
}

// The rules leave the sorter no choice, so a course that obeys them is the one that really happens.
pub proof fn only_one_obeys(
  course: Course,
  other: Course,
  envelopes: [Precinct],
  rules: [List<Rule>],
  pass: Int,
) {
  require course.obeys(envelopes, rules), other.obeys(envelopes, rules), 0 <= pass <= rules.size
  decreases pass
  claim every a in 0..envelopes.size {
    every b in 0..envelopes.size { course.is_ahead(pass, a, b) == other.is_ahead(pass, a, b) }
  }

  claim pass == 0
    or every a in 0..envelopes.size { course.bin(pass - 1, a) == other.bin(pass - 1, a) }

  if pass > 0 {
    only_one_obeys(course, other, envelopes, rules, pass - 1)
    prove every a in 0..envelopes.size {
      course.seen_before(envelopes, pass - 1, a) == other.seen_before(envelopes, pass - 1, a)
    }
  }
}

// Where a readable envelope is in the scan. `gaps` is as in a Stack.
pub spec fn position_in_scan(gaps: [Size], envelope: Int) -> Int {
  opaque

  envelope + gaps.count(gap => gap <= envelope)
}

// How many envelopes are fed before this one in a pass. Only the first has the unreadable ones.
pub spec fn Course.turn(self, stack: Stack, pass: Int, envelope: Int) -> Int {
  opaque

  if pass == 0 { return position_in_scan(stack.gaps, envelope) }
  range_list(0, stack.readable).count(other => @is_ahead(pass, other, envelope))
}

// How many of the first `fed` envelopes of a pass go to a bin.
pub spec fn Course.received(self, stack: Stack, pass: Int, bin: Int, fed: Int) -> Int {
  opaque

  if bin == review_bin {
    return if pass == 0 {
      stack.unreadable_positions().count(position => position < fed)
    } else {
      0
    }
  }

  range_list(0, stack.readable).count(at => @bin(pass, at) == bin and @turn(stack, pass, at) < fed)
}

// How many envelopes go to a bin in the whole of a pass.
pub spec fn Course.load(self, stack: Stack, pass: Int, bin: Int) -> Int {
  opaque

  if bin == review_bin {
    return if pass == 0 { stack.unreadable } else { 0 }
  }

  range_list(0, stack.readable).count(at => @bin(pass, at) == bin)
}

// Says whether no bin ever gets more than `capacity` envelopes without being emptied on the way.
pub spec fn Course.never_overfills(
  self,
  stack: Stack,
  pass: Int,
  handling: Handling,
  capacity: Int,
) -> Bool {
  opaque

  every bin: Size {
    every from: Size {
      every to: Size {
        @received(stack, pass, bin, to) - @received(stack, pass, bin, from) <= capacity
          or any tray in 0..handling.trays(bin) { from < handling.moment(bin, tray) < to }
      }
    }
  }
}

// Says whether each bin gets the load that the handling gives for it, and every tray is full.
pub spec fn Course.is_as_counted(
  self,
  stack: Stack,
  pass: Int,
  handling: Handling,
  capacity: Int,
) -> Bool {
  opaque

  every bin: Size {
    @load(stack, pass, bin) == (handling.loads.get(bin)?.envelopes else 0)
      and every tray in 0..handling.trays(bin) {
        @received(stack, pass, bin, handling.moment(bin, tray)) == (tray + 1) * capacity
      }
  }
}

// Says whether the envelope at a position in the scan is taken out by hand. The spans are taken in
// turn, and each is counted from the front of what's left.
pub spec fn is_taken(spans: [Span], position: Int) -> Bool {
  first = spans.first() else return false
  if position < first.start { return is_taken(spans[1..], position) }
  position < first.end or is_taken(spans[1..], position - (first.end - first.start))
}

pub spec fn takes_just(spans: [Span], positions: [Int]) -> Bool {
  opaque

  every position: Int { is_taken(spans, position) == positions.has(position) }
}
