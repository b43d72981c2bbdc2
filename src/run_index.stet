// Lists where each precinct's runs end, for a stack in which searching would take too long.
import ./packed { Packed }
import ./span { Span }
import ./stack { Precinct, Stack, end_of_last }

// A precinct has the items from its `starts` up to its `next`.
pub type Index { starts: List<Size>, next: List<Size>, ends: Packed }

// Says whether a precinct's items are in order, and have the end of each of its runs among the
// first `done` envelopes.
spec fn lists_runs(
  ends: [Size],
  start: Int,
  next: Int,
  envelopes: [Precinct],
  precinct: Int,
  done: Int,
) -> Bool {
  opaque

  0 <= start <= next
    and (start == next or next <= ends.size)
    and done <= envelopes.size
    and (every slot in start..next {
      0 < ends[slot] <= done
        and envelopes[ends[slot] - 1] == precinct
        and every earlier in start..slot { ends[earlier] <= ends[slot] }
    })
    and every at in 0..done {
      envelopes[at] != precinct
        or (at + 1 < done and envelopes[at + 1] == precinct)
        or any slot in start..next { ends[slot] == at + 1 }
    }
}

pub spec fn Index.covers(self, envelopes: [Precinct], done: Int) -> Bool {
  opaque

  0 <= done
    and @next.size == @starts.size
    and is_rising(@starts)
    and every precinct in 0..@starts.size - 1 {
      @next[precinct] <= @starts[precinct + 1]
        and lists_runs(@ends.items, @starts[precinct], @next[precinct], envelopes, precinct, done)
    }
}

spec fn is_rising(starts: [Size]) -> Bool {
  every later in 0..starts.size {
    every earlier in 0..later { starts[earlier] <= starts[later] }
  }
}

pub fn Index.new(stack: Stack) -> Index {
  claim result.covers(stack.envelopes, stack.readable)

  var counts = List<Size>.filled(stack.precinct_count + 1, 0)
  stack.each_run((precinct, _) => { counts[precinct + 1] += 1 })

  var index = Index.empty(counts, stack), done = 0
  stack.each_run((precinct, span) => {
    invariant index.covers(stack.envelopes, done)

    if span.start != done { panic("a run was skipped") }
    index.add(precinct, span, stack.envelopes)
    done = span.end
  })

  if done != stack.readable { panic("a run was skipped") }
  index
}

// `counts` has a 0, and then how many runs each precinct will get.
fn Index.empty(take counts: List<Size>, stack: Stack) -> Index {
  claim result.covers(stack.envelopes, 0)

  var starts = counts
  for precinct in 1..starts.size {
    invariant every later in 0..min(precinct, starts.size) {
      every earlier in 0..later { starts[earlier] <= starts[later] }
    }

    starts[precinct] += starts[precinct - 1]
  }

  Index {
    next: copy starts,
    ends: Packed.zeros(starts[stack.precinct_count], stack.readable),
    starts,
  }
}

inline fn Index.add(
  edit self,
  precinct: Precinct,
  span: Span,
  envelopes: ProofOnly<List<Precinct>>,
) {
  proved require @covers(envelopes, span.start) and span.start < span.end <= envelopes.size
  proved require every at in span.start..span.end { envelopes[at] == precinct }
  claim @covers(envelopes, span.end)

  slot = @next[precinct]
  if slot >= @starts[precinct + 1] { panic("a precinct has more runs than were counted") }
  spec (before, next) = (@ends.items, @next)
  @ends.set(slot, span.end)
  @next[precinct] = slot + 1
  prove every other in 0..@starts.size - 1 {
    lists_runs(@ends.items, @starts[other], @next[other], envelopes, other, span.end)
  } by {
    prove lists_runs(before, @starts[other], next[other], envelopes, other, span.start)
  }
}

// Returns the position just past a precinct's last envelope that's ahead of `position`.
pub inline fn Index.last_end(
  self,
  precinct: Precinct,
  position: Size,
  envelopes: ProofOnly<List<Precinct>>,
) -> Size? {
  proved require @covers(envelopes, envelopes.size) and position <= envelopes.size
  proved require position == 0 or position == envelopes.size or envelopes[position - 1] != precinct
  claim result != 0 and (result else 0) == end_of_last(envelopes, precinct, position)
  require precinct + 1 < @starts.size

  beyond = @ends.find_above(position, @starts[precinct], @next[precinct])
  if beyond == @starts[precinct] { none } else { some(@ends.get(beyond - 1)) }
}
