// Follows a plan as an operator and a sorter would, and fails if anything goes wrong. It knows
// nothing of sequences or digits, so it doesn't share the planner's mistakes.
//
// It holds two packed stacks at a time: the one being fed, and the one being built.
import ./passes { BinNumber, Handling, Machine, Rule, Span, review_bin }
import ./stack { Precinct, Stack, Tally }

pub type Fault =
  | no_such_bin(BinNumber)
  | overfilled(BinNumber)
  | wrong_load(BinNumber)  // A bin's envelopes or trays aren't as many as the plan says.
  | missed_emptying
  | no_such_envelope
  | readable_in_review
  | unreadable_in_stack
  | envelopes_changed
  | out_of_order

pub type Simulation {
  machine: Machine,
  scanned: Tally,
  pub readonly stack: Stack,
  pub readonly reviewed: Size,
}

pub fn Simulation.new(take stack: Stack, precinct_count: Size, machine: Machine) -> Simulation {
  scanned = stack.tally(precinct_count)
  Simulation { machine, scanned, stack, reviewed: 0 }
}

// A bin and its trays. Restacking keeps their envelopes in the order they arrived, so each one is
// written straight to its place in the next stack, which is from `next` up to `end`.
type Bin { number: BinNumber, next: Size, end: Size, held: Size = 0, trays: Size = 0 }

// Returns the envelope's position after restacking.
fn Bin.receive(edit self, capacity: Int) -> Size fails Fault {
  claim if succeeds { @held == old @held + 1 and @held <= capacity }

  if @held >= capacity { fail :overfilled(@number) }
  if @next >= @end { fail :wrong_load(@number) }
  @held += 1
  @next += 1
  @next - 1
}

fn Bin.empty_into_tray(edit self) {
  @held = 0
  @trays += 1
}

// Feeds the whole stack through the sorter, and restacks the bins in order.
pub fn Simulation.run_pass(edit self, rules: [Rule], handling: Handling) fails Fault {
  claim if succeeds {
    @stack.size() + @reviewed == (old @stack).size() + old @reviewed
  }

  if handling.loads.size - 1 > @machine.bins { fail :no_such_bin(handling.loads.size - 1) }

  var bins = List<Bin>(), restacked_size = 0
  for number, load in handling.loads {
    invariant bins.size == number
    invariant number == 0 or room_left(bins) == restacked_size + room_left(bins[..1])

    start = if number == review_bin { 0 } else { restacked_size }
    bins.push(Bin { number, next: start, end: start + load.envelopes })
    if number != review_bin { restacked_size += load.envelopes }
  }

  var restacked = Stack.blank(restacked_size, rules.size)
  var seen = List<Size>.filled(rules.size, 0), emptied = 0
  for position in 0..@stack.size() {
    invariant bins.is_empty()
      or room_left(bins) - room_left(bins[..1]) + position
        == restacked_size + @reviewed - old @reviewed
    invariant not bins.is_empty()
      or (position == 0 and restacked_size == 0 and @reviewed == old @reviewed)

    if @stack.get(position) is some(precinct) {
      number = route(rules[precinct], edit seen[precinct])
      if number == review_bin { fail :readable_in_review }
      edit bin = bins.get(number) else fail :no_such_bin(number)
      restacked.set(bin.receive(@machine.capacity), precinct)
    } else {
      _ = bins[review_bin].receive(@machine.capacity)
      @reviewed += 1
    }

    if handling.emptyings.get(emptied) is some(emptying) and emptying.after == position + 1 {
      edit bin = bins.get(emptying.bin) else fail :no_such_bin(emptying.bin)
      bin.empty_into_tray()
      emptied += 1
    }
  }

  if emptied < handling.emptyings.size { fail :missed_emptying }
  for number, bin in bins {
    if bin.next != bin.end or bin.trays != handling.loads[number].trays { fail :wrong_load(number) }
  }

  @stack = restacked
}

spec fn room_left(bins: [Bin]) -> Int { bins.sum(bin => bin.end - bin.next) }

fn route(rule: Rule, edit seen: Size) -> BinNumber {
  seen += 1
  if seen <= rule.first_count { rule.first_bin } else { rule.other_bin }
}

// Moves envelopes to the review pile without a pass. The spans have to run from front to back.
pub fn Simulation.take_by_hand(edit self, spans: [Span]) fails Fault {
  claim if succeeds {
    @stack.size() + @reviewed == (old @stack).size() + old @reviewed
  }

  var kept = Stack.new(), finished = 0
  for position in 0..@stack.size() {
    invariant kept.size() + @reviewed == position + old @reviewed

    envelope = @stack.get(position)
    if spans.get(finished) is some(span) and span.start <= position < span.end {
      if envelope is not none { fail :readable_in_review }
      @reviewed += 1
      if position + 1 == span.end { finished += 1 }
    } else {
      kept.push(envelope)
    }
  }

  if finished < spans.size { fail :no_such_envelope }
  @stack = kept
}

// Checks the outcome: the stack has just the readable envelopes that were scanned, in order, and
// the others are in the review pile.
pub fn Simulation.check_outcome(self) fails Fault {
  claim if succeeds { is_in_order(@stack) }

  var previous: Precinct = 0
  for position in 0..@stack.size() {
    precinct = @stack.get(position) else fail :unreadable_in_stack
    if precinct < previous { fail :out_of_order }
    previous = precinct
  }

  if @stack.tally(@scanned.by_precinct.size).by_precinct != @scanned.by_precinct
      or @reviewed != @scanned.unreadable {
    fail :envelopes_changed
  }
}

spec fn is_in_order(stack: Stack) -> Bool {
  every position in 0..stack.size() {
    stack.get(position) is some(precinct)
      and (position == 0 or (stack.get(position - 1) is some(before) and before <= precinct))
  }
}
