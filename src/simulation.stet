// Follows a plan's rules as a sorter would, notes when each bin is full, and fails if anything goes
// wrong.
//
// It follows one envelope at a time through all of the passes, and gives it the next place in each
// pile that it reaches. So it only counts, and never has to copy the stack.
import ./layout { Fault, Layout, scanned_pile }
import ./packed { Packed }
import ./part { Span }
import ./passes { Capacity, Handling, Machine, Rule, review_bin }
import ./stack { Precinct, Section, Stack, Tally }

// Returns the handling for each pass. `rules_for` gives a pass's rules, and the first pass is 0.
pub fn run(
  stack: Stack,
  tally: Tally,
  machine: Machine,
  pass_count: Size,
  rules_for: fn(Size) -> List<Rule>,
) -> List<Handling> fails Fault {
  var layout = Layout.new(tally, machine, pass_count, rules_for)
  var sorter = Sorter.new(layout, machine.capacity, stack.precinct_count)
  for section in stack.sections { sorter.feed_section(layout, section) }
  if stack.unreadable != tally.unreadable or sorter.next != layout.piles.map(pile => pile.end) {
    fail :envelopes_changed
  }

  var handlings = take layout.handlings
  for pass, edit handling in handlings {
    fill_trays(edit handling, sorter.filled[pass])
    check_trays(handling, machine.capacity)
  }

  handlings
}

// `next` has the place that each pile's next envelope will get, and `groups` has the group that
// each precinct has reached. For each pass, `filled` has a tray's number and then when it was
// filled.
type Sorter { capacity: Capacity, next: List<Size>, groups: List<u32>, filled: List<Packed> }

fn Sorter.new(layout: Layout, capacity: Capacity, precinct_count: Size) -> Sorter {
  var groups = List.filled(precinct_count, u32(layout.groups.size))
  for number, group in reverse layout.groups { groups[group.precinct] = u32(number) }

  filled = layout.handlings.map(_ => Packed.zeros(0, 0))
  Sorter { capacity, next: layout.piles.map(pile => pile.start), groups, filled }
}

fn Sorter.feed_section(edit self, layout: Layout, section: Section) fails Fault {
  section.part.each_run((code, span) => @feed(layout, section, section.precincts[code], span))

  // The review bin's trays come first.
  end = (section.unreadable_ahead + section.part.gaps.size) / @capacity
  for tray in section.unreadable_ahead / @capacity
      ..min(end, layout.handlings[0].loads[review_bin].trays) {
    position =
      section.part.unreadable_position((tray + 1) * @capacity - 1 - section.unreadable_ahead)
    @note_tray(0, tray, section.start + section.unreadable_ahead + position + 1)
  }
}

// Follows envelopes of one precinct, which are next to each other in a section.
fn Sorter.feed(edit self, layout: Layout, section: Section, precinct: Precinct, scanned: Span)
    fails Fault {
  var position = scanned.start
  while position < scanned.end {
    var pile = @open_pile(layout, precinct)
    count = min(scanned.end - position, layout.piles[pile].end - @next[pile])
    for pass in reverse 0..layout.handlings.size {
      source = layout.piles[pile].source
      fed = if source == scanned_pile { position } else { @next[source] }
      @receive(layout, section, pass, pile, count, fed)
      pile = source
    }

    position += count
  }
}

// Returns the pile in which a precinct's next envelope will end up.
fn Sorter.open_pile(edit self, layout: Layout, precinct: Precinct) -> Size fails Fault {
  first = layout.first_group_pile()
  loop {
    number = @groups[precinct]
    group = layout.groups.get(number) else fail :envelopes_changed
    if group.precinct != precinct { fail :envelopes_changed }
    if @is_complete(layout, first + number) {
      @groups[precinct] += 1
    } else if group.ahead is some(ahead) and not @is_complete(layout, first + ahead) {
      fail :out_of_order
    } else {
      return first + number
    }
  }
}

fn Sorter.is_complete(self, layout: Layout, pile: Size) -> Bool {
  @next[pile] == layout.piles[pile].end
}

// Adds `count` envelopes to a pile, when `fed` have been fed before them in the pass.
// In the first pass, that counts just the section's readable envelopes.
fn Sorter.receive(
  edit self,
  layout: Layout,
  section: Section,
  pass: Size,
  pile: Size,
  count: Size,
  fed: Size,
) {
  load = layout.handlings[pass].loads[layout.piles[pile].bin]
  received = @next[pile] - load.start
  for tray in received / @capacity..min((received + count) / @capacity, load.trays) {
    var after = fed + (tray + 1) * @capacity - received
    if pass == 0 {
      gaps = section.part.gaps
      after += section.start + section.unreadable_ahead + gaps.find_above(after - 1, 0, gaps.size)
    }

    @note_tray(pass, load.first_tray + tray, after)
  }

  @next[pile] += count
}

fn Sorter.note_tray(edit self, pass: Size, tray: Size, after: Size) {
  @filled[pass].push(tray)
  @filled[pass].push(after)
}

fn fill_trays(edit handling: Handling, filled: Packed) {
  for at in 0..filled.size by 2 {
    handling.filled_after.set(filled.get(at), filled.get(at + 1))
  }
}

// Checks that every tray was filled, with at least a binful of envelopes fed since the one before.
fn check_trays(handling: Handling, capacity: Capacity) fails Fault {
  for bin, load in handling.loads {
    var previous = 0
    for tray in load.first_tray..load.first_tray + load.trays {
      after = handling.filled_after.get(tray)
      if after - previous < capacity { fail :overfilled(bin) }
      previous = after
    }
  }
}

// Checks a plan with no pass: `spans` has just the unreadable envelopes, from front to back, and
// the others are in order.
pub fn take_by_hand(stack: Stack, spans: [Span]) fails Fault {
  // All of the first `finished` spans are gone, and `taken` of the next.
  var finished = 0, taken = 0
  stack.each_unreadable(position => {
    span = spans.get(finished) else fail Fault.unreadable_in_stack
    if position < span.start + taken { fail Fault.unreadable_in_stack }
    if position > span.start + taken { fail Fault.readable_in_review }
    (finished, taken) = if position + 1 == span.end {
      (finished + 1, 0)
    } else {
      (finished, taken + 1)
    }
  })

  if spans.get(finished) is some(span) {
    fail if span.start + taken < stack.readable + stack.unreadable {
      Fault.readable_in_review
    } else {
      Fault.no_such_envelope
    }
  }

  var previous: Precinct = 0
  stack.each_run((precinct, _) => {
    if precinct < previous { fail Fault.out_of_order }
    previous = precinct
  })
}
