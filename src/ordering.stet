// Orders each group's precincts so that the whole stack has the fewest sequences.
//
// A group's sequences are its *lanes*, and lane 0 is the one that runs on from the group before.
// Going through the scan, each precinct takes a lane that's free, and holds it until it ends.
import ./fewest { Reach }
import ./scan { has_each_index }
import ./span { Span }

// Returns the precincts from front to back. `groups` has where each group ends among them.
pub fn best_order(extents: [Span], groups: [Size]) -> List<Int> {
  require groups.is_sorted()
  claim has_each_index(result, extents.size) and is_allowed(result, groups)

  var order = List.filled_by(extents.size, precinct => precinct)
  var from = Reach {}, start = 0
  for done, end in groups {
    invariant start == if done == 0 { 0 } else { groups[done - 1] }

    reach = fewest.least_reach(extents[start..end], from)
    lanes = lanes_for(extents[start..end], from.end, reach.sequence - from.sequence)
    spec before = order
    order[start..end].sort_by(precinct => (lanes[precinct - start], extents[precinct].start))
    proof shuffled_within_group(before, order, groups, start, end)
    (from, start) = (reach, end)
  }

  order
}

// Says whether no precinct has moved past the end of a group, in either direction.
pub spec fn is_allowed(order: [Int], groups: [Size]) -> Bool {
  every end in groups {
    every at in 0..order.size { (at < end) == (order[at] < end) }
  }
}

proof fn shuffled_within_group(before: [Int], order: [Int], groups: [Size], start: Int, end: Int) {
  require has_each_index(before, order.size), is_allowed(before, groups)
  require 0 <= start <= end <= order.size, every other in groups { other <= start or other >= end }
  require is_permutation(order[start..end], before[start..end])
  require every at in 0..order.size { start <= at < end or order[at] == before[at] }
  claim has_each_index(order, order.size) and is_allowed(order, groups)
}

// The numbers are indexes into a group's extents.
type Event = begins(Size) | ends(Size) | earlier_group_ends

// Returns what happens at each position, from front to back.
fn events_for(extents: [Span], earlier_end: Size) -> List<(Size, Event)> {
  var events: List<(Size, Event)> = [(earlier_end, :earlier_group_ends)]
  for member, extent in extents {
    if extent.size() == 0 { continue }
    events.push((extent.start, :begins(member)))
    events.push((extent.end, :ends(member)))
  }

  // A precinct can take a lane at the very position where another gives it up.
  events.sort_by_int(((position, event)) => 2 * position + Int(event is :begins(_)))
  events
}

// Lane 0 and `lane` are both free at this position, so they can trade all that comes after it.
data Crossing { position: Size, lane: Size }

// Returns each precinct's lane, such that the last lane ends as early as it can.
fn lanes_for(extents: [Span], earlier_end: Size, last_lane: Size) -> List<Size> {
  var lanes = List<Size>.filled(extents.size, 0), crossing: Crossing? = none

  // The lane that was freed last is taken first, so the one at the bottom ends the earliest.
  var free = List<Size>.filled_by(last_lane, lane => lane + 1)
  for (position, event) in events_for(extents, earlier_end) {
    match event {
      :begins(member) => lanes[member] = free.pop() else panic("a group has too few lanes")
      :ends(member) => free.push(lanes[member])
      :earlier_group_ends => free.push(0)
    }

    if crossing is none and free is [.., below, top] and min(below, top) == 0 {
      crossing = Crossing { position, lane: max(below, top) }
    }
  }

  // Lane 0 has to stay first, so if it ends the earliest, it hands that ending to another lane. If
  // it had ended before any crossing, the other lane is the one that ended next.
  var earliest = free[0]
  if earliest == 0 and crossing is some(Crossing { position, lane }) {
    for member, extent in extents {
      if extent.start >= position { lanes[member] = traded(lanes[member], 0, lane) }
    }

    earliest = lane
  }

  lanes.map(lane => traded(lane, earliest, last_lane))
}

fn traded(lane: Size, one: Size, other: Size) -> Size {
  if lane == one { other } else if lane == other { one } else { lane }
}
