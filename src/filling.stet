// Proves that the moments when a sweep's bins fill are those when a real sorter's do, so that
// emptying them then keeps each within its capacity.
import ./audit
import ./course { Course, position_in_scan }
import ./layout { scanned_pile }
import ./machine { Machine, review_bin }
import ./passes { Handling }
import ./restacking { course_of, fills_its_layout, lies_in_its_pile }
import ./sorter
import ./stack { Stack }
import ./sweep { Sweep }
import ./tray_log { TrayLog }

// Says whether a sweep of this stack has filled its layout, and the pass is one of the layout's.
pub spec fn is_swept(model: Sweep, stack: Stack, machine: Machine, pass: Int) -> Bool {
  layout = model.layout
  fills_its_layout(model, machine)
    and model.envelopes == stack.envelopes
    and model.gaps == stack.gaps
    and layout.readable == stack.readable
    and model.capacity > 0
    and 0 <= pass < layout.loads.size
    and passes.are_loads(layout.loads[pass], model.capacity)
    and layout.load(pass, review_bin).envelopes == if pass == 0 { stack.unreadable } else { 0 }
}

pub proof fn logged_moments_are_safe(
  model: Sweep,
  stack: Stack,
  machine: Machine,
  pass: Int,
  handling: Handling,
  logs: [TrayLog],
) {
  require is_swept(model, stack, machine, pass), handling.loads == model.layout.loads[pass]
  require every log in logs { sorter.are_true(log.notes, model) }
  require tray_log.is_from_logs(handling, model.layout, logs, pass), handling.has_every_moment()
  claim course_of(model).is_as_counted(stack, pass, handling, model.capacity)
  claim course_of(model).never_overfills(stack, pass, handling, model.capacity)

  prove every bin: Size {
    course_of(model).load(stack, pass, bin) == (handling.loads.get(bin)?.envelopes else 0)
  } by {
    a_bin_gets_its_load(model, stack, machine, pass, bin)
  }

  prove every bin: Size {
    every tray in 0..handling.trays(bin) {
      course_of(model).received(stack, pass, bin, handling.moment(bin, tray))
        == (tray + 1) * model.capacity
    }
  } by {
    a_logged_tray_is_full(model, stack, machine, pass, logs, bin, tray, handling.moment(bin, tray))
  }

  full_trays_are_enough(course_of(model), stack, pass, handling, model.capacity)
}

proof fn full_trays_are_enough(
  course: Course,
  stack: Stack,
  pass: Int,
  handling: Handling,
  capacity: Int,
) {
  require course.is_as_counted(stack, pass, handling, capacity),
    passes.are_loads(handling.loads, capacity),
    capacity > 0
  claim course.never_overfills(stack, pass, handling, capacity)

  prove every bin: Size {
    every from: Size {
      every to: Size {
        course.received(stack, pass, bin, to) - course.received(stack, pass, bin, from) <= capacity
          or any tray in 0..handling.trays(bin) { from < handling.moment(bin, tray) < to }
      }
    }
  } by {
    until_the_next_emptying(course, stack, pass, handling, capacity, bin, from, to, 0)
  }
}

proof fn until_the_next_emptying(
  course: Course,
  stack: Stack,
  pass: Int,
  handling: Handling,
  capacity: Int,
  bin: Size,
  from: Int,
  to: Int,
  next: Int,
) {
  require course.is_as_counted(stack, pass, handling, capacity),
    passes.are_loads(handling.loads, capacity),
    capacity > 0
  require 0 <= next <= handling.trays(bin),
    next * capacity <= course.received(stack, pass, bin, from)
  decreases handling.trays(bin) - next
  claim course.received(stack, pass, bin, to) - course.received(stack, pass, bin, from) <= capacity
    or any tray in 0..handling.trays(bin) { from < handling.moment(bin, tray) < to }

  moment = handling.moment(bin, next)
  a_bin_only_gains(course, stack, pass, bin, to, moment)
  if next < handling.trays(bin) and moment <= from {
    until_the_next_emptying(course, stack, pass, handling, capacity, bin, from, to, next + 1)
  }
}

proof fn a_bin_only_gains(course: Course, stack: Stack, pass: Int, bin: Int, from: Int, to: Int) {
  claim 0 <= course.received(stack, pass, bin, from) <= course.load(stack, pass, bin)
  claim from > to
    or course.received(stack, pass, bin, from) <= course.received(stack, pass, bin, to)
}

proof fn a_logged_tray_is_full(
  model: Sweep,
  stack: Stack,
  machine: Machine,
  pass: Int,
  logs: [TrayLog],
  bin: Int,
  tray: Int,
  after: Int,
) {
  require is_swept(model, stack, machine, pass),
    every log in logs { sorter.are_true(log.notes, model) }
  require tray_log.is_logged(model.layout, logs, pass, bin, tray, after)

  spec is_full = course_of(model).received(stack, pass, bin, after) == (tray + 1) * model.capacity
  claim is_full

  prove every pile: Size {
    if tray_log.comes_through(model.layout, pass, pile, bin)
        and model.is_filled(pile, tray, after) {
      is_full
    }
  } by {
    if model.layout.is_made_in(pass, pile) {
      a_filled_tray_is_full(model, stack, machine, pass, pile, tray, after)
    } else {
      unreadable_up_to(stack, (tray + 1) * model.capacity, after)
    }
  }
}

proof fn unreadable_up_to(stack: Stack, count: Int, after: Int) {
  require 0 < count <= stack.gaps.size, after == stack.gaps[count - 1] + count
  claim stack.unreadable_positions().count(position => position < after) == count

  positions = stack.unreadable_positions()
  prove every number in 0..positions.size { (positions[number] < after) == (number < count) }
  prove every end in 0..=positions.size {
    positions[..end].count(position => position < after) == min(end, count)
  }
}

proof fn a_filled_tray_is_full(
  model: Sweep,
  stack: Stack,
  machine: Machine,
  pass: Int,
  pile: Int,
  tray: Int,
  after: Int,
) {
  require is_swept(model, stack, machine, pass),
    model.layout.is_made_in(pass, pile),
    model.is_filled(pile, tray, after)

  spec is_full = course_of(model).received(stack, pass, model.layout.pile(pile).bin, after)
    == (tray + 1) * model.capacity
  claim is_full

  prove every step in 0..model.layout.loads.size {
    every at in 0..model.envelopes.size {
      if model.fills(step, at, pile, tray, after) { is_full }
    }
  } by {
    sweep.one_pile_a_pass(model.layout, model.bundle(at), pass, pile)
    received_up_to(model, stack, machine, pass, at)
  }
}

// An envelope's place says how many its bin has had before it.
proof fn received_up_to(model: Sweep, stack: Stack, machine: Machine, pass: Int, at: Int) {
  require is_swept(model, stack, machine, pass), 0 <= at < stack.readable

  spec (course, place, fed) =
    (course_of(model), model.place_after(pass, at), model.turn(pass, at) + 1)
  spec bin = course.bin(pass, at)
  spec start = model.layout.load(pass, bin).start
  claim course.received(stack, pass, bin, fed) == place + 1 - start

  lies_in_its_pile(model, machine, pass, at)
  prove every other in 0..stack.readable {
    (course.bin(pass, other) == bin and course.turn(stack, pass, other) < fed)
      == (start <= model.place_after(pass, other) < place + 1)
  } by {
    a_bin_has_its_places(model, stack, machine, pass, bin, other)
    turns_are_real(model, stack, machine, pass, other)
    turns_are_in_order(model, stack, machine, pass, at, other)
    places_are_in_order(model, machine, pass, at, other)
  }

  every_place_is_taken(model, stack, machine, pass, start, place + 1)
}

proof fn a_bin_gets_its_load(model: Sweep, stack: Stack, machine: Machine, pass: Int, bin: Size) {
  require is_swept(model, stack, machine, pass)

  spec load = model.layout.load(pass, bin)
  claim course_of(model).load(stack, pass, bin) == load.envelopes

  if bin == review_bin { return }
  prove every at in 0..stack.readable {
    (course_of(model).bin(pass, at) == bin)
      == (load.start <= model.place_after(pass, at) < load.start + load.envelopes)
  } by {
    a_bin_has_its_places(model, stack, machine, pass, bin, at)
  }

  every_place_is_taken(model, stack, machine, pass, load.start, load.start + load.envelopes)
}

proof fn a_bin_has_its_places(
  model: Sweep,
  stack: Stack,
  machine: Machine,
  pass: Int,
  bin: Int,
  at: Int,
) {
  require is_swept(model, stack, machine, pass), 0 <= at < stack.readable, bin > review_bin

  spec load = model.layout.load(pass, bin)
  claim (course_of(model).bin(pass, at) == bin)
    == (load.start <= model.place_after(pass, at) < load.start + load.envelopes)

  lies_in_its_pile(model, machine, pass, at)
}

proof fn turns_are_real(model: Sweep, stack: Stack, machine: Machine, pass: Int, at: Int) {
  require is_swept(model, stack, machine, pass), 0 <= at < stack.readable
  claim course_of(model).turn(stack, pass, at) == model.turn(pass, at)

  if pass == 0 { return }
  place = model.place_after(pass - 1, at)
  prove every other in 0..stack.readable {
    course_of(model).is_ahead(pass, other, at) == (0 <= model.place_after(pass - 1, other) < place)
  } by {
    lies_in_its_pile(model, machine, pass - 1, other)
    places_are_in_order(model, machine, pass - 1, other, at)
  }

  lies_in_its_pile(model, machine, pass - 1, at)
  every_place_is_taken(model, stack, machine, pass - 1, 0, place)
}

proof fn turns_are_in_order(
  model: Sweep,
  stack: Stack,
  machine: Machine,
  pass: Int,
  a: Int,
  b: Int,
) {
  require is_swept(model, stack, machine, pass), 0 <= a < stack.readable, 0 <= b < stack.readable
  claim course_of(model).is_ahead(pass, a, b) == (model.turn(pass, a) < model.turn(pass, b))

  if pass > 0 { places_are_in_order(model, machine, pass - 1, a, b) }
}

proof fn places_are_in_order(model: Sweep, machine: Machine, pass: Int, a: Int, b: Int) {
  require fills_its_layout(model, machine), 0 <= pass < model.layout.loads.size
  require 0 <= a < model.envelopes.size, 0 <= b < model.envelopes.size
  claim course_of(model).is_ahead(pass + 1, a, b)
    == (model.place_after(pass, a) < model.place_after(pass, b))
  claim a == b or model.place_after(pass, a) != model.place_after(pass, b)

  restacking.fed_pile_by_pile(model, machine, pass + 1, a, b)
  restacking.piles_lie_as_restacked(model, machine, pass, a, b)
  restacking.piles_lie_as_restacked(model, machine, pass, b, a)
  lies_in_its_pile(model, machine, pass, a)
  lies_in_its_pile(model, machine, pass, b)
  if a != b { sweep.places_rise(model, min(a, b) + 1, max(a, b)) }
}

// How many of the first `count` envelopes get a place from `start` up to `end`.
spec fn placed_within(model: Sweep, pass: Int, start: Int, end: Int, count: Int) -> Int {
  range_list(0, count).count(at => start <= model.place_after(pass, at) < end)
}

// There are as many places as envelopes, and no two share one, so none is left empty.
proof fn every_place_is_taken(
  model: Sweep,
  stack: Stack,
  machine: Machine,
  pass: Int,
  start: Int,
  end: Int,
) {
  spec count = stack.readable

  require fills_its_layout(model, machine), 0 <= pass < model.layout.loads.size
  require model.envelopes.size == count, model.layout.readable == count, 0 <= start <= end <= count

  claim placed_within(model, pass, start, end, count) == end - start

  prove every at in 0..count { 0 <= model.place_after(pass, at) < count } by {
    lies_in_its_pile(model, machine, pass, at)
  }

  prove placed_within(model, pass, 0, count, count) == count
  places_split(model, pass, 0, start, count, count)
  places_split(model, pass, start, end, count, count)
  no_place_is_shared(model, machine, pass, 0, start)
  no_place_is_shared(model, machine, pass, start, end)
  no_place_is_shared(model, machine, pass, end, count)
}

proof fn places_split(model: Sweep, pass: Int, start: Int, middle: Int, end: Int, count: Int) {
  require start <= middle <= end, count >= 0
  decreases count
  claim placed_within(model, pass, start, end, count)
    == placed_within(model, pass, start, middle, count)
      + placed_within(model, pass, middle, end, count)

  if count > 0 { places_split(model, pass, start, middle, end, count - 1) }
}

proof fn no_place_is_shared(model: Sweep, machine: Machine, pass: Int, start: Int, end: Int) {
  require fills_its_layout(model, machine), 0 <= pass < model.layout.loads.size, start <= end
  decreases end - start
  claim placed_within(model, pass, start, end, model.envelopes.size) <= end - start

  if start == end { return }
  no_place_is_shared(model, machine, pass, start, end - 1)
  one_envelope_a_place(model, machine, pass, end - 1, model.envelopes.size)
}

proof fn one_envelope_a_place(model: Sweep, machine: Machine, pass: Int, place: Int, count: Int) {
  require fills_its_layout(model, machine),
    0 <= pass < model.layout.loads.size,
    0 <= count <= model.envelopes.size
  decreases count
  claim placed_within(model, pass, place, place + 1, count)
    == Int(any at in 0..count { model.place_after(pass, at) == place })

  if count == 0 { return }
  one_envelope_a_place(model, machine, pass, place, count - 1)
  prove every at in 0..count - 1 {
    model.place_after(pass, at) != model.place_after(pass, count - 1)
  } by {
    places_are_in_order(model, machine, pass, at, count - 1)
  }
}
