// Makes up stacks, precincts' extents, groups and jams for tests, at random or in every small way.
import random
import ./machine { Machine }
import ./span { Span }

// Makes up a stack from stretches that are shuffled, sorted, reversed or from one precinct.
pub fn made_up(edit rng: random.Rng, size: Size, precincts: Size) -> List<Size?> {
  unreadable_share = [0.0, 0.005, 0.3][rng.below(3)]
  var envelopes = List<Size?>()
  while envelopes.size < size {
    left = size - envelopes.size
    var stretch = List.filled_by(min(1 + rng.below(2 * size), left), _ => rng.below(precincts))
    match rng.below(6) {
      0 | 1 => stretch.sort()
      2 => stretch.sort_by_int(precinct => -precinct)
      3 => stretch.fill(rng.below(precincts))
      else => {}
    }

    for precinct in stretch {
      envelopes.push(if rng.chance(unreadable_share) { none } else { precinct })
    }
  }

  envelopes
}

// Makes up extents that come roughly in order, so that sequences often run on between groups.
pub fn made_up_extents(edit rng: random.Rng, precincts: Size) -> List<Span> {
  (drift, length) = (1 + rng.below(12), 1 + rng.below(8))
  List.filled_by(precincts, precinct => {
    if rng.chance(0.1) { return Span { start: 0, end: 0 } }

    // Each precinct has its own remainder, so that no two have an envelope at one position.
    start = (precinct + rng.below(drift)) * precincts + precinct
    Span { start, end: start + rng.below(length) * precincts + 1 }
  })
}

// Returns where each group ends.
pub fn made_up_groups(edit rng: random.Rng, precincts: Size, largest: Size) -> List<Size> {
  var groups = List<Size>(), end = 0
  while end < precincts {
    end = min(end + 1 + rng.below(largest), precincts)
    groups.push(end)
  }

  groups
}

// Calls `check` with every way that the precincts' extents can overlap, in every grouping.
pub fn for_each_small_case(precincts: Size, check: fn([Span], [Size])) {
  for choices in 0..precincts.pow(2 * precincts) {
    envelopes = List.filled_by(2 * precincts, at => choices / precincts.pow(at) % precincts)
    if envelopes.any(precinct => envelopes.count(other => other == precinct) != 2) { continue }
    extents = List.filled_by(precincts, precinct => {
      (some(first), some(last)) = (envelopes.find(precinct), envelopes.find_last(precinct))
        else panic("each precinct has two envelopes")
      Span { start: first, end: last + 1 }
    })

    for cuts in 1 << (precincts - 1)..1 << precincts {
      ends = List<Size>.filled_by(precincts, precinct => precinct + 1)
      check(extents, ends.filter(end => (cuts & (1 << (end - 1))) != 0))
    }
  }
}

// Returns a machine that has as many working bins, and a jammed one among them.
pub fn with_jam(machine: Machine, edit rng: random.Rng) -> Machine {
  Machine { ..machine, bins: machine.bins + 1, jammed: 1 + rng.below(machine.bins + 1) }
}
