// Lemmas that no order of a group has an earlier reach. They all come from counting the precincts
// that overlap at one place.
part of fewest

spec fn present(extents: [Span]) -> [Span] { extents.filter(extent => extent.start < extent.end) }

spec fn count_begun(extents: [Span], position: Int) -> Int {
  present(extents).count(extent => extent.start < position)
}

spec fn count_ended(extents: [Span], position: Int) -> Int {
  present(extents).count(extent => extent.end <= position)
}

proof fn counted_by_search<T: Exact>(sorted: [T], items: [T], is_early: fn(T) -> Bool, count: Int) {
  require is_permutation(sorted, items), 0 <= count <= sorted.size
  require every at in 0..sorted.size { is_early(sorted[at]) == (at < count) }
  claim items.count(is_early) == count

  prove sorted[..sorted.size].count(is_early) == count
}

spec fn is_next_end(extents: [Span], position: Int, end: Int) -> Bool {
  every extent in extents {
    not is_present(extent) or extent.end <= position or extent.end >= end
  }
}

// The precincts that begin ahead of `begun_by`, and end beyond `position`.
spec fn crowd_at(extents: [Span], begun_by: Int, position: Int) -> [Int] {
  opaque

  claim result.size >= count_begun(extents, begun_by) - count_ended(extents, position)
  claim every at in result {
    0 <= at < extents.size and extents[at].start < begun_by and extents[at].end > position
  }

  claim every later in 0..result.size {
    every earlier in 0..later { result[earlier] < result[later] }
  }

  last = extents.last() else return []
  ahead = crowd_at(extents[..extents.size - 1], begun_by, position)
  if last.start < begun_by and last.end > position { ahead + [extents.size - 1] } else { ahead }
}

// A crowd that keeps to the sequences from `low` up to `high` can't outnumber them.
proof fn crowd_fits(
  other: Numbering,
  extents: [Span],
  begun_by: Int,
  position: Int,
  low: Int,
  high: Int,
) {
  require other.never_mixes(extents), begun_by <= position + 1, low <= high

  spec crowd = crowd_at(extents, begun_by, position)
  claim crowd.size <= high - low or any at in crowd { not (low <= other.number(at) < high) }

  if every at in crowd { low <= other.number(at) < high } {
    pigeonhole_in_range(crowd, at => other.number(at), low, high)
  }
}

// So one that's large enough gets to `reach`, unless it has a precinct in a sequence below `low`.
proof fn crowd_gets_to(
  other: Numbering,
  extents: [Span],
  begun_by: Int,
  position: Int,
  low: Int,
  reach: Reach,
) {
  require other.never_mixes(extents),
    begun_by <= position + 1,
    is_next_end(extents, position, reach.end)
  require low
    <= reach.sequence
    < low + count_begun(extents, begun_by) - count_ended(extents, position)
  claim other.gets_to(extents, reach)
    or any at in crowd_at(extents, begun_by, position) { other.number(at) < low }

  crowd_fits(other, extents, begun_by, position, low, reach.sequence)
}

spec fn Numbering.keeps_to(self, extents: [Span], last: Int) -> Bool {
  every at in 0..extents.size { not is_present(extents[at]) or @number(at) <= last }
}

// Says whether, with only `added` new sequences, the one that runs on can have no precinct that
// lies across the mark.
spec fn is_forced(extents: [Span], from: Reach, added: Int, mark: Int) -> Bool {
  every other: Numbering {
    if other.follows(extents, from) and other.keeps_to(extents, from.sequence + added) {
      every at in 0..extents.size {
        if extents[at].start < mark < extents[at].end { other.number(at) > from.sequence }
      }
    }
  }
}

proof fn has_to_take(extents: [Span], from: Reach, added: Size, mark: Int, next: Span) {
  require is_forced(extents, from, added, mark), present(extents).has(next), next.start >= mark
  require count_begun(extents, mark) - count_ended(extents, next.start) >= added
  claim is_forced(extents, from, added, next.end)

  taken = extents.find(next) else return
  prove every other: Numbering {
    if other.follows(extents, from) and other.keeps_to(extents, from.sequence + added) {
      other.number(taken) == from.sequence
    }
  } by {
    if other.number(taken) > from.sequence {
      crowd = crowd_at(extents, mark, next.start) + [taken]
      pigeonhole_in_range(
        crowd,
        at => other.number(at),
        from.sequence + 1,
        from.sequence + added + 1,
      )
    }
  }
}

proof fn one_more_group(
  other: Numbering,
  extents: [Span],
  groups: [Size],
  start: Int,
  end: Int,
  from: Reach,
  reach: Reach,
) {
  require other.gathers(extents, groups), 0 <= start <= end <= extents.size
  require start == 0 or any each in groups { each == start }
  require from == Reach {} or other.gets_to(extents[..start], from)
  require is_unavoidable(reach, extents[start..end], from)
  claim reach == Reach {} or other.gets_to(extents[..end], reach)

  own = Numbering { ..other, numbers: other.numbers[start..end] }
  prove every at in 0..end - start { own.number(at) == other.number(start + at) }
  prove own.follows(extents[start..end], from)
}
