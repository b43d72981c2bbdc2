// Lemmas about counting envelopes.
part of stack

pub proof fn counts_grow(items: [Int], wanted: Int, start: Int, end: Int) {
  require 0 <= start <= end
  decreases end - start

  spec added = count_before(items, wanted, end) - count_before(items, wanted, start)
  claim 0 <= added <= end - start
  claim (added == 0) == every at in start..end { items.get(at) != wanted }
  claim if every at in start..end { items.get(at) == wanted } { added == end - start }

  if start < end { counts_grow(items, wanted, start, end - 1) }
}

proof fn section_counts(section: Section, envelopes: [Precinct], precinct: Int, size: Int) {
  require section.has_envelopes(envelopes),
    are_distinct(section.precincts),
    0 <= size <= section.part.readable
  decreases size

  spec added = count_before(envelopes, precinct, section.start + size)
    - count_before(envelopes, precinct, section.start)
  claim every code in 0..section.precincts.size {
    section.precincts[code] != precinct or added == count_before(section.part.codes, code, size)
  }

  claim added == 0 or any other in section.precincts { other == precinct }

  if size > 0 { section_counts(section, envelopes, precinct, size - 1) }
}

spec fn Section.is_mark(self, marks: [Size], mark: Mark) -> Bool {
  mark.code < @precincts.size and mark.position == @mark(marks, @precincts[mark.code])
}

// Says whether `due` has just the marks from `position` on, with the first at the end.
spec fn Section.are_due(self, marks: [Size], due: [Mark], position: Int) -> Bool {
  (every at in 0..due.size {
    @is_mark(marks, due[at])
      and due[at].position >= position
      and every other in 0..at { due[other].position >= due[at].position }
  })
    and every code in 0..@precincts.size {
      @mark(marks, @precincts[code]) < position or any mark in due { mark.code == code }
    }
}

spec fn are_counts(counts: [Int], codes: [Code], end: Int) -> Bool {
  every code in 0..counts.size { counts[code] == count_before(codes, code, end) }
}

// Says whether `ahead` has the count for each mark that's no longer among the first `left`.
spec fn are_noted(ahead: [Int], codes: [Code], marks: [Mark], left: Int) -> Bool {
  every code in 0..ahead.size {
    (ahead[code] == 0 or any mark in marks { mark.code == code })
      and every at in max(left, 0)..marks.size {
        marks[at].code != code or ahead[code] == count_before(codes, code, marks[at].position)
      }
  }
}

proof fn slice_counts(items: [Int], slice: [Int], wanted: Int, start: Int, size: Int) {
  require 0 <= start, 0 <= size <= slice.size, start + size <= items.size
  require every at in 0..size { items[start + at] == slice[at] }
  decreases size
  claim count_before(items, wanted, start + size)
    == count_before(items, wanted, start) + count_before(slice, wanted, size)

  if size > 0 { slice_counts(items, slice, wanted, start, size - 1) }
}

spec fn adds_counts(before: [Int], counts: [Int], codes: [ShortCode], end: Int) -> Bool {
  counts.size == before.size and every code in 0..counts.size {
    counts[code] == before[code] + count_before(codes, code, end)
  }
}
