// The envelopes as they were scanned. Nothing is kept but each one's precinct, since a sorter
// treats the envelopes of one precinct alike.
//
// Positions count only the readable envelopes, unless they're said to be in the scan. Position 0 is
// the front, which is fed first.
import parallel
import ./block { ShortCode }
import ./part { Code, Part, Stretch, Unpacker }
import ./span { Span }

part lemmas/stack

// A precinct's place in a list of precincts, counting from 0.
pub type Precinct = Size

// A part of the stack, with the precinct that each of its codes stands for, and how many readable
// and unreadable envelopes are ahead of it.
pub data Section { part: Part, precincts: List<u32>, start: Size, unreadable_ahead: Size }

// Returns the position in the scan of one of the section's unreadable envelopes. Its first is 0.
pub fn Section.unreadable_position(self, number: Size) -> Size {
  @start + @unreadable_ahead + @part.unreadable_position(number)
}

// Returns each precinct's code, if the section has one for it.
pub fn Section.codes(self, precinct_count: Size) -> List<Code?> {
  claim result.size == precinct_count and @has_codes(result)

  var codes = List<Code?>.filled(precinct_count, none)
  for code, precinct in @precincts { codes[precinct] = Code(code) }
  codes
}

pub spec fn Section.has_codes(self, codes: [Code?]) -> Bool {
  opaque

  every precinct in 0..codes.size {
    if codes[precinct] is some(code) {
      code < @precincts.size and @precincts[code] == precinct
    } else {
      every other in @precincts { other != precinct }
    }
  }
}

// For proofs, `envelopes` has each readable envelope's precinct, and `gaps` has how many of them
// are ahead of each unreadable one.
pub type Stack {
  pub readonly precinct_count: Size,
  pub readonly sections: List<Section> = [],
  pub readonly readable: Size = 0,
  pub readonly unreadable: Size = 0,
  pub readonly envelopes: ProofOnly<List<Precinct>> = proof_only([]),
  pub readonly gaps: ProofOnly<List<Size>> = proof_only([]),
}
  claim @readable == @sections.sum(section => section.part.readable)
  claim @unreadable == @sections.sum(section => section.part.gaps.size)
  claim @envelopes.size == @readable and @gaps.size == @unreadable
  claim readable_in(@sections, @sections.size) == @readable
  claim unreadable_in(@sections, @sections.size) == @unreadable
  claim every precinct in @envelopes { precinct < @precinct_count }
  claim part.are_gaps(@gaps, @readable)
  claim every number in 0..@sections.size {
    @sections[number].start == readable_in(@sections, number)
      and @sections[number].unreadable_ahead == unreadable_in(@sections, number)
      and @sections[number].has_envelopes(@envelopes)
      and @sections[number].has_gaps(@gaps)
      and are_distinct(@sections[number].precincts)
  }

// How many readable envelopes the first `count` sections have.
pub spec fn readable_in(sections: [Section], count: Int) -> Int {
  last = sections.get(count - 1) else return 0
  last.start + last.part.readable
}

pub spec fn unreadable_in(sections: [Section], count: Int) -> Int {
  last = sections.get(count - 1) else return 0
  last.unreadable_ahead + last.part.gaps.size
}

// Says whether the section's codes stand for its share of the stack's `envelopes`.
pub spec fn Section.has_envelopes(self, envelopes: [Precinct]) -> Bool {
  opaque

  @start + @part.readable <= envelopes.size and every at in @start..@start + @part.readable {
    code = @part.codes[at - @start]
    code < @precincts.size and envelopes[at] == @precincts[code]
  }
}

// Says whether the section has its share of the stack's `gaps`, and no others fall inside it.
pub spec fn Section.has_gaps(self, gaps: [Size]) -> Bool {
  opaque

  @unreadable_ahead + @part.gaps.size <= gaps.size and every number in 0..gaps.size {
    if number < @unreadable_ahead {
      gaps[number] <= @start
    } else if number < @unreadable_ahead + @part.gaps.size {
      gaps[number] == @start + @part.gaps.items[number - @unreadable_ahead]
    } else {
      gaps[number] >= @start + @part.readable
    }
  }
}

pub spec fn are_distinct(precincts: [u32]) -> Bool {
  opaque

  every code in 0..precincts.size {
    every other in 0..code { precincts[other] != precincts[code] }
  }
}

// Where each unreadable envelope is in the scan.
pub spec fn Stack.unreadable_positions(self) -> [Int] {
  range_list(0, @gaps.size).map(number => @gaps[number] + number)
}

pub spec fn Stack.is_ordered(self) -> Bool { are_ordered(@envelopes, @readable) }

// Says whether the first `count` envelopes are in order of precinct.
pub spec fn are_ordered(envelopes: [Precinct], count: Int) -> Bool {
  count <= envelopes.size and every later in 0..count {
    every earlier in 0..later { envelopes[earlier] <= envelopes[later] }
  }
}

pub fn Stack.new(precinct_count: Size) -> Stack { Stack { precinct_count } }

// Adds a part at the back. No two of its codes may stand for one precinct.
pub fn Stack.push(edit self, take part: Part, take precincts: List<u32>) {
  proved require are_distinct(precincts) and every code in part.codes { code < precincts.size }
  proved require every precinct in precincts { precinct < @precinct_count }
  claim @envelopes == old @envelopes + part.codes.map(code => Precinct(precincts[code]))
  claim @gaps.size == old @gaps.size + part.gaps.size and (old @gaps).is_prefix_of(@gaps)
  claim every number in old @gaps.size..@gaps.size {
    @gaps[number] == old @readable + part.gaps.items[number - old @gaps.size]
  }

  (start, unreadable_ahead) = (@readable, @unreadable)
  @readable += part.readable
  @unreadable += part.gaps.size
  @envelopes = proof_only(@envelopes + part.codes.map(code => Precinct(precincts[code])))
  @gaps = proof_only(@gaps + part.gaps.items.map(gap => Size(start + gap)))
  @sections.push(Section { part, precincts, start, unreadable_ahead })
}

// Gives each precinct a new number. The envelopes keep their codes, so none is copied.
pub fn Stack.renumber(edit self, numbers: [u32]) {
  proved require numbers.size == @precinct_count and are_distinct(numbers)
  proved require every number in numbers { number < @precinct_count }
  claim @envelopes == (old @envelopes).map(precinct => Precinct(numbers[precinct]))

  @envelopes = proof_only(@envelopes.map(precinct => Precinct(numbers[precinct])))
  for done in 0..@sections.size {
    invariant @sections.size == old @sections.size

    @sections[done].renumber(numbers, proof_only(old @envelopes), @gaps)
  }
}

fn Section.renumber(
  edit self,
  numbers: [u32],
  envelopes: ProofOnly<List<Precinct>>,
  gaps: ProofOnly<List<Size>>,
) {
  proved require are_distinct(numbers) and every precinct in envelopes { precinct < numbers.size }
  proved require @has_envelopes(envelopes) and @has_gaps(gaps) and are_distinct(@precincts)
  claim @has_envelopes(envelopes.map(precinct => Precinct(numbers[precinct])))
  claim @has_gaps(gaps) and are_distinct(@precincts)
  claim identical(self, Section { ..old self, precincts: @precincts })

  @precincts = @precincts.map(precinct => numbers[precinct])
}

// Calls `visit` with the readable envelopes, from front to back. A run may come in several pieces.
pub inline fn Stack.each_run<E>(self, visit: fn(Precinct, Span) fails E) {
  for section in @sections {
    prove section.has_envelopes(@envelopes)
    section.part.each_run((code, span) => {
      start = section.start + span.start
      visit(section.precincts[code], Span { start, end: start + span.size() })
    })
  }
}

// Calls `visit` with each unreadable envelope's position in the scan, from back to front.
pub inline fn Stack.each_unreadable_backward<E>(self, visit: fn(Size) fails E) {
  for section in reverse @sections {
    for number in reverse 0..section.part.gaps.size { visit(section.unreadable_position(number)) }
  }
}

// How many envelopes of each kind a stack has. `by_code` has a list for each section.
pub data Tally { by_precinct: List<Size>, unreadable: Size, by_code: List<List<Int>> }

pub spec fn Tally.is_for(self, stack: Stack) -> Bool {
  @by_precinct.size == stack.precinct_count and every precinct in 0..stack.precinct_count {
    @by_precinct[precinct] == count_before(stack.envelopes, precinct, stack.readable)
  }
}

pub fn Stack.tally(self) -> Tally {
  claim result.is_for(self)

  // Counting never stops for a mark at the very front, so a loop without marks would be no quicker.
  (tally, _) = @tally_with_marks(List<Size>.filled(@precinct_count, 0))
  tally
}

// Counts the envelopes. `marks` has a position for each precinct, and the list that's returned has
// how many of the precinct's envelopes are ahead of that.
pub fn Stack.tally_with_marks(self, marks: [Size]) -> (Tally, List<Size>) {
  claim result.0.by_precinct.size == @precinct_count and result.1.size == @precinct_count
  claim every precinct in 0..@precinct_count {
    result.0.by_precinct[precinct] == count_before(@envelopes, precinct, @readable)
      and result.1[precinct] == count_before(@envelopes, precinct, marks.get(precinct) else 0)
  }

  var by_precinct = List<Size>.filled(@precinct_count, 0)
  var ahead = List<Size>.filled(@precinct_count, 0), by_code = List<List<Int>>()
  counted = parallel.map(@sections, section => section.count(marks))
  spec by_section = counted
  for number, counts in take counted {
    invariant every precinct in 0..@precinct_count {
      done = readable_in(@sections, number)
      by_precinct[precinct] == count_before(@envelopes, precinct, done)
        and ahead[precinct]
          == count_before(@envelopes, precinct, min(marks.get(precinct) else 0, done))
    }

    section = @sections[number]
    prove counts.are_for(section, marks) and identical(counts, by_section[number])
    add_counts(edit by_precinct, section.precincts, counts.all)
    add_counts(edit ahead, section.precincts, counts.ahead_of_mark)
    prove every precinct in 0..@precinct_count {
      done = section.start + section.part.readable
      by_precinct[precinct] == count_before(@envelopes, precinct, done)
        and ahead[precinct]
          == count_before(@envelopes, precinct, min(marks.get(precinct) else 0, done))
    } by {
      section_counts(section, @envelopes, precinct, section.part.readable)
      section_counts(section, @envelopes, precinct, section.mark(marks, precinct))
    }

    by_code.push(take counts.all)
  }

  (Tally { by_precinct, unreadable: @unreadable, by_code }, ahead)
}

fn add_counts(edit totals: [Size], precincts: [u32], by_code: [Int]) {
  proved require are_distinct(precincts) and by_code.size == precincts.size
  claim every code in 0..precincts.size {
    precincts[code] < totals.size
      and totals[precincts[code]] == (old totals)[precincts[code]] + by_code[code]
  }

  claim every precinct in 0..totals.size {
    totals[precinct] == (old totals)[precinct] or any other in precincts { other == precinct }
  }

  for code, precinct in precincts { totals[precinct] += by_code[code] }
}

// The position just past a precinct's last envelope that's ahead of `position`, or else 0.
pub spec fn end_of_last(envelopes: [Precinct], precinct: Int, position: Int) -> Int {
  opaque

  decreases max(position, 0)
  claim is_end_of_last(envelopes, precinct, position, result)

  if position <= 0 { return 0 }
  if envelopes.get(position - 1) == precinct {
    position
  } else {
    end_of_last(envelopes, precinct, position - 1)
  }
}

spec fn is_end_of_last(envelopes: [Precinct], precinct: Int, position: Int, end: Int) -> Bool {
  (end == 0 or (0 < end <= min(position, envelopes.size) and envelopes[end - 1] == precinct))
    and every at in end..min(position, envelopes.size) { envelopes[at] != precinct }
}

// How many of the first `end` items are `wanted`.
pub spec fn count_before(items: [Int], wanted: Int, end: Int) -> Int {
  opaque

  decreases max(end, 0)
  claim 0 <= result <= max(end, 0)

  if end <= 0 {
    0
  } else {
    count_before(items, wanted, end - 1) + Int(items.get(end - 1) == wanted)
  }
}

// Returns how many envelopes each precinct has in the sections ahead of this one.
pub fn Stack.count_ahead(self, tally: Tally, section: Size) -> List<Size> {
  var counts = List<Size>.filled(@precinct_count, 0)
  for number in 0..section {
    for code, precinct in @sections[number].precincts {
      counts[precinct] += tally.by_code[number][code]
    }
  }

  counts
}

// Each list has an item for each code.
data Counts { all: List<Int>, ahead_of_mark: List<Int> }

spec fn Counts.are_for(self, section: Section, marks: [Size]) -> Bool {
  (codes, size) = (section.part.codes, section.precincts.size)
  @all.size == size and @ahead_of_mark.size == size and every code in 0..size {
    @all[code] == count_before(codes, code, codes.size)
      and @ahead_of_mark[code]
        == count_before(codes, code, section.mark(marks, section.precincts[code]))
  }
}

// How many of the section's envelopes are ahead of a precinct's mark.
spec fn Section.mark(self, marks: [Size], precinct: Int) -> Int {
  max(min((marks.get(precinct) else 0) - @start, @part.readable), 0)
}

// A mark, with its position counted from the start of a section.
data Mark { position: Size, code: Code }

// Returns the marks that have any of the section ahead of them, with the first at the end.
fn Section.due_marks(self, marks: [Size]) -> List<Mark> {
  claim @are_due(marks, result, 1)

  var due = List<Mark>()
  for code, precinct in @precincts {
    invariant every mark in due { @is_mark(marks, mark) and mark.position > 0 }
    invariant every done in 0..code {
      @mark(marks, @precincts[done]) == 0 or any mark in due { mark.code == done }
    }

    position = min(marks[precinct] - @start, @part.readable)
    if position > 0 { due.push(Mark { position, code: Code(code) }) }
  }

  due.sort_by_int(mark => -mark.position)
  due
}

fn Section.count(self, marks: [Size]) -> Counts {
  claim result.are_for(self, marks)

  var due = @due_marks(marks)
  spec all_due = due
  var all = List.filled(@precincts.size, 0), ahead_of_mark = copy all
  var unpacker = Unpacker.new(@part), position = 0
  for index in 0..@part.stretch_count() {
    invariant position == part.end_of(@part.stretches, index) and identical(unpacker.part, @part)
    invariant are_counts(all, @part.codes, position) and due.is_prefix_of(all_due)

    stretch = @part.stretch(index)
    while position < stretch.span.end {
      invariant are_noted(ahead_of_mark, @part.codes, all_due, due.size)
      invariant every mark in due { mark.position > position }

      end = min(due.last()?.position else stretch.span.end, stretch.span.end)
      count_span(edit unpacker, stretch, Span { start: position, end }, edit all)
      position = end
      while due.last() is some(mark) and mark.position == position {
        invariant due.is_prefix_of(all_due) and every other in due { other.position >= position }

        ahead_of_mark[mark.code] = all[mark.code]
        due.pop()
      }
    }
  }

  Counts { all, ahead_of_mark }
}

// Counts the codes in some of a stretch.
inline fn count_span(edit unpacker: Unpacker, stretch: Stretch, span: Span, edit counts: [Int]) {
  spec stored = old unpacker.part
  proved require stretch.matches(stored.codes, stored.unpacked, stored.lists)
  proved require stretch.span.start <= span.start <= span.end <= stretch.span.end
  proved require are_counts(counts, stored.codes, span.start)
  claim are_counts(counts, stored.codes, span.end) and identical(unpacker.part, stored)

  (from, to) = (span.start - stretch.span.start, span.end - stretch.span.start)
  match stretch.content {
    :run(code) => {
      counts[code] += to - from
      prove every each in 0..counts.size {
        counts[each] == count_before(stored.codes, each, span.end)
      } by {
        counts_grow(stored.codes, each, span.start, span.end)
      }
    }
    :block(number) => {
      count_codes(unpacker.codes(number)[from..to], edit counts)
      prove every each in 0..counts.size {
        counts[each] == count_before(stored.codes, each, span.end)
      } by {
        slice_counts(stored.codes, unpacker.buffer[from..to], each, span.start, to - from)
      }
    }
    :list(number) => for code in unpacker.part.lists[number][from..to] { counts[code] += 1 }
  }
}

fn count_codes(codes: [ShortCode], edit counts: [Int]) {
  claim adds_counts(old counts, counts, codes, codes.size)

  var at: Size = 0
  while at + 8 <= codes.size {
    invariant adds_counts(old counts, counts, codes, at)

    for step in 0..8 {
      invariant adds_counts(old counts, counts, codes, at + step)

      counts[codes[at + step]] += 1
    }

    at += 8
  }

  for code in codes[at..] { counts[code] += 1 }
}
