// The envelopes as they were scanned. Nothing is kept but each one's precinct, since a sorter
// treats the envelopes of one precinct alike.
//
// Positions count only the readable envelopes, unless they're said to be in the scan. Position 0 is
// the front, which is fed first.
import parallel
import ./block { ShortCode }
import ./part { Code, Part, Span, Unpacker }

// A precinct's place in a list of precincts, counting from 0.
pub type Precinct = Size

// A part of the stack, with the precinct that each of its codes stands for, and how many readable
// and unreadable envelopes are ahead of it.
pub data Section { part: Part, precincts: List<u32>, start: Size, unreadable_ahead: Size }

// Returns each precinct's code, if the section has one for it.
pub fn Section.codes(self, precinct_count: Size) -> List<Code?> {
  claim result.size == precinct_count and every precinct in 0..precinct_count {
    if result[precinct] is some(code) {
      code < @precincts.size and @precincts[code] == precinct
    } else {
      every other in @precincts { other != precinct }
    }
  }

  var codes = List<Code?>.filled(precinct_count, none)
  for code, precinct in @precincts { codes[precinct] = Code(code) }
  codes
}

// For proofs, `envelopes` has each readable envelope's precinct, and `gaps` has how many of them
// are ahead of each unreadable one.
pub type Stack {
  pub readonly precinct_count: Size,
  pub readonly sections: List<Section> = [],
  pub readonly readable: Size = 0,
  pub readonly unreadable: Size = 0,
  pub readonly envelopes: ProofOnly<List<Precinct>> = proof_only([]),
  pub readonly gaps: ProofOnly<List<Size>> = proof_only([]),
}
  claim @readable == @sections.sum(section => section.part.readable)
  claim @unreadable == @sections.sum(section => section.part.gaps.size)
  claim @envelopes.size == @readable and @gaps.size == @unreadable
  claim readable_in(@sections, @sections.size) == @readable
  claim unreadable_in(@sections, @sections.size) == @unreadable
  claim every precinct in @envelopes { precinct < @precinct_count }
  claim part.are_gaps(@gaps, @readable)
  claim every number in 0..@sections.size {
    @sections[number].start == readable_in(@sections, number)
      and @sections[number].unreadable_ahead == unreadable_in(@sections, number)
      and @sections[number].has_envelopes(@envelopes)
      and @sections[number].has_gaps(@gaps)
      and are_distinct(@sections[number].precincts)
  }

// How many readable envelopes the first `count` sections have.
pub spec fn readable_in(sections: [Section], count: Int) -> Int {
  last = sections.get(count - 1) else return 0
  last.start + last.part.readable
}

pub spec fn unreadable_in(sections: [Section], count: Int) -> Int {
  last = sections.get(count - 1) else return 0
  last.unreadable_ahead + last.part.gaps.size
}

// Says whether the section's codes stand for its share of the stack's `envelopes`.
pub spec fn Section.has_envelopes(self, envelopes: [Precinct]) -> Bool {
  opaque

  @start + @part.readable <= envelopes.size and every at in @start..@start + @part.readable {
    code = @part.codes[at - @start]
    code < @precincts.size and envelopes[at] == @precincts[code]
  }
}

// Says whether the section has its share of the stack's `gaps`, and no others fall inside it.
pub spec fn Section.has_gaps(self, gaps: [Size]) -> Bool {
  opaque

  @unreadable_ahead + @part.gaps.size <= gaps.size and every number in 0..gaps.size {
    if number < @unreadable_ahead {
      gaps[number] <= @start
    } else if number < @unreadable_ahead + @part.gaps.size {
      gaps[number] == @start + @part.gaps.items[number - @unreadable_ahead]
    } else {
      gaps[number] >= @start + @part.readable
    }
  }
}

pub spec fn are_distinct(precincts: [u32]) -> Bool {
  opaque

  every code in 0..precincts.size {
    every other in 0..code { precincts[other] != precincts[code] }
  }
}

pub fn Stack.new(precinct_count: Size) -> Stack { Stack { precinct_count } }

// Adds a part at the back. No two of its codes may stand for one precinct.
pub fn Stack.push(edit self, take part: Part, take precincts: List<u32>) {
  proved require are_distinct(precincts) and every code in part.codes { code < precincts.size }
  proved require every precinct in precincts { precinct < @precinct_count }
  claim @envelopes == old @envelopes + part.codes.map(code => Precinct(precincts[code]))
  claim @gaps.size == old @gaps.size + part.gaps.size and (old @gaps).is_prefix_of(@gaps)
  claim every number in old @gaps.size..@gaps.size {
    @gaps[number] == old @readable + part.gaps.items[number - old @gaps.size]
  }

  (start, unreadable_ahead) = (@readable, @unreadable)
  @readable += part.readable
  @unreadable += part.gaps.size
  @envelopes = proof_only(@envelopes + part.codes.map(code => Precinct(precincts[code])))
  @gaps = proof_only(@gaps + part.gaps.items.map(gap => Size(start + gap)))
  @sections.push(Section { part, precincts, start, unreadable_ahead })
}

// Calls `visit` with the readable envelopes, from front to back. A run may come in several pieces.
pub inline fn Stack.each_run<E>(self, visit: fn(Precinct, Span) fails E) {
  for section in @sections {
    section.part.each_run((code, span) => {
      start = section.start + span.start
      visit(section.precincts[code], Span { start, end: start + span.size() })
    })
  }
}

// Calls `visit` with each unreadable envelope's position in the scan.
pub inline fn Stack.each_unreadable<E>(self, visit: fn(Size) fails E) {
  for section in @sections {
    for number in 0..section.part.gaps.size {
      visit(section.start + section.unreadable_ahead + section.part.unreadable_position(number))
    }
  }
}

// How many envelopes of each kind a stack has. `by_code` has a list for each section.
pub data Tally { by_precinct: List<Size>, unreadable: Size, by_code: List<List<Int>> }

// Counts the envelopes. `marks` has a position for each precinct, and the list that's returned has
// how many of the precinct's envelopes are ahead of that.
pub fn Stack.tally(self, marks: [Size]) -> (Tally, List<Size>) {
  var by_precinct = List<Size>.filled(@precinct_count, 0)
  var ahead = List<Size>.filled(@precinct_count, 0), by_code = List<List<Int>>()
  for number, counts in take parallel.map(@sections, section => section.count(marks)) {
    for code, precinct in @sections[number].precincts {
      by_precinct[precinct] += counts.all[code]
      ahead[precinct] += counts.ahead_of_mark[code]
    }

    by_code.push(take counts.all)
  }

  (Tally { by_precinct, unreadable: @unreadable, by_code }, ahead)
}

// Returns how many envelopes each precinct has in the sections ahead of this one.
pub fn Stack.count_ahead(self, tally: Tally, section: Size) -> List<Size> {
  var counts = List<Size>.filled(@precinct_count, 0)
  for number in 0..section {
    for code, precinct in @sections[number].precincts {
      counts[precinct] += tally.by_code[number][code]
    }
  }

  counts
}

// Each list has an item for each code.
data Counts { all: List<Int>, ahead_of_mark: List<Int> }

// A mark, with its position counted from the start of a section.
data Mark { position: Size, code: Code }

fn Section.count(self, marks: [Size]) -> Counts {
  var due = List<Mark>()  // The next one is at the end.
  for code, precinct in @precincts {
    position = min(marks[precinct] - @start, @part.readable)
    if position > 0 { due.push(Mark { position, code: Code(code) }) }
  }

  due.sort_by_int(mark => -mark.position)

  var all = List.filled(@precincts.size, 0), ahead_of_mark = copy all
  var unpacker = Unpacker.new(@part), position = 0
  for index in 0..@part.stretch_count() {
    stretch = @part.stretch(index)
    start = position
    while position < stretch.span.end {
      end = min(due.last()?.position else stretch.span.end, stretch.span.end)
      match stretch.content {
        :run(code) => all[code] += end - position
        :block(number) =>
          count_codes(unpacker.codes(number)[position - start..end - start], edit all)
        :list(number) => for code in @part.lists[number][position - start..end - start] {
          all[code] += 1
        }
      }

      position = end
      while due.last() is some(mark) and mark.position == position {
        ahead_of_mark[mark.code] = all[mark.code]
        due.pop()
      }
    }
  }

  Counts { all, ahead_of_mark }
}

fn count_codes(codes: [ShortCode], edit counts: [Int]) {
  var at: Size = 0
  while at + 8 <= codes.size {
    for step in 0..8 { counts[codes[at + step]] += 1 }
    at += 8
  }

  for code in codes[at..] { counts[code] += 1 }
}
