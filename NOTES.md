# Notes

## Open questions
- **What are "unordered groups"?** Taken to be the precincts: the envelopes of one precinct may end
  in any order among themselves. The precincts always have one requested order.
- **Does a stack that's in order, apart from unreadable envelopes, need a pass?** Taken as no. The
  plan lists the unreadable ones to take out by hand.
- **Is the review pile one of the bins?** Taken as no. The sorter has a review bin beside its
  numbered bins. It holds as much as they do, and is emptied when it's full.
- **Which plans count toward "fewest"?** Those in which a pass feeds the whole stack, and each bin's
  envelopes are restacked together, in the order they arrived. Nobody turns a pile over, or slips
  one bin's trays between another's.
- **Should a scan that may have been cut short be refused?** Taken as no. An empty scan gets a plan
  with nothing to do, and the last line needs no line ending. So with no order file, a scan that
  stops at `PCT-04` gains a precinct of that name. The tool could require the line ending, or be
  told how many envelopes to expect.
- **Are names that only look alike one precinct?** Taken as no. With no order file, `Oak Hill` with
  a plain space and with a no-break one are two, and so is `Étang` with its accent stored in two
  ways. They could be merged, or refused.
- **Should the default order ignore case and accents?** Taken as no, so `Zion` comes before
  `de Soto` and `Étang`.

## Rules that must always hold
1. If I follow the plan, the precincts end up in the order that I asked for.
2. No envelope is lost or counted twice: after every pass, the stack and the review pile add up to
   what was scanned.
3. No bin ever holds more than its capacity, and the plan uses no bin that I don't have. That
   includes the review bin. The emptyings may come from the simulation only so long as this is
   proved of them, or checked on each run.
4. Every unreadable envelope ends up in the review pile, and no other does.
5. No plan would take fewer passes, and a stack that's already in order takes none.
6. The plan is for the stack that I scanned, envelope for envelope.

## Other rules
- Plain spaces and tabs around a name are ignored. Names that differ in any other way, such as `07`
  and `7` or `elm` and `Elm`, are different precincts.
- A blank line is refused, since it might be an envelope whose scan was lost. So is a name that
  isn't UTF-8 or has a control character.
- A name is refused if it starts or ends with any other space or invisible character, such as a
  no-break space. A byte-order mark is ignored at the start of a file, and refused anywhere else.
- A scanned precinct that the requested order leaves out is refused, and not sent to review. A
  precinct in the order that has no envelopes is left out of the plan.
- An order can't list a precinct twice, or list `?`.
- A bin is emptied as soon as it's full, unless it gets nothing more in that pass.
- Nothing is printed until the whole plan has passed its simulated run.
