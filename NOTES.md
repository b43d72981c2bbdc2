# Notes

## Rules that must always hold
1. If I follow the plan, the precincts end up in the order that I asked for. With `--whole`, each
   ends in one piece, where the plan says, within its group.
2. No envelope is lost or counted twice: after every pass, the stack and the review pile add up to
   what was scanned.
3. No bin ever holds more than its capacity, and the plan uses no bin that I don't have. That
   includes the review bin. The emptyings may come from the simulation only so long as this is
   proved of them, or checked on each run.
4. Every unreadable envelope ends up in the review pile, and no other does. That includes when I
   follow the by-hand list from the top, counting afresh from the front for each line.
5. No plan would take fewer passes, and a stack that's already in order takes none. With `--whole`,
   that's among the whole-precinct plans, for any order that I allowed. With `--jammed`, it's among
   the plans that avoid that bin.
6. The plan is for the stack that I scanned, envelope for envelope.
7. If any envelopes drop out while I follow a `--whole` plan, in any pass, the rest still end
   grouped, in the printed order. Only the counts, places and emptyings assume that none drops out.
8. The same input always gives the same plan, on any number of cores.
9. No envelope is ever sent to the jammed bin.
10. A control character in a scan or an order is always refused, with exit 1. The only exceptions
    are the LF that ends a line, a tab around a name or between a group's names, and a CR that has
    nothing but spaces, tabs and CRs after it on its line.

## Other rules

### Lines and names
- An empty scan gets a plan with nothing to do, and the last line needs no line ending.
- A blank line is refused, since it might be an envelope whose scan was lost. So is a name that
  isn't UTF-8.
- Plain spaces and tabs around a name are ignored, so spaces alone between two tabs in a group
  aren't a name. A name that starts or ends with any other space or invisible character, such as a
  no-break space, is refused.
- A byte-order mark is ignored at the start of a file, and refused anywhere else.
- Names that differ in any other way, such as `07` and `7` or `elm` and `Elm`, are different
  precincts. So are names that only look alike, such as `Étang` with its accent stored in two ways.
- A file that changes while it's read is refused for that even if it also had a bad line, since the
  line may have been half written. One that's only renamed, removed or replaced by another file is
  still read as it was when it was opened.

### The order and the options
- The default order doesn't ignore case or accents, so `Zion` comes before `de Soto` and `Étang`.
- A scanned precinct that the requested order leaves out is refused, and not sent to review.
- A precinct or a group in the order that has no envelopes is left out of the plan.
- An order can't list a precinct twice, on one line or two, or list `?`.
- Without `--whole`, an order's line of several names is refused with exit 1, and `--any-order` with
  exit 2. Both messages mention `--whole`, even if the line also has a control character.
- A second `--jammed` is refused even if it names the same bin. Any other option that's repeated
  takes its last value.

### The plan
- A stack that's in order, apart from unreadable envelopes, takes no pass. The plan lists the
  unreadable ones to take out by hand, from the back of the stack to the front, with a line for each
  run of them.
- A bin is emptied as soon as it's full, unless it gets nothing more in that pass. That includes the
  review bin, which holds as much as a numbered bin does.
- With `--whole`, a million envelopes from 100,000 precincts, in one group or thousands, are planned
  within ten seconds, at a few bytes an envelope beyond each precinct's cost.
- Apart from the bins' numbers, a plan with `--jammed` is the one for a sorter with one bin fewer.
  So with `--whole`, a jam can change which order saves a pass.
- With `--jammed`, the sequences' base, and the colons between their digits above base 10, still go
  by `--bins`. Even a leading digit steps over the jammed bin.
