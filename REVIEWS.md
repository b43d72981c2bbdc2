# Reviews

## 2027-01-08, at bd6cda8

I found one harmless bug, and no wrong plan, panic or slow case.

### What I tried
- About 75,000 generated scans, over a hundred of them with 400,000 envelopes or more. They mixed
  all of the options, 2 to 1,500 bins, up to 90,000 precincts, long runs, unreadable envelopes, odd
  names, CR LF and byte-order marks. A separate program followed each printed plan line by line. It
  checked that the passes were the fewest too, except with groups that had too many orders to search.
  The large plans were the same on 1 to 16 cores.
- About 57,000 `--whole` runs with up to 500 groups, most of which had to change the listed order,
  looking for a panic.
- A million envelopes from up to 100,000 precincts, in eight arrangements. The slowest took 2.1 s.
- Huge and bad option values, a second `--jammed`, links, slow and named pipes, closed input and
  output, a plan piped back in, and a scan that's cut, grown or replaced while it's read.

### Bugs
1. **A form feed beside a name isn't refused.** This is minor, since the plan is the sensible one.
   - Input: `printf 'Elm\f\n\fElm\n\rElm\nElm\n' | tmp/main --bins 2 --capacity 2`
   - Right answer: exit 1 for line 1. NOTES.md says that only plain spaces and tabs around a name are
     ignored, and that any other space or control character is refused, as a vertical tab is.
   - What it did: exit 0, with "4 envelopes, 1 precinct". It ignored the leading CR as well.

### For the owner to decide
These follow from what README.md and NOTES.md say, but could hurt a user. The worst come first.
1. **One rejected envelope can spoil a plan made without `--whole`, and the plan doesn't warn of it.**
   The scan `B C A B` with 3 bins gets "B: first 1 to bin 2, the rest to bin 1". If the first B
   drops out, the stack ends `A C B`. That split saved nothing, since `--whole` takes one pass too.
2. **After a reject, a bin can overfill, even with `--whole`.** `A B B B A` with 2 bins of 2 gets
   "after envelope 3: bin 2 into tray 2-1". If the first A is never fed, bin 2 has three by then.
3. **A scan that's cut short gets a plan, with exit 0.** `printf '101\n102\n10'` gains a precinct 10.
   `false | tmp/main --bins 2 --capacity 2` prints "0 passes" and "the precincts in order".
4. **Without `--order`, any stray line is a precinct.** A heading such as `Precinct` counts as an
   envelope, which shifts the places after it. `??` is sorted, and not sent to review.
5. **Names that look the same can end apart.** `Ward 1` with a no-break space ends behind `Ward 2`,
   away from the plain `Ward 1`. The two ways of storing `Étang` end on either side of `Oak`.
6. **A scan that's overwritten in place while it's read gives a plan for a mix of both versions.**
   With 40 million lines of A and B overwritten by C and D, it printed "4 precincts" and exited 0.
   Lines that are added meanwhile are left out. A file that shrinks is refused.
7. **"Fewest" assumes that each bin's trays stay together.** `C C B B A A` with 2 bins of 2 takes two
   passes. Restacking the first as bin 1, bin 2 and then tray 1-1 would have finished the job.
8. **The default order minds case,** so `Zion` then `de Soto` counts as already in order.

The open question in NOTES.md still stands: `B A` with `--bins 2 --jammed 1` is refused with exit 2.
