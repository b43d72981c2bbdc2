# Reviews

## 2027-01-08, at bd6cda8

I found one harmless bug, and no wrong plan, panic or slow case.

### What I tried
- About 75,000 generated scans, over a hundred of them with 400,000 envelopes or more. They mixed
  all of the options, 2 to 1,500 bins, up to 90,000 precincts, long runs, unreadable envelopes, odd
  names, CR LF and byte-order marks. A separate program followed each printed plan line by line. It
  checked that the passes were the fewest too, except with groups that had too many orders to search.
  The large plans were the same on 1 to 16 cores.
- About 57,000 `--whole` runs with up to 500 groups, most of which had to change the listed order,
  looking for a panic.
- A million envelopes from up to 100,000 precincts, in eight arrangements. The slowest took 2.1 s.
- Huge and bad option values, a second `--jammed`, links, slow and named pipes, closed input and
  output, a plan piped back in, and a scan that's cut, grown or replaced while it's read.

### Bugs
1. **A form feed beside a name isn't refused.** This is minor, since the plan is the sensible one.
   - Input: `printf 'Elm\f\n\fElm\n\rElm\nElm\n' | tmp/main --bins 2 --capacity 2`
   - Right answer: exit 1 for line 1. NOTES.md says that only plain spaces and tabs around a name are
     ignored, and that any other space or control character is refused, as a vertical tab is.
   - What it did: exit 0, with "4 envelopes, 1 precinct". It ignored the leading CR as well.

### For the owner to decide
These follow from what README.md and NOTES.md say, but could hurt a user. The worst come first.
1. **One rejected envelope can spoil a plan made without `--whole`, and the plan doesn't warn of it.**
   The scan `B C A B` with 3 bins gets "B: first 1 to bin 2, the rest to bin 1". If the first B
   drops out, the stack ends `A C B`. That split saved nothing, since `--whole` takes one pass too.
2. **After a reject, a bin can overfill, even with `--whole`.** `A B B B A` with 2 bins of 2 gets
   "after envelope 3: bin 2 into tray 2-1". If the first A is never fed, bin 2 has three by then.
3. **A scan that's cut short gets a plan, with exit 0.** `printf '101\n102\n10'` gains a precinct 10.
   `false | tmp/main --bins 2 --capacity 2` prints "0 passes" and "the precincts in order".
4. **Without `--order`, any stray line is a precinct.** A heading such as `Precinct` counts as an
   envelope, which shifts the places after it. `??` is sorted, and not sent to review.
5. **Names that look the same can end apart.** `Ward 1` with a no-break space ends behind `Ward 2`,
   away from the plain `Ward 1`. The two ways of storing `Étang` end on either side of `Oak`.
6. **A scan that's overwritten in place while it's read gives a plan for a mix of both versions.**
   With 40 million lines of A and B overwritten by C and D, it printed "4 precincts" and exited 0.
   Lines that are added meanwhile are left out. A file that shrinks is refused.
7. **"Fewest" assumes that each bin's trays stay together.** `C C B B A A` with 2 bins of 2 takes two
   passes. Restacking the first as bin 1, bin 2 and then tray 1-1 would have finished the job.
8. **The default order minds case,** so `Zion` then `de Soto` counts as already in order.

The open question in NOTES.md still stands: `B A` with `--bins 2 --jammed 1` is refused with exit 2.

## 2027-01-08, a second review, at 8893d11

I looked where the first review didn't. I found one wrong plan, from an unusual order file, and no
panic or slow case.

### What I tried
- Orders and scans as other programs might save them: with CR alone, rows padded with tabs, UTF-16,
  quotes, a second column, or a split or doubled byte-order mark. Also two scans joined together.
- 221 scans at the edges of how they're stored: about 256, 4,096, 32,768 and 65,536 precincts, bins
  that hold about 65,536, megabytes of nothing but `?`, and names of up to 5 MB. A separate program
  followed each plan, which was the same from a file, from a pipe and with `STET_CORES=64`.
- Every way that a group of five or six precincts, of two envelopes each, can overlap, with an
  envelope from the group before and one from the group after. That's 2 million cases, in batches.
- 4.5 billion envelopes, 17 million trays from one bin, and the time and memory for 15 kinds of
  stack, at one and ten million envelopes. The slowest of those stacks took 4.2 s.
- The line that's blamed in 300 large bad scans, and the default order of 47,000 odd names.
- Twelve large plans against the program from before `--jammed`. They're the same, and no slower.
- Input that's partly read already, terminals, sockets, non-blocking pipes, signals, output that
  runs out of room, and ways to slip a second `--jammed` through.

### Bugs
1. **With `--whole`, an order whose lines end in CR alone can have its groups mixed, with no
   warning.** It takes a tab beside each CR between the lines, as when a spreadsheet pads its rows
   and the last is the longest. So the first review's ignored CR isn't always harmless.
   - Input:

         printf 'Ash\t\rElm\tOak\r' > tmp/groups.txt
         printf '%s\n' Oak Ash Elm | tmp/main --bins 2 --capacity 9 --whole --order tmp/groups.txt

   - Right answer: exit 1 for line 1, since NOTES.md refuses a name with a control character. That's
     what happens without the first tab. Or else one pass that puts Ash in front, as with LF or CR LF.
   - What it did: exit 0, with "0 passes", a final stack of Oak, Ash, Elm, and "the precincts in
     order". Ash is in the middle of the other group, which breaks rule 1.

### For the owner to decide
These add to the first review's list. The worst come first.
1. **Nothing says what to do when a bin jams partway through a plan.** `D C B A` with 3 bins and
   `--whole` takes two passes, with or without `--jammed 2`. An operator who has done pass 1, prints
   the plan again for the jam, and goes on with its pass 2, ends with `A B D C`. Scanning again and
   starting over works, but neither the help nor README.md says to.
2. **The envelopes to take out by hand are listed front first, so each one taken shifts the rest.**
   `A ? A ? B` lists envelopes 2 and 4. Once the first is out, counting to 4 from the front finds B.
   The plan does say "places in the scan", but doesn't warn of this.
3. **Joining two scans can lose an envelope,** if the first has no final line ending and there's no
   `--order`. `101\n102` and `103\n101\n` come to 3 envelopes and a precinct 102103, with exit 0.
4. **A plan with no pass names no precincts, without `--whole`, so a surprising order can't be
   seen.** `1,000` and then `999` is "in order", since a comma ends a number.
