# Fewest Trips Through the Sorter

Plans how to group ballot envelopes by precinct, on a sorter with only a few bins, in the fewest
passes. It splits the scanned stack into sequences that are already in the right relative order,
numbers them in a base equal to the working bins, and sorts by one digit in each pass. A precinct's
envelopes may end in any order among themselves, so a precinct is split between two sequences
wherever that might save one. With `--whole` none is split, so the plan still works if the sorter
rejects some envelopes, and groups of precincts can be left to end in any order.

## Running it

`stet build` writes the program to tmp/main. A scan has a line for each envelope, from the front of
the stack, with its precinct's name, or `?` if it's unreadable.

    printf '%s\n' Elm Oak Ash '?' Elm Pine Oak Pine > tmp/scan.txt
    tmp/main tmp/scan.txt --bins 2 --capacity 3

This prints:

    Stack: 8 envelopes, 4 precincts, 1 unreadable
    Sorter: 2 bins and a review bin, each holding 3 envelopes
    Plan: 2 passes, for 3 ordered sequences
    Caution: if an envelope drops out, the rest may end out of order; --whole avoids this

    Each precinct's sequence, numbered in base 2
      Ash: 1 envelope, all in 00
      Elm: 2 envelopes, first 1 in 01, the rest in 00
      Oak: 2 envelopes, all in 01
      Pine: 2 envelopes, first 1 in 10, the rest in 01

    Pass 1 of 2: feed 8 envelopes, front first
      Assign the bins
        Ash: bin 1
        Elm: first 1 to bin 2, the rest to bin 1
        Oak: bin 2
        Pine: first 1 to bin 1, the rest to bin 2
        ?: review bin
      Empty full bins
        after envelope 7: bin 2 into tray 2-1
      Restack from front to back, keeping the order of arrival
        bin 1: 3 envelopes
        tray 2-1, then bin 2: 4 envelopes
      Empty the review bin onto the review pile
      Count 7 in the stack + 1 in review = 8

    Pass 2 of 2: feed 7 envelopes, front first
      Assign the bins
        Ash: bin 1
        Elm: bin 1
        Oak: bin 1
        Pine: first 1 to bin 2, the rest to bin 1
      Empty full bins
        after envelope 4: bin 1 into tray 1-1
      Restack from front to back, keeping the order of arrival
        tray 1-1, then bin 1: 6 envelopes
        bin 2: 1 envelope
      Count 7 in the stack + 1 in review = 8

    A simulated run of this plan ended with the precincts in order.

"First 1" counts that precinct's envelopes as they're fed in that pass, so the sorter needs only the
precinct, and no envelope's identity. "After envelope 7" counts all that have been fed in the pass.
The digit 0 means bin 1. The review bin is separate from the bins that `--bins` counts.

Precincts are put in order of their names, with numbers compared by value, so that 9 comes before
10. For another order, list them in a file:

    printf '%s\n' Pine Oak Elm Ash > tmp/order.txt
    tmp/main tmp/scan.txt --bins 2 --capacity 3 --order tmp/order.txt

With no file, the scan is read from standard input. This plans for a million made-up envelopes:

    awk 'BEGIN { for (i = 0; i < 1000000; i++) print int(rand() * 1000) }' |
      tmp/main --bins 8 --capacity 400 > tmp/plan.txt

That takes about 10 ms and 6 MB. On four cores, with 12 bins of 400 and the plan written to a file:

| Scan | Time | Memory | Before tuning |
|-|-|-|-|
| 30 million envelopes from 3,000 precincts, shuffled | 50 ms | 59 MB | 2.0 s, 177 MB |
| The same, as 20 sorted batches, with an order file | 20 ms | 10 MB | 1.6 s, 177 MB |
| A million precincts of one envelope each, in reverse | 0.6 s | 220 MB | 0.7 s, 177 MB |

The stack is stored once, at 1 byte an envelope for up to 256 precincts, 1.5 for up to 4,096, 2 for
up to 65,536 and 4 beyond that. A long run from one precinct takes a few bytes in all. Each precinct
adds 200 bytes or more, and each emptying of a bin about 8. A stack that's neither well shuffled nor
in long runs, or has very many precincts, needs an index of up to 4 more bytes an envelope. If
there's no pass, each run of unreadable envelopes adds about 16.

A file of 2 MB or more is read and simulated on all cores, and a pipe on one. `STET_CORES` sets how
many there are. Reading is quickest when the lines are all of one length, up to 16 bytes.

It exits with 1 for a bad line in the scan or the order, 2 for a bad option or a file that can't be
read, and 3 if the plan couldn't be written. NOTES.md has the rules.

A scan or an order is also refused with 2, as having "changed", if its size or modification time
changes while it's being read. That goes for any ordinary file, named or redirected to standard
input, but not for a pipe. A change that alters neither the size nor the time can't be seen, nor can
a scan that was already cut short.

## A jammed bin

`--jammed N` names one bin that's out of use, from 1 to the number of bins. `--bins` still counts
it. The option works with all of the others, and can be given only once.

    tmp/main tmp/scan.txt --bins 4 --capacity 3 --jammed 2

The plan's second line then ends with "bin 2 is jammed", and its pass uses bins 1, 3 and 4. Every
bin keeps its painted number, so bin 3's first tray is still 3-1. The digit 0 still means bin 1, so
the three sequences are shown as 0, 2 and 3.

If a bin jams partway, gather the stack, scan it again, and follow the new plan from its start. Make
that plan from the new scan, with `--jammed`. Going on with its next pass, or with that of the old
scan's plan printed again, can leave the stack out of order.

With a bin fewer, a plan may take more passes. If one of just two bins is jammed, no pass can change
the stack, so a stack that needs one is refused with exit 2, and any other gets its plan.

## Whole precincts and groups

"First 1 to bin 2" goes wrong once an envelope drops out, so a plan has the "Caution" line if it
splits any precinct, and only then. With `--whole`, each precinct goes to just one bin in each pass,
which may take more passes. Whichever envelopes drop out, the rest still end in the printed order.
Only the counts, places and emptyings assume that none does.

A line of the order may then be a group of precincts, with tabs between them. Groups end in the
order of their lines, and a group's precincts in any order, but never mixed. `--any-order` makes all
precincts one group, and an order then only says which are allowed.

    printf 'Ash\tBay\nElm\tFir\tOak\n' > tmp/groups.txt
    printf '%s\n' Oak Fir Bay Elm Bay Elm Ash |
      tmp/main --bins 2 --capacity 9 --whole --order tmp/groups.txt

That takes one pass, where the listed order would take three. The plan says where the dividers go:

    The final stack, from front to back
      Bay: envelopes 1 to 2
      Ash: envelope 3
      Oak: envelope 4
      Fir: envelope 5
      Elm: envelopes 6 to 7

The listed order is kept unless another saves a pass, and then one with the fewest sequences is
used. A million envelopes from 100,000 precincts take about half a second and up to 80 MB. For the
30 million shuffled envelopes above, `--whole` adds about 50 ms, and next to no memory.

## The simulated run

The simulation is given each pass's bin assignments, and knows nothing of sequences. Envelopes that
have gone to the same bins so far lie together in a pile, in the order they were scanned. So it
takes each envelope through all of the passes in turn, and counts off its place in each pile,
without copying the stack. It empties a bin whenever that fills, and those are the emptyings that
the plan lists.

## How sure it is

The claims are about the code that main calls. src/course.stet says what a real sorter does with a
plan, and src/reading.stet what a scan's text means. The rules are claimed in those words, at the
top of `make` and `make_whole` in src/plan.stet, and in src/input.stet and src/main.stet. No claim
rules out a panic.

All of this assumes that each pass feeds the whole stack, and that each bin's envelopes are
restacked together, in the order they arrived. "Fewest" means among plans of that kind. It also
assumes that no envelope drops out, except where it says otherwise. If one does, a bin may overfill,
even with `--whole`.

**Proved:**
- The plan is for just the envelopes on the scan's lines, in that order, each with its own precinct
  or as unreadable, so long as the file doesn't change while it's read.
- Without `--whole`, the planner's bin assignments sort the stack, including those that say "first
  N". No plan sorts it in fewer passes or with fewer sequences, and an ordered stack takes no pass.
- With `--whole`, no whole-precinct plan takes fewer passes, for any order that the groups allow.
  The listed order is kept unless another saves a pass, and each precinct stays within its group.
  The sequences are the fewest for the order that's chosen.
- With `--order`, the order and groups that were read from that file are the ones that are used,
  unless `--any-order` joins the groups.
- Every precinct is assigned to numbered bins that the machine has, and never to the review bin or
  the jammed one.
- With `--jammed`, the passes are the fewest among the plans that avoid that bin. The planner
  refuses a stack only if one working bin is left, and no such plan could sort it.

**Checked on every run,** before anything is printed. A check that failed would stop the program.
The whole plan is simulated, and it's proved that for any plan that passes, on a real sorter:
- The precincts end in order.
- No bin gets more than its capacity without being emptied, the review bin included, and each is
  exactly full when it's emptied during a pass.
- Each bin gets just the number of envelopes that the plan says. After each pass, or after taking
  envelopes by hand, the stack and the review pile add up to what was scanned.
- The envelopes that are taken by hand are just the unreadable ones, if the list is followed from
  the top, and each line is counted afresh from the front.
- With `--whole`, each precinct has one bin in each pass, and ends in one piece, in the places that
  the plan has for it. If any envelopes drop out, in any pass, the rest still end in that order.
- Without `--whole`, the rest still end in order too, so long as no precinct is split.

It's also checked that the scan has no precinct that `--order` leaves out, and, when `--whole`
changes the listed order, that no allowed order has fewer sequences than the chosen one.

**Only tested:**
- That the simulation never refuses a right plan, which would be a panic. Tests try every stack of
  up to five envelopes, a split precinct at every carry, and generated stacks in several sections.
- That `--whole` always finds an order with the fewest sequences when it needs one. A miss would be
  a panic too. Tests try every way that up to four precincts can overlap and be grouped, and
  generated cases with many more.
- That the printed text says all that was planned and simulated, with the right names and numbers.
  A test follows the printed plan line by line, and with rejects too if it has no caution. Another
  compares it word for word with a simpler planner's. Both try jammed bins too. For scans of up to
  30 million envelopes, its checksum is compared with that from before the program was tuned.
- That the caution is printed just when a precinct is split.
- That the plan says to send `?` to the review bin, to empty that after the pass, and to restack the
  bins and trays in order. The proofs take these for granted.
- That a file that changes is refused. A test changes a scan and an order before each file operation
  in turn, and a script keeps changing a large scan, named and on standard input.
- Which order is wanted: reading the order file and its groups, or sorting the names.
- That the plan is the same on any number of cores, and that `--whole` keeps to its ten seconds.
- Accepting good lines and refusing bad ones, refusing a bad or second `--jammed`, and the exit
  codes. Tests put every control character at each place on lines of a scan, an order and a group.
