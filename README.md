# Fewest Trips Through the Sorter

A mail ballot center has to put its envelopes in order by precinct, but its sorter has only a few
bins, so the stack may have to go through several times. This command reads a scan of the stack, and
prints a plan that sorts it in the fewest passes. The plan tells the operator which bin each
precinct goes to, when to empty a full bin, and how to restack. Unreadable envelopes end up in a
separate review pile.

## Making a plan

A scan is a text file with a line for each envelope, from the front of the stack. The line has the
name of the envelope's precinct, or `?` if it's unreadable. These commands build the program, write
a small scan, and make a plan for a sorter with two bins that hold three envelopes each:

    stet build
    printf '%s\n' Elm Oak Ash '?' Elm Pine Oak Pine > tmp/scan.txt
    tmp/main tmp/scan.txt --bins 2 --capacity 3 --whole

**Use `--whole` whenever the sorter might reject an envelope,** as a real one can. It sends each
precinct to just one bin in each pass, so whichever envelopes drop out, the rest still end in order.

The last command prints this plan:

    Stack: 8 envelopes, 4 precincts, 1 unreadable
    Sorter: 2 bins and a review bin, each holding 3 envelopes
    Plan: 2 passes, for 4 ordered sequences

    Each precinct's sequence, numbered in base 2
      Ash: 1 envelope, all in 00
      Elm: 2 envelopes, all in 01
      Oak: 2 envelopes, all in 10
      Pine: 2 envelopes, all in 11

    Pass 1 of 2: feed 8 envelopes, front first
      Assign the bins
        Ash: bin 1
        Elm: bin 2
        Oak: bin 1
        Pine: bin 2
        ?: review bin
      Empty full bins
        after envelope 6: bin 2 into tray 2-1
      Restack from front to back, keeping the order of arrival
        bin 1: 3 envelopes
        tray 2-1, then bin 2: 4 envelopes
      Empty the review bin onto the review pile
      Count 7 in the stack + 1 in review = 8

    Pass 2 of 2: feed 7 envelopes, front first
      Assign the bins
        Ash: bin 1
        Elm: bin 1
        Oak: bin 2
        Pine: bin 2
      Empty full bins
        after envelope 6: bin 2 into tray 2-1
      Restack from front to back, keeping the order of arrival
        bin 1: 3 envelopes
        tray 2-1, then bin 2: 4 envelopes
      Count 7 in the stack + 1 in review = 8

    The final stack, from front to back
      Ash: envelope 1
      Elm: envelopes 2 to 3
      Oak: envelopes 4 to 5
      Pine: envelopes 6 to 7

    A simulated run of this plan ended with the precincts in order.

The review bin is separate from the bins that `--bins` counts. "After envelope 6" counts all that
have been fed in that pass, and tray 2-1 is the first that's filled from bin 2. The list of the
final stack says where the dividers go. The counts, places and emptyings assume that no envelope
drops out. You don't need the sequences to follow the plan, and "How it works" explains them.

If you name no scan, it's read from standard input. `tmp/main --help` lists the options.

## Before you follow a plan

**Compare the envelope count on the plan's first line with the scanner's own count.** A scan that
was cut short isn't refused. Nor are two scans that were badly joined: if the first has no final
line ending, its last name runs into the next one. Either way, the plan is for the wrong stack.

**List your precincts with `--order` if you can,** since a scan with any other name is then refused.
Without it, a stray line such as a heading or `??` becomes a precinct of its own. So does a name
that only looks like another, such as `Ward 1` with a no-break space in it.

## Choosing the order

Precincts are put in order of their names, with numbers compared by value, so that 9 comes before
10. For another order, list them in a file:

    printf '%s\n' Pine Oak Elm Ash > tmp/order.txt
    tmp/main tmp/scan.txt --bins 2 --capacity 3 --whole --order tmp/order.txt

With `--whole`, a line of the order may be a group of precincts, with tabs between them. Groups end
in the order of their lines, and a group's precincts may end in any order, but are never mixed.

    printf 'Ash\tBay\nElm\tFir\tOak\n' > tmp/groups.txt
    printf '%s\n' Oak Fir Bay Elm Bay Elm Ash |
      tmp/main --bins 2 --capacity 9 --whole --order tmp/groups.txt

That ends as Bay, Ash, Oak, Fir and Elm in one pass, where the listed order would take three. The
listed order is kept unless another saves a pass, and then one with the fewest sequences is used.
`--any-order` makes all precincts one group, and an order then only says which are allowed.

## Splitting precincts

If no envelope will drop out, you can leave out `--whole`, which may save passes. The plan then has
no list of the final stack, and may split a precinct between two bins, as in "Elm: first 1 to bin 2,
the rest to bin 1". "First 1" counts that precinct's envelopes as they're fed in that pass.

That count goes wrong once an envelope drops out, and the rest may then end out of order. So a plan
has a "Caution" line if it splits any precinct, and only then.

## A jammed bin

`--jammed N` names one bin that's out of use, from 1 to the number of bins. `--bins` still counts
it. The option works with all of the others, and can be given only once.

    tmp/main tmp/scan.txt --bins 4 --capacity 3 --jammed 2

The plan's second line then ends with "bin 2 is jammed", and its pass uses bins 1, 3 and 4. Every
bin keeps its painted number, so bin 3's first tray is still 3-1. The digit 0 still means bin 1, so
the three sequences are shown as 0, 2 and 3.

If a bin jams partway, gather the stack, scan it again, and follow the new plan from its start. Make
that plan from the new scan, with `--jammed`. Going on with its next pass, or with that of the old
scan's plan printed again, can leave the stack out of order.

With a bin fewer, a plan may take more passes. If one of just two bins is jammed, no pass can change
the stack, so a stack that needs one is refused with exit 2, and any other gets its plan.

## When it refuses

The program exits with 1 for a bad line in the scan or the order, 2 for a bad option or a file that
can't be read, and 3 if the plan couldn't be written. NOTES.md has the rules for lines and names.

A scan or an order is also refused with 2, as having "changed", if its size or modification time
changes while it's being read. That goes for any ordinary file, named or redirected to standard
input, but not for a pipe. A change that alters neither the size nor the time can't be seen.

## How it works

The planner splits the stack into *sequences* of envelopes that are already in the right relative
order. A precinct's envelopes may end in any order among themselves, so without `--whole`, a
precinct is split between two sequences wherever that might save one. The sequences are numbered in
a base equal to the number of working bins, and each pass sorts by one digit, starting with the
last. The digit 0 means bin 1.

Every plan is then simulated. The simulation is given each pass's bin assignments, and knows nothing
of sequences. It takes each envelope through all of the passes in turn, and counts off its place
after each, without copying the stack. It empties a bin whenever that fills, and those are the
emptyings that the plan lists.

## How sure it is

Some of what this page says is proved for every input, some is checked each time that the program
runs, and the rest is only tested. No proof rules out a panic, which stops the program with an
error. `stet prove --thorough` checks the proofs, and `stet test --thorough --scripts` runs the
tests.

All of this assumes that each pass feeds the whole stack, and that each bin's envelopes are
restacked together, in the order they arrived. "Fewest" means among plans of that kind. It also
assumes that no envelope drops out, except where it says otherwise. If one does, a bin may overfill,
even with `--whole`.

### Proved

- The plan is for just the envelopes on the scan's lines, in that order, each with its own precinct
  or as unreadable, so long as the file doesn't change while it's read.
- Without `--whole`, the planner's bin assignments sort the stack, including those that say "first
  N". No plan sorts it in fewer passes or with fewer sequences, and an ordered stack takes no pass.
- With `--whole`, no whole-precinct plan takes fewer passes, for any order that the groups allow.
  The listed order is kept unless another saves a pass, and each precinct stays within its group.
  The sequences are the fewest for the order that's chosen.
- With `--order`, the order and groups that were read from that file are the ones that are used,
  unless `--any-order` joins the groups.
- Every precinct is assigned to numbered bins that the machine has, and never to the review bin or
  the jammed one.
- With `--jammed`, the passes are the fewest among the plans that avoid that bin. The planner
  refuses a stack only if one working bin is left, and no such plan could sort it.

### Checked on every run

The entire plan is simulated before anything is printed, and a check that failed would stop the
program. It's proved that any plan that passes does these things on a real sorter:

- The precincts end in order.
- No bin gets more than its capacity without being emptied, the review bin included, and each is
  exactly full when it's emptied during a pass.
- Each bin gets just the number of envelopes that the plan says. After each pass, or after taking
  envelopes by hand, the stack and the review pile add up to what was scanned.
- The envelopes that are taken by hand are just the unreadable ones, if the list is followed from
  the top, and each line is counted afresh from the front.
- With `--whole`, each precinct has one bin in each pass, and ends in one piece, in the places that
  the plan has for it. If any envelopes drop out, in any pass, the rest still end in that order.
- Without `--whole`, the rest still end in order too, so long as no precinct is split.

It's also checked that the scan has no precinct that `--order` leaves out, and, when `--whole`
changes the listed order, that no allowed order has fewer sequences than the chosen one.

### Only tested

- The simulation never refuses a right plan, which would be a panic. Tests try every stack of up to
  five envelopes, a split precinct at every carry, and generated stacks in several sections.
- `--whole` always finds an order with the fewest sequences when it needs one. A miss would be a
  panic too. Tests try every way that up to four precincts can overlap and be grouped, and generated
  cases with many more.
- The printed text says all that was planned and simulated, with the right names and numbers. A test
  follows the printed plan line by line, and with rejects too if it has no caution. Another compares
  it word for word with a simpler planner's. Both try jammed bins too. For scans of up to 30 million
  envelopes, its checksum is compared with that from an earlier, slower version of the program.
- The caution is printed just when a precinct is split.
- The plan says to send `?` to the review bin, to empty that after the pass, and to restack the bins
  and trays in order. The proofs take these for granted.
- A file that changes is refused. A test changes a scan and an order before each file operation in
  turn, and a script keeps changing a large scan, named and on standard input.
- The order file and its groups are read correctly, and without one the names are sorted correctly.
- The plan is the same on any number of cores, and `--whole` plans for a million envelopes from
  100,000 precincts within ten seconds.
- Good lines are accepted, bad lines and a bad or second `--jammed` are refused, and the exit codes
  are right. Tests put every control character at each place on lines of a scan, an order and a
  group.

## Time and memory

This plans for a million made-up envelopes, in about 10 ms and 6 MB:

    awk 'BEGIN { for (i = 0; i < 1000000; i++) print int(rand() * 1000) }' |
      tmp/main --bins 8 --capacity 400 > tmp/plan.txt

The figures below are from one machine with four cores, for 12 bins of 400, with the plan written to
a file. More cores take more memory.

| Scan | Time | Memory |
|-|-|-|
| 30 million envelopes from 3,000 precincts, shuffled | 50 ms | 59 MB |
| The same, as 20 sorted batches, with an order file | 20 ms | 10 MB |
| A million precincts of one envelope each, in reverse | 0.6 s | 220 MB |

For the first of those, `--whole` adds about 50 ms, and next to no memory. A million envelopes from
100,000 precincts take about half a second with it. They need roughly 35 MB on one core, 80 MB on
four, and 85 MB on sixteen.

The stack is stored once, at 1 byte an envelope for up to 256 precincts, 1.5 for up to 4,096, 2 for
up to 65,536 and 4 beyond that. A long run from one precinct takes a few bytes in all. Each precinct
adds 200 bytes or more, and each emptying of a bin about 8. A stack that's neither well shuffled nor
in long runs, or has very many precincts, needs an index of up to 4 more bytes an envelope. If
there's no pass, each run of unreadable envelopes adds about 16.

A file of 2 MB or more is read and simulated on all cores, and a pipe on one. `STET_CORES` sets how
many there are. Reading is quickest when the lines are all of one length, up to 16 bytes.

## Where things are

src/main.stet is the command, and each .stet file in src/ begins by saying what it's for.

| Job | Start with |
|-|-|
| Reading the order and the scan | input.stet, order_file.stet and scan_reader.stet |
| Planning | plan/split_precincts.stet, or plan/whole_precincts.stet for `--whole` |
| Simulating a plan | simulation.stet and layout.stet |
| Wording and printing it | report.stet and output.stet |
| Testing the command | command/, and the scripts in the project's test/ |

The proofs are about the code that main calls. The claims are at the top of `make` and `make_whole`
in the two planners, and in input.stet and main.stet. Three files define their terms: course.stet
says what a real sorter does with a plan, plan/specs.stet what makes a plan right, and reading.stet
what a scan's text means.
