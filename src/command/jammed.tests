// Plans for a sorter with a jammed bin.
import server/scenarios { CommandResult, run_command, write_file }
import ../main { refusal, with_tool }

test "a plan steps over a jammed bin, and keeps the painted numbers" with scenarios {
  with_tool(() => {
    input = "Oak\nElm\n?\nElm\nElm\nAsh\n"
    result = run_command("-b 4 -c 2 --jammed 2", input: input)
    expect result == CommandResult {
      stdout: """
        Stack: 6 envelopes, 3 precincts, 1 unreadable
        Sorter: 4 bins and a review bin, each holding 2 envelopes; bin 2 is jammed
        Plan: 1 pass, for 3 ordered sequences

        Each precinct's sequence, numbered in base 4
          Ash: 1 envelope, all in 0
          Elm: 3 envelopes, all in 2
          Oak: 1 envelope, all in 3

        Pass 1 of 1: feed 6 envelopes, front first
          Assign the bins
            Ash: bin 1
            Elm: bin 3
            Oak: bin 4
            ?: review bin
          Empty full bins
            after envelope 4: bin 3 into tray 3-1
          Restack from front to back, keeping the order of arrival
            bin 1: 1 envelope
            tray 3-1, then bin 3: 3 envelopes
            bin 4: 1 envelope
          Empty the review bin onto the review pile
          Count 5 in the stack + 1 in review = 6

        A simulated run of this plan ended with the precincts in order.

        """,
    }
  })
}

test "a split precinct steps over a jammed bin, in a requested order" with scenarios {
  with_tool(() => {
    write_file("order", "Pine\nOak\nElm\n")
    input = "Oak\nElm\nPine\nOak\nOak\nPine\nElm\n"
    result = run_command("-b 5 -c 1 -o order --jammed 1", input: input)
    expect result == CommandResult {
      stdout: """
        Stack: 7 envelopes, 3 precincts, 0 unreadable
        Sorter: 5 bins and a review bin, each holding 1 envelope; bin 1 is jammed
        Plan: 1 pass, for 3 ordered sequences
        Caution: if an envelope drops out, the rest may end out of order; --whole avoids this

        Each precinct's sequence, numbered in base 5
          Pine: 2 envelopes, all in 1
          Oak: 3 envelopes, all in 2
          Elm: 2 envelopes, first 1 in 3, the rest in 2

        Pass 1 of 1: feed 7 envelopes, front first
          Assign the bins
            Pine: bin 2
            Oak: bin 3
            Elm: first 1 to bin 4, the rest to bin 3
          Empty full bins
            after envelope 1: bin 3 into tray 3-1
            after envelope 3: bin 2 into tray 2-1
            after envelope 4: bin 3 into tray 3-2
            after envelope 5: bin 3 into tray 3-3
          Restack from front to back, keeping the order of arrival
            tray 2-1, then bin 2: 2 envelopes
            trays 3-1 to 3-3, then bin 3: 4 envelopes
            bin 4: 1 envelope
          Count 7 in the stack + 0 in review = 7

        A simulated run of this plan ended with the precincts in order.

        """,
    }
  })
}

test "whole precincts in groups step over a jammed bin" with scenarios {
  with_tool(() => {
    write_file("order", "Ash\tBay\nElm\tOak\n")
    input = "Elm\nOak\nOak\nAsh\nBay\n"
    result = run_command("-b 4 -c 2 --whole -o order --jammed 2", input: input)
    expect result == CommandResult {
      stdout: """
        Stack: 5 envelopes, 4 precincts, 0 unreadable
        Sorter: 4 bins and a review bin, each holding 2 envelopes; bin 2 is jammed
        Plan: 1 pass, for 2 ordered sequences

        Each precinct's sequence, numbered in base 4
          Ash: 1 envelope, all in 0
          Bay: 1 envelope, all in 0
          Elm: 1 envelope, all in 2
          Oak: 2 envelopes, all in 2

        Pass 1 of 1: feed 5 envelopes, front first
          Assign the bins
            Ash: bin 1
            Bay: bin 1
            Elm: bin 3
            Oak: bin 3
          Empty full bins
            after envelope 2: bin 3 into tray 3-1
          Restack from front to back, keeping the order of arrival
            bin 1: 2 envelopes
            tray 3-1, then bin 3: 3 envelopes
          Count 5 in the stack + 0 in review = 5

        The final stack, from front to back
          Ash: envelope 1
          Bay: envelope 2
          Elm: envelope 3
          Oak: envelopes 4 to 5

        A simulated run of this plan ended with the precincts in order.

        """,
    }
  })
}

test "a jammed bin is named even if it wasn't needed" with scenarios {
  with_tool(() => {
    input = "10\n9\n9\n"
    result = run_command("-b 12 -c 400 --jammed 12", input: input)
    expect result == CommandResult {
      stdout: """
        Stack: 3 envelopes, 2 precincts, 0 unreadable
        Sorter: 12 bins and a review bin, each holding 400 envelopes; bin 12 is jammed
        Plan: 1 pass, for 2 ordered sequences

        Each precinct's sequence, numbered in base 12
          9: 2 envelopes, all in 0
          10: 1 envelope, all in 1

        Pass 1 of 1: feed 3 envelopes, front first
          Assign the bins
            9: bin 1
            10: bin 2
          Restack from front to back, keeping the order of arrival
            bin 1: 2 envelopes
            bin 2: 1 envelope
          Count 3 in the stack + 0 in review = 3

        A simulated run of this plan ended with the precincts in order.

        """,
    }
  })
}

test "a jammed bin is named even if there's no pass" with scenarios {
  with_tool(() => {
    input = "Oak\nOak\n?\nElm\nAsh\n"
    result = run_command("-b 3 -c 5 --whole --any-order --jammed 1", input: input)
    expect result == CommandResult {
      stdout: """
        Stack: 5 envelopes, 3 precincts, 1 unreadable
        Sorter: 3 bins and a review bin, each holding 5 envelopes; bin 1 is jammed
        Plan: 0 passes, for 1 ordered sequence

        Move the unreadable envelopes to the review pile by hand
          Take them in this order, counting from the front
            envelope 3
          Count 4 in the stack + 1 in review = 5

        The final stack, from front to back
          Oak: envelopes 1 to 2
          Elm: envelope 3
          Ash: envelope 4

        A simulated run of this plan ended with the precincts in order.

        """,
    }
  })
}

test "with one working bin, a stack is refused only if it needs a pass" with scenarios {
  arguments = "-b 2 -c 5 --jammed {each(1, 2)}{each("", " --whole", " --whole --any-order")}"
  with_tool(() => {
    refused = refusal(2, "--jammed leaves one working bin, and it takes two to sort this stack")
    expect run_command("-b 2 -c 2 --jammed 1", input: "B\nA\n") == refused
    expect run_command(arguments, input: "Elm\nOak\nElm\n") == refused
    for input in ["", "?\n", "Elm\n?\nElm\nOak\n"] {
      expect run_command(arguments, input: input).stdout.contains(" is jammed\nPlan: 0 passes")
    }

    reversed = run_command(arguments, input: "Oak\nElm\n")
    if arguments.contains("--any-order") {
      expect reversed.stdout.contains("  Oak: envelope 1\n  Elm: envelope 2\n")
    } else {
      expect reversed == refused
    }
  })
}
