// Plans with --whole, groups and --any-order, and the caution on a plan that splits a precinct.
import server/scenarios { CommandResult, run_command, write_file }
import ../main { with_tool }

test "a plan that splits a precinct has a caution" with scenarios {
  with_tool(() => {
    result = run_command("-b 3 -c 9", input: "B\nC\nA\nB\n")
    expect result == CommandResult {
      stdout: """
        Stack: 4 envelopes, 3 precincts, 0 unreadable
        Sorter: 3 bins and a review bin, each holding 9 envelopes
        Plan: 1 pass, for 2 ordered sequences
        Caution: if an envelope drops out, the rest may end out of order; --whole avoids this

        Each precinct's sequence, numbered in base 3
          A: 1 envelope, all in 0
          B: 2 envelopes, first 1 in 1, the rest in 0
          C: 1 envelope, all in 1

        Pass 1 of 1: feed 4 envelopes, front first
          Assign the bins
            A: bin 1
            B: first 1 to bin 2, the rest to bin 1
            C: bin 2
          Restack from front to back, keeping the order of arrival
            bin 1: 2 envelopes
            bin 2: 2 envelopes
          Count 4 in the stack + 0 in review = 4

        A simulated run of this plan ended with the precincts in order.

        """,
    }
  })
}

test "a plan that happens to split no precinct has no caution" with scenarios {
  with_tool(() => {
    result = run_command("-b 3 -c 9 --jammed 2", input: "C\nB\nA\n")
    expect result == CommandResult {
      stdout: """
        Stack: 3 envelopes, 3 precincts, 0 unreadable
        Sorter: 3 bins and a review bin, each holding 9 envelopes; bin 2 is jammed
        Plan: 2 passes, for 3 ordered sequences

        Each precinct's sequence, numbered in base 3
          A: 1 envelope, all in 00
          B: 1 envelope, all in 02
          C: 1 envelope, all in 20

        Pass 1 of 2: feed 3 envelopes, front first
          Assign the bins
            A: bin 1
            B: bin 3
            C: bin 1
          Restack from front to back, keeping the order of arrival
            bin 1: 2 envelopes
            bin 3: 1 envelope
          Count 3 in the stack + 0 in review = 3

        Pass 2 of 2: feed 3 envelopes, front first
          Assign the bins
            A: bin 1
            B: bin 1
            C: bin 3
          Restack from front to back, keeping the order of arrival
            bin 1: 2 envelopes
            bin 3: 1 envelope
          Count 3 in the stack + 0 in review = 3

        A simulated run of this plan ended with the precincts in order.

        """,
    }
  })
}

test "a whole-precinct plan takes a pass more than splitting would, and lists the places"
    with scenarios {
  with_tool(() => {
    input = "Elm\nOak\nAsh\n?\nElm\n"
    result = run_command("--bins 2 --capacity 2 --whole", input: input)
    expect result == CommandResult {
      stdout: """
        Stack: 5 envelopes, 3 precincts, 1 unreadable
        Sorter: 2 bins and a review bin, each holding 2 envelopes
        Plan: 2 passes, for 3 ordered sequences

        Each precinct's sequence, numbered in base 2
          Ash: 1 envelope, all in 00
          Elm: 2 envelopes, all in 01
          Oak: 1 envelope, all in 10

        Pass 1 of 2: feed 5 envelopes, front first
          Assign the bins
            Ash: bin 1
            Elm: bin 2
            Oak: bin 1
            ?: review bin
          Restack from front to back, keeping the order of arrival
            bin 1: 2 envelopes
            bin 2: 2 envelopes
          Empty the review bin onto the review pile
          Count 4 in the stack + 1 in review = 5

        Pass 2 of 2: feed 4 envelopes, front first
          Assign the bins
            Ash: bin 1
            Elm: bin 1
            Oak: bin 2
          Empty full bins
            after envelope 3: bin 1 into tray 1-1
          Restack from front to back, keeping the order of arrival
            tray 1-1, then bin 1: 3 envelopes
            bin 2: 1 envelope
          Count 4 in the stack + 1 in review = 5

        The final stack, from front to back
          Ash: envelope 1
          Elm: envelopes 2 to 3
          Oak: envelope 4

        A simulated run of this plan ended with the precincts in order.

        """,
    }
  })
}

test "with no readable envelope, there's no final stack to list" with scenarios {
  (input, order) = (each("", "?\n?\n"), each("", " -o order"))
  with_tool(() => {
    expect run_command("-b 2 -c 1 --whole{order}", input: input)
      == run_command("-b 2 -c 1", input: input)
  })
}

test "with --any-order, precincts that are already together take no pass" with scenarios {
  with_tool(() => {
    input = "Oak\nOak\n?\nPine\nAsh\n?\n?\nAsh\nElm\n"
    result = run_command("--bins 2 --capacity 3 --whole --any-order", input: input)
    expect result == CommandResult {
      stdout: """
        Stack: 9 envelopes, 4 precincts, 3 unreadable
        Sorter: 2 bins and a review bin, each holding 3 envelopes
        Plan: 0 passes, for 1 ordered sequence

        Move the unreadable envelopes to the review pile by hand
          Take them in this order, counting from the front
            envelopes 6 to 7
            envelope 3
          Count 6 in the stack + 3 in review = 9

        The final stack, from front to back
          Oak: envelopes 1 to 2
          Pine: envelope 3
          Ash: envelopes 4 to 5
          Elm: envelope 6

        A simulated run of this plan ended with the precincts in order.

        """,
    }
  })
}

test "the listed order is kept if another would save a sequence but no pass" with scenarios {
  with_tool(() => {
    write_file("order.txt", "Oak\nElm\nAsh\n")
    input = "Ash\nElm\nOak\nElm\n"
    result =
      run_command("--bins 3 --capacity 5 --whole --any-order --order order.txt", input: input)
    expect result == CommandResult {
      stdout: """
        Stack: 4 envelopes, 3 precincts, 0 unreadable
        Sorter: 3 bins and a review bin, each holding 5 envelopes
        Plan: 1 pass, for 3 ordered sequences

        Each precinct's sequence, numbered in base 3
          Oak: 1 envelope, all in 0
          Elm: 2 envelopes, all in 1
          Ash: 1 envelope, all in 2

        Pass 1 of 1: feed 4 envelopes, front first
          Assign the bins
            Oak: bin 1
            Elm: bin 2
            Ash: bin 3
          Restack from front to back, keeping the order of arrival
            bin 1: 1 envelope
            bin 2: 2 envelopes
            bin 3: 1 envelope
          Count 4 in the stack + 0 in review = 4

        The final stack, from front to back
          Oak: envelope 1
          Elm: envelopes 2 to 3
          Ash: envelope 4

        A simulated run of this plan ended with the precincts in order.

        """,
    }
  })
}

test "groups are reordered, and those with no envelopes are left out" with scenarios {
  with_tool(() => {
    write_file("order.txt", "Ash\tBay\nPine\tTeak\nElm \t\t Fir\tLime\tOak\nYew\n")
    input = "Oak\nFir\nBay\nElm\nElm\nBay\nElm\nYew\nAsh\n"
    result = run_command("--bins 2 --capacity 4 --whole --order order.txt", input: input)
    expect result == CommandResult {
      stdout: """
        Stack: 9 envelopes, 6 precincts, 0 unreadable
        Sorter: 2 bins and a review bin, each holding 4 envelopes
        Plan: 1 pass, for 2 ordered sequences

        Each precinct's sequence, numbered in base 2
          Bay: 2 envelopes, all in 0
          Ash: 1 envelope, all in 0
          Oak: 1 envelope, all in 1
          Fir: 1 envelope, all in 1
          Elm: 3 envelopes, all in 1
          Yew: 1 envelope, all in 1

        Pass 1 of 1: feed 9 envelopes, front first
          Assign the bins
            Bay: bin 1
            Ash: bin 1
            Oak: bin 2
            Fir: bin 2
            Elm: bin 2
            Yew: bin 2
          Empty full bins
            after envelope 5: bin 2 into tray 2-1
          Restack from front to back, keeping the order of arrival
            bin 1: 3 envelopes
            tray 2-1, then bin 2: 6 envelopes
          Count 9 in the stack + 0 in review = 9

        The final stack, from front to back
          Bay: envelopes 1 to 2
          Ash: envelope 3
          Oak: envelope 4
          Fir: envelope 5
          Elm: envelopes 6 to 8
          Yew: envelope 9

        A simulated run of this plan ended with the precincts in order.

        """,
    }
  })
}

test "a sequence runs on from one group into the next" with scenarios {
  with_tool(() => {
    write_file("order.txt", "Ash\nBay\tElm\tFir\nOak\tYew\n")
    input = "Yew\nAsh\nYew\nAsh\nFir\nOak\nElm\nBay\nOak\n"
    result = run_command("--bins 2 --capacity 9 --whole --order order.txt", input: input)
    expect result == CommandResult {
      stdout: """
        Stack: 9 envelopes, 6 precincts, 0 unreadable
        Sorter: 2 bins and a review bin, each holding 9 envelopes
        Plan: 1 pass, for 2 ordered sequences

        Each precinct's sequence, numbered in base 2
          Ash: 2 envelopes, all in 0
          Fir: 1 envelope, all in 0
          Elm: 1 envelope, all in 0
          Bay: 1 envelope, all in 0
          Yew: 2 envelopes, all in 1
          Oak: 2 envelopes, all in 1

        Pass 1 of 1: feed 9 envelopes, front first
          Assign the bins
            Ash: bin 1
            Fir: bin 1
            Elm: bin 1
            Bay: bin 1
            Yew: bin 2
            Oak: bin 2
          Restack from front to back, keeping the order of arrival
            bin 1: 5 envelopes
            bin 2: 4 envelopes
          Count 9 in the stack + 0 in review = 9

        The final stack, from front to back
          Ash: envelopes 1 to 2
          Fir: envelope 3
          Elm: envelope 4
          Bay: envelope 5
          Yew: envelopes 6 to 7
          Oak: envelopes 8 to 9

        A simulated run of this plan ended with the precincts in order.

        """,
    }
  })
}
