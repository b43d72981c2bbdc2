// The list of unreadable envelopes to take by hand, from a stack that needs no pass.
import random
import server/scenarios { CommandResult, run_command }
import ../machine { Machine }
import ../main { with_tool }
import ./following { expect_plan_works }

test "envelopes are taken by hand from the back, so that the other places don't shift"
    with scenarios {
  with_tool(() => {
    result = run_command("-b 2 -c 2", input: "A\n?\nA\n?\nB\n")
    expect result == CommandResult {
      stdout: """
        Stack: 5 envelopes, 2 precincts, 2 unreadable
        Sorter: 2 bins and a review bin, each holding 2 envelopes
        Plan: 0 passes, for 1 ordered sequence

        Move the unreadable envelopes to the review pile by hand
          Take them in this order, counting from the front
            envelope 4
            envelope 2
          Count 3 in the stack + 2 in review = 5

        A simulated run of this plan ended with the precincts in order.

        """,
    }
  })
}

test "a run of unreadable envelopes is taken together, counting from the front" with scenarios {
  with_tool(() => {
    result = run_command("-b 2 -c 2 --jammed 1", input: "?\n?\nA\n?\nB\n?\n?\n?\n")
    expect result == CommandResult {
      stdout: """
        Stack: 8 envelopes, 2 precincts, 6 unreadable
        Sorter: 2 bins and a review bin, each holding 2 envelopes; bin 1 is jammed
        Plan: 0 passes, for 1 ordered sequence

        Move the unreadable envelopes to the review pile by hand
          Take them in this order, counting from the front
            envelopes 6 to 8
            envelope 4
            envelopes 1 to 2
          Count 2 in the stack + 6 in review = 8

        A simulated run of this plan ended with the precincts in order.

        """,
    }
  })
}

// A stack of thousands has a list that takes several passages.
test "following the by-hand list takes out just the unreadable envelopes" with scenarios {
  size = each(3, 10, 100, 12_000)
  var rng = random.new(each(1..=5))
  order: List<Text> = ["a", "b", "c"]
  scanned =
    List<Text>.filled_by(size, at => if rng.chance(0.4) { "?" } else { order[3 * at / size] })
  with_tool(() => expect_plan_works(scanned, order, Machine { bins: 2, capacity: 5 }))
}

test "a stack with no readable envelope is all taken by hand, even if it would overfill a bin"
    with scenarios {
  with_tool(() => {
    result = run_command("-b 2 -c 2 --whole", input: "?\n ? \n?")
    expect result == CommandResult {
      stdout: """
        Stack: 3 envelopes, 0 precincts, 3 unreadable
        Sorter: 2 bins and a review bin, each holding 2 envelopes
        Plan: 0 passes, for 0 ordered sequences

        Move the unreadable envelopes to the review pile by hand
          Take them in this order, counting from the front
            envelopes 1 to 3
          Count 0 in the stack + 3 in review = 3

        A simulated run of this plan ended with the precincts in order.

        """,
    }
  })
}
