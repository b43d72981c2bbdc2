import ./helpers { stack_of }
import ./machine { Machine }

fn report_for(letters: Str, bins: Int, capacity: Int, jammed: Int? = none) -> Text {
  names = List.filled_by(26, precinct => "{Char('a' + u8(precinct))}")
  made = plan.make(stack_of(letters), Machine { bins, capacity, jammed })
  passages(made).flat_map(passage => passage.text(made, names)).into_text() else panic("not text")
}

test "a plan with a split precinct, full bins and review, worked by hand" {
  // The sequences are ab, bbcc and d.
  expect report_for("db?b?abc?c", 2, 2) == """
    Stack: 10 envelopes, 4 precincts, 3 unreadable
    Sorter: 2 bins and a review bin, each holding 2 envelopes
    Plan: 2 passes, for 3 ordered sequences
    Caution: if an envelope drops out, the rest may end out of order; --whole avoids this

    Each precinct's sequence, numbered in base 2
      a: 1 envelope, all in 00
      b: 3 envelopes, first 2 in 01, the rest in 00
      c: 2 envelopes, all in 01
      d: 1 envelope, all in 10

    Pass 1 of 2: feed 10 envelopes, front first
      Assign the bins
        a: bin 1
        b: first 2 to bin 2, the rest to bin 1
        c: bin 2
        d: bin 1
        ?: review bin
      Empty full bins
        after envelope 4: bin 2 into tray 2-1
        after envelope 5: review bin onto the review pile
        after envelope 6: bin 1 into tray 1-1
      Restack from front to back, keeping the order of arrival
        tray 1-1, then bin 1: 3 envelopes
        tray 2-1, then bin 2: 4 envelopes
      Empty the review bin onto the review pile
      Count 7 in the stack + 3 in review = 10

    Pass 2 of 2: feed 7 envelopes, front first
      Assign the bins
        a: bin 1
        b: bin 1
        c: bin 1
        d: bin 2
      Empty full bins
        after envelope 3: bin 1 into tray 1-1
        after envelope 5: bin 1 into tray 1-2
      Restack from front to back, keeping the order of arrival
        trays 1-1 to 1-2, then bin 1: 6 envelopes
        bin 2: 1 envelope
      Count 7 in the stack + 3 in review = 10

    A simulated run of this plan ended with the precincts in order.

    """
}

test "an ordered stack has only its unreadable envelopes to take out" {
  expect report_for("a?a??c", 3, 1) == """
    Stack: 6 envelopes, 2 precincts, 3 unreadable
    Sorter: 3 bins and a review bin, each holding 1 envelope
    Plan: 0 passes, for 1 ordered sequence

    Move the unreadable envelopes to the review pile by hand
      Take them in this order, counting from the front
        envelopes 4 to 5
        envelope 2
      Count 3 in the stack + 3 in review = 6

    A simulated run of this plan ended with the precincts in order.

    """
}

test "digits above base 10 are kept apart" {
  expect report_for("mlkjihgfedcba", 11, 9).contains("  k: 1 envelope, all in 0:10\n")
  expect report_for("mlkjihgfedcba", 10, 9).contains("  k: 1 envelope, all in 10\n")
}

test "every digit steps over a jammed bin, and the base still counts it" {
  printed = report_for("mlkjihgfedcba", 11, 9, jammed: 1)
  expect printed.contains("numbered in base 11\n  a: 1 envelope, all in 1:1\n")
  expect printed.contains("  j: 1 envelope, all in 1:10\n  k: 1 envelope, all in 2:1\n")
}

test "there's room for the longest lines" {
  most = 1 << 56
  line = "    after envelope {most.with_commas()}: bin {most} into tray {most}-{most}\n"
  expect emptyings(List.filled(50, Emptying { after: most, bin: most, tray: most }))
    == line.repeat(50).bytes
}
