// How the command reads a scan and an order, and what it refuses in them.
import sim
import server/scenarios { CommandResult, run_command, write_file }
import ../main { refusal, with_tool }

test "the scan can be a file or standard input" with scenarios {
  with_tool(() => {
    result = run_command("scan --bins 3 --capacity 5")
    expect result.exit_code == 0 and result.stderr == ""
    expect result.stdout.contains("    2: bin 1\n    9: bin 2\n    10: bin 3\n    ?: review bin\n")
    expect run_command("-b 3 -c 5", input: "10\n9\n?\n2\n") == result
    expect run_command("- -b 3 -c 5", input: "10\n9\n?\n2\n") == result
  })
}

test "the requested order replaces the natural one" with scenarios {
  with_tool(() => {
    expect run_command("scan -b 2 -c 5").stdout.contains("Plan: 2 passes")
    expect run_command("scan -b 2 -c 5 --order order").stdout.contains("Plan: 0 passes")
  })
}

test "an order file's lines are read as a scan's are" with scenarios {
  with_tool(() => {
    wanted = run_command("scan -b 2 -c 5 -o order")
    write_file("order", "\u{feff}10\r\n 9\t\r\n2")
    expect run_command("scan -b 2 -c 5 -o order") == wanted

    write_file("order", "10\n\n9\n2\n")
    expect run_command("scan -b 2 -c 5 -o order") == refusal(1, "order, line 2: the line is blank")
  })
}

test "a bad line is named, and no plan is printed" with scenarios {
  with_tool(() => {
    expect run_command("-b 2 -c 5", input: "1\n\n2\n")
      == refusal(1, "standard input, line 2: the line is blank")
    expect run_command("-b 2 -c 5 -o order", input: "9\n7\n")
      == refusal(1, "standard input, line 2: precinct 7 isn't in the requested order")
    expect run_command("scan -b 2 -c 5 -o twice")
      == refusal(1, "twice, line 3: precinct 9 is listed twice")
  })
}

test "an invisible character doesn't make a precinct of its own" with scenarios {
  with_tool(() => {
    expect run_command("-b 2 -c 5", input: "\u{feff}Oak\nElm\n" + "\u{feff}?\nElm\n")
      == refusal(1, "standard input, line 3: the line has the invisible character U+FEFF")
    expect run_command("-b 2 -c 5", input: "Elm\nOak\nElm\u{a0}\n")
      == refusal(1, "standard input, line 3: the line has the invisible character U+00A0")
  })
}

test "a CR that doesn't end its line is refused, and so is a form feed" with scenarios {
  problem = "the line isn't UTF-8, or has a control character"
  with_tool(() => {
    write_file("order", "Ash\t\rElm\tOak\r")
    expect run_command("-b 2 -c 9 --whole -o order", input: "Oak\nAsh\nElm\n")
      == refusal(1, "order, line 1: {problem}")
    for line in ["Elm\u{c}", "\rElm"] {
      expect run_command("-b 2 -c 2", input: "Elm\n{line}\nElm\n")
        == refusal(1, "standard input, line 2: {problem}")
    }
  })
}

test "a CR is ignored if only spaces, tabs and CRs follow it" with scenarios {
  with_tool(() => {
    write_file("order", "Ash\t\r\nElm\tOak\r\n")
    result = run_command("-b 2 -c 9 --whole -o order", input: "Oak\r\r\n Ash\r \nElm\r")
    expect result == CommandResult {
      stdout: """
        Stack: 3 envelopes, 3 precincts, 0 unreadable
        Sorter: 2 bins and a review bin, each holding 9 envelopes
        Plan: 1 pass, for 2 ordered sequences

        Each precinct's sequence, numbered in base 2
          Ash: 1 envelope, all in 0
          Elm: 1 envelope, all in 0
          Oak: 1 envelope, all in 1

        Pass 1 of 1: feed 3 envelopes, front first
          Assign the bins
            Ash: bin 1
            Elm: bin 1
            Oak: bin 2
          Restack from front to back, keeping the order of arrival
            bin 1: 2 envelopes
            bin 2: 1 envelope
          Count 3 in the stack + 0 in review = 3

        The final stack, from front to back
          Ash: envelope 1
          Elm: envelope 2
          Oak: envelope 3

        A simulated run of this plan ended with the precincts in order.

        """,
    }
  })
}

test "a group needs --whole, can't repeat a name, and can't be in a scan" with scenarios {
  with_tool(() => {
    write_file("order.txt", "Oak\nAsh\tElm\n")
    expect run_command("--bins 2 --capacity 3 --order order.txt", input: "Elm\nAsh\n")
      == refusal(1, "order.txt, line 2: the line names several precincts, which needs --whole")

    write_file("order.txt", "Ash\tElm\nOak\tAsh\n")
    expect run_command("--bins 2 --capacity 3 --whole --order order.txt", input: "Elm\nAsh\n")
      == refusal(1, "order.txt, line 2: precinct Ash is listed twice")
    expect run_command("-b 2 -c 3 --whole", input: "Ash\tElm\n")
      == refusal(1, "standard input, line 1: the line isn't UTF-8, or has a control character")
  })
}

// Replaces a file just before each of the tool's file operations in turn.
test "a file that changes is refused, or else the plan is for just one version of it"
    with scenarios {
  path = each("scan", "order")

  // The padding makes a file take several reads.
  lines = ["a", "b", "c", "d"].map(name => name.pad_end(5000) + "\n")
  first = lines.join("")
  second = each(
    lines.reversed().join(""),
    first + "e\n",
    lines[..3].join(""),
    "",
    " " + first[..first.size - 1],
    "\n".repeat(first.size),
  )
  with_tool(() => {
    arguments = "scan -b 2 -c 5 -o order"
    write_file("scan", "b\na\nc\n")
    write_file("order", "a\nb\nc\nd\ne\n")
    write_file(path, second)
    for_second = run_command(arguments)
    write_file(path, first)
    for_first = run_command(arguments)

    var results = List<CommandResult>()
    for operation in 1..100 {
      write_file(path, first)
      (result, change) = sim.pause_at_file_operation(
        operation,
        1m,
        () => run_command(arguments),
        _ => write_file(path, second),
      )
      results.push(result)
      if change is none { break }
    }

    // The change comes before the reading, then during it, and then after it.
    results.dedup()
    expect results
      == [for_second, refusal(2, "\"{path}\": it has changed since it was read"), for_first]
  })
}
