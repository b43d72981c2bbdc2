// The command line: bad values, repeated options and the help.
import server/scenarios { run_command, write_file }
import ../main { refusal, with_tool }

test "a missing file or an impossible machine is refused" with scenarios {
  with_tool(() => {
    expect run_command("x -b 2 -c 5") == refusal(2, "\"x\": no such file or folder")
    expect run_command("scan -b 2 -c 5 -o x") == refusal(2, "\"x\": no such file or folder")
    for (arguments, message) in [
      ("-b 1 -c 5", "has to be 2 or more"),
      ("-b 2 -c 0", "has to be 1 or more"),
      ("-b 2", "--capacity is needed"),
    ] {
      result = run_command("scan {arguments}")
      expect result.exit_code == 2 and result.stdout == "" and result.stderr.contains(message)
    }
  })
}

test "--any-order needs --whole, and an order still says which precincts are allowed"
    with scenarios {
  with_tool(() => {
    result = run_command("--bins 2 --capacity 3 --any-order", input: "Elm\nAsh\n")
    expect result.exit_code == 2 and result.stdout == ""
    expect result.stderr.contains("--any-order needs --whole")
    expect run_command("-b 2 -c 5 -o order --whole --any-order", input: "9\n7\n")
      == refusal(1, "standard input, line 2: precinct 7 isn't in the requested order")
  })
}

test "--jammed has to name just one of the bins" with scenarios {
  with_tool(() => {
    for (value, message) in [
      ("5", "--jammed has to be from 1 to the number of bins"),
      ("0", "--jammed has to be from 1 to the number of bins"),
      ("-1", "--jammed has to be from 1 to the number of bins"),
      ("1.5", "--jammed has to be an integer"),
      ("1,2", "--jammed has to be an integer"),
      ("99999999999999999999", "--jammed"),
      ("--whole", "--jammed needs a value"),
      ("1 --jammed 2", "--jammed can be given only once"),
      ("2 --jammed=2", "--jammed can be given only once"),
    ] {
      result = run_command("-b 4 -c 2 --jammed {value}", input: "Oak\nElm\n")
      expect result.exit_code == 2 and result.stdout == "" and result.stderr.contains(message)
    }
  })
}

test "an option other than --jammed can be repeated, and takes its last value" with scenarios {
  with_tool(() => {
    expect run_command("scan -b 2 -c 1 --jammed 3 -b 4 -c 5").stdout
      .contains("Sorter: 4 bins and a review bin, each holding 5 envelopes; bin 3 is jammed\n")
  })
}

test "a scan whose name is --jammed isn't a second use of the option" with scenarios {
  with_tool(() => {
    write_file("--jammed", "Oak\nElm\n")
    expect run_command("-b 3 -c 5 --jammed 2 -- --jammed").stdout.contains("Oak: bin 3\n")
  })
}

test "the help describes --jammed, and doesn't offer to repeat it" with scenarios {
  with_tool(() => {
    help = run_command("--help").stdout
    expect help.contains("--jammed N") and not help.contains("repeated")
  })
}

test "the help says to start over if a bin jams partway" with scenarios {
  with_tool(() => {
    expect run_command("--help").stdout
      .contains("gather the stack, scan it again, and follow the new plan from its start")
  })
}
