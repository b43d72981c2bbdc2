// Runs the real main on a simulated machine. Most tests that do so are in command/, by subject.
import server/scenarios { CommandResult, run_command, start_command }
import ./machine { Machine }

// The machine starts with a scan, an order for it, and an order that lists a precinct twice.
pub fn with_tool(scene: fn()) {
  files = [("scan", "10\r\n9\r\n?\r\n2"), ("order", "10\n9\n5\n2\n"), ("twice", "9\n10\n9\n")]
  scenarios.run(main, autostart: false, files: files.map(x => (x.0, x.1.bytes)), scene)
}

pub fn options_for(machine: Machine, is_whole: Bool) -> Text {
  var options = "-b {machine.bins} -c {machine.capacity}"
  if machine.jammed is some(bin) { options.add(" --jammed {bin}") }
  if is_whole { options.add(" --whole") }
  options
}

pub fn refusal(exit_code: u8, message: Str) -> CommandResult {
  CommandResult { exit_code, stderr: "trips: {message}\n" }
}

test "an empty scan needs nothing done" with scenarios {
  with_tool(() => {
    expect run_command("-b 2 -c 1", input: "") == CommandResult {
      stdout: """
        Stack: 0 envelopes, 0 precincts, 0 unreadable
        Sorter: 2 bins and a review bin, each holding 1 envelope
        Plan: 0 passes, for 0 ordered sequences

        A simulated run of this plan ended with the precincts in order.

        """,
    }
  })
}

test "a reader that goes away ends the tool with 141" with scenarios {
  with_tool(() => {
    process = start_command("scan -b 2 -c 5")
    process.close_output()
    expect process.wait_for_exit(1m) == 141
  })
}
