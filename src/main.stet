// Reads a scan, and prints the plan that sorts it. Only this module reads or writes anything.
import cli
import io
import system
import ./passes
import ./plan
import ./radix
import ./report
import ./scan { Scan }

// Plans the fewest passes that group envelopes by precinct. SCAN has a line for each envelope, from
// the front of the stack, with its precinct or a ? if it's unreadable.
data Options {
  scan: cli.FileOrDash?,      // the scan, which is standard input if it's - or left out
  bins: radix.Base,           // how many bins the sorter has, besides its review bin
  capacity: passes.Capacity,  // how many envelopes a bin holds
  order: cli.File?,           // the precincts in order, one on each line (default: by name)
}

Options is cli.Cli {
  scan as "SCAN", bins as "-b --bins N", capacity as "-c --capacity N", order as "-o --order FILE"
}

type BadLine { file: Text, number: Int, problem: scan.Problem }

fn read_lines(take input: io.Reader, add_line: fn([u8]) fails scan.Problem) {
  file = copy input.name
  var number = 0
  input.each_line(line => {
    number += 1
    add_line(line) catch problem { fail BadLine { file, number, problem } }
  })
}

fn read_order(path: Path) -> scan.Order {
  var order = scan.Order.new()
  read_lines(io.reader(path), line => order.add_line(line))
  order
}

fn read_scan(options: Options) -> Scan {
  requested = if options.order is some(file) { some(read_order(file.path())) } else { none }
  var reader = scan.Reader.new(requested)
  read_lines(io.reader_or_stdin(options.scan?.path()), line => reader.add_line(line))
  reader.finish()
}

fn report_error(exit_code: u8, message: Str) -> u8 {
  io.report(exit_code, "trips: {system.unquoted_line(message)}")
}

fn main() -> u8 {
  options = cli.read<Options>("trips") catch e { return cli.report(e) }
  Scan { names, stack } = read_scan(options) catch e {
    return match e {
      BadLine(bad) => report_error(1, "{bad.file}, line {bad.number}: {bad.problem}")
      io.Error(reason) => report_error(2, "{reason}")
    }
  }

  machine = passes.Machine { bins: options.bins, capacity: options.capacity }
  checked = plan.make(stack, machine)
  io.with_stdout(add => report.write(checked, names, line => {
    add(line)
    add("\n")
  })) catch e {
    return report_error(3, "the plan is incomplete: {e}")
  }

  0
}
