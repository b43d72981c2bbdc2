// Reads a scan, and prints the plan that sorts it. Only this, input.stet and output.stet use ports.
import cli
import cores
import io
import system
import ./course
import ./input
import ./machine { BinCount, Capacity, Machine }
import ./output
import ./plan
import ./radix
import ./scan { Scan }
import ./stack { Stack }

// This is how a shell reports a program whose reader went away, as after `| head`.
const closed_pipe_code = 141

// Making and printing a plan for fewer wouldn't repay starting a second core.
const many_envelopes = 10_000

// Plans the fewest passes that group envelopes by precinct. SCAN has a line for each envelope, from
// the front of the stack, with its precinct or a ? if it's unreadable.
// If a bin jams partway, gather the stack, scan it again, and follow the new plan from its start.
data Options {
  scan: cli.FileOrDash?,  // the scan, which is standard input if it's - or left out
  bins: BinCount,         // how many bins the sorter has, besides its review bin
  capacity: Capacity,     // how many envelopes a bin holds
  jammed: Int?,           // one bin that's out of use, which --bins still counts
  order: cli.File?,       // the precincts in order, one on each line (default: by name)
  whole: Bool,            // never split a precinct, and allow tab-separated groups in the order
  any_order: Bool,        // with --whole, let the precincts end in any order
}
  where whole or not any_order, "--any-order needs --whole",
    jammed is not some(bin) or 1 <= bin <= bins, "--jammed has to be from 1 to the number of bins"

Options is cli.Cli {
  scan as "SCAN",
  bins as "-b --bins N",
  capacity as "-c --capacity N",
  order as "-o --order FILE",
  jammed as "--jammed N"
}

// cli keeps just the last value of a repeated option. It could only refuse repeats of every option,
// and if this one were a List, the help would say that it can be repeated.
fn is_jammed_repeated() -> Bool {
  arguments = Env.args()
  end = arguments.find_where(word => word == "--") else arguments.size
  arguments[..end].count(word => word == "--jammed" or word.starts_with("--jammed=")) > 1
}

// What there is to plan for. Only --whole has `groups`, which are where each ends among the scan's
// precincts.
data Job { scan: Scan, groups: List<Size>? }

fn read_job(options: Options) -> Job {
  // The scan is the one that was asked for, just as it was read.
  claim if succeeds {
    any input.read_scan(path, _) returned read {
      path == options.scan?.path() and identical(result.scan, read)
    }
  }

  // If an order is asked for, the precincts are just the ones that were read from it, in its order.
  claim if succeeds and options.order is some(file) {
    any input.read_order(path, _) returned order {
      path == file.path() and result.scan.names == order.precincts.names
    }
  }

  // With --whole, all precincts are one group, or the order has the groups, or each is its own.
  claim if succeeds { (result.groups is not none) == options.whole }
  claim if succeeds and result.groups is some(groups) {
    if options.any_order {
      groups == [result.scan.names.size]
    } else if options.order is not none {
      any input.read_order(_, has_groups) returned order { has_groups and groups == order.groups }
    } else {
      groups.size == result.scan.names.size and every at in 0..groups.size { groups[at] == at + 1 }
    }
  }

  requested = if options.order is some(file) {
    some(input.read_order(file.path(), options.whole))
  } else {
    none
  }

  listed = copy requested?.groups
  scanned = input.read_scan(options.scan?.path(), requested)
  groups = groups_for(options, listed, scanned.names.size)
  Job { scan: scanned, groups }
}

fn groups_for(options: Options, take listed: List<Size>?, precinct_count: Size) -> List<Size>? {
  if not options.whole { return none }
  if options.any_order { return [precinct_count] }
  listed else List<Size>.filled_by(precinct_count, precinct => precinct + 1)
}

// A stack in several sections came from a large file, so the cores have been started already.
fn is_small(stack: Stack) -> Bool {
  stack.sections.size == 1 and stack.readable + stack.unreadable < many_envelopes
}

fn report_error(exit_code: u8, message: Str) -> u8 {
  io.report(exit_code, "trips: {system.unquoted_line(message)}")
}

// `chosen` is the job's scan, with its precincts in the plan's order.
spec fn is_right(printed: plan.Plan, chosen: Scan, asked: Options, job: Job) -> Bool {
  printed.machine.bins == asked.bins
    and printed.machine.capacity == asked.capacity
    and printed.machine.jammed == asked.jammed
    and printed.is_followed(chosen.stack)
    and printed.course.sorts(chosen.stack.envelopes)
    and printed.is_within_capacity(chosen.stack)
    and printed.course.keeps_to(printed.machine, chosen.stack.readable)
    and printed.adds_up(chosen.stack)
    and if asked.whole {
      job.groups is some(groups)
        and plan.is_regrouped(chosen, job.scan, groups)
        and printed.course.keeps_whole(chosen.stack.envelopes)
        and course.survives_dropouts(chosen.stack.envelopes, printed.all_rules)
        and printed.ends_in_place(chosen.stack)
        and plan.is_fewest_whole(printed.handlings.size, job.scan.stack, groups, printed.machine)
    } else {
      identical(chosen, job.scan)
        and plan.is_fewest(printed.handlings.size, job.scan.stack, printed.machine)
    }
}

fn main() -> u8 {
  // The options are those on the command line.
  claim before read_job(asked) {
    any cli.read<Options> returned given { identical(asked, given) }
  }

  // What's printed is the plan for the scan that was read, on the sorter that was asked for.
  claim before output.print_plan(printed, listed) {
    any read_job(asked) returned read {
      any chosen: Scan {
        listed == chosen.names and is_right(printed, chosen, asked, read)
      }
    }
  }

  // No rule names the jammed bin, so nothing goes there even if envelopes drop out.
  claim before output.print_plan(printed, _) {
    any read_job(asked) returned _ { asked.jammed is not some(bin) or printed.never_assigns(bin) }
  }

  options = cli.read<Options>("trips") catch e { return cli.report(e) }
  if is_jammed_repeated() {
    return cli.report(cli.invalid("trips", "--jammed can be given only once"))
  }

  var job = read_job(options) catch e {
    return match e {
      input.BadFile(bad) =>
        report_error(1, "{bad.name}, line {bad.line.number}: {bad.line.problem}")
      io.Error(reason) => report_error(2, "{reason}")
    }
  }

  if is_small(job.scan.stack) { cores.at_most(1) }

  machine = Machine { bins: options.bins, capacity: options.capacity, jammed: options.jammed }
  checked = (if job.groups is some(groups) {
    plan.make_whole(edit job.scan, groups, machine)
  } else {
    plan.make(job.scan.stack, machine)
  }) catch radix.TooFewBins {} {
    return report_error(2, "--jammed leaves one working bin, and it takes two to sort this stack")
  }

  output.print_plan(checked, job.scan.names) catch e {
    if e.reason is :closed { return closed_pipe_code }
    return report_error(3, "the plan is incomplete: {e}")
  }

  0
}
