// These tests run the real main on a simulated machine.
import random
import server/scenarios { CommandResult, run_command, start_command, write_file }
import ./helpers { Envelope, scan_lines, spell }
import ./operator
import ./passes { Machine }
import ./plain
import ./samples { made_up, made_up_groups }

pub fn with_tool(scene: fn()) {
  files = [("scan", "10\r\n9\r\n?\r\n2"), ("order", "10\n9\n5\n2\n"), ("twice", "9\n10\n9\n")]
  scenarios.run(main, autostart: false, files: files.map(x => (x.0, x.1.bytes)), scene)
}

test "an empty scan needs nothing done" with scenarios {
  with_tool(() => {
    expect run_command("-b 2 -c 1", input: "") == CommandResult {
      stdout: """
        Stack: 0 envelopes, 0 precincts, 0 unreadable
        Sorter: 2 bins and a review bin, each holding 1 envelope
        Plan: 0 passes, for 0 ordered sequences

        A simulated run of this plan ended with the precincts in order.

        """,
    }
  })
}

pub fn refusal(exit_code: u8, message: Str) -> CommandResult {
  CommandResult { exit_code, stderr: "trips: {message}\n" }
}

test "a reader that goes away ends the tool with 141" with scenarios {
  with_tool(() => {
    process = start_command("scan -b 2 -c 5")
    process.close_output()
    expect process.wait_for_exit(1m) == 141
  })
}

fn options_for(machine: Machine, is_whole: Bool) -> Text {
  var options = "-b {machine.bins} -c {machine.capacity}"
  if machine.jammed is some(bin) { options.add(" --jammed {bin}") }
  if is_whole { options.add(" --whole") }
  options
}

// Returns a machine that has as many working bins, and a jammed one among them.
fn with_jam(machine: Machine, edit rng: random.Rng) -> Machine {
  Machine { ..machine, bins: machine.bins + 1, jammed: 1 + rng.below(machine.bins + 1) }
}

// Has an operator follow the printed plan, and compares the outcome with the order asked for.
fn expect_plan_works(scanned: List<Text>, order: [Text], machine: Machine) {
  write_file("order", order.join("\n"))
  for is_whole in [false, true] {
    result = run_command("{options_for(machine, is_whole)} -o order", input: scanned.join("\n"))
    expect result.exit_code == 0

    floor = operator.follow(result.stdout, scanned, machine)
    wanted = order.flat_map(name => scanned.filter(envelope => envelope == name))
    expect floor.stack == wanted
    expect floor.review_pile == scanned.filter(envelope => envelope == "?")
    expect (floor.passes == 0) == (scanned.filter(envelope => envelope != "?") == wanted)

    // The operator is cautioned just if a precinct is split, and any other plan survives rejects.
    has_caution = result.stdout.contains("\nCaution: ")
    if is_whole {
      expect_promise_kept(result.stdout, scanned, floor.stack)
    } else if not has_caution {
      expect_survives_rejects(result.stdout, scanned, floor.stack)
    }

    expect has_caution == result.stdout.contains(", the rest to bin ")
  }
}

// A --whole plan says where each precinct ends, and keeps that order whichever envelopes drop out.
fn expect_promise_kept(printed: Str, scanned: List<Text>, final: [Text]) {
  expect operator.promised_stack(printed) == final
  expect_survives_rejects(printed, scanned, final)
}

fn expect_survives_rejects(printed: Str, scanned: List<Text>, final: [Text]) {
  var rng = random.new(1)
  for share in [0.01, 0.1, 0.4] {
    (stack, rejects) = operator.follow_with_rejects(printed, scanned, share, edit rng)
    var wanted = copy final
    for envelope in rejects {
      _ = wanted.remove(wanted.find(envelope) else panic("{envelope}"))
    }

    expect stack == wanted
  }
}

type FewBins = Int where 2 <= it <= 4
type SmallCapacity = Int where 1 <= it <= 5

test "following the printed plan sorts any stack" (
  envelopes: List<Envelope>,
  bins: FewBins,
  capacity: SmallCapacity,
) with scenarios {
  scanned = spell(envelopes).char_list().map(letter => "{letter}")
  order: List<Text> = ["c", "a", "f", "b", "e", "d"]
  with_tool(() => {
    expect_plan_works(scanned, order, Machine { bins, capacity })
    for jammed in 1..=bins + 1 {
      expect_plan_works(scanned, order, Machine { bins: bins + 1, capacity, jammed })
    }
  })
}

// This has enough precincts to need two bytes each, and enough sequences for long carries.
test "following the printed plan sorts a large, shuffled stack" with scenarios {
  var rng = random.new(1), order = List.filled_by(300, precinct => "Ward {precinct}")
  scanned =
    List<Text>.filled_by(1500, _ => if rng.chance(0.02) { "?" } else { order[rng.below(300)] })
  rng.shuffle(edit order)
  var machine = Machine { bins: each(2, 12), capacity: 20 }
  if each(false, true) { machine = with_jam(machine, edit rng) }
  with_tool(() => expect_plan_works(scanned, order, machine))
}

// A stack of thousands has a list that takes several passages.
test "following the by-hand list takes out just the unreadable envelopes" with scenarios {
  size = each(3, 10, 100, 12_000)
  var rng = random.new(each(1..=5))
  order: List<Text> = ["a", "b", "c"]
  scanned =
    List<Text>.filled_by(size, at => if rng.chance(0.4) { "?" } else { order[3 * at / size] })
  with_tool(() => expect_plan_works(scanned, order, Machine { bins: 2, capacity: 5 }))
}

fn expect_plain_plan(envelopes: [Size?], precincts: Size, machine: Machine) {
  names = List.filled_by(precincts, precinct => "P{precinct}")
  lines = scan_lines(envelopes, precinct => names[precinct])
  write_file("order", names.join("\n"))
  write_file("scan", lines.join("\n"))

  for is_whole in [false, true] {
    wanted = CommandResult { stdout: plain.report(envelopes, names, machine, is_whole) }
    for order in ["", " -o order"] {
      expect run_command("scan {options_for(machine, is_whole)}{order}") == wanted
    }
  }
}

test "the plan is the plain version's, word for word" (seed: u32) with scenarios {
  var rng = random.new(seed)
  precincts = 1 + rng.below([3, 30, 300][rng.below(3)])
  envelopes = made_up(edit rng, rng.below(400), precincts)
  machine = Machine { bins: [2, 3, 12, 1000][rng.below(4)], capacity: 1 + rng.below(20) }
  jammed = with_jam(machine, edit rng)
  with_tool(() => {
    expect_plain_plan(envelopes, precincts, machine)
    expect_plain_plan(envelopes, precincts, jammed)
  })
}

test "the plan for a long stack is the plain version's, word for word" with scenarios {
  set_time_limit(120s)
  (seed, precincts, capacity) = each((1, 1, 400), (2, 40, 2), (3, 200, 400), (4, 3000, 7))
  var rng = random.new(seed)
  envelopes = made_up(edit rng, 30_000, precincts)
  machine = Machine { bins: 12, capacity, jammed: each(none, some(Int(seed))) }
  with_tool(() => expect_plain_plan(envelopes, precincts, machine))
}

// Returns every order that the groups allow, with the listed one first.
fn allowed_orders(groups: [List<Text>]) -> List<List<Text>> {
  group = groups.first() else return [[]]
  if group.is_empty() { return allowed_orders(groups[1..]) }
  var orders = List<List<Text>>()
  for at, name in group {
    var left = copy groups
    _ = left[0].remove(at)
    for rest in allowed_orders(left) { orders.push([name] + rest) }
  }

  orders
}

test "a plan with groups is the plain version's, for the order that the rules choose" (seed: u32)
    with scenarios {
  var rng = random.new(seed), listed = List.filled_by(1 + rng.below(7), precinct => "P{precinct}")
  scanned = scan_lines(made_up(edit rng, rng.below(16), listed.size), precinct => listed[precinct])
  rng.shuffle(edit listed)
  ends = made_up_groups(edit rng, listed.size, 4)
  groups = List.filled_by(ends.size, at => copy listed[(ends.get(at - 1) else 0)..ends[at]])
  var machine = Machine { bins: 2 + rng.below(2), capacity: 1 + rng.below(5) }
  if each(false, true) { machine = with_jam(machine, edit rng) }

  // Each has its passes, its sequences and its text.
  plans = allowed_orders(groups).map(order => {
    text =
      plain.report(scanned.map(name => order.find(name).map(at => Size(at))), order, machine, true)
    counts = text.lines()[2].words().filter_map(word => word.to_int())
    (counts[0], counts[1], text)
  })

  best = plans.min_by(each => each.1) else panic("there's always an order")
  wanted = if best.0 < plans[0].0 { plans.filter(each => each.1 == best.1) } else { [plans[0]] }
  with_tool(() => {
    write_file("order", groups.map(group => group.join("\t")).join("\n"))
    arguments = "{options_for(machine, is_whole: true)} -o order"
    result = run_command(arguments, input: scanned.join("\n"))
    expect wanted.any(each => result == CommandResult { stdout: each.2 })

    floor = operator.follow(result.stdout, scanned, machine)
    expect_promise_kept(result.stdout, scanned, floor.stack)
  })
}

test "envelopes are taken by hand from the back, so that the other places don't shift"
    with scenarios {
  with_tool(() => {
    result = run_command("-b 2 -c 2", input: "A\n?\nA\n?\nB\n")
    expect result == CommandResult {
      stdout: """
        Stack: 5 envelopes, 2 precincts, 2 unreadable
        Sorter: 2 bins and a review bin, each holding 2 envelopes
        Plan: 0 passes, for 1 ordered sequence

        Move the unreadable envelopes to the review pile by hand
          Take them in this order, counting from the front
            envelope 4
            envelope 2
          Count 3 in the stack + 2 in review = 5

        A simulated run of this plan ended with the precincts in order.

        """,
    }
  })
}

test "a run of unreadable envelopes is taken together, counting from the front" with scenarios {
  with_tool(() => {
    result = run_command("-b 2 -c 2 --jammed 1", input: "?\n?\nA\n?\nB\n?\n?\n?\n")
    expect result == CommandResult {
      stdout: """
        Stack: 8 envelopes, 2 precincts, 6 unreadable
        Sorter: 2 bins and a review bin, each holding 2 envelopes; bin 1 is jammed
        Plan: 0 passes, for 1 ordered sequence

        Move the unreadable envelopes to the review pile by hand
          Take them in this order, counting from the front
            envelopes 6 to 8
            envelope 4
            envelopes 1 to 2
          Count 2 in the stack + 6 in review = 8

        A simulated run of this plan ended with the precincts in order.

        """,
    }
  })
}
