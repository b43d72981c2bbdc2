// These tests run the real main on a simulated machine.
import random
import server/scenarios { CommandResult, run_command, start_command, write_file }
import ./helpers { Envelope, scan_lines, spell }
import ./operator
import ./passes { Machine }
import ./plain
import ./samples { made_up, made_up_groups }

pub fn with_tool(scene: fn()) {
  files = [("scan", "10\r\n9\r\n?\r\n2"), ("order", "10\n9\n5\n2\n"), ("twice", "9\n10\n9\n")]
  scenarios.run(main, autostart: false, files: files.map(x => (x.0, x.1.bytes)), scene)
}

test "an empty scan needs nothing done" with scenarios {
  with_tool(() => {
    expect run_command("-b 2 -c 1", input: "") == CommandResult {
      stdout: """
        Stack: 0 envelopes, 0 precincts, 0 unreadable
        Sorter: 2 bins and a review bin, each holding 1 envelope
        Plan: 0 passes, for 0 ordered sequences

        A simulated run of this plan ended with the precincts in order.

        """,
    }
  })
}

pub fn refusal(exit_code: u8, message: Str) -> CommandResult {
  CommandResult { exit_code, stderr: "trips: {message}\n" }
}

test "a reader that goes away ends the tool with 141" with scenarios {
  with_tool(() => {
    process = start_command("scan -b 2 -c 5")
    process.close_output()
    expect process.wait_for_exit(1m) == 141
  })
}

fn options_for(machine: Machine, is_whole: Bool) -> Text {
  var options = "-b {machine.bins} -c {machine.capacity}"
  if machine.jammed is some(bin) { options.add(" --jammed {bin}") }
  if is_whole { options.add(" --whole") }
  options
}

// Returns a machine that has as many working bins, and a jammed one among them.
fn with_jam(machine: Machine, edit rng: random.Rng) -> Machine {
  Machine { ..machine, bins: machine.bins + 1, jammed: 1 + rng.below(machine.bins + 1) }
}

// Has an operator follow the printed plan, and compares the outcome with the order asked for.
fn expect_plan_works(scanned: List<Text>, order: [Text], machine: Machine) {
  write_file("order", order.join("\n"))
  for is_whole in [false, true] {
    result = run_command("{options_for(machine, is_whole)} -o order", input: scanned.join("\n"))
    expect result.exit_code == 0

    floor = operator.follow(result.stdout, scanned, machine)
    wanted = order.flat_map(name => scanned.filter(envelope => envelope == name))
    expect floor.stack == wanted
    expect floor.review_pile == scanned.filter(envelope => envelope == "?")
    expect (floor.passes == 0) == (scanned.filter(envelope => envelope != "?") == wanted)

    // The operator is cautioned just if a precinct is split, and any other plan survives rejects.
    has_caution = result.stdout.contains("\nCaution: ")
    if is_whole {
      expect_promise_kept(result.stdout, scanned, floor.stack)
    } else if not has_caution {
      expect_survives_rejects(result.stdout, scanned, floor.stack)
    }

    expect has_caution == result.stdout.contains(", the rest to bin ")
  }
}

// A --whole plan says where each precinct ends, and keeps that order whichever envelopes drop out.
fn expect_promise_kept(printed: Str, scanned: List<Text>, final: [Text]) {
  expect operator.promised_stack(printed) == final
  expect_survives_rejects(printed, scanned, final)
}

fn expect_survives_rejects(printed: Str, scanned: List<Text>, final: [Text]) {
  var rng = random.new(1)
  for share in [0.01, 0.1, 0.4] {
    (stack, rejects) = operator.follow_with_rejects(printed, scanned, share, edit rng)
    var wanted = copy final
    for envelope in rejects {
      _ = wanted.remove(wanted.find(envelope) else panic("{envelope}"))
    }

    expect stack == wanted
  }
}

type FewBins = Int where 2 <= it <= 4
type SmallCapacity = Int where 1 <= it <= 5

test "following the printed plan sorts any stack" (
  envelopes: List<Envelope>,
  bins: FewBins,
  capacity: SmallCapacity,
) with scenarios {
  scanned = spell(envelopes).char_list().map(letter => "{letter}")
  order: List<Text> = ["c", "a", "f", "b", "e", "d"]
  with_tool(() => {
    expect_plan_works(scanned, order, Machine { bins, capacity })
    for jammed in 1..=bins + 1 {
      expect_plan_works(scanned, order, Machine { bins: bins + 1, capacity, jammed })
    }
  })
}

// This has enough precincts to need two bytes each, and enough sequences for long carries.
test "following the printed plan sorts a large, shuffled stack" with scenarios {
  var rng = random.new(1), order = List.filled_by(300, precinct => "Ward {precinct}")
  scanned =
    List<Text>.filled_by(1500, _ => if rng.chance(0.02) { "?" } else { order[rng.below(300)] })
  rng.shuffle(edit order)
  var machine = Machine { bins: each(2, 12), capacity: 20 }
  if each(false, true) { machine = with_jam(machine, edit rng) }
  with_tool(() => expect_plan_works(scanned, order, machine))
}

// A stack of thousands has a list that takes several passages.
test "following the by-hand list takes out just the unreadable envelopes" with scenarios {
  size = each(3, 10, 100, 12_000)
  var rng = random.new(each(1..=5))
  order: List<Text> = ["a", "b", "c"]
  scanned =
    List<Text>.filled_by(size, at => if rng.chance(0.4) { "?" } else { order[3 * at / size] })
  with_tool(() => expect_plan_works(scanned, order, Machine { bins: 2, capacity: 5 }))
}

fn expect_plain_plan(envelopes: [Size?], precincts: Size, machine: Machine) {
  names = List.filled_by(precincts, precinct => "P{precinct}")
  lines = scan_lines(envelopes, precinct => names[precinct])
  write_file("order", names.join("\n"))
  write_file("scan", lines.join("\n"))

  for is_whole in [false, true] {
    wanted = CommandResult { stdout: plain.report(envelopes, names, machine, is_whole) }
    for order in ["", " -o order"] {
      expect run_command("scan {options_for(machine, is_whole)}{order}") == wanted
    }
  }
}

test "the plan is the plain version's, word for word" (seed: u32) with scenarios {
  var rng = random.new(seed)
  precincts = 1 + rng.below([3, 30, 300][rng.below(3)])
  envelopes = made_up(edit rng, rng.below(400), precincts)
  machine = Machine { bins: [2, 3, 12, 1000][rng.below(4)], capacity: 1 + rng.below(20) }
  jammed = with_jam(machine, edit rng)
  with_tool(() => {
    expect_plain_plan(envelopes, precincts, machine)
    expect_plain_plan(envelopes, precincts, jammed)
  })
}

test "the plan for a long stack is the plain version's, word for word" with scenarios {
  set_time_limit(120s)
  (seed, precincts, capacity) = each((1, 1, 400), (2, 40, 2), (3, 200, 400), (4, 3000, 7))
  var rng = random.new(seed)
  envelopes = made_up(edit rng, 30_000, precincts)
  machine = Machine { bins: 12, capacity, jammed: each(none, some(Int(seed))) }
  with_tool(() => expect_plain_plan(envelopes, precincts, machine))
}

test "a whole-precinct plan takes a pass more than splitting would, and lists the places"
    with scenarios {
  with_tool(() => {
    input = "Elm\nOak\nAsh\n?\nElm\n"
    result = run_command("--bins 2 --capacity 2 --whole", input: input)
    expect result == CommandResult {
      stdout: """
        Stack: 5 envelopes, 3 precincts, 1 unreadable
        Sorter: 2 bins and a review bin, each holding 2 envelopes
        Plan: 2 passes, for 3 ordered sequences

        Each precinct's sequence, numbered in base 2
          Ash: 1 envelope, all in 00
          Elm: 2 envelopes, all in 01
          Oak: 1 envelope, all in 10

        Pass 1 of 2: feed 5 envelopes, front first
          Assign the bins
            Ash: bin 1
            Elm: bin 2
            Oak: bin 1
            ?: review bin
          Restack from front to back, keeping the order of arrival
            bin 1: 2 envelopes
            bin 2: 2 envelopes
          Empty the review bin onto the review pile
          Count 4 in the stack + 1 in review = 5

        Pass 2 of 2: feed 4 envelopes, front first
          Assign the bins
            Ash: bin 1
            Elm: bin 1
            Oak: bin 2
          Empty full bins
            after envelope 3: bin 1 into tray 1-1
          Restack from front to back, keeping the order of arrival
            tray 1-1, then bin 1: 3 envelopes
            bin 2: 1 envelope
          Count 4 in the stack + 1 in review = 5

        The final stack, from front to back
          Ash: envelope 1
          Elm: envelopes 2 to 3
          Oak: envelope 4

        A simulated run of this plan ended with the precincts in order.

        """,
    }
  })
}

test "with no readable envelope, there's no final stack to list" with scenarios {
  (input, order) = (each("", "?\n?\n"), each("", " -o order"))
  with_tool(() => {
    expect run_command("-b 2 -c 1 --whole{order}", input: input)
      == run_command("-b 2 -c 1", input: input)
  })
}

test "with --any-order, precincts that are already together take no pass" with scenarios {
  with_tool(() => {
    input = "Oak\nOak\n?\nPine\nAsh\n?\n?\nAsh\nElm\n"
    result = run_command("--bins 2 --capacity 3 --whole --any-order", input: input)
    expect result == CommandResult {
      stdout: """
        Stack: 9 envelopes, 4 precincts, 3 unreadable
        Sorter: 2 bins and a review bin, each holding 3 envelopes
        Plan: 0 passes, for 1 ordered sequence

        Move the unreadable envelopes to the review pile by hand
          Take them in this order, counting from the front
            envelopes 6 to 7
            envelope 3
          Count 6 in the stack + 3 in review = 9

        The final stack, from front to back
          Oak: envelopes 1 to 2
          Pine: envelope 3
          Ash: envelopes 4 to 5
          Elm: envelope 6

        A simulated run of this plan ended with the precincts in order.

        """,
    }
  })
}

test "the listed order is kept if another would save a sequence but no pass" with scenarios {
  with_tool(() => {
    write_file("order.txt", "Oak\nElm\nAsh\n")
    input = "Ash\nElm\nOak\nElm\n"
    result =
      run_command("--bins 3 --capacity 5 --whole --any-order --order order.txt", input: input)
    expect result == CommandResult {
      stdout: """
        Stack: 4 envelopes, 3 precincts, 0 unreadable
        Sorter: 3 bins and a review bin, each holding 5 envelopes
        Plan: 1 pass, for 3 ordered sequences

        Each precinct's sequence, numbered in base 3
          Oak: 1 envelope, all in 0
          Elm: 2 envelopes, all in 1
          Ash: 1 envelope, all in 2

        Pass 1 of 1: feed 4 envelopes, front first
          Assign the bins
            Oak: bin 1
            Elm: bin 2
            Ash: bin 3
          Restack from front to back, keeping the order of arrival
            bin 1: 1 envelope
            bin 2: 2 envelopes
            bin 3: 1 envelope
          Count 4 in the stack + 0 in review = 4

        The final stack, from front to back
          Oak: envelope 1
          Elm: envelopes 2 to 3
          Ash: envelope 4

        A simulated run of this plan ended with the precincts in order.

        """,
    }
  })
}

test "groups are reordered, and those with no envelopes are left out" with scenarios {
  with_tool(() => {
    write_file("order.txt", "Ash\tBay\nPine\tTeak\nElm \t\t Fir\tLime\tOak\nYew\n")
    input = "Oak\nFir\nBay\nElm\nElm\nBay\nElm\nYew\nAsh\n"
    result = run_command("--bins 2 --capacity 4 --whole --order order.txt", input: input)
    expect result == CommandResult {
      stdout: """
        Stack: 9 envelopes, 6 precincts, 0 unreadable
        Sorter: 2 bins and a review bin, each holding 4 envelopes
        Plan: 1 pass, for 2 ordered sequences

        Each precinct's sequence, numbered in base 2
          Bay: 2 envelopes, all in 0
          Ash: 1 envelope, all in 0
          Oak: 1 envelope, all in 1
          Fir: 1 envelope, all in 1
          Elm: 3 envelopes, all in 1
          Yew: 1 envelope, all in 1

        Pass 1 of 1: feed 9 envelopes, front first
          Assign the bins
            Bay: bin 1
            Ash: bin 1
            Oak: bin 2
            Fir: bin 2
            Elm: bin 2
            Yew: bin 2
          Empty full bins
            after envelope 5: bin 2 into tray 2-1
          Restack from front to back, keeping the order of arrival
            bin 1: 3 envelopes
            tray 2-1, then bin 2: 6 envelopes
          Count 9 in the stack + 0 in review = 9

        The final stack, from front to back
          Bay: envelopes 1 to 2
          Ash: envelope 3
          Oak: envelope 4
          Fir: envelope 5
          Elm: envelopes 6 to 8
          Yew: envelope 9

        A simulated run of this plan ended with the precincts in order.

        """,
    }
  })
}

test "a sequence runs on from one group into the next" with scenarios {
  with_tool(() => {
    write_file("order.txt", "Ash\nBay\tElm\tFir\nOak\tYew\n")
    input = "Yew\nAsh\nYew\nAsh\nFir\nOak\nElm\nBay\nOak\n"
    result = run_command("--bins 2 --capacity 9 --whole --order order.txt", input: input)
    expect result == CommandResult {
      stdout: """
        Stack: 9 envelopes, 6 precincts, 0 unreadable
        Sorter: 2 bins and a review bin, each holding 9 envelopes
        Plan: 1 pass, for 2 ordered sequences

        Each precinct's sequence, numbered in base 2
          Ash: 2 envelopes, all in 0
          Fir: 1 envelope, all in 0
          Elm: 1 envelope, all in 0
          Bay: 1 envelope, all in 0
          Yew: 2 envelopes, all in 1
          Oak: 2 envelopes, all in 1

        Pass 1 of 1: feed 9 envelopes, front first
          Assign the bins
            Ash: bin 1
            Fir: bin 1
            Elm: bin 1
            Bay: bin 1
            Yew: bin 2
            Oak: bin 2
          Restack from front to back, keeping the order of arrival
            bin 1: 5 envelopes
            bin 2: 4 envelopes
          Count 9 in the stack + 0 in review = 9

        The final stack, from front to back
          Ash: envelopes 1 to 2
          Fir: envelope 3
          Elm: envelope 4
          Bay: envelope 5
          Yew: envelopes 6 to 7
          Oak: envelopes 8 to 9

        A simulated run of this plan ended with the precincts in order.

        """,
    }
  })
}

// Returns every order that the groups allow, with the listed one first.
fn allowed_orders(groups: [List<Text>]) -> List<List<Text>> {
  group = groups.first() else return [[]]
  if group.is_empty() { return allowed_orders(groups[1..]) }
  var orders = List<List<Text>>()
  for at, name in group {
    var left = copy groups
    _ = left[0].remove(at)
    for rest in allowed_orders(left) { orders.push([name] + rest) }
  }

  orders
}

test "a plan with groups is the plain version's, for the order that the rules choose" (seed: u32)
    with scenarios {
  var rng = random.new(seed), listed = List.filled_by(1 + rng.below(7), precinct => "P{precinct}")
  scanned = scan_lines(made_up(edit rng, rng.below(16), listed.size), precinct => listed[precinct])
  rng.shuffle(edit listed)
  ends = made_up_groups(edit rng, listed.size, 4)
  groups = List.filled_by(ends.size, at => copy listed[(ends.get(at - 1) else 0)..ends[at]])
  var machine = Machine { bins: 2 + rng.below(2), capacity: 1 + rng.below(5) }
  if each(false, true) { machine = with_jam(machine, edit rng) }

  // Each has its passes, its sequences and its text.
  plans = allowed_orders(groups).map(order => {
    text =
      plain.report(scanned.map(name => order.find(name).map(at => Size(at))), order, machine, true)
    counts = text.lines()[2].words().filter_map(word => word.to_int())
    (counts[0], counts[1], text)
  })

  best = plans.min_by(each => each.1) else panic("there's always an order")
  wanted = if best.0 < plans[0].0 { plans.filter(each => each.1 == best.1) } else { [plans[0]] }
  with_tool(() => {
    write_file("order", groups.map(group => group.join("\t")).join("\n"))
    arguments = "{options_for(machine, is_whole: true)} -o order"
    result = run_command(arguments, input: scanned.join("\n"))
    expect wanted.any(each => result == CommandResult { stdout: each.2 })

    floor = operator.follow(result.stdout, scanned, machine)
    expect_promise_kept(result.stdout, scanned, floor.stack)
  })
}

test "envelopes are taken by hand from the back, so that the other places don't shift"
    with scenarios {
  with_tool(() => {
    result = run_command("-b 2 -c 2", input: "A\n?\nA\n?\nB\n")
    expect result == CommandResult {
      stdout: """
        Stack: 5 envelopes, 2 precincts, 2 unreadable
        Sorter: 2 bins and a review bin, each holding 2 envelopes
        Plan: 0 passes, for 1 ordered sequence

        Move the unreadable envelopes to the review pile by hand
          Take them in this order, counting from the front
            envelope 4
            envelope 2
          Count 3 in the stack + 2 in review = 5

        A simulated run of this plan ended with the precincts in order.

        """,
    }
  })
}

test "a run of unreadable envelopes is taken together, counting from the front" with scenarios {
  with_tool(() => {
    result = run_command("-b 2 -c 2 --jammed 1", input: "?\n?\nA\n?\nB\n?\n?\n?\n")
    expect result == CommandResult {
      stdout: """
        Stack: 8 envelopes, 2 precincts, 6 unreadable
        Sorter: 2 bins and a review bin, each holding 2 envelopes; bin 1 is jammed
        Plan: 0 passes, for 1 ordered sequence

        Move the unreadable envelopes to the review pile by hand
          Take them in this order, counting from the front
            envelopes 6 to 8
            envelope 4
            envelopes 1 to 2
          Count 2 in the stack + 6 in review = 8

        A simulated run of this plan ended with the precincts in order.

        """,
    }
  })
}

test "a plan that splits a precinct has a caution" with scenarios {
  with_tool(() => {
    result = run_command("-b 3 -c 9", input: "B\nC\nA\nB\n")
    expect result == CommandResult {
      stdout: """
        Stack: 4 envelopes, 3 precincts, 0 unreadable
        Sorter: 3 bins and a review bin, each holding 9 envelopes
        Plan: 1 pass, for 2 ordered sequences
        Caution: if an envelope drops out, the rest may end out of order; --whole avoids this

        Each precinct's sequence, numbered in base 3
          A: 1 envelope, all in 0
          B: 2 envelopes, first 1 in 1, the rest in 0
          C: 1 envelope, all in 1

        Pass 1 of 1: feed 4 envelopes, front first
          Assign the bins
            A: bin 1
            B: first 1 to bin 2, the rest to bin 1
            C: bin 2
          Restack from front to back, keeping the order of arrival
            bin 1: 2 envelopes
            bin 2: 2 envelopes
          Count 4 in the stack + 0 in review = 4

        A simulated run of this plan ended with the precincts in order.

        """,
    }
  })
}

test "a plan that happens to split no precinct has no caution" with scenarios {
  with_tool(() => {
    result = run_command("-b 3 -c 9 --jammed 2", input: "C\nB\nA\n")
    expect result == CommandResult {
      stdout: """
        Stack: 3 envelopes, 3 precincts, 0 unreadable
        Sorter: 3 bins and a review bin, each holding 9 envelopes; bin 2 is jammed
        Plan: 2 passes, for 3 ordered sequences

        Each precinct's sequence, numbered in base 3
          A: 1 envelope, all in 00
          B: 1 envelope, all in 02
          C: 1 envelope, all in 20

        Pass 1 of 2: feed 3 envelopes, front first
          Assign the bins
            A: bin 1
            B: bin 3
            C: bin 1
          Restack from front to back, keeping the order of arrival
            bin 1: 2 envelopes
            bin 3: 1 envelope
          Count 3 in the stack + 0 in review = 3

        Pass 2 of 2: feed 3 envelopes, front first
          Assign the bins
            A: bin 1
            B: bin 1
            C: bin 3
          Restack from front to back, keeping the order of arrival
            bin 1: 2 envelopes
            bin 3: 1 envelope
          Count 3 in the stack + 0 in review = 3

        A simulated run of this plan ended with the precincts in order.

        """,
    }
  })
}
