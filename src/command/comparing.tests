// Compares the plans that the command prints with those of the plain version, in plain.tests.
import random
import server/scenarios { CommandResult, run_command, write_file }
import ../helpers { scan_lines }
import ../machine { Machine }
import ../main { options_for, with_tool }
import ../operator
import ../plain
import ../samples { made_up, made_up_groups, with_jam }
import ./following { expect_promise_kept }

fn expect_plain_plan(envelopes: [Size?], precincts: Size, machine: Machine) {
  names = List.filled_by(precincts, precinct => "P{precinct}")
  lines = scan_lines(envelopes, precinct => names[precinct])
  write_file("order", names.join("\n"))
  write_file("scan", lines.join("\n"))

  for is_whole in [false, true] {
    wanted = CommandResult { stdout: plain.report(envelopes, names, machine, is_whole) }
    for order in ["", " -o order"] {
      expect run_command("scan {options_for(machine, is_whole)}{order}") == wanted
    }
  }
}

test "the plan is the plain version's, word for word" (seed: u32) with scenarios {
  var rng = random.new(seed)
  precincts = 1 + rng.below([3, 30, 300][rng.below(3)])
  envelopes = made_up(edit rng, rng.below(400), precincts)
  machine = Machine { bins: [2, 3, 12, 1000][rng.below(4)], capacity: 1 + rng.below(20) }
  jammed = with_jam(machine, edit rng)
  with_tool(() => {
    expect_plain_plan(envelopes, precincts, machine)
    expect_plain_plan(envelopes, precincts, jammed)
  })
}

test "the plan for a long stack is the plain version's, word for word" with scenarios {
  set_time_limit(120s)
  (seed, precincts, capacity) = each((1, 1, 400), (2, 40, 2), (3, 200, 400), (4, 3000, 7))
  var rng = random.new(seed)
  envelopes = made_up(edit rng, 30_000, precincts)
  machine = Machine { bins: 12, capacity, jammed: each(none, some(Int(seed))) }
  with_tool(() => expect_plain_plan(envelopes, precincts, machine))
}

// Returns every order that the groups allow, with the listed one first.
fn allowed_orders(groups: [List<Text>]) -> List<List<Text>> {
  group = groups.first() else return [[]]
  if group.is_empty() { return allowed_orders(groups[1..]) }
  var orders = List<List<Text>>()
  for at, name in group {
    var left = copy groups
    _ = left[0].remove(at)
    for rest in allowed_orders(left) { orders.push([name] + rest) }
  }

  orders
}

test "a plan with groups is the plain version's, for the order that the rules choose" (seed: u32)
    with scenarios {
  var rng = random.new(seed), listed = List.filled_by(1 + rng.below(7), precinct => "P{precinct}")
  scanned = scan_lines(made_up(edit rng, rng.below(16), listed.size), precinct => listed[precinct])
  rng.shuffle(edit listed)
  ends = made_up_groups(edit rng, listed.size, 4)
  groups = List.filled_by(ends.size, at => copy listed[(ends.get(at - 1) else 0)..ends[at]])
  var machine = Machine { bins: 2 + rng.below(2), capacity: 1 + rng.below(5) }
  if each(false, true) { machine = with_jam(machine, edit rng) }

  // Each has its passes, its sequences and its text.
  plans = allowed_orders(groups).map(order => {
    text =
      plain.report(scanned.map(name => order.find(name).map(at => Size(at))), order, machine, true)
    counts = text.lines()[2].words().filter_map(word => word.to_int())
    (counts[0], counts[1], text)
  })

  best = plans.min_by(each => each.1) else panic("there's always an order")
  wanted = if best.0 < plans[0].0 { plans.filter(each => each.1 == best.1) } else { [plans[0]] }
  with_tool(() => {
    write_file("order", groups.map(group => group.join("\t")).join("\n"))
    arguments = "{options_for(machine, is_whole: true)} -o order"
    result = run_command(arguments, input: scanned.join("\n"))
    expect wanted.any(each => result == CommandResult { stdout: each.2 })

    floor = operator.follow(result.stdout, scanned, machine)
    expect_promise_kept(result.stdout, scanned, floor.stack)
  })
}
