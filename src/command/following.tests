// Has the operator in operator.tests follow the plans that the command prints.
import random
import server/scenarios { run_command, write_file }
import ../helpers { Envelope, spell }
import ../machine { Machine }
import ../main { options_for, with_tool }
import ../operator
import ../samples { with_jam }

// Has an operator follow the printed plan, and compares the outcome with the order asked for.
pub fn expect_plan_works(scanned: List<Text>, order: [Text], machine: Machine) {
  write_file("order", order.join("\n"))
  for is_whole in [false, true] {
    result = run_command("{options_for(machine, is_whole)} -o order", input: scanned.join("\n"))
    expect result.exit_code == 0

    floor = operator.follow(result.stdout, scanned, machine)
    wanted = order.flat_map(name => scanned.filter(envelope => envelope == name))
    expect floor.stack == wanted
    expect floor.review_pile == scanned.filter(envelope => envelope == "?")
    expect (floor.passes == 0) == (scanned.filter(envelope => envelope != "?") == wanted)

    // The operator is cautioned just if a precinct is split, and any other plan survives rejects.
    has_caution = result.stdout.contains("\nCaution: ")
    if is_whole {
      expect_promise_kept(result.stdout, scanned, floor.stack)
    } else if not has_caution {
      expect_survives_rejects(result.stdout, scanned, floor.stack)
    }

    expect has_caution == result.stdout.contains(", the rest to bin ")
  }
}

// A --whole plan says where each precinct ends, and keeps that order whichever envelopes drop out.
pub fn expect_promise_kept(printed: Str, scanned: List<Text>, final: [Text]) {
  expect operator.promised_stack(printed) == final
  expect_survives_rejects(printed, scanned, final)
}

fn expect_survives_rejects(printed: Str, scanned: List<Text>, final: [Text]) {
  var rng = random.new(1)
  for share in [0.01, 0.1, 0.4] {
    (stack, rejects) = operator.follow_with_rejects(printed, scanned, share, edit rng)
    var wanted = copy final
    for envelope in rejects {
      _ = wanted.remove(wanted.find(envelope) else panic("{envelope}"))
    }

    expect stack == wanted
  }
}

type FewBins = Int where 2 <= it <= 4
type SmallCapacity = Int where 1 <= it <= 5

test "following the printed plan sorts any stack" (
  envelopes: List<Envelope>,
  bins: FewBins,
  capacity: SmallCapacity,
) with scenarios {
  scanned = spell(envelopes).char_list().map(letter => "{letter}")
  order: List<Text> = ["c", "a", "f", "b", "e", "d"]
  with_tool(() => {
    expect_plan_works(scanned, order, Machine { bins, capacity })
    for jammed in 1..=bins + 1 {
      expect_plan_works(scanned, order, Machine { bins: bins + 1, capacity, jammed })
    }
  })
}

// This has enough precincts to need two bytes each, and enough sequences for long carries.
test "following the printed plan sorts a large, shuffled stack" with scenarios {
  var rng = random.new(1), order = List.filled_by(300, precinct => "Ward {precinct}")
  scanned =
    List<Text>.filled_by(1500, _ => if rng.chance(0.02) { "?" } else { order[rng.below(300)] })
  rng.shuffle(edit order)
  var machine = Machine { bins: each(2, 12), capacity: 20 }
  if each(false, true) { machine = with_jam(machine, edit rng) }
  with_tool(() => expect_plan_works(scanned, order, machine))
}
