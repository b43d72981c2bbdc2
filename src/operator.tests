// An operator who has only the printed plan and a stack of envelopes. The program's own simulation
// sees the plan before it's put into words, so this is what checks the words.
import random
import ./machine { Machine }

// Each envelope is its precinct's name, or "?".
pub data Floor { stack: List<Text>, review_pile: List<Text> = [], passes: Int = 0 }

type Step =
  | feed(Pass)
  | restack(list: Text, size: Int)
  | empty_review_bin
  | take_by_hand(first: Int, last: Int)
  | count(stacked: Int, reviewed: Int, total: Int)

// `assignments` is by precinct, and `emptyings` by how many envelopes have been fed. Both have the
// plan's own words.
data Pass { size: Int, assignments: Map<Text, Text> = Map(), emptyings: Map<Int, Text> = Map() }

// Returns what the plan says to do, from the top.
fn steps_in(printed: Str) -> List<Step> {
  var steps = List<Step>(), heading = ""
  for line in printed.lines() {
    if line.starts_with("    ") {
      add_instruction(edit steps, heading, line.trim())
      continue
    }

    words = line.words().list()
    heading = words.first() else ""
    if heading == "Pass" {
      steps.push(:feed(Pass { size: number(words[5]) }))
    } else if line == "  Empty the review bin onto the review pile" {
      steps.push(:empty_review_bin)
    } else if heading == "Count" {
      steps.push(:count(number(words[1]), number(words[6]), last_number(line)))
    }
  }

  steps
}

// `heading` is the first word of the heading that the line is under.
fn add_instruction(edit steps: List<Step>, heading: Str, line: Str) {
  words = line.words().list()
  if heading == "Take" {
    return steps.push(:take_by_hand(number(words[1]), last_number(line)))
  }

  (subject, some(detail)) = line.cut_text(": ") else panic("{line}")
  if heading == "Restack" {
    return steps.push(:restack(subject, number(words[words.size - 2])))
  }

  some(:feed(pass)) = edit steps.last() else panic("{line}")
  match heading {
    "Assign" => pass.assignments[subject] = detail
    "Empty" => pass.emptyings[last_number(subject)] = detail
    else => panic("{line}")
  }
}

// Follows the plan, and fails the test if a bin is jammed or overflows, or a count is wrong.
pub fn follow(printed: Str, take scanned: List<Text>, machine: Machine) -> Floor {
  var floor = Floor { stack: scanned }
  var piles = Map<Text, List<Text>>()  // Every bin and tray, by names such as "bin 2".
  for step in steps_in(printed) {
    match step {
      :feed(pass) => {
        expect floor.stack.size == pass.size
        piles = feed(edit floor, pass, machine)
        floor.passes += 1
      }
      :restack(list, size) => {
        restacked = take_piles(list, edit piles)
        expect restacked.size == size
        floor.stack.append(restacked)
      }
      :empty_review_bin => floor.review_pile.append(take_piles("review bin", edit piles))
      :take_by_hand(first, last) => for _ in first..=last {
        floor.review_pile.push(floor.stack.remove(first - 1))
      }
      :count(stacked, reviewed, total) => {
        expect piles.is_empty()
        expect floor.stack.size == stacked and floor.review_pile.size == reviewed
        expect stacked + reviewed == scanned.size and total == scanned.size
      }
    }
  }

  floor
}

// Follows a plan's assignments and restacking, on a sorter that rejects a share of what it's fed in
// each pass. Returns the stack, and the envelopes that dropped out.
pub fn follow_with_rejects(
  printed: Str,
  take scanned: List<Text>,
  share: F64,
  edit rng: random.Rng,
) -> (List<Text>, List<Text>) {
  var stack = scanned.filter(envelope => envelope != "?"), rejects = List<Text>()
  var piles = Map<Int, List<Text>>()  // All that each bin has had, with what went into its trays.
  for step in steps_in(printed) {
    match step {
      :feed(pass) => {
        piles.clear()
        var seen = Map<Text, Int>()
        for envelope in replace(edit stack, []) {
          edit pile = if rng.chance(share) {
            rejects
          } else {
            piles.get_or_insert(last_number(next_bin(envelope, pass.assignments, edit seen)), [])
          }

          pile.push(envelope)
        }
      }
      :restack(list, _) => stack.append(piles.swap_remove(last_number(list)) else [])
      :empty_review_bin | :take_by_hand(_, _) | :count(_, _, _) => {}
    }
  }

  (stack, rejects)
}

// Returns the stack that a --whole plan says will be left, envelope by envelope.
pub fn promised_stack(printed: Str) -> List<Text> {
  (_, some(list)) = printed.cut_text("The final stack, from front to back\n") else return []
  var stack = List<Text>()
  for line in list.lines() {
    (name, some(places)) = line.trim().cut_text(": ") else break
    expect number(places.words().list()[1]) == stack.size + 1
    stack.grow_to(last_number(places), name)
  }

  stack
}

// Runs the stack through the sorter, and returns what's then in the bins and trays.
fn feed(edit floor: Floor, pass: Pass, machine: Machine) -> Map<Text, List<Text>> {
  var piles = Map<Text, List<Text>>(), seen = Map<Text, Int>()
  for position, envelope in replace(edit floor.stack, []) {
    bin = next_bin(envelope, pass.assignments, edit seen)
    expect bin == "review bin" or 1 <= last_number(bin) <= machine.bins
    expect bin == "review bin" or machine.jammed != last_number(bin)
    piles.get_or_insert(bin, []).push(envelope)
    expect piles[bin].size <= machine.capacity

    emptying = pass.emptyings.get(position + 1) else continue
    if emptying.cut_text(" into ") is (full, some(tray)) {
      expect piles[full].size == machine.capacity and not piles.has(tray)
      contents = take_piles(full, edit piles)
      piles[tray] = contents
    } else {
      expect emptying == "review bin onto the review pile"
      floor.review_pile.append(take_piles("review bin", edit piles))
    }
  }

  piles
}

// Returns the bin that an envelope goes to. `seen` counts each precinct's envelopes in this pass.
fn next_bin(envelope: Str, assignments: Map<Text, Text>, edit seen: Map<Text, Int>) -> Text {
  seen.increment(envelope)
  match assignments[envelope].words().list() {
    ["first", count, _, _, first, _, _, _, _, other] =>
      "bin {number(if seen[envelope] <= number(count) { first } else { other })}"
    else => assignments[envelope]
  }
}

// Picks up the piles in a list such as "trays 2-1 to 2-3, then bin 2".
fn take_piles(list: Str, edit piles: Map<Text, List<Text>>) -> List<Text> {
  var taken = List<Text>()
  for part in list.split_text(", then ") {
    names: List<Text> = match part.split_in(" ").list() {
      ["trays", first, "to", last] => {
        (bin, some(from)) = first.cut('-') else panic("{list}")
        to = last.strip_prefix("{bin}-") else panic("{list}")
        List.filled_by(number(to) - number(from) + 1, step => "tray {bin}-{number(from) + step}")
      }
      else => [part]
    }

    for name in names {
      taken.append(piles.swap_remove(name) else panic("there's no {name}"))
    }
  }

  taken
}

fn number(word: Str) -> Int {
  word.replace(",", "").to_int() else panic("{word} isn't a number")
}

fn last_number(text: Str) -> Int { number(text.words().last() else "") }
