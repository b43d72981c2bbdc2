// An operator who has only the printed plan and a stack of envelopes. The program's own simulation
// sees the plan before it's put into words, so this is what checks the words.
import random
import ./passes { Machine }

// Each envelope is its precinct's name, or "?".
pub data Floor { stack: List<Text>, review_pile: List<Text> = [], passes: Int = 0 }

// What the instructions for a pass have said so far.
data Pass {
  fed: List<Text> = [],
  assignments: Map<Text, Text> = Map(),
  emptyings: Map<Int, Text> = Map(),
}

// Follows the plan, and fails the test if a bin is jammed or overflows, or a count is wrong.
pub fn follow(printed: Str, take scanned: List<Text>, machine: Machine) -> Floor {
  var floor = Floor { stack: scanned }, pass = Pass {}, heading = ""
  var piles = Map<Text, List<Text>>()  // Every bin and tray, by names such as "bin 2".
  for line in printed.lines() {
    words = line.words().list()
    if line.starts_with("    ") {
      (subject, detail) = line.trim().cut_text(": ")
      match heading[..] {
        "Assign" => pass.assignments[subject] = detail else panic("{line}")
        "Empty" => pass.emptyings[last_number(subject)] = detail else panic("{line}")
        "Restack" => {
          restacked = take_piles(subject, edit piles)
          expect restacked.size == number(words[words.size - 2])
          floor.stack.append(restacked)
        }
        "Take" => {
          first = number(words[1])
          for _ in first..=last_number(line) {
            floor.review_pile.push(floor.stack.remove(first - 1))
          }
        }
        else => panic("{line}")
      }

      continue
    }

    heading = words.first() else ""
    if heading == "Pass" {
      expect floor.stack.size == number(words[5])
      pass = Pass { fed: replace(edit floor.stack, []) }
      floor.passes += 1
    } else if heading == "Restack" {
      piles = feed(pass, machine, edit floor.review_pile)
    } else if line == "  Empty the review bin onto the review pile" {
      floor.review_pile.append(take_piles("review bin", edit piles))
    } else if heading == "Count" {
      expect piles.is_empty()
      expect floor.stack.size == number(words[1]) and floor.review_pile.size == number(words[6])
      expect floor.stack.size + floor.review_pile.size == scanned.size
      expect last_number(line) == scanned.size
    }
  }

  floor
}

// Follows a plan's assignments and restacking, on a sorter that rejects a share of what it's fed in
// each pass. Returns the stack, and the envelopes that dropped out.
pub fn follow_with_rejects(
  printed: Str,
  take scanned: List<Text>,
  share: F64,
  edit rng: random.Rng,
) -> (List<Text>, List<Text>) {
  var stack = scanned.filter(envelope => envelope != "?"), rejects = List<Text>()
  for paragraph in printed.split_text("\n\n") {
    (feeding, some(restacking)) = paragraph.cut_text("  Restack") else continue
    var assignments = Map<Text, Text>(), piles = Map<Int, List<Text>>()
    for line in feeding.lines() {
      if line.trim().cut_text(": ") is (name, some(bin)) { assignments[name] = bin }
    }

    var seen = Map<Text, Int>()
    for envelope in replace(edit stack, []) {
      edit pile = if rng.chance(share) {
        rejects
      } else {
        piles.get_or_insert(last_number(next_bin(envelope, assignments, edit seen)), [])
      }

      pile.push(envelope)
    }

    for line in restacking.lines() {
      (list, some(_)) = line.cut(':') else continue
      stack.append(piles.swap_remove(last_number(list)) else [])
    }
  }

  (stack, rejects)
}

// Returns the stack that a --whole plan says will be left, envelope by envelope.
pub fn promised_stack(printed: Str) -> List<Text> {
  (_, some(list)) = printed.cut_text("The final stack, from front to back\n") else return []
  var stack = List<Text>()
  for line in list.lines() {
    (name, some(places)) = line.trim().cut_text(": ") else break
    expect number(places.words().list()[1]) == stack.size + 1
    stack.grow_to(last_number(places), name)
  }

  stack
}

// Runs the sorter, and returns what's then in the bins and trays.
fn feed(pass: Pass, machine: Machine, edit review: List<Text>) -> Map<Text, List<Text>> {
  var piles = Map<Text, List<Text>>(), seen = Map<Text, Int>()
  for position, envelope in pass.fed {
    bin = next_bin(envelope, pass.assignments, edit seen)
    expect bin == "review bin" or 1 <= last_number(bin) <= machine.bins
    expect bin == "review bin" or machine.jammed != last_number(bin)
    piles.get_or_insert(bin, []).push(envelope)
    expect piles[bin].size <= machine.capacity

    emptying = pass.emptyings.get(position + 1) else continue
    if emptying.cut_text(" into ") is (full, some(tray)) {
      expect piles[full].size == machine.capacity and not piles.has(tray)
      contents = take_piles(full, edit piles)
      piles[tray] = contents
    } else {
      expect emptying == "review bin onto the review pile"
      review.append(take_piles("review bin", edit piles))
    }
  }

  piles
}

// Returns the bin that an envelope goes to. `seen` counts each precinct's envelopes in this pass.
fn next_bin(envelope: Str, assignments: Map<Text, Text>, edit seen: Map<Text, Int>) -> Text {
  seen.increment(envelope)
  match assignments[envelope].words().list() {
    ["first", count, _, _, first, _, _, _, _, other] =>
      "bin {number(if seen[envelope] <= number(count) { first } else { other })}"
    else => assignments[envelope]
  }
}

// Picks up the piles in a list such as "trays 2-1 to 2-3, then bin 2".
fn take_piles(list: Str, edit piles: Map<Text, List<Text>>) -> List<Text> {
  var taken = List<Text>()
  for part in list.split_text(", then ") {
    names: List<Text> = match part.split_in(" ").list() {
      ["trays", first, "to", last] => {
        (bin, some(from)) = first.cut('-') else panic("{list}")
        to = last.strip_prefix("{bin}-") else panic("{list}")
        List.filled_by(number(to) - number(from) + 1, step => "tray {bin}-{number(from) + step}")
      }
      else => [part]
    }

    for name in names {
      taken.append(piles.swap_remove(name) else panic("there's no {name}"))
    }
  }

  taken
}

fn number(word: Str) -> Int {
  word.replace(",", "").to_int() else panic("{word} isn't a number")
}

fn last_number(text: Str) -> Int { number(text.words().last() else "") }
