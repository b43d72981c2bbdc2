import ./helpers { all_to, stack_of }

const two_bins = Machine { bins: 2, capacity: 2 }

// These sort dbbabcc, whose sequences are ab, bbcc and d.
fn sample_rules() -> List<List<Rule>> {
  split = Rule { first_count: 2, first_bin: 2, other_bin: 1 }
  [[all_to(1), split, all_to(2), all_to(1)], [all_to(1), all_to(1), all_to(1), all_to(2)]]
}

fn sample_layout() -> Layout {
  Layout.new(stack_of("dbbabcc", 4).tally(), two_bins, 2, pass => sample_rules()[pass])
}

test "a layout passes against its own rules" {
  expect check(sample_layout(), two_bins, pass => sample_rules()[pass]) succeeds
}

test "a layout is refused if a rule has another count or another bin" {
  var rules = sample_rules()
  match each(0..4) {
    0 => rules[0][1].first_count = each(1, 3)
    1 => rules[0][1].first_bin = 1
    2 => rules[0][1].other_bin = 2
    else => rules[1][3] = all_to(1)
  }

  expect check(sample_layout(), two_bins, pass => rules[pass]) fails :wrong_layout
}

test "a layout is refused if any pile is too long, comes from itself or has the wrong bin" {
  var damaged = sample_layout()
  number = each(1..damaged.piles.size)
  edit pile = damaged.piles[number]
  match each(0..3) {
    0 => pile.end += 1
    1 => pile.source = u32(number)
    else => pile.bin = 3 - pile.bin
  }

  expect check(damaged, two_bins, pass => sample_rules()[pass]) fails :wrong_layout
}

test "a layout is refused if a pile comes through a jammed bin" {
  jammed = Machine { ..two_bins, jammed: each(1, 2) }
  expect check(sample_layout(), jammed, pass => sample_rules()[pass]) fails :wrong_layout
}
