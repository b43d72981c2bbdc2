// Works out from the rules alone where each precinct's envelopes lie after each pass. It knows
// nothing of sequences or digits, so it doesn't share the planner's mistakes.
//
// Envelopes that have gone to the same bins in every pass so far lie together in a *pile*, still in
// the order they were scanned. So each stack is a row of piles, and an envelope's place in it
// depends only on how many reached its pile first. Envelopes of one precinct that stay together
// through every pass are a *bundle*.
import ./machine { BinNumber, Machine, review_bin }
import ./passes { Load, Rule }
import ./span { Span }
import ./stack { Tally }

pub type Fault =
  | no_such_bin(BinNumber)
  | jammed(BinNumber)
  | overfilled(BinNumber)
  | no_such_envelope
  | readable_in_review
  | unreadable_in_stack
  | envelopes_changed
  | out_of_order
  | wrong_layout

// The envelopes from `start` up to `end` in a pass's restacked stack. They all came through `bin`,
// from the pile numbered `source` in the stack before.
pub data Pile { start: Size, end: Size, source: u32, bin: u32 }

// The number of the pile that stands for the whole scan.
pub const scanned_pile = 0

// A bundle follows its precinct's first `skipped` envelopes in the scan. In the last pass, each has
// a pile to itself. If it really shares one with the bundle ahead, that only comes to the same
// thing if all of that bundle arrives before any of this one.
pub data Bundle { precinct: u32, skipped: Size }

// `piles` has each pass's in turn, and ends with one for each of `bundles`. `loads` has a list for
// each pass, by bin number.
pub data Layout {
  readable: Size,
  piles: List<Pile>,
  piles_by_pass: List<Span>,
  bundles: List<Bundle>,
  loads: List<List<Load>>,
}

pub fn Layout.first_bundle_pile(self) -> Size { @piles.size - @bundles.size }

// These give proofs a value for any number, even one that's out of range.
pub spec fn Layout.pile(self, number: Int) -> Pile {
  @piles.get(number) else Pile { start: 0, end: 0, source: 0, bin: 0 }
}

// A bundle is known by the number of its pile in the last pass.
pub spec fn Layout.bundle(self, pile: Int) -> Bundle {
  @bundles.get(pile - @piles.size + @bundles.size) else Bundle { precinct: 0, skipped: 0 }
}

pub spec fn Layout.load(self, pass: Int, bin: Int) -> Load {
  none_at_all = Load { envelopes: 0, trays: 0, start: 0, first_tray: 0 }
  if 0 <= pass < @loads.size { @loads[pass].get(bin) else none_at_all } else { none_at_all }
}

pub spec fn Layout.is_bundle(self, pile: Int) -> Bool {
  @piles.size - @bundles.size <= pile < @piles.size
}

pub spec fn Layout.is_made_in(self, pass: Int, pile: Int) -> Bool {
  0 <= pass < @piles_by_pass.size and @piles_by_pass[pass].start <= pile < @piles_by_pass[pass].end
}

// The pile that a bundle is in after a pass. Before the first, it's `scanned_pile`.
pub spec fn Layout.pile_after(self, pass: Int, bundle: Int) -> Int {
  opaque

  decreases max(@loads.size - pass, 0)

  if pass >= @loads.size - 1 { bundle } else { @pile(@pile_after(pass + 1, bundle)).source }
}

// Says whether two bundles are from one precinct, and `a` gets its envelopes first.
pub spec fn Layout.is_scanned_before(self, a: Int, b: Int) -> Bool {
  @is_bundle(a)
    and @is_bundle(b)
    and @bundle(a).precinct == @bundle(b).precinct
    and @bundle(a).skipped + Int(a >= b) <= @bundle(b).skipped
}

// Says whether a pile of the last pass is really the back of the one before it.
pub fn Layout.is_shared(self, pile: Size) -> Bool {
  pile > @first_bundle_pile()
    and @piles[pile - 1].source == @piles[pile].source
    and @piles[pile - 1].bin == @piles[pile].bin
}

// Returns the place for each pile's next envelope, once each precinct has had `arrived` envelopes.
pub fn Layout.places_after(self, arrived: [Size]) -> List<Size> {
  claim result.size == @piles.size

  var places = List<Size>.filled(@piles.size, 0)
  for number, bundle in @bundles {
    pile = @first_bundle_pile() + number
    places[pile] =
      (arrived[bundle.precinct] - bundle.skipped).clamp(0, @piles[pile].end - @piles[pile].start)
  }

  // Until a pile's turn here, its item is how many envelopes it has had.
  for number, pile in reverse @piles {
    places[pile.source] += places[number]
    places[number] += pile.start
  }

  places[scanned_pile] = 0
  places
}

// Part of a precinct: the `size` envelopes that follow its first `skipped` in the scan.
data Share { precinct: u32, skipped: Size, size: Size, pile: u32, bin: u32 = 0 }

// Fails if the rules name a wrong bin, or would leave the piles out of order.
pub fn Layout.new(
  tally: Tally,
  machine: Machine,
  pass_count: Size,
  rules_for: fn(Size) -> List<Rule>,
) -> Layout fails Fault {
  require pass_count > 0
  claim if succeeds { result.readable == tally.by_precinct.sum() }
  claim if succeeds {
    result.loads.size == pass_count and are_counted(result.loads, tally, machine.capacity)
  }

  var shares = List<Share>()
  for precinct, size in tally.by_precinct {
    invariant shares.sum(share => share.size) == tally.by_precinct[..precinct].sum()

    if size > 0 {
      shares.push(Share { precinct: u32(precinct), skipped: 0, size, pile: scanned_pile })
    }
  }

  var piles: List<Pile> = [Pile { start: 0, end: 0, source: scanned_pile, bin: review_bin }]
  var piles_by_pass = List<Span>(), bundles = List<Bundle>(), loads = List<List<Load>>()
  for pass in 0..pass_count {
    invariant shares.sum(share => share.size) == tally.by_precinct.sum()
    invariant loads.size == pass and are_counted(loads, tally, machine.capacity)

    shares = sent_to_bins(shares, rules_for(pass), machine)
    unreadable = if pass == 0 { tally.unreadable } else { 0 }
    loads.push(passes.loads_for(envelopes_by_bin(shares, unreadable), machine.capacity))

    start = piles.size
    if pass + 1 < pass_count {
      gather_into_piles(edit shares, edit piles)
    } else {
      bundles = finish_as_bundles(shares, edit piles)
    }

    piles_by_pass.push(Span { start, end: piles.size })
  }

  Layout { readable: tally.by_precinct.sum(), piles, piles_by_pass, bundles, loads }
}

// Says whether each pass's sorting bins get all of the readable envelopes, and only the first
// pass's review bin gets the others.
pub spec fn are_counted(loads: [List<Load>], tally: Tally, capacity: Int) -> Bool {
  every pass in 0..loads.size {
    loads[pass].size > review_bin
      and passes.are_loads(loads[pass], capacity)
      and loads[pass][review_bin].envelopes == (if pass == 0 { tally.unreadable } else { 0 })
      and loads[pass][review_bin + 1..].sum(load => load.envelopes) == tally.by_precinct.sum()
  }
}

// Feeds the shares through one pass, and returns them as they're restacked. One is cut in two if
// its precinct's rule changes bins partway through it.
fn sent_to_bins(fed: [Share], rules: [Rule], machine: Machine) -> List<Share> fails Fault {
  claim if succeeds {
    result.sum(share => share.size) == fed.sum(share => share.size)
  }

  claim if succeeds {
    every share in result { share.bin != review_bin }
  }

  var restacked = List<Share>(), seen = List<Size>.filled(rules.size, 0)
  restacked.reserve(fed.size)
  for share in fed {
    rule = rules[share.precinct]
    early = (rule.first_count - seen[share.precinct]).clamp(0, share.size)
    seen[share.precinct] += share.size
    if early > 0 {
      restacked.push(Share { ..share, size: early, bin: sorting_bin(rule.first_bin, machine) })
    }

    if early < share.size {
      bin = sorting_bin(rule.other_bin, machine)
      restacked.push(Share {
        ..share,
        skipped: share.skipped + early,
        size: share.size - early,
        bin,
      })
    }
  }

  restacked.sort_by_int(share => share.bin)
  restacked
}

fn sorting_bin(number: BinNumber, machine: Machine) -> u32 fails Fault {
  if number == review_bin { fail :readable_in_review }
  if number > machine.bins { fail :no_such_bin(number) }
  if machine.jammed == number { fail :jammed(number) }
  u32(number)
}

fn envelopes_by_bin(restacked: [Share], unreadable: Size) -> List<Size> {
  proved require every share in restacked { share.bin != review_bin }
  claim result.size > review_bin and result[review_bin] == unreadable
  claim result.sum() == unreadable + restacked.sum(share => share.size)

  var envelopes = List<Size>.filled(Int(restacked.last()?.bin else review_bin) + 1, 0)
  envelopes[review_bin] = unreadable
  for share in restacked { envelopes[share.bin] += share.size }
  envelopes
}

// Adds the piles that a pass has made, and moves each share into its new one.
fn gather_into_piles(edit restacked: [Share], edit piles: List<Pile>) {
  var end = 0
  for edit share in restacked {
    last = piles[piles.size - 1]
    if end == 0 or last.source != share.pile or last.bin != share.bin {
      piles.push(Pile { start: end, end, source: share.pile, bin: share.bin })
    }

    end += share.size
    share.pile = u32(piles.size - 1)
    piles[share.pile].end = end
  }
}

// Adds a pile for each share of the final stack, and returns their bundles.
fn finish_as_bundles(final: [Share], edit piles: List<Pile>) -> List<Bundle> fails Fault {
  claim if succeeds { final.is_sorted_by(share => share.precinct) }

  if not final.is_sorted_by(share => share.precinct) { fail :out_of_order }

  var start = 0
  for share in final {
    piles.push(Pile { start, end: start + share.size, source: share.pile, bin: share.bin })
    start += share.size
  }

  final.map(share => Bundle { precinct: share.precinct, skipped: share.skipped })
}
