// Counts the envelopes that reach each pile. Most envelopes need nothing more done, so a pile is
// given an *allowance* of them, which a tight loop counts down.
import ./block { ShortCode }
import ./part { Code }

// The tight loop numbers piles in 16 bits. With any more, each envelope is counted singly.
const most_piles = 1 << 16

// The piles of up to four passes.
type Route = [u16; 4]

// A pile's next envelope gets the place `limit - allowance`. Each code has a *route* in `routes`,
// which is its pile in each pass. It starts out as pile 0, which must never get an allowance.
pub type Counters {
  limits: List<Size>,
  allowances: List<u16>,
  pub readonly pass_count: Size,
  routes: List<Route>,
}
  claim @limits.size <= @allowances.size

pub spec fn Counters.pile_count(self) -> Int { @limits.size }

pub spec fn Counters.allowance(self, pile: Int) -> Int { @allowances.get(pile) else 0 }

pub spec fn Counters.place(self, pile: Int) -> Int { (@limits.get(pile) else 0) - @allowance(pile) }

pub spec fn Counters.routing(self) -> Routing {
  Routing { routes: @routes, pass_count: @pass_count }
}

// Says whether nothing but one pile's counts has changed.
pub spec fn Counters.differs_only_in(self, before: Counters, pile: Int) -> Bool {
  @pile_count() == before.pile_count()
    and @routing() == before.routing()
    and every other in 0..@pile_count() {
      other == pile
        or (@place(other) == before.place(other) and @allowance(other) == before.allowance(other))
    }
}

pub spec type Routing { routes: List<Route>, pub readonly pass_count: Int }

pub spec fn Routing.pile(self, code: Int, pass: Int) -> Int {
  opaque

  route = @routes.get(code * ((@pass_count + 3) / 4) + pass / 4) else return 0
  if pass >= 0 { route[pass % 4] } else { 0 }
}

pub spec fn Routing.visits(self, code: Int, pile: Int) -> Bool {
  any pass in 0..@pass_count { @pile(code, pass) == pile }
}

// How many of the first `count` codes have a route through this pile.
pub spec fn Routing.arrivals(self, codes: [ShortCode], count: Int, pile: Int) -> Int {
  opaque

  decreases max(count, 0)
  claim result >= 0

  if count <= 0 { return 0 }
  @arrivals(codes, count - 1, pile) + Int(@visits(codes.get(count - 1) else 0, pile))
}

// Says whether no route that has been set has a pile twice.
pub spec fn Routing.has_no_loops(self) -> Bool {
  opaque

  every code: ShortCode {
    @pile(code, 0) == 0 or every pass in 0..@pass_count {
      every other in 0..pass { @pile(code, other) != @pile(code, pass) }
    }
  }
}

// `places` has the place for each pile's next envelope.
pub fn Counters.new(take places: List<Size>, pass_count: Size, code_count: Size) -> Counters {
  claim result.pile_count() == places.size and result.pass_count == pass_count
  claim every pile in 0..places.size {
    result.place(pile) == places[pile] and result.allowance(pile) == 0
  }

  claim every code: Code {
    every pass in 0..pass_count { result.routing().pile(code, pass) == 0 }
  }

  allowances = List.filled(max(places.size, most_piles), u16(0))
  route_count = if places.size <= most_piles { code_count * pass_count.ceil_div(4) } else { 0 }
  routes = List<Route>.filled(route_count, [0; 4])
  Counters { limits: places, allowances, pass_count, routes }
}

pub inline fn Counters.next_place(self, pile: Size) -> Int {
  @limits[pile] - Int(@allowances[pile])
}

// Counts envelopes into a pile, and returns true, if its allowance covers them.
pub inline fn Counters.add_if_allowed(edit self, pile: Size, count: Size) -> Bool {
  claim @differs_only_in(old self, pile)
  claim @place(pile) == (old self).place(pile) + if result { count } else { 0 }

  allowance = Int(@allowances[pile])
  if allowance < count { return false }
  @allowances[pile] = u16(allowance - count)
  true
}

// Sets a pile's next place, and says how many envelopes may then reach it unnoticed.
pub inline fn Counters.set(edit self, pile: Size, next_place: Size, unnoticed: Size) {
  allowance = u16(min(unnoticed, Int(u16.max_value())))
  @limits[pile] = next_place + Int(allowance)
  @allowances[pile] = allowance
}

pub fn Counters.has_routes(self) -> Bool { not @routes.is_empty() }

pub inline fn Counters.set_route(edit self, code: Code, pass: Size, pile: Size) {
  proved require pass < @pass_count
  claim every each: Code {
    every step in 0..@pass_count {
      @routing().pile(each, step)
        == if @has_routes() and each == code and step == pass {
          pile
        } else {
          (old self).routing().pile(each, step)
        }
    }
  }

  if @has_routes() { @routes[@route_index(code, pass)][pass % 4] = u16(pile) }
}

// Returns the pile that a code's route has for a pass.
pub inline fn Counters.pile(self, code: Code, pass: Size) -> Size {
  claim result == @routing().pile(code, pass)

  if @routes.is_empty() { 0 } else { @routes[@route_index(code, pass)][pass % 4] }
}

pub inline fn Counters.has_allowance(self, code: Code, pass: Size) -> Bool {
  @allowances[@pile(code, pass)] > 0
}

inline fn Counters.route_index(self, code: Code, pass: Size) -> Int {
  Int(code) * ((@pass_count + 3) / 4) + pass / 4
}

// Counts envelopes into all of their piles, and stops at the first that one has no allowance for.
// Returns how many were counted.
pub fn Counters.add_while_allowed(edit self, codes: [ShortCode]) -> Size {
  proved require @routing().has_no_loops() and @allowance(0) == 0
  claim result <= codes.size
  claim every pile in 0..@pile_count() {
    @allowance(pile) == (old self).allowance(pile) - @routing().arrivals(codes, result, pile)
  } by {
    if pile >= most_piles { no_route_is_that_high(@routing(), codes, result, pile) }
  }

  if @routes.is_empty() { return 0 }
  edit allowances = @allowances[..most_piles]
  match @pass_count {
    1 => count_down<1>(codes, @routes, edit allowances)
    2 => count_down<2>(codes, @routes, edit allowances)
    3 => count_down<3>(codes, @routes, edit allowances)
    4 => count_down<4>(codes, @routes, edit allowances)
    else => count_down_long_routes(codes, @routes, @pass_count, edit allowances)
  }
}

proof fn no_route_is_that_high(routing: Routing, codes: [ShortCode], count: Size, pile: Int) {
  require pile >= most_piles
  decreases count
  claim routing.arrivals(codes, count, pile) == 0

  if count > 0 { no_route_is_that_high(routing, codes, count - 1, pile) }
}

// Says whether the first `count` codes have been taken from the allowances.
spec fn are_counted(
  routing: Routing,
  codes: [ShortCode],
  count: Int,
  before: [u16],
  allowances: [u16],
) -> Bool {
  count <= codes.size and allowances.size == before.size and every pile in 0..before.size {
    allowances[pile] == Int(before[pile]) - routing.arrivals(codes, count, pile)
  }
}

fn count_down<passes>(codes: [ShortCode], routes: [Route], edit allowances: [u16]) -> Size {
  require allowances.size == most_piles
  spec routing = Routing { routes, pass_count: passes }
  claim are_counted(routing, codes, result, old allowances, allowances)

  var at: Size = 0
  while at + 4 <= codes.size {
    for step in 0..4 {
      invariant are_counted(routing, codes, at + step, old allowances, allowances)

      if not count_one<passes>(codes[at + step], routes, edit allowances) { return at + step }
    }

    at += 4
  }

  while at < codes.size {
    invariant are_counted(routing, codes, at, old allowances, allowances)

    if not count_one<passes>(codes[at], routes, edit allowances) { return at }
    at += 1
  }

  at
}

inline fn count_one<passes>(code: ShortCode, routes: [Route], edit allowances: [u16]) -> Bool {
  require allowances.size == most_piles
  spec routing = Routing { routes, pass_count: passes }
  claim every pile in 0..allowances.size {
    allowances[pile] == Int((old allowances)[pile]) - Int(result and routing.visits(code, pile))
  }

  route = routes[code]
  var piles = [u16(0); passes], left = [u16(0); passes]
  for pass in 0..passes {
    piles[pass] = route[pass]
    allowance = allowances[route[pass]]
    if allowance == 0 { return false }
    left[pass] = allowance - 1
  }

  for pass in 0..passes { allowances[piles[pass]] = left[pass] }
  true
}

fn count_down_long_routes(
  codes: [ShortCode],
  routes: [Route],
  passes: Size,
  edit allowances: [u16],
) -> Size {
  require allowances.size == most_piles
  spec routing = Routing { routes, pass_count: passes }
  proved require routing.has_no_loops() and allowances[0] == 0
  claim are_counted(routing, codes, result, old allowances, allowances)

  for at, code in codes {
    invariant are_counted(routing, codes, at, old allowances, allowances)

    route = routes.chunk(code, passes.ceil_div(4))
    for pass in 0..passes {
      if allowances[route[pass / 4][pass % 4]] == 0 { return at }
    }

    spec before = allowances
    for pass in 0..passes {
      invariant every pile in 0..most_piles {
        allowances[pile]
          == Int(before[pile]) - Int(any done in 0..pass { routing.pile(code, done) == pile })
      }

      pile = route[pass / 4][pass % 4]
      prove pile == routing.pile(code, pass)
      allowances[pile] -= 1
    }
  }

  codes.size
}
