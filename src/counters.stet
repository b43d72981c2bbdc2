// Counts the envelopes that reach each pile. Most envelopes need nothing more done, so a pile is
// given an *allowance* of them, which a tight loop counts down.
import ./block { ShortCode }
import ./part { Code }

// The tight loop numbers piles in 16 bits. With any more, each envelope is counted singly.
const most_piles = 1 << 16

// The piles of up to four passes.
type Route = [u16; 4]

// A pile's next envelope gets the place `limit - allowance`. Each code has a *route* in `routes`,
// which is its pile in each pass. It starts out as pile 0, which must never get an allowance.
pub type Counters {
  limits: List<Size>,
  allowances: List<u16>,
  pass_count: Size,
  routes: List<Route>,
}

// `places` has the place for each pile's next envelope.
pub fn Counters.new(take places: List<Size>, pass_count: Size, code_count: Size) -> Counters {
  allowances = List.filled(max(places.size, most_piles), u16(0))
  route_count = if places.size <= most_piles { code_count * pass_count.ceil_div(4) } else { 0 }
  routes = List<Route>.filled(route_count, [0; 4])
  Counters { limits: places, allowances, pass_count, routes }
}

pub inline fn Counters.next_place(self, pile: Size) -> Int {
  @limits[pile] - Int(@allowances[pile])
}

// Counts envelopes into a pile, and returns true, if its allowance covers them.
pub inline fn Counters.add_if_allowed(edit self, pile: Size, count: Size) -> Bool {
  allowance = Int(@allowances[pile])
  if allowance < count { return false }
  @allowances[pile] = u16(allowance - count)
  true
}

// Sets a pile's next place, and says how many envelopes may then reach it unnoticed.
pub inline fn Counters.set(edit self, pile: Size, next_place: Size, unnoticed: Size) {
  allowance = u16(min(unnoticed, Int(u16.max_value())))
  @limits[pile] = next_place + Int(allowance)
  @allowances[pile] = allowance
}

pub inline fn Counters.set_route(edit self, code: Code, pass: Size, pile: Size) {
  if not @routes.is_empty() { @routes[@route_index(code, pass)][pass % 4] = u16(pile) }
}

// Returns the pile that a code's route has for a pass.
pub inline fn Counters.pile(self, code: Code, pass: Size) -> Size {
  if @routes.is_empty() { 0 } else { @routes[@route_index(code, pass)][pass % 4] }
}

pub inline fn Counters.has_allowance(self, code: Code, pass: Size) -> Bool {
  @allowances[@pile(code, pass)] > 0
}

inline fn Counters.route_index(self, code: Code, pass: Size) -> Int {
  Int(code) * ((@pass_count + 3) / 4) + pass / 4
}

// Counts envelopes into all of their piles, and stops at the first that one has no allowance for.
// Returns how many were counted.
pub fn Counters.add_while_allowed(edit self, codes: [ShortCode]) -> Size {
  if @routes.is_empty() { return 0 }
  edit allowances = @allowances[..most_piles]
  match @pass_count {
    1 => count_down<1>(codes, @routes, edit allowances)
    2 => count_down<2>(codes, @routes, edit allowances)
    3 => count_down<3>(codes, @routes, edit allowances)
    4 => count_down<4>(codes, @routes, edit allowances)
    else => count_down_long_routes(codes, @routes, @pass_count, edit allowances)
  }
}

fn count_down<passes>(codes: [ShortCode], routes: [Route], edit allowances: [u16]) -> Size {
  require allowances.size == most_piles

  var at: Size = 0
  while at + 4 <= codes.size {
    for step in 0..4 {
      if not count_one<passes>(routes[codes[at + step]], edit allowances) { return at + step }
    }

    at += 4
  }

  at + count_down_long_routes(codes[at..], routes, passes, edit allowances)
}

inline fn count_one<passes>(route: Route, edit allowances: [u16]) -> Bool {
  require allowances.size == most_piles

  var piles = [u16(0); passes], left = [u16(0); passes]
  for pass in 0..passes {
    piles[pass] = route[pass]
    allowance = allowances[route[pass]]
    if allowance == 0 { return false }
    left[pass] = allowance - 1
  }

  for pass in 0..passes { allowances[piles[pass]] = left[pass] }
  true
}

fn count_down_long_routes(
  codes: [ShortCode],
  routes: [Route],
  passes: Size,
  edit allowances: [u16],
) -> Size {
  require allowances.size == most_piles

  for at, code in codes {
    route = routes.chunk(code, passes.ceil_div(4))
    for pass in 0..passes {
      if allowances[route[pass / 4][pass % 4]] == 0 { return at }
    }

    for pass in 0..passes { allowances[route[pass / 4][pass % 4]] -= 1 }
  }

  codes.size
}
