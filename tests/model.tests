// Compares the switch with a slow, plain one that's written from the rules and shares no code with
// it.

import cellswitch { Cell, Contract, Counts, Endpoint, Limits, Route, Sender, Switch, Verdict }
import random

type PlainRoute {
  route: Route,
  conforming_times: List<Int> = [],
  charged_times: List<Int> = [],
  is_excess_packet: Bool = false,

  // The accepted cells of the packet that's under way.
  packet: List<Cell> = [],
  has_lost_cell: Bool = false,
  heard_at: Int = 0,
  counts: Counts = Counts {},
}

type PlainSwitch {
  limits: Limits,
  routes: List<PlainRoute>,
  first_sequence: u64 = 0,
  queued: List<(Route, Cell)> = [],
  sent: Map<Endpoint, Int> = Map(),
}

fn PlainSwitch.merges(self, route: Route) -> Bool {
  @routes.any(other => other.route.to == route.to and other.route.from != route.from)
}

fn PlainSwitch.used(self) -> Int {
  @queued.size + @routes.sum(state => if @merges(state.route) { state.packet.size } else { 0 })
}

fn PlainSwitch.holds(self, state: PlainRoute) -> Int {
  waiting = if @merges(state.route) { state.packet.size } else { 0 }
  waiting + @queued.count(((route, _)) => route.from == state.route.from)
}

fn PlainSwitch.shared_cells(self) -> Int {
  @routes.sum(state => max(@holds(state) - state.route.reserve, 0))
}

fn PlainSwitch.accepts_packet(self, state: PlainRoute) -> Bool {
  if state.is_excess_packet and state.route.is_urgent { return false }
  if state.route.ceiling is some(ceiling) and @holds(state) >= ceiling {
    if state.route.contract is none or state.is_excess_packet { return false }
  }

  if not state.is_excess_packet and @holds(state) < state.route.reserve { return true }
  @shared_cells()
    < if state.is_excess_packet { @limits.excess_threshold } else { @limits.threshold }
}

fn PlainSwitch.accepts_next_cell(self, state: PlainRoute) -> Bool {
  shared_room = Int(@limits.pool_size) - @routes.sum(other => other.route.reserve)
  @holds(state) < state.route.reserve or @shared_cells() < shared_room
}

// Whether a cell, together with those at `times`, goes beyond the contract in some stretch of time.
fn goes_beyond(route: Route, times: [Int], now: Int) -> Bool {
  contract = route.contract else return false
  for first, start in times {
    with_burst = Int(contract.burst) + (now - start) * contract.cells / contract.ticks
    at_rate = ((now - start + 1) * contract.cells).ceil_div(contract.ticks)
    if times.size - first + 1 > max(with_burst, at_rate) { return true }
  }

  false
}

fn PlainRoute.marks_cell(edit self, now: Int, cell: Cell) -> Bool {
  if cell.is_excess { return false }
  if goes_beyond(@route, @conforming_times, now) { return true }

  @conforming_times.push(now)
  false
}

fn PlainSwitch.advance(edit self, now: Int) {
  for at in 0..@routes.size {
    if @routes[at].packet.is_empty() or not @merges(@routes[at].route) { continue }
    if now - @routes[at].heard_at > @limits.max_silence {
      @routes[at].packet.clear()
      @routes[at].counts.timed_out += 1
    }
  }
}

fn PlainSwitch.receive(edit self, now: Int, port: u16, cell: Cell) -> Verdict {
  @advance(now)
  from = Endpoint { port, circuit: cell.circuit }
  at = @routes.find_where(state => state.route.from == from) else return :no_route
  route = @routes[at].route
  is_marked = @routes[at].marks_cell(now, cell)
  begins_excess_packet =
    cell.is_excess or is_marked or goes_beyond(route, @routes[at].charged_times, now)
  if cell.is_first { @routes[at].is_excess_packet = begins_excess_packet }
  if is_marked { @routes[at].counts.marked_cells += 1 }

  is_whole = not replace(edit @routes[at].has_lost_cell, false)
  follows =
    is_whole and @routes[at].packet.last() is some(last) and last.sequence +% 1 == cell.sequence
  if (cell.is_first or not follows) and not @routes[at].packet.is_empty() {
    @routes[at].packet.clear()
    @routes[at].counts.damaged += 1
  }

  if cell.is_first and not @accepts_packet(@routes[at]) {
    @routes[at].counts.refused += 1
    return :refused
  }

  if not cell.is_first and not follows { return :discarded }

  if route.max_packet_cells is some(most) and @routes[at].packet.size >= most {
    @routes[at].packet.clear()
    @routes[at].counts.too_long += 1
    return :too_long
  }

  if not cell.is_first and not @accepts_next_cell(@routes[at]) {
    @routes[at].packet.clear()
    @routes[at].counts.overflowed += 1
    return :overflowed
  }

  if not @routes[at].is_excess_packet { @routes[at].charged_times.push(now) }
  var kept = Cell { ..cell, is_excess: cell.is_excess or is_marked }
  if cell.is_first and begins_excess_packet and not kept.is_excess {
    kept.is_excess = true
    @routes[at].counts.marked_cells += 1
  }

  @routes[at].packet.push(kept)
  @routes[at].heard_at = now
  if not @merges(route) {
    @queued.push((route, kept))
  } else if cell.is_last {
    for held in @routes[at].packet { @queued.push((route, held)) }
  }

  if cell.is_last {
    @routes[at].packet.clear()
    @routes[at].counts.passed += 1
  }

  :accepted
}

fn PlainSwitch.transmit(edit self, port: u16) -> Cell? {
  urgent_at = @queued.find_where(((route, _)) => route.to.port == port and route.is_urgent)
  at = try (urgent_at else @queued.find_where(((route, _)) => route.to.port == port))
  (Route { to, .. }, cell) = @queued.remove(at)
  sequence = @first_sequence +% u64(@sent.get(to) else 0)
  @sent.increment(to)
  Cell { ..cell, circuit: to.circuit, sequence }
}

fn PlainSwitch.clear_port(edit self, port: u16) -> Int {
  thrown = @queued.filter(((route, _)) => route.to.port == port)
  @queued.retain(((route, _)) => route.to.port != port)
  for at in 0..@routes.size {
    PlainRoute { route, packet, .. } = @routes[at]
    if not @merges(route) and packet.any(cell => thrown.has((route, cell))) {
      @routes[at].has_lost_cell = true
    }
  }

  thrown.size
}

fn up_to(edit rng: random.Rng, most: Int) -> u32 { u32(1 + rng.below(most)) }

fn random_limits(edit rng: random.Rng) -> Limits {
  pool_size = up_to(edit rng, 16)
  threshold = up_to(edit rng, pool_size)
  excess_threshold = u32(rng.below(threshold + 1))
  Limits { pool_size, threshold, excess_threshold, max_silence: rng.below(20) }
}

// Endpoints are few, so that routes often merge or share a port.
fn endpoint(number: Int) -> Endpoint {
  Endpoint { port: u16(number % 2), circuit: u16(number / 2) }
}

fn random_route(edit rng: random.Rng, from: Int) -> Route {
  contract = Contract {
    cells: up_to(edit rng, 3),
    ticks: up_to(edit rng, 12),
    burst: up_to(edit rng, 5),
  }

  Route {
    from: endpoint(from),
    to: endpoint(rng.below(4)),
    contract: if rng.chance(0.7) { contract } else { none },
  }
}

// Gives half of the runs the settings that protect a circuit, and grows the pool by the reserves.
fn protect_some(edit rng: random.Rng, edit limits: Limits, edit routes: List<Route>) {
  if rng.chance(0.5) { return }

  var urgency_of = Map<Endpoint, Bool>()
  for edit route in routes {
    route.reserve = if rng.chance(0.6) { up_to(edit rng, 6) } else { 0 }
    route.ceiling = if rng.chance(0.4) { u32(rng.below(8)) } else { none }
    route.is_urgent = urgency_of.get_or_insert(route.to, rng.chance(0.4))
    route.max_packet_cells = if rng.chance(0.4) { up_to(edit rng, 7) } else { none }
    limits.pool_size += route.reserve
  }
}

fn expect_same_totals(switch: Switch, plain: PlainSwitch) {
  expect switch.used() == plain.used()
  expect switch.shared_used() == plain.shared_cells()
  for state in plain.routes {
    expect switch.counts(state.route.from) == state.counts
    expect switch.used_by(state.route.from) == plain.holds(state)
  }
}

test "the switch agrees with a plain one, cell for cell" (seed: u64) {
  var rng = random.new(seed)
  var limits = random_limits(edit rng)
  var routes = List.filled_by(1 + rng.below(6), from => random_route(edit rng, from))
  protect_some(edit rng, edit limits, edit routes)
  var switch = Switch.new(limits, routes)
  var plain = PlainSwitch { limits, routes: routes.map(route => PlainRoute { route }) }

  // The last sender has no route.
  var senders = List.filled_by(routes.size + 1, from => Sender.new(endpoint(from).circuit))
  var unsent = List.filled(senders.size, List<Cell>()), now = 0
  drain_rate = 0.2 + 0.8 * rng.float()
  clear_rate = if rng.chance(0.5) { 0.05 } else { 0.0 }
  for _ in 0..600 {
    now += rng.below(2)
    from = rng.below(senders.size)
    if unsent[from].is_empty() { unsent[from] = senders[from].cut(rng.bytes(rng.below(300))) }
    cell = Cell { ..unsent[from].remove(0), is_excess: rng.chance(0.05) }

    if rng.chance(0.95) {
      port = endpoint(from).port
      expect switch.receive(now, port, cell) == plain.receive(now, port, cell)
    }

    if rng.chance(drain_rate) {
      port = u16(rng.below(2))
      expect switch.transmit(port) == plain.transmit(port)
    }

    if rng.chance(clear_rate) {
      port = u16(rng.below(3))
      expect switch.clear_port(port) == plain.clear_port(port)
    }

    expect_same_totals(switch, plain)
  }
}

// The test above is small and busy. This one has a fast clock, long silences, large numbers, and a
// link that also repeats cells and loses long runs of them.
test "the switch agrees with a plain one at any scale, over an unruly link" (seed: u64) {
  var rng = random.new(seed)
  step = 1 << rng.below(48)
  var limits = Limits { ..random_limits(edit rng), max_silence: rng.below(20 * step) }
  var routes = List.filled_by(1 + rng.below(6), from => {
    route = random_route(edit rng, from)
    contract =
      route.contract.map(it => Contract { ..it, ticks: it.ticks * u32(min(step, 1 << 28)) })
    Route { from: spread(route.from), to: spread(route.to), contract }
  })

  protect_some(edit rng, edit limits, edit routes)
  first_sequence = u64.max_value() >> rng.below(64)
  var switch = Switch.new(limits, routes, first_sequence)
  var plain = PlainSwitch {
    limits,
    routes: routes.map(route => PlainRoute { route }),
    first_sequence,
  }

  var senders = routes.map(route => Sender.new(route.from.circuit))
  var unsent = List.filled(routes.size, List<Cell>()), now = rng.below(1000 * step)

  // Each circuit's numbers are about to pass a power of two, or to start again from 0.
  var offsets = routes.map(_ => u64.wrap((i128(1) << (8 * up_to(edit rng, 8))) - rng.below(50)))
  for _ in 0..600 {
    from = rng.below(routes.size)
    now += rng.below(2) * step

    // Waits until a packet has one tick left, or none, or has just run out.
    if rng.chance(0.05) {
      now = max(now, plain.routes[from].heard_at + limits.max_silence + rng.between(-1, 1))
    }

    if rng.chance(0.1) {
      switch.advance(now)
      plain.advance(now)
      expect_same_totals(switch, plain)
    }

    if rng.chance(0.02) { offsets[from] +%= u64(1) << rng.below(64) }
    if unsent[from].is_empty() { unsent[from] = senders[from].cut(rng.bytes(rng.below(300))) }
    at = if rng.chance(0.03) { rng.below(unsent[from].size) } else { 0 }
    var cell = if rng.chance(0.03) { copy unsent[from][at] } else { unsent[from].remove(at) }
    cell.sequence +%= offsets[from]
    cell.is_excess = rng.chance(0.05)

    port = routes[from].from.port
    expect switch.receive(now, port, cell) == plain.receive(now, port, cell)
    if rng.chance(0.8) {
      out = routes[rng.below(routes.size)].to.port
      expect switch.transmit(out) == plain.transmit(out)
    }

    if rng.chance(0.01) {
      out = routes[rng.below(routes.size)].to.port
      expect switch.clear_port(out) == plain.clear_port(out)
    }

    expect_same_totals(switch, plain)
  }
}

// Gives endpoints numbers that only differ above their lowest byte.
fn spread(near: Endpoint) -> Endpoint {
  Endpoint { port: near.port * 256, circuit: near.circuit * 256 }
}
