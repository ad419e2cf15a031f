// The definitions that the switch's claims are written in. None of this is built.

part of switch

// All that a switch knows about one route.
pub spec data RouteState {
  to: Endpoint? = none,
  is_merging: Bool = false,
  contract: Contract? = none,
  reserve: u32 = 0,
  ceiling: u32? = none,
  is_urgent: Bool = false,
  max_packet_cells: Positive? = none,

  // The times of the cells that were within the contract.
  admitted: List<Tick> = [],

  // The times of the cells that were charged to the circuit.
  charged: List<Tick> = [],

  // The packet that has been let in, and has yet to be counted.
  packet: PacketState = :idle,

  // The cells of a merging packet that's under way, and when the latest of them arrived.
  held: List<Cell> = [],
  heard_at: Tick? = none,
  counts: Tally = Tally {},
}

// These two are input.stet's CurrentPacket and Progress, with a count that has no limits.
pub spec type PacketState = idle | under_way(ProgressState) | cut_short
pub spec data ProgressState { expected: u64, cells_left: Int?, is_excess_packet: Bool }

// Counts with no upper limit.
pub spec data Tally {
  passed: Int = 0,
  refused: Int = 0,
  overflowed: Int = 0,
  too_long: Int = 0,
  damaged: Int = 0,
  timed_out: Int = 0,
  marked_cells: Int = 0,
}

pub spec fn tally(counts: Counts) -> Tally {
  Counts { passed, refused, overflowed, too_long, damaged, timed_out, marked_cells } = counts
  Tally { passed, refused, overflowed, too_long, damaged, timed_out, marked_cells }
}

// The state of the route that starts at an endpoint. It's blank if there's no such route.
pub spec fn Switch.state(self, from: Endpoint) -> RouteState {
  if @directory.get(from) is some(index) { @input_state(index) } else { RouteState {} }
}

// A route's state in a new switch.
pub spec fn first_state(route: Route, routes: [Route]) -> RouteState {
  Route { to, contract, reserve, ceiling, is_urgent, max_packet_cells, .. } = route
  RouteState {
    to,
    is_merging: merges(routes, to),
    contract,
    reserve,
    ceiling,
    is_urgent,
    max_packet_cells,
  }
}

// What a route's state will be at a time, if none of the route's cells arrives before then.
pub spec fn Switch.state_at(self, from: Endpoint, now: Tick) -> RouteState {
  @state(from).at(now, @limits)
}

// How many cells the switch will hold at a time, if none comes or goes before then.
pub spec fn Switch.used_at(self, now: Tick) -> Int {
  range_list(0, @inputs.size).sum(index => @input_state_at(index, now).held.size)
    + @lanes.sum(lane => lane.cells.size)
}

// How many of those will be beyond their routes' reserves.
pub spec fn Switch.shared_used_at(self, now: Tick) -> Int {
  range_list(0, @inputs.size)
    .sum(index => @input_state_at(index, now).shared_cells(@input_queued(index)))
}

// How many of the queued cells came in by a route.
pub spec fn Switch.queued_from(self, from: Endpoint) -> Int {
  if @directory.get(from) is some(index) { @input_queued(index) } else { 0 }
}

// The cells that are waiting to leave by a port, in order. The urgent ones come first.
pub spec fn Switch.queued(self, port: Port) -> [Cell] { @lane(port, true) + @lane(port, false) }

// A port's urgent or ordinary cells, in the order that they were queued.
pub spec fn Switch.lane(self, port: Port, is_urgent: Bool) -> [Cell] {
  if @lanes.get(lane_index(port, is_urgent)) is some(lane) { lane.cells } else { [] }
}

// Where the cell at a position in one of those queues came in.
pub spec fn Switch.origin(self, port: Port, is_urgent: Bool, at: Int) -> Endpoint? {
  lane = try @lanes.get(lane_index(port, is_urgent))
  @routes.get(try lane.sources.get(at))?.from
}

// The number that the next cell to leave on a circuit will have.
pub spec fn Switch.next_sequence(self, to: Endpoint) -> u64 {
  @numbering.next_on(to) else @first_sequence
}

// A merging packet is dropped once it has been silent for longer than `max_silence`. Nothing else
// changes with time.
pub spec fn RouteState.at(self, now: Tick, limits: Limits) -> RouteState {
  if @heard_at is some(heard_at) and now - heard_at > limits.max_silence {
    counts = Tally { ..@counts, timed_out: @counts.timed_out + 1 }
    RouteState { ..self, packet: :idle, held: [], heard_at: none, counts }
  } else {
    self
  }
}

// Policing marks a cell only if it isn't marked yet, and it goes beyond the route's contract.
pub spec fn RouteState.marks(self, cell: Cell, now: Tick) -> Bool {
  not cell.is_excess and @contract is some(contract) and not fits(contract, @admitted, now)
}

// A packet is excess if its first cell is marked, here or earlier, or goes beyond the contract
// together with the cells that were charged.
pub spec fn RouteState.begins_excess_packet(self, cell: Cell, now: Tick) -> Bool {
  is_overdrawn = @contract is some(contract) and not fits(contract, @charged, now)
  cell.is_excess or @marks(cell, now) or is_overdrawn
}

// Whether a cell has a mark once it's accepted. A first cell does exactly if its packet is excess.
pub spec fn RouteState.leaves_marked(self, cell: Cell, now: Tick) -> Bool {
  if cell.is_first { @begins_excess_packet(cell, now) } else { cell.is_excess or @marks(cell, now) }
}

// Whether a route's own settings refuse a new packet, when `queued` of its cells are queued.
pub spec fn RouteState.rules_out(self, cell: Cell, now: Tick, queued: Int) -> Bool {
  is_at_ceiling = @ceiling is some(ceiling) and queued >= ceiling
  if @begins_excess_packet(cell, now) {
    is_at_ceiling or @is_urgent
  } else {
    is_at_ceiling and @contract is none
  }
}

// How far the packet that's under way has got, if there is one.
pub spec fn RouteState.progress(self) -> ProgressState? {
  if @packet is :under_way(progress) { progress } else { none }
}

// Whether a cell is the next one of the packet that's under way.
pub spec fn RouteState.expects(self, cell: Cell) -> Bool {
  not cell.is_first and @progress()?.expected == cell.sequence
}

// Whether the packet that's under way has all the cells that its route allows.
pub spec fn RouteState.is_at_limit(self) -> Bool {
  @packet is :under_way(progress) and progress.cells_left == 0
}

// How many of a route's cells are shared, when `queued` of them are queued.
pub spec fn RouteState.shared_cells(self, queued: Int) -> Int {
  beyond(queued + @held.size, @reserve)
}

// What to do with a cell that arrives at a port.
pub spec fn Switch.verdict(self, now: Tick, port: Port, cell: Cell) -> Verdict {
  from = Endpoint { port, circuit: cell.circuit }
  @state_at(from, now)
    .verdict(cell, now, @shared_used_at(now), @limits, @queued_from(from), total_reserve(@routes))
}

// What to do with a cell, when the switch holds `shared_used` shared cells, the route has `queued`
// cells queued, and all of the reserves add up to `reserved`.
pub spec fn RouteState.verdict(
  self,
  cell: Cell,
  now: Tick,
  shared_used: Int,
  limits: Limits,
  queued: Int,
  reserved: Int,
) -> Verdict {
  if @to is none { return :no_route }

  // A new packet first frees whatever is held of the one before it.
  if cell.is_first {
    if @rules_out(cell, now, queued) { return :refused }

    is_excess_packet = @begins_excess_packet(cell, now)
    if not is_excess_packet and queued < @reserve { return :accepted }

    freed = @shared_cells(queued) - beyond(queued, @reserve)
    threshold = if is_excess_packet { limits.excess_threshold } else { limits.threshold }
    return if shared_used - freed < threshold { :accepted } else { :refused }
  }

  if not @expects(cell) {
    :discarded
  } else if @is_at_limit() {
    :too_long
  } else if queued + @held.size < @reserve or shared_used < limits.pool_size - reserved {
    :accepted
  } else {
    :overflowed
  }
}

// The cells of its packet that the switch has yet to queue, once it has accepted this one. Only
// the cell's circuit and its mark can change.
pub spec fn RouteState.unqueued(self, cell: Cell, now: Tick) -> [Cell] {
  to = @to else return []
  forwarded = Cell { ..cell, circuit: to.circuit, is_excess: @leaves_marked(cell, now) }
  if cell.is_first { [forwarded] } else { @held + [forwarded] }
}

// The cells that join a port's queue because of this one. A merging packet joins it in one piece.
pub spec fn RouteState.released(
  self,
  cell: Cell,
  now: Tick,
  verdict: Verdict,
  port: Port,
) -> [Cell] {
  is_ready = verdict is :accepted and (cell.is_last or not @is_merging)
  if is_ready and @to?.port == port { @unqueued(cell, now) } else { [] }
}

// What a route's state becomes when a cell gets this verdict.
pub spec fn RouteState.after(self, cell: Cell, now: Tick, verdict: Verdict) -> RouteState {
  is_marked = if verdict is :accepted {
    not cell.is_excess and @leaves_marked(cell, now)
  } else {
    @marks(cell, now)
  }

  is_admitted = @contract is not none and not cell.is_excess and not @marks(cell, now)
  joined = if verdict is :accepted { @progress_before(cell, now) } else { none }
  is_charged = @contract is not none and joined is some(progress) and not progress.is_excess_packet
  goes_on = verdict is :accepted and not cell.is_last
  is_damaged = @packet is not :idle and not @expects(cell)
  RouteState {
    ..self,
    admitted: if is_admitted { @admitted + [now] } else { @admitted },
    charged: if is_charged { @charged + [now] } else { @charged },
    packet: if joined is some(progress) { progress.after(cell) } else { :idle },
    held: if goes_on and @is_merging { @unqueued(cell, now) } else { [] },
    heard_at: if goes_on and @is_merging { now } else { none },
    counts: Tally {
      passed: @counts.passed + Int(verdict is :accepted and cell.is_last),
      refused: @counts.refused + Int(verdict is :refused),
      overflowed: @counts.overflowed + Int(verdict is :overflowed),
      too_long: @counts.too_long + Int(verdict is :too_long),
      damaged: @counts.damaged + Int(is_damaged),
      timed_out: @counts.timed_out,
      marked_cells: @counts.marked_cells + Int(is_marked),
    },
  }
}

// How far a cell's packet had got before it. A first cell's is a new packet.
spec fn RouteState.progress_before(self, cell: Cell, now: Tick) -> ProgressState? {
  if not cell.is_first { return @progress() }

  ProgressState {
    expected: cell.sequence,
    cells_left: @max_packet_cells,
    is_excess_packet: @begins_excess_packet(cell, now),
  }
}

// What becomes of a packet when its next cell is accepted.
spec fn ProgressState.after(self, cell: Cell) -> PacketState {
  if cell.is_last { return :idle }

  cells_left = @cells_left.map(left => left - 1)
  :under_way(ProgressState { ..self, expected: cell.sequence +% 1, cells_left })
}

// What a route's state becomes when `count` of its queued cells are thrown away, and none is left.
// If a packet that doesn't merge is under way, its latest cell was one of them.
pub spec fn RouteState.after_losing(self, count: Int) -> RouteState {
  if count > 0 and @packet is :under_way(_) and not @is_merging {
    RouteState { ..self, packet: :cut_short }
  } else {
    self
  }
}

// The rest is private. It ties the terms above to the fields that the switch really keeps.

spec fn Switch.input_state(self, index: Int) -> RouteState {
  input = @inputs.get(index) else return RouteState {}
  RouteState {
    to: input.to,
    is_merging: input.is_merging,
    contract: input.policer?.contract,
    reserve: @routes[index].reserve,
    ceiling: input.ceiling,
    is_urgent: input.is_urgent,
    max_packet_cells: input.max_packet_cells,
    admitted: if input.policer is some(policer) { policer.admitted } else { [] },
    charged: if input.account is some(account) { account.charged } else { [] },
    packet: packet_state(input.packet),
    held: input.held.cells,
    heard_at: @holding.times[index],
    counts: tally(input.counts),
  }
}

spec fn packet_state(packet: CurrentPacket) -> PacketState {
  match packet {
    :idle => :idle
    :under_way(progress) => :under_way(progress_state(progress))
    :cut_short => :cut_short
  }
}

spec fn progress_state(progress: Progress) -> ProgressState {
  Progress { expected, cells_left, is_excess_packet } = progress
  ProgressState { expected, cells_left, is_excess_packet }
}

spec fn Switch.input_state_at(self, index: Int, now: Tick) -> RouteState {
  @input_state(index).at(now, @limits)
}

spec fn Switch.input_queued(self, index: Int) -> Int { count_queued(@lanes, @routes, index) }

// How many of the queued cells came in by the route at `index`. They can only be in its own lane.
spec fn count_queued(lanes: [Queue], routes: [Route], index: Int) -> Int {
  route = routes.get(index) else return 0
  lane = lanes.get(lane_index(route.to.port, route.is_urgent)) else return 0
  lane.sources.count(source => source == index)
}

// Whether each cell of the lane at `at` came in by a route that leads there, on that cell's
// circuit.
spec fn follows_routes(lane: Queue, at: Int, routes: [Route]) -> Bool {
  every position, source in lane.sources {
    routes.get(source) is some(route)
      and lane_index(route.to.port, route.is_urgent) == at
      and lane.cells.get(position)?.circuit == route.to.circuit
  }
}

// Whether the switch has dealt with a cell at this input as the rules say, and done nothing else.
spec fn Switch.has_handled(self, before: Switch, index: Int, cell: Cell, verdict: Verdict) -> Bool {
  was = before.input_state(index)
  to = was.to else return false
  verdict == was.verdict(
    cell,
    @now,
    before.shared_used(),
    @limits,
    before.input_queued(index),
    total_reserve(@routes),
  )
    and @input_state(index) == was.after(cell, @now, verdict)
    and @used()
      == before.used()
        + Int(verdict is :accepted)
        - if verdict is :accepted and not cell.is_first { 0 } else { was.held.size }
    and @shared_used() - @input_state(index).shared_cells(@input_queued(index))
      == before.shared_used() - was.shared_cells(before.input_queued(index))
    and @has_queued(before, index, was.released(cell, @now, verdict, to.port))
    and @is_same_except(before, index)
}

// Whether an input's lane has gained these cells from it, and no other lane has changed.
spec fn Switch.has_queued(self, before: Switch, index: Int, cells: [Cell]) -> Bool {
  route = before.routes.get(index) else return false
  at = lane_index(route.to.port, route.is_urgent)
  was = before.lanes.get(at) else return false
  lane = @lanes.get(at) else return false
  @lanes == before.lanes.with_item_at(at, lane)
    and lane.cells == was.cells + cells
    and (every position, source in lane.sources {
      if position < was.sources.size { source == was.sources[position] } else { source == index }
    })
    and every other in 0..@inputs.size {
      @input_queued(other)
        == before.input_queued(other) + if other == index { cells.size } else { 0 }
    }
}

// Whether nothing has happened but that cells were thrown away from the lane at `at`.
spec fn Switch.has_only_lost_cells(self, before: Switch, at: Int) -> Bool {
  was = before.lanes.get(at) else return false
  lane = @lanes.get(at) else return false
  @lanes == before.lanes.with_item_at(at, lane)
    and @used() == before.used() - was.cells.size + lane.cells.size
    and @now == before.now
    and @limits == before.limits
    and @routes == before.routes
    and @first_sequence == before.first_sequence
    and @has_tables_of(before)
    and every index in 0..@inputs.size {
      lost = before.input_queued(index) - @input_queued(index)
      lost >= 0 and @input_state(index) == before.input_state(index).after_losing(lost)
    }
}

// What a route's state becomes when its packet is dropped.
spec fn RouteState.dropped(self, reason: DropReason) -> RouteState {
  counts = Tally {
    ..@counts,
    overflowed: @counts.overflowed + Int(reason is :overflowed),
    too_long: @counts.too_long + Int(reason is :too_long),
    damaged: @counts.damaged + Int(reason is :damaged),
    timed_out: @counts.timed_out + Int(reason is :timed_out),
  }

  RouteState { ..self, packet: :idle, held: [], heard_at: none, counts }
}

// Whether nothing has changed but one input and what's in the queues.
spec fn Switch.is_same_except(self, before: Switch, index: Int) -> Bool {
  @now == before.now
    and @limits == before.limits
    and @routes == before.routes
    and @has_tables_of(before)
    and every other in 0..@inputs.size {
      other == index or @input_state(other) == before.input_state(other)
    }
}

// Whether routes are found as before, and no outgoing number has been used.
spec fn Switch.has_tables_of(self, before: Switch) -> Bool {
  identical(@directory, before.directory) and identical(@numbering, before.numbering)
}
