// Forwards cells from circuit to circuit, and drops whole packets when it's crowded.

part switch_lemmas, switch_terms

import ./cell { Cell }
import ./config { ConfigError, Endpoint, Limits, Port, Route, are_valid, merges, total_reserve }
import ./directory { Directory }
import ./input { CurrentPacket, DropReason, Input, Progress, inputs_for }
import ./lanes { lane_index, lanes_for }
import ./numbering { Numbering }
import ./outcome { Counts, Verdict, add_one }
import ./policer { Contract, Positive, Tick, account_is_full, fits }
import ./pool { Pool, Queue, Source }
import ./recency { Recency }
import ./room { Room, beyond }

pub type Switch {
  pub readonly limits: Limits,
  pub readonly routes: ProofOnly<List<Route>>,
  first_sequence: ProofOnly<u64>,

  // The latest time that the switch was given.
  pub readonly now: Tick = 0,
  pool: Pool,
  room: Room,
  inputs: List<Input>,
  directory: Directory,
  numbering: Numbering,

  // The outgoing queues. Each port has an urgent one and an ordinary one.
  lanes: List<Queue>,

  // The inputs that hold part of a merging packet.
  holding: Recency,
}
  claim @pool.capacity == @limits.pool_size
  claim are_valid(@limits, @routes)
  claim every method {
    @limits == old @limits and @routes == old @routes and @first_sequence == old @first_sequence
  }
  // The inputs and the tables say what the routes do.
  claim @inputs.size == @routes.size <= 1 << 32
  claim every index, input in @inputs { input.is_for(@routes[index], @routes) }
  claim @directory.lists(@routes) and @numbering.covers(@routes)
  claim @lanes.size % 2 == 0
  claim every route in @routes { lane_index(route.to.port, true) < @lanes.size }
  // Each cell is where its route leads, and so on a circuit that its port can number.
  claim every input in @inputs {
    every cell in input.held.cells { cell.circuit == input.to.circuit }
  }
  claim every index, input in @inputs {
    every source in input.held.sources { source == index }
  }
  claim every at, lane in @lanes { follows_routes(lane, at, @routes) }
  // The pool has the inputs' queues and then the lanes, and holds no cell that isn't in one.
  claim @pool.queues.size == @inputs.size + @lanes.size
  claim every index, input in @inputs { @pool.queues[index] == input.held }
  claim every at, lane in @lanes { @pool.queues[@inputs.size + at] == lane }
  claim @pool.used
    == @inputs.sum(input => input.held.cells.size) + @lanes.sum(lane => lane.cells.size)
  // The room has each route's reserve, and counts each cell for the route that it came in by.
  claim @room.capacity == @limits.pool_size and @room.used() == @pool.used
  claim @room.shared_size == @limits.pool_size - total_reserve(@routes)
  claim @room.holdings.size == @inputs.size
  claim every index, input in @inputs {
    @room.holdings[index].reserve == @routes[index].reserve
      and @room.holdings[index].used == input.held.cells.size + count_queued(@lanes, @routes, index)
  }
  // Only a merging packet that's under way holds cells back, and every such packet is being timed.
  claim @holding.times.size == @inputs.size
  claim every index, input in @inputs {
    if input.is_merging and input.packet is :under_way(_) {
      @holding.times[index] is some(heard_at) and heard_at <= @now
    } else {
      @holding.times[index] is none and input.held.cells.size == 0
    }
  }

// Makes a switch with these routes. It takes all of its memory now. Each outgoing circuit's cells
// are numbered from `first_sequence`. If it replaces a switch, start it above every number that
// those circuits have used, or parts of two packets can be joined.
pub fn Switch.new(limits: Limits, routes: [Route], first_sequence: u64 = 0) -> Switch
    fails ConfigError {
  claim never panics
  claim succeeds == are_valid(limits, routes)
  claim if succeeds {
    result.limits == limits and result.routes == routes and result.used() == 0 and result.now == 0
  }

  // It starts with just these routes, and nothing has happened on them.
  claim if succeeds {
    (every route in routes { result.state(route.from) == first_state(route, routes) })
      and (every from: Endpoint {
        result.state(from) == RouteState {} or any route in routes { route.from == from }
      })
  }

  claim if succeeds {
    (every port: Port { result.queued(port).size == 0 })
      and (every from: Endpoint { result.queued_from(from) == 0 })
      and every to: Endpoint { result.next_sequence(to) == first_sequence }
  }

  config.validate(limits, routes)

  inputs = inputs_for(routes)
  lanes = lanes_for(routes, first_id: routes.size)
  switch = Switch {
    limits,
    routes: proof_only(routes),
    first_sequence: proof_only(first_sequence),
    pool: Pool.new(limits.pool_size, inputs.size + lanes.size),
    room: Room.new(limits.pool_size, routes.map(route => route.reserve)),
    inputs,
    directory: Directory.new(routes),
    numbering: Numbering.new(routes, first_sequence),
    lanes,
    holding: Recency.new(routes.size),
  }

  proof inputs_are_found(switch)
  switch
}

// How many cells the switch holds.
pub fn Switch.used(self) -> Size { @pool.used }

// How many of those are beyond their routes' reserves.
pub fn Switch.shared_used(self) -> Size { @room.shared_used }

// Returns how many cells the route that starts at an endpoint holds, queued or waiting to merge, if
// there is such a route.
pub fn Switch.used_by(self, from: Endpoint) -> Size? {
  claim if result is some(used) { used == @state(from).held.size + @queued_from(from) }
  claim (result is none) == (@state(from).to is none)

  @room.holdings[try @directory.get(from)].used
}

// Returns the counts for the route that starts at an endpoint, if there is one.
pub fn Switch.counts(self, from: Endpoint) -> Counts? {
  claim if result is some(counts) { tally(counts) == @state(from).counts }
  claim (result is none) == (@state(from).to is none)

  @inputs[try @directory.get(from)].counts
}

// Takes in a cell that has arrived at a port. Time can't go backward from one call to the next.
pub fn Switch.receive(edit self, now: Tick, port: Port, cell: Cell) -> Verdict {
  require now >= @now
  claim terminates
  claim never panics except [add_one, account_is_full]

  spec from = Endpoint { port, circuit: cell.circuit }
  spec was = (old self).state_at(from, now)
  spec has_reserve = ((old self).used_by(from) else 0) < was.reserve

  // The verdict, and all that follows from it, are exactly as switch_terms.stet defines them.
  claim result == (old self).verdict(now, port, cell)
  claim @state(from) == was.after(cell, now, result)
  claim every out: Port {
    @lane(out, was.is_urgent)
        == (old self).lane(out, was.is_urgent) + was.released(cell, now, result, out)
      and @lane(out, not was.is_urgent) == (old self).lane(out, not was.is_urgent)
  }

  // The cells that it queues count for this route, and the other cells keep their routes.
  claim every out: Port {
    every is_urgent: Bool {
      every at in 0..@lane(out, is_urgent).size {
        @origin(out, is_urgent, at) == ((old self).origin(out, is_urgent, at) else from)
      }
    }
  }

  claim if was.to is some(to) {
    @queued_from(from)
      == (old self).queued_from(from) + was.released(cell, now, result, to.port).size
  }

  // To every other circuit, it's only the passing of time.
  claim every other: Endpoint {
    other == from or @state(other) == (old self).state_at(other, now)
  }

  claim every other: Endpoint {
    other == from or @queued_from(other) == (old self).queued_from(other)
  }

  claim every to: Endpoint { @next_sequence(to) == (old self).next_sequence(to) }
  claim @now == now

  // A new packet never takes the shared cells above the threshold.
  claim if cell.is_first and result is :accepted {
    @shared_used() <= @limits.threshold or (@used_by(from) else 0) <= was.reserve
  }

  // An excess one needs an ordinary route, and fewer other shared cells than `excess_threshold`.
  claim if cell.is_first and result is :accepted and was.begins_excess_packet(cell, now) {
    is_shared = (@used_by(from) else 0) > was.reserve
    not was.is_urgent and @shared_used() - Int(is_shared) < @limits.excess_threshold
  }

  // A new packet is only refused if the switch is crowded, or its route's own settings rule it out.
  claim if cell.is_first and was.to is not none and result is not :accepted {
    result is :refused
      and (@shared_used() >= @limits.excess_threshold
        or was.rules_out(cell, now, @queued_from(from)))
  }

  // A reserve lets in any packet that isn't excess, unless the route's own ceiling rules it out.
  claim if cell.is_first and has_reserve and not was.begins_excess_packet(cell, now) {
    result is :accepted or was.rules_out(cell, now, (old self).queued_from(from))
  }

  // A packet that's under way goes on, up to its limit, while there's any room that its route may
  // use.
  claim if was.expects(cell)
      and not was.is_at_limit()
      and (has_reserve or (old self).shared_used() < @limits.pool_size - total_reserve(@routes)) {
    result is :accepted
  }

  // Once a packet has lost a cell, here or earlier, its other cells get no room.
  claim if not cell.is_first and not was.expects(cell) { result is not :accepted }
  claim if result is not :accepted { @used() <= (old self).used() }

  @advance(now)
  index = @directory.get(Endpoint { port, circuit: cell.circuit }) else return :no_route
  if cell.is_first { @start_packet(index, cell) } else { @continue_packet(index, cell) }
}

// Moves the clock on, and drops the merging packets that have been silent for too long. `receive`
// does this itself, so it's only needed to bring an idle switch up to date.
pub fn Switch.advance(edit self, now: Tick) {
  require now >= @now
  claim never panics except [add_one]

  // It drops every packet that has been silent for too long, and changes nothing else.
  claim every from: Endpoint { @state(from) == (old self).state_at(from, now) }
  claim @has_tables_of(old self) and identical(@lanes, old @lanes)
  claim @now == now and @used() == (old self).used_at(now) and @used() <= (old self).used()
  claim @shared_used() == (old self).shared_used_at(now) <= (old self).shared_used()

  @now = now
  while @holding.oldest_before(now - @limits.max_silence) is some(index) {
    invariant @now == now and @has_tables_of(old self) and @used() <= (old self).used()
    invariant @limits == old @limits and @routes == old @routes
    invariant identical(@lanes, old @lanes) and @shared_used() <= (old self).shared_used()
    invariant every at in 0..@inputs.size {
      @input_state_at(at, now) == (old self).input_state_at(at, now)
    }

    decreases @holding.times.count(time => time is not none)

    spec times = @holding.times
    @drop_packet(index, :timed_out)
    prove @holding.times == times.with_item_at(index, none)
  }

  prove every at in 0..@inputs.size { @input_state(at) == (old self).input_state_at(at, now) }
  proof totals_after_waiting(old self, self, now)
}

fn Switch.start_packet(edit self, index: Size, arrived: Cell) -> Verdict {
  proved require index < @inputs.size and arrived.is_first
  claim @has_handled(old self, index, arrived, result)

  if @inputs[index].packet is not :idle { @drop_packet(index, :damaged) }

  var cell = arrived
  @inputs[index].police(edit cell, @now)
  is_excess_packet = @inputs[index].begins_excess_packet(cell, @now)
  if not @lets_in(index, is_excess_packet) {
    @inputs[index].count_refusal()
    return :refused
  }

  // A later switch has only the first cell's mark to tell it that the packet is excess.
  if is_excess_packet { @inputs[index].mark(edit cell) }
  cells_left = @inputs[index].max_packet_cells
  @store(index, cell, Progress { expected: cell.sequence, cells_left, is_excess_packet })
  :accepted
}

// Whether a new packet may begin at an input.
fn Switch.lets_in(self, index: Size, is_excess_packet: Bool) -> Bool {
  proved require index < @inputs.size

  input = @inputs[index]
  if input.is_urgent and is_excess_packet { return false }

  is_at_ceiling = input.ceiling is some(ceiling) and @room.holdings[index].used >= ceiling
  is_within_contract = not is_excess_packet and input.account is not none
  if is_at_ceiling and not is_within_contract { return false }
  if not is_excess_packet and @room.has_reserve_for(index) { return true }

  threshold = if is_excess_packet { @limits.excess_threshold } else { @limits.threshold }
  @room.shared_used < threshold
}

fn Switch.continue_packet(edit self, index: Size, arrived: Cell) -> Verdict {
  proved require index < @inputs.size and not arrived.is_first
  claim @has_handled(old self, index, arrived, result)

  var cell = arrived
  @inputs[index].police(edit cell, @now)
  progress = @inputs[index].continued_by(cell) else {
    if @inputs[index].packet is not :idle { @drop_packet(index, :damaged) }
    return :discarded
  }

  if progress.cells_left == 0 {
    @drop_packet(index, :too_long)
    return :too_long
  }

  if not @room.has_space_for(index) {
    @drop_packet(index, :overflowed)
    return :overflowed
  }

  @store(index, cell, progress)
  :accepted
}

// Keeps a cell that has been accepted. `progress` is how far its packet had got before it.
fn Switch.store(edit self, index: Size, cell: Cell, progress: Progress) {
  proved require index < @inputs.size and @room.has_space_for(index) and progress.cells_left != 0

  spec was = (old self).input_state(index)
  spec cells = was.held + [Cell { ..cell, circuit: (old @routes)[index].to.circuit }]
  spec is_held = was.is_merging and not cell.is_last
  spec is_charged = not progress.is_excess_packet and was.contract is not none

  claim @input_state(index) == RouteState {
    ..was,
    charged: if is_charged { was.charged + [@now] } else { was.charged },
    packet: progress_state(progress).after(cell),
    held: if is_held { cells } else { [] },
    heard_at: if is_held { @now } else { none },
    counts: Tally { ..was.counts, passed: was.counts.passed + Int(cell.is_last) },
  }

  claim @has_queued(old self, index, if is_held { [] } else { cells })
  claim @room.has_changed(old @room, index, 1) and @is_same_except(old self, index)

  @room.occupy(index)
  edit input = @inputs[index]
  edit outgoing = @lanes[lane_index(input.to.port, input.is_urgent)]
  input.accept(cell, progress, @now)

  forwarded = Cell { ..cell, circuit: input.to.circuit }
  if not input.is_merging {
    @pool.push(edit outgoing, forwarded, Source(index))
    return
  }

  @pool.push(edit input.held, forwarded, Source(index))
  if cell.is_last {
    spec earlier = outgoing.sources
    spec moved = input.held.sources
    proof counts_after_joining(earlier, moved, index)
    @pool.move_all(edit input.held, edit outgoing)
    @holding.remove(index)
  } else {
    @holding.touch(index, @now)
  }
}

// Gives up on an input's current packet, and frees what's held of it.
fn Switch.drop_packet(edit self, index: Size, reason: DropReason) {
  proved require index < @inputs.size
  claim @input_state(index) == (old self).input_state(index).dropped(reason)
  claim @room.has_changed(old @room, index, -(old self).input_state(index).held.size)
  claim identical(@lanes, old @lanes) and @is_same_except(old self, index)
  claim @holding.times == (old @holding.times).with_item_at(index, none)

  edit input = @inputs[index]
  input.drop_packet(reason)
  @room.release(index, input.held.size)
  @pool.clear(edit input.held)
  @holding.remove(index)
}

// Returns the next cell to leave by a port. Call it each time that the port's link can take one.
pub fn Switch.transmit(edit self, port: Port) -> Cell? {
  spec waiting = (old self).queued(port)
  spec has_urgent = (old self).lane(port, true).size > 0

  claim never panics

  // The cell at the front leaves, unchanged but for its number, which is its circuit's next one.
  claim if waiting.first() is some(front) {
    to = Endpoint { port, circuit: front.circuit }
    result == Cell { ..front, sequence: (old self).next_sequence(to) }
      and @queued(port) == waiting[1..]
      and @used() == (old self).used() - 1
  } else {
    result is none and @queued(port) == waiting and @used() == (old self).used()
  }

  claim every to: Endpoint {
    @next_sequence(to)
      == (old self).next_sequence(to) +% u64(Int(to.port == port and result?.circuit == to.circuit))
  }

  // It's an ordinary cell only if no urgent one is queued, and the other queues don't change.
  claim every other: Port {
    every is_urgent: Bool {
      before = (old self).lane(other, is_urgent)
      is_served = other == port and is_urgent == has_urgent and result is not none
      @lane(other, is_urgent) == if is_served { before[1..] } else { before }
    }
  }

  // It stops counting for the route that it came in by, and the other cells keep their routes.
  claim every from: Endpoint {
    @queued_from(from)
      == (old self).queued_from(from) - Int((old self).origin(port, has_urgent, 0) == from)
  }

  claim every other: Port {
    every is_urgent: Bool {
      gone = (old self).lane(other, is_urgent).size - @lane(other, is_urgent).size
      every at in 0..@lane(other, is_urgent).size {
        @origin(other, is_urgent, at) == (old self).origin(other, is_urgent, at + gone)
      }
    }
  }

  claim every other: Port { other == port or @queued(other) == (old self).queued(other) }
  claim every from: Endpoint { @state(from) == (old self).state(from) }
  claim @now == old @now

  if not @has_lanes_for(port) { return none }
  edit lane = @lanes[lane_index(port, is_urgent: @lanes[lane_index(port, true)].size > 0)]
  index = try @pool.first_source(lane)
  @room.release(index, 1)
  cell = try @pool.pop(edit lane)

  // Numbering the cells afresh hides those that were dropped here. That's safe, since a drop takes
  // the rest of the packet with it, and what went before has no last cell.
  Cell { ..cell, sequence: @numbering.take_next(index) }
}

// Throws away every cell that's queued on a port, and returns how many. Call it when the port's
// link has failed. A packet that's still arriving can't go on if it loses a cell this way.
pub fn Switch.clear_port(edit self, port: Port) -> Size {
  claim terminates
  claim never panics

  // The port has nothing to send, and all the room that its cells took is free.
  claim result == (old self).queued(port).size and @queued(port).size == 0
  claim @used() == (old self).used() - result
  claim every from: Endpoint {
    @queued_from(from)
      == if @state(from).to?.port == port { 0 } else { (old self).queued_from(from) }
  }

  // The other ports keep their cells, and those keep their routes.
  claim every other: Port {
    every is_urgent: Bool {
      other == port
        or (@lane(other, is_urgent) == (old self).lane(other, is_urgent)
          and every at in 0..@lane(other, is_urgent).size {
            @origin(other, is_urgent, at) == (old self).origin(other, is_urgent, at)
          })
    }
  }

  // Nothing else changes, except that a packet that has lost a cell is cut short.
  claim every from: Endpoint {
    lost = (old self).queued_from(from) - @queued_from(from)
    @state(from) == (old self).state(from).after_losing(lost)
  }

  claim every to: Endpoint { @next_sequence(to) == (old self).next_sequence(to) }
  claim @now == old @now

  if not @has_lanes_for(port) { return 0 }
  @clear_lane(lane_index(port, true)) + @clear_lane(lane_index(port, false))
}

fn Switch.clear_lane(edit self, at: Size) -> Size {
  proved require at < @lanes.size
  claim terminates
  claim result == (old @lanes)[at].cells.size and @lanes[at].cells.size == 0
  claim @has_only_lost_cells(old self, at)

  count = @lanes[at].size
  while @pool.first_source(@lanes[at]) is some(index) {
    invariant @has_only_lost_cells(old self, at)
    decreases @lanes[at].size

    spec before = self
    _ = @pool.pop(edit @lanes[at])
    @room.release(index, 1)
    @inputs[index].cut_short()
    prove @lanes[at].size == before.lanes[at].size - 1
    prove every other in 0..@inputs.size {
      @input_queued(other) == before.input_queued(other) - Int(other == index)
    }

    prove every other in 0..@inputs.size {
      @input_state(other) == before.input_state(other).after_losing(Int(other == index))
    }
  }

  count
}

fn Switch.has_lanes_for(self, port: Port) -> Bool { lane_index(port, true) < @lanes.size }
