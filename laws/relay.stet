// What a switch does to streams. If those that come in are orderly, so is the one that goes out,
// whatever the links and the other circuits do. So a stream can cross any number of switches.

part of proved

// All that's ever sent to one of a switch's endpoints.
pub spec data Feed { from: Endpoint, stream: List<Piece> }

pub spec fn stream_at(feeds: [Feed], from: Endpoint) -> [Piece] {
  opaque
  if feeds.first_where(feed => feed.from == from) is some(feed) { feed.stream } else { [] }
}

pub spec fn are_orderly(feeds: [Feed]) -> Bool {
  every from: Endpoint {
    is_orderly(stream_at(feeds, from)) and stream_at(feeds, from).size < 1 << 64
  }
}

// A real switch, with a record of the stream that it has made for the circuit `to`.
pub type Relay {
  pub readonly switch: Switch,
  pub readonly to: Endpoint,
  pub readonly feeds: ProofOnly<List<Feed>>,
  pub readonly stream: ProofOnly<List<Piece>> = proof_only([]),
}
  // Packets are never interleaved, and none goes on after it has lost a cell.
  claim is_orderly(@stream)
  // The stream's first pieces have left, and the rest are waiting in order.
  claim @stream.size == @switch.next_sequence(@to) + waiting(@switch, @to).size
  claim every at, cell in waiting(@switch, @to) {
    carries(cell, @stream[@switch.next_sequence(@to) + at])
  }
  claim @stream.size < 1 << 64
  // Each route to `to` can go on with its packet from where the stream or its held cells end.
  claim every from: Endpoint {
    if @switch.state(from).to == @to {
      keeps_up(@switch.state(from), stream_at(@feeds, from), @stream)
    }
  }
  claim every method { @to == old @to and @feeds == old @feeds }

// The cells that are queued for a circuit.
pub spec fn waiting(switch: Switch, to: Endpoint) -> [Cell] {
  switch.queued(to.port).filter(cell => cell.circuit == to.circuit)
}

// Whether all of a route's packet so far is either held, or else at the end of the outgoing stream.
spec fn keeps_up(state: RouteState, incoming: [Piece], outgoing: [Piece]) -> Bool {
  if not is_orderly(incoming) or incoming.size >= 1 << 64 { return false }
  expected = state.progress()?.expected else return true
  latest = incoming.get(Int(expected) - 1) else return false
  if not state.is_merging { return outgoing.last() == latest }

  state.held.size == latest.index + 1
    and every index, cell in state.held { carries(cell, Piece { ..latest, index }) }
}

pub fn Relay.new(
  limits: Limits,
  routes: [Route],
  to: Endpoint,
  feeds: ProofOnly<List<Feed>>,
) -> Relay fails ConfigError {
  proved require are_orderly(feeds)
  claim succeeds == are_valid(limits, routes)
  claim if succeeds {
    result.to == to and result.feeds == feeds and result.stream.size == 0
  }

  Relay { switch: Switch.new(limits, routes), to, feeds }
}

// A route that leads to `to` may be given any of its stream's cells, in any order. Other endpoints
// may be given anything at all.
pub fn Relay.receive(edit self, now: Tick, port: Port, cell: Cell) -> Verdict {
  spec from = Endpoint { port, circuit: cell.circuit }
  spec route = (old @switch).state(from)
  spec incoming = stream_at(old @feeds, from)

  proved require if route.to == @to { is_from(cell, incoming) }
  proved require @stream.size + route.held.size + 1 < 1 << 64

  // The verdict is the real switch's, so refusing every cell wouldn't do.
  claim result == (old @switch).verdict(now, port, cell)

  // Once a packet's last cell is accepted, all of the packet is in the stream, in one run.
  claim if route.to == @to and result is :accepted and cell.is_last {
    packet = incoming[cell.sequence].packet
    count = cell_count(packet.bytes.size)
    count <= @stream.size and @stream[@stream.size - count..] == first_pieces(packet, count)
  }

  // The stream gains nothing else, and never part of a merging packet.
  claim @stream
    == old @stream
      + if route.to == @to and result is :accepted { gained(route, cell, incoming) } else { [] }

  spec before = @switch
  verdict = @switch.receive(now, port, cell)
  spec is_kept = route.to == @to and verdict is :accepted
  spec pieces = if is_kept { gained(route, cell, incoming) } else { [] }
  @stream = proof_only(@stream + pieces)

  spec was = before.state_at(from, now)
  spec released = was.released(cell, now, verdict, @to.port)
  spec added = if route.to == @to { released } else { [] }
  prove every other in released { was.to?.circuit == other.circuit }
  prove released.filter(other => other.circuit == @to.circuit) == added
  prove waiting(@switch, @to) == waiting(before, @to) + added by {
    circuit_has_one_lane(before, @to, from)
    joins_its_circuit(before, @switch, @to, was.is_urgent, released)
  }

  prove added.size == pieces.size
  prove every at, other in added { carries(other, pieces[at]) }
  prove is_orderly(@stream)
  prove every other: Endpoint {
    other == from
      or route.to != @to
      or before.state(other).to != @to
      or before.state(other).is_merging
  } by {
    shared_routes_merge(before, other, from)
  }

  prove if route.to == @to { keeps_up(@switch.state(from), incoming, @stream) }
  proof if is_kept and not route.is_merging { follows_its_packet(@stream, @stream.size - 1) }

  verdict
}

// Cells that join one of a port's queues go behind all of their circuit's, if the other has none.
proof fn joins_its_circuit(
  before: Switch,
  after: Switch,
  to: Endpoint,
  is_urgent: Bool,
  cells: [Cell],
) {
  require after.lane(to.port, is_urgent) == before.lane(to.port, is_urgent) + cells
  require after.lane(to.port, not is_urgent) == before.lane(to.port, not is_urgent)
  require (every cell in cells { cell.circuit != to.circuit })
    or every cell in before.lane(to.port, not is_urgent) { cell.circuit != to.circuit }

  claim waiting(after, to) == waiting(before, to) + cells.filter(cell => cell.circuit == to.circuit)
}

proof fn waiting_fits(switch: Switch, to: Endpoint) { claim waiting(switch, to).size < 1 << 32 }

// What the outgoing stream gains when a route accepts a cell.
pub spec fn gained(route: RouteState, cell: Cell, incoming: [Piece]) -> [Piece] {
  piece = incoming.get(cell.sequence) else return []
  if not route.is_merging { return [piece] }
  if cell.is_last { first_pieces(piece.packet, piece.index + 1) } else { [] }
}

pub fn Relay.advance(edit self, now: Tick) {
  claim @stream == old @stream

  @switch.advance(now)
}

// The cells that leave on `to` are the stream's, each once and in order, until none is left.
pub fn Relay.transmit(edit self, port: Port) -> Cell? {
  spec sent = (old @switch).next_sequence(old @to)

  claim @stream == old @stream
  claim if port == @to.port and result is some(cell) and cell.circuit == @to.circuit {
    cell.sequence == sent and is_from(cell, @stream) and @switch.next_sequence(@to) == sent + 1
  } else {
    @switch.next_sequence(@to) == sent
  }

  claim if port == @to.port and result is none { sent == @stream.size }

  spec before = @switch
  cell = @switch.transmit(port)
  spec gone = if port == @to.port and cell is not none { [before.queued(port)[0]] } else { [] }
  prove before.queued(@to.port) == gone + @switch.queued(@to.port)
  prove if port == @to.port and cell?.circuit == @to.circuit {
    waiting(before, @to) == [before.queued(port)[0]] + waiting(@switch, @to)
  } else {
    waiting(before, @to) == waiting(@switch, @to)
  }

  cell
}

// If it's the port of `to`, the stream goes on from the cells that left. It stays orderly, since a
// packet that lost a cell gets no more.
pub fn Relay.clear_port(edit self, port: Port) {
  spec sent = (old @switch).next_sequence(old @to)

  claim @stream == if port == @to.port { (old @stream)[..sent] } else { old @stream }
  claim @switch.next_sequence(@to) == sent

  spec before = @switch
  _ = @switch.clear_port(port)
  @stream = proof_only(if port == @to.port { @stream[..sent] } else { @stream })

  prove every from: Endpoint {
    state = before.state(from)
    if state.to == @to and not state.is_merging and before.queued_from(from) == 0 {
      waiting(before, @to).size == 0
    }
  } by {
    lone_route_owns_its_cells(before, @to, from)
  }
}

// Replaces the switch. The cells that it held are lost, and the stream goes on from those that
// left.
pub fn Relay.restart(edit self, limits: Limits, routes: [Route], first_sequence: u64)
    fails ConfigError {
  spec sent = (old @switch).next_sequence(old @to)

  proved require are_orderly(@feeds)
  claim succeeds == are_valid(limits, routes)
  claim if succeeds { @stream == restarted((old @stream)[..sent], first_sequence) }

  // A cell that left with a number below the new first one is still the stream's.
  claim every cell: Cell {
    if cell.sequence < min(sent, first_sequence) and is_from(cell, old @stream) {
      is_from(cell, @stream)
    }
  }

  claim if succeeds {
    @switch.next_sequence(@to) == first_sequence and every from: Endpoint {
      if @switch.state(from).to == @to { leads(routes, from, @to) }
    }
  }

  @switch = Switch.new(limits, routes, first_sequence)
  @stream = proof_only(restarted(@stream[..sent], first_sequence))
}

// Puts the laws together. A new switch goes through any events, and a receiver on `to` then gets
// the cells that left for it, picked by position so that any may be lost, repeated or reordered.
// The switch is only replaced by one that starts above the numbers of all those cells.
pub fn cross(
  limits: Limits,
  routes: [Route],
  to: Endpoint,
  feeds: ProofOnly<List<Feed>>,
  events: [Event],
  picks: [Int],
  max_packet_size: Size,
) -> List<Arrival> fails ConfigError {
  proved require are_orderly(feeds)
  proved require every event in events {
    if event is :arrive(_, port, cell)
        and leads(routes, Endpoint { port, circuit: cell.circuit }, to) {
      is_from(cell, stream_at(feeds, Endpoint { port, circuit: cell.circuit }))
    }
  }

  // The numbers can't wrap, even counting the cells that are still queued or held.
  proved require every event in events {
    if event is :restart(first_sequence) { first_sequence + events.size + (1 << 33) < 1 << 64 }
  }

  // Whatever is delivered is a whole packet that was sent on a route to that receiver.
  claim if succeeds {
    every arrival in result {
      if arrival is :packet(bytes) { was_sent(bytes, routes, to, feeds) }
    }
  }

  var relay = Relay.new(limits, routes, to, feeds), left = List<Cell>()
  for at, event in events {
    invariant relay.to == to and relay.feeds == feeds
    invariant relay.switch.next_sequence(to) + events.size - at + (1 << 33) < 1 << 64
    invariant every from: Endpoint {
      if relay.switch.state(from).to == to { leads(routes, from, to) }
    }

    invariant every piece in relay.stream {
      piece == unused() or was_sent(piece.packet.bytes, routes, to, feeds)
    }

    invariant every cell in left { cell.circuit == to.circuit and is_from(cell, relay.stream) }
    invariant every cell in left { cell.sequence < relay.switch.next_sequence(to) }

    proof waiting_fits(relay.switch, to)
    match event {
      :arrive(now, port, cell) => _ = relay.receive(now, port, cell)
      :wait(now) => relay.advance(now)
      :leave(port) => if relay.transmit(port) is some(cell)
          and port == to.port
          and cell.circuit == to.circuit {
        left.push(cell)
      }

      :clear(port) => relay.clear_port(port)
      :restart(first_sequence) => if left.all(cell => cell.sequence < first_sequence) {
        relay.restart(limits, routes, first_sequence)
      }
    }
  }

  hear(to.circuit, max_packet_size, relay.stream, picks.filter_map(at => left.get(at)))
}

pub spec fn leads(routes: [Route], from: Endpoint, to: Endpoint) -> Bool {
  any route in routes { route.from == from and route.to == to }
}

pub spec fn was_sent(bytes: [u8], routes: [Route], to: Endpoint, feeds: [Feed]) -> Bool {
  any from: Endpoint {
    leads(routes, from, to)
      and any piece in stream_at(feeds, from) { piece != unused() and piece.packet.bytes == bytes }
  }
}
