// Checks what senders and receivers see across two crowded switches and links that lose cells.

import cellswitch { Contract, Limits, Receiver, Route, Switch }
import random
import ./helpers { Source, route }

// Source 0 ignores the contract, and the others keep to it. Sources 0 and 1 merge at the edge
// switch, and source 2 joins them at the core. Source 3 has a circuit to itself all the way.
const source_count = 4
const contract = Contract { cells: 2, ticks: 9, burst: 3 }

const edge_routes: List<Route> = [
  route(0, 1, contract),
  route(1, 1, contract),
  route(2, 2, contract),
  route(3, 3, contract),
]

const core_routes: List<Route> = [route(1, 0), route(2, 0), route(3, 1)]

type Network {
  rng: random.Rng,
  loss: F64,
  clear_rate: F64 = 0.0,
  sources: List<Source>,
  edge: Switch,
  core: Switch,
  receivers: List<Receiver>,
  sent: List<List<u8>> = [],
  delivered: List<List<u8>> = [],
  marked_sources: Set<u8> = Set(),
}

fn Network.new(seed: u64, limits: Limits, loss: F64) -> Network {
  Network {
    rng: random.new(seed),
    loss,
    sources: edge_routes.map(Source.new),
    edge: Switch.new(limits, edge_routes),
    core: Switch.new(limits, core_routes),
    receivers: [Receiver.new(0, 1000), Receiver.new(1, 1000)],
  }
}

// Every cell begins with its source's number. The rest is random, so no two packets are alike.
fn Network.new_packet(edit self, id: Int) {
  var packet = @rng.bytes(16 + @rng.below(250))
  for at in 0..packet.size by cellswitch.payload_size { packet[at] = u8(id) }
  @sources[id].unsent = Deque.of(@sources[id].sender.cut(packet))
  @sent.push(packet)
}

fn Network.tick(edit self, now: Int, is_sending: Bool) {
  for id in 0..source_count {
    if is_sending and @sources[id].unsent.is_empty() { @new_packet(id) }
    if id != 0 and not @sources[id].pace.admit(now) { continue }
    cell = @sources[id].unsent.pop_front() else continue
    if not @rng.chance(@loss) { _ = @edge.receive(now, 0, cell) }
  }

  if @edge.transmit(1) is some(cell) and not @rng.chance(@loss) { _ = @core.receive(now, 0, cell) }

  if @core.transmit(1) is some(cell) and not @rng.chance(@loss) {
    if cell.is_excess { @marked_sources.add(cell.payload[0]) }
    if @receivers[cell.circuit].push(cell) is :packet(packet) { @delivered.push(packet) }
  }

  if @rng.chance(@clear_rate) { _ = @edge.clear_port(1) }
  if @rng.chance(@clear_rate) { _ = @core.clear_port(1) }
}

// The sources stop after 300 ticks, which leaves time for everything to drain or time out.
fn Network.run(edit self) {
  for now in 0..700 { @tick(now, now < 300) }
  @edge.advance(700)
  @core.advance(700)
}

test "under overload, loss and clearing, only whole packets arrive, in order, and no room is lost" (
  seed: u64,
) {
  limits = Limits { pool_size: 24, threshold: 14, excess_threshold: 8, max_silence: 20 }
  var network = Network.new(seed, limits, 0.02)
  network.clear_rate = each(0.0, 0.03)
  network.run()

  for id in 0..source_count {
    delivered = network.delivered.filter(packet => packet[0] == id)
    expect delivered == network.sent.filter(packet => delivered.has(packet))
  }

  expect network.delivered.size > 0
  expect network.marked_sources.all(id => id == 0)
  expect network.edge.used() == 0 and network.core.used() == 0
}

test "with room enough and no loss, every packet arrives" (seed: u64) {
  limits = Limits { pool_size: 400, threshold: 400, excess_threshold: 400, max_silence: 400 }
  var network = Network.new(seed, limits, 0.0)
  network.run()
  expect network.delivered.sorted() == network.sent.sorted()
  expect network.marked_sources.keys() == [0]
}

// Each of the four sources can have 5 cells still to come, and this leaves 20 above the threshold.
test "with room above the threshold for every source, overload only refuses packets" (seed: u64) {
  limits = Limits { pool_size: 34, threshold: 14, excess_threshold: 14, max_silence: 400 }
  var network = Network.new(seed, limits, 0.0)
  network.run()

  counts = edge_routes.filter_map(edge_route => network.edge.counts(edge_route.from))
  expect counts.sum(count => count.refused) > 0
  expect counts.sum(count => count.passed + count.refused) == network.sent.size
}
