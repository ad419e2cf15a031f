// Follows packets through a row of switches, over links that carry bytes and mistreat them.

import cellswitch { Cell, Limits, Route, Sender, Switch, decode, encode }
import random
import ./helpers { deliveries, route }

// At each switch, a new sender's circuit 1 merges into circuit 0, which runs along the whole row.
const routes: List<Route> = [route(0, 0), route(1, 0)]

// Each cell may be corrupted, repeated or swapped with the one before it.
fn mistreat(edit rng: random.Rng, cells: [Cell], fault_rate: F64) -> List<Cell> {
  var arrived = List<Cell>()
  for sent in cells {
    var frame = encode(sent)
    if rng.chance(fault_rate) { frame[rng.below(frame.size)] ^= 0xff }
    cell = decode(frame) else continue
    arrived.push(cell)
    if rng.chance(fault_rate) { arrived.push(cell) }

    last = arrived.size - 1
    if last > 0 and rng.chance(fault_rate) { arrived.swap(last - 1, last) }
  }

  arrived
}

data Outcome { sent: List<List<u8>> = [], delivered: List<List<u8>> = [] }

fn cross_five_switches(seed: u64, limits: Limits, fault_rate: F64) -> Outcome {
  var rng = random.new(seed), outcome = Outcome {}, through = List<Cell>()
  for _ in 0..5 {
    var switch = Switch.new(limits, routes), sender = Sender.new(1), left = List<Cell>()
    packets = List.filled_by(20, _ => rng.bytes(16 + rng.below(200)))
    outcome.sent.extend(packets)

    var waiting = [Deque.of(through), Deque.of(packets.flat_map(packet => sender.cut(packet)))]
    var now = 0
    while waiting.any(cells => not cells.is_empty()) or switch.used() > 0 {
      now += 1
      switch.advance(now)
      if waiting[rng.below(2)].pop_front() is some(cell) { _ = switch.receive(now, 0, cell) }
      if rng.chance(0.7) and switch.transmit(1) is some(cell) { left.push(cell) }
    }

    through = mistreat(edit rng, left, fault_rate)
  }

  outcome.delivered = deliveries(through, 0)
  outcome
}

test "through crowded switches and unruly links, only packets that were sent arrive" (seed: u64) {
  limits = Limits { pool_size: 12, threshold: 9, excess_threshold: 9, max_silence: 6 }
  outcome = cross_five_switches(seed, limits, 0.02)
  expect outcome.delivered.size > 0 and outcome.delivered.all(packet => outcome.sent.has(packet))
}

test "through roomy switches and sound links, each packet arrives once" (seed: u64) {
  limits = Limits { pool_size: 500, threshold: 500, excess_threshold: 500, max_silence: 500 }
  outcome = cross_five_switches(seed, limits, 0.0)
  expect outcome.delivered.sorted() == outcome.sent.sorted()
}
