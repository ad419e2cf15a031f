// Checks which packets pay when a circuit goes beyond its contract, over a link that loses cells.

import cellswitch { Contract, Endpoint, Limits, Receiver, Route, Sender, Switch }
import random

const route = Route {
  from: Endpoint { port: 0, circuit: 1 },
  to: Endpoint { port: 1, circuit: 1 },
  contract: Contract { cells: 1, ticks: 10, burst: 2 },
}

// The pool is never crowded, so a packet is refused exactly when it has to meet `excess_threshold`.
const limits = Limits { pool_size: 9, threshold: 9, excess_threshold: 0, max_silence: 0 }

fn marked_cells(switch: Switch) -> Int {
  switch.counts(route.from)?.marked_cells else panic("the switch has this route")
}

test "whichever cells are lost, a packet only pays for itself and the one before it" (seed: u64) {
  var rng = random.new(seed), switch = Switch.new(limits, [route]), now = 0
  var sender = Sender.new(1), receiver = Receiver.new(1, 200)
  var previous_overran = false, previous_was_whole = true
  for _ in 0..100 {
    packet = rng.bytes(rng.below(200))
    marked_before = marked_cells(switch)
    var is_whole = true, starts_marked = false, is_delivered = false
    for cell in sender.cut(packet) {
      now += rng.below(20)
      if rng.chance(0.2) {
        is_whole = false
        continue
      }

      _ = switch.receive(now, 0, cell)
      if cell.is_first { starts_marked = marked_cells(switch) > marked_before }
      if switch.transmit(1) is some(sent) and receiver.push(sent) is :packet(bytes) {
        expect bytes == packet
        is_delivered = true
      }
    }

    if not previous_overran { expect is_delivered == (is_whole and not starts_marked) }
    if previous_overran and previous_was_whole { expect not is_delivered }
    previous_overran = marked_cells(switch) > marked_before
    previous_was_whole = is_whole
  }
}
