// How much a circuit can get into a crowded switch, whatever it sends. It's measured by what a
// caller sees, and not by anything that the switch keeps.

part of proved

// When a cell was accepted, and how many cells of its packet had been accepted before it.
pub data Entry { time: Tick, index: Size }

// Puts a new switch through any events. Returns the route's accepted cells, apart from those whose
// packets met `excess_threshold`.
pub fn cheat(limits: Limits, routes: [Route], route: Route, events: [Event]) -> List<Entry>
    fails ConfigError {
  proved require routes.has(route)

  claim succeeds == are_valid(limits, routes)
  claim if succeeds and route.contract is some(contract) { is_within_a_packet(contract, result) }

  var switch = Switch.new(limits, routes), entries = List<Entry>(), was_crowded = false, index = 0
  for event in events {
    match event {
      :arrive(now, port, cell) => {
        verdict = switch.receive(now, port, cell)
        if verdict is :accepted and route.from == (Endpoint { port, circuit: cell.circuit }) {
          if cell.is_first { was_crowded = switch.used() > limits.excess_threshold }
          index = if cell.is_first { 0 } else { index + 1 }
          if was_crowded { entries.push(Entry { time: now, index }) }
        }
      }

      :wait(now) => switch.advance(now)
      :leave(port) => _ = switch.transmit(port)
    }
  }

  entries
}

// Whether each stretch of time is within the contract, but for the later cells of its last packet.
pub spec fn is_within_a_packet(contract: Contract, entries: [Entry]) -> Bool {
  every last, entry in entries {
    every first in 0..last {
      last - first + 1 <= allowance(contract, entry.time - entries[first].time) + entry.index
    }
  }
}
