// How much a circuit can get into a crowded switch, into any switch if it's urgent, or through one
// unmarked, whatever it sends. It's measured by verdicts and marks, and not by the switch's
// charges.

part of proved

// When a cell was accepted, and how many cells of its packet had been accepted before it.
pub data Entry { time: Tick, index: Size }

// Puts a new switch through any events. Returns the route's accepted cells, apart from those whose
// packets met `excess_threshold` on an ordinary route and go on with their first cell marked. A
// restart forgets the charges, so it begins the list again.
pub fn cheat(
  limits: Limits,
  routes: [Route],
  route: Route,
  events: [Event],
) -> ProofOnly<List<Entry>> fails ConfigError {
  proved require routes.has(route)

  claim succeeds == are_valid(limits, routes)
  claim if succeeds and route.contract is some(contract) { is_within_a_packet(contract, result) }

  var switch = Switch.new(limits, routes), index = 0
  spec var entries = List<Entry>()
  spec var is_counted = false
  for event in events {
    invariant switch.limits == limits and switch.state(route.from).contract == route.contract
    invariant switch.state(route.from).reserve == route.reserve
    invariant switch.state(route.from).is_urgent == route.is_urgent
    invariant if is_counted and switch.state(route.from).packet is :under_way(progress) {
      not progress.is_excess_packet and entries.last()?.index == index
    }

    invariant if route.contract is some(contract) {
      is_within_a_packet(contract, entries)
        and were_charged(entries, switch.state(route.from).charged, switch.now)
    }

    match event {
      :arrive(now, port, cell) => {
        spec charged = switch.state(route.from).charged
        verdict = switch.receive(now, port, cell)
        if verdict is :accepted and route.from == (Endpoint { port, circuit: cell.circuit }) {
          if cell.is_first {
            spec is_shared = switch.used_by(route.from) is some(used) and used > route.reserve
            spec is_crowded = switch.shared_used() - Int(is_shared) >= limits.excess_threshold
            spec is_marked = newest_cell(switch, route.from) is some(kept) and kept.is_excess
            spec is_counted = route.is_urgent or is_crowded or not is_marked
          }

          index = if cell.is_first { 0 } else { index + 1 }
          spec entry = Entry { time: now, index }
          proof if is_counted and route.contract is some(contract) {
            one_more_entry(contract, entries, charged, entry)
          }

          spec entries = if is_counted { entries + [entry] } else { entries }
        }
      }

      :wait(now) => switch.advance(now)
      :leave(port) => _ = switch.transmit(port)
      :clear(port) => _ = switch.clear_port(port)
      :restart(first_sequence) => {
        switch = Switch.new(limits, routes, first_sequence)
        spec entries = []
        spec is_counted = false
      }
    }
  }

  proof_only(entries)
}

// The cell that a route has just had accepted, with the mark that it will leave with.
spec fn newest_cell(switch: Switch, from: Endpoint) -> Cell? {
  state = switch.state(from)
  to = try state.to
  state.held.last() else switch.lane(to.port, state.is_urgent).last()
}

// Whether each stretch of time is within the contract, but for the later cells of its last packet.
pub spec fn is_within_a_packet(contract: Contract, entries: [Entry]) -> Bool {
  every last, entry in entries {
    every first in 0..last {
      last - first + 1 <= allowance(contract, entry.time - entries[first].time) + entry.index
    }
  }
}

// Whether the charges are in order up to `now`, and are enough to cover the entries.
spec fn were_charged(entries: [Entry], charged: [Tick], now: Tick) -> Bool {
  trails(entries.map(entry => entry.time), charged) and every last, time in charged {
    time <= now and every first in 0..last { charged[first] <= time }
  }
}

// A first cell has to fit after the charges, and any other only makes its own packet longer.
proof fn one_more_entry(contract: Contract, entries: [Entry], charged: [Tick], entry: Entry) {
  require is_within_a_packet(contract, entries) and were_charged(entries, charged, entry.time)
  require fits(contract, charged, entry.time)
    or entries.last() is some(last) and entry.index == last.index + 1

  claim is_within_a_packet(contract, entries + [entry])
  claim were_charged(entries + [entry], charged + [entry.time], entry.time)

  if fits(contract, charged, entry.time) {
    prove every first, earlier in entries {
      permits(contract, entries.size - first + 1, entry.time - earlier.time)
    }
  }
}
