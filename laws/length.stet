// How long a packet can get, whatever a circuit sends. It's measured by cells and verdicts, and not
// by anything that the switch keeps.

part of proved

// A cell's verdict, and how many cells its packet has with it. That's none unless it's a first
// cell, or the next one of a packet whose cells so far were all accepted.
pub data Judged { verdict: Verdict, length: Size? }

// Puts a new switch through any events, and returns what became of each of the route's cells.
pub fn judge_lengths(limits: Limits, routes: [Route], route: Route, events: [Event]) -> List<Judged>
    fails ConfigError {
  proved require routes.has(route)

  claim succeeds == are_valid(limits, routes)
  claim if succeeds {
    every judged in result { keeps_to_limit(route, judged) }
  }

  var switch = Switch.new(limits, routes), cells = List<Judged>()
  var expected: u64? = none, accepted: Size = 0
  for event in events {
    invariant every judged in cells { keeps_to_limit(route, judged) }
    invariant switch.state(route.from).max_packet_cells == route.max_packet_cells
    invariant if switch.state(route.from).packet is :under_way(progress) {
      expected == progress.expected
        and progress.cells_left == route.max_packet_cells.map(most => most - accepted)
    }

    match event {
      :arrive(now, port, cell) => {
        verdict = switch.receive(now, port, cell)
        if route.from == (Endpoint { port, circuit: cell.circuit }) {
          if cell.is_first { accepted = 0 }
          is_in_packet = cell.is_first or expected == cell.sequence
          cells.push(Judged { verdict, length: if is_in_packet { accepted + 1 } else { none } })
          if verdict is :accepted { accepted += 1 }
          expected = if verdict is :accepted and not cell.is_last {
            cell.sequence +% 1
          } else {
            none
          }
        }
      }

      :wait(now) => switch.advance(now)
      :leave(port) => _ = switch.transmit(port)
      :clear(port) => _ = switch.clear_port(port)
      :restart(first_sequence) => switch = Switch.new(limits, routes, first_sequence)
    }
  }

  cells
}

// A cell is only accepted within the route's limit, and only too long beyond it.
pub spec fn keeps_to_limit(route: Route, judged: Judged) -> Bool {
  length = judged.length else return judged.verdict is not :accepted | :too_long
  is_beyond = route.max_packet_cells is some(most) and length > most
  if is_beyond { judged.verdict is not :accepted } else { judged.verdict is not :too_long }
}
