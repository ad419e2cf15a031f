// Numbers the cells that leave a switch. Each outgoing circuit has one count, which the routes that
// merge into it share.

import ./config { Endpoint, Route }

pub type Numbering {
  next_sequence: Map<Endpoint, u64>,

  // Where each route's outgoing circuit is in `next_sequence`, which saves a search for each cell.
  positions: List<Size>,
}

pub fn Numbering.new(routes: [Route], first_sequence: u64) -> Numbering {
  claim result.covers(routes)
  claim every _, sequence in result.next_sequence { sequence == first_sequence }

  var next_sequence = Map<Endpoint, u64>(), positions = List<Size>()
  for route in routes {
    positions.push(next_sequence.position_or_insert(route.to, first_sequence))
  }

  Numbering { next_sequence, positions }
}

// Uses up the next number of a route's outgoing circuit, and returns it.
pub fn Numbering.take_next(edit self, route: Size) -> u64 {
  proved require route < @positions.size and @positions[route] < @next_sequence.size

  edit next = @next_sequence.value_at(@positions[route])
  sequence = next
  next +%= 1
  sequence
}

// The number that the next cell to leave on a circuit will have, if a route leads there.
pub spec fn Numbering.next_on(self, to: Endpoint) -> u64? { @next_sequence.get(to) }

// Whether it can number the cells of each of these routes.
pub spec fn Numbering.covers(self, routes: [Route]) -> Bool {
  @positions.size == routes.size
    and every index, route in routes { @next_sequence.position(route.to) == @positions[index] }
}
