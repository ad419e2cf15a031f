// Lays out a switch's outgoing queues. Each port has two lanes, an ordinary one and an urgent one.

import ./config { Port, Route }
import ./pool { Queue }

// Where a port's urgent or ordinary queue is in the list of lanes.
pub fn lane_index(port: Port, is_urgent: Bool) -> Size { 2 * Int(port) + Int(is_urgent) }

// Makes empty lanes for every port that these routes need. Their ids in the pool run on from
// `first_id`.
pub fn lanes_for(routes: [Route], first_id: Size) -> List<Queue> {
  claim result.size % 2 == 0 and result.size <= 1 << 17
  claim every route in routes { lane_index(route.to.port, true) < result.size }
  claim every at, lane in result { lane == Queue.new(first_id + at) }

  List.filled_by(2 * outgoing_port_count(routes), at => Queue.new(first_id + at))
}

// How many ports there are, up to the highest that a route leaves by.
fn outgoing_port_count(routes: [Route]) -> Size {
  claim result <= 1 << 16 and every route in routes { route.to.port < result }

  var count = 0
  for route in routes { count = max(count, Int(route.to.port) + 1) }

  count
}
