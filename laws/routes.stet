// What's true of any switch's routes: how they share its circuits, its lanes and its room.

part of proved

// A route that doesn't merge has its outgoing circuit to itself.
pub proof fn shared_routes_merge(switch: Switch, one: Endpoint, other: Endpoint) {
  claim if one != other and switch.state(one).to is some(to) and switch.state(other).to == to {
    switch.state(one).is_merging
  }
}

// So if such a route has no cells queued, nor has that circuit.
pub proof fn lone_route_owns_its_cells(switch: Switch, to: Endpoint, from: Endpoint) {
  spec state = switch.state(from)
  claim if state.to == to and not state.is_merging and switch.queued_from(from) == 0 {
    every cell in switch.queued(to.port) { cell.circuit != to.circuit }
  }
}

// A circuit's cells all wait in the same one of its port's two queues, so none overtakes another.
pub proof fn circuit_has_one_lane(switch: Switch, to: Endpoint, from: Endpoint) {
  claim if switch.state(from).to == to {
    every cell in switch.lane(to.port, not switch.state(from).is_urgent) {
      cell.circuit != to.circuit
    }
  }
}

// The shared cells are those that the routes hold beyond their reserves, and fit in the shared
// room.
pub proof fn shared_cells_add_up(switch: Switch) {
  claim switch.shared_used() == switch.routes.sum(
    route => switch.state(route.from).shared_cells(switch.queued_from(route.from))
  )
  claim switch.shared_used() <= switch.limits.pool_size - total_reserve(switch.routes)
}
