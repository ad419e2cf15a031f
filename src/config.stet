// What a switch is made from.

import ./cell { Circuit }
import ./policer { Contract, Positive, Tick }

// One of a switch's links. It can carry cells both in and out.
pub type Port = u16

pub data Endpoint { port: Port, circuit: Circuit }

// Routes that have the same `to` merge there.
pub data Route {
  from: Endpoint,
  to: Endpoint,

  // The rate and burst to police. Give it only at a circuit's first switch. Queues bunch cells
  // together, so at a later one it would mark cells that their sender had spaced correctly.
  contract: Contract? = none,

  // How many of the pool's cells are kept for this route alone. Any more that it holds are shared.
  reserve: u32 = 0,

  // While the route holds this many cells or more, its new packets are refused, even if its reserve
  // has room. If it has a contract, that's only the excess ones.
  ceiling: u32? = none,

  // Whether its cells leave before ordinary ones. Its excess packets are then always refused, but
  // with no contract it can starve its port. Routes that merge have to agree on this.
  is_urgent: Bool = false,

  // The most cells of one packet that are accepted. A packet that goes on is dropped as too long,
  // even if the route's reserve has room.
  max_packet_cells: Positive? = none,
}

pub data Limits {
  // How many cells the switch can hold, in all of its queues together.
  pool_size: Positive,

  // A new packet is refused while the switch holds this many shared cells or more, unless its
  // route's reserve has room. The rest of the shared room is kept for packets that are under way.
  threshold: Positive,

  // The same for an excess packet, which a reserve never lets in. A packet is excess if its first
  // cell arrives marked, or its circuit is going beyond its contract. This can't be greater than
  // `threshold`, and at 0 excess packets are always refused.
  excess_threshold: u32,

  // How many ticks a merging packet may wait for its next cell. After that it's dropped, since its
  // end may have been lost. Make it longer than the gap between the slowest circuit's cells.
  max_silence: Tick,
}

pub type ConfigError =
  | threshold_above_pool_size
  | excess_threshold_above_threshold
  | routed_twice(Endpoint)
  | reserves_too_large
  | mixed_urgency(Endpoint)

ConfigError is Shown {
  fn text(self) -> Text {
    match self {
      :threshold_above_pool_size => "threshold is greater than pool_size"
      :excess_threshold_above_threshold => "excess_threshold is greater than threshold"
      :routed_twice(from) => "circuit {from.circuit} on port {from.port} has two routes"
      :reserves_too_large => "the reserves and threshold add up to more than pool_size"
      :mixed_urgency(to) =>
        "urgent and ordinary routes merge into circuit {to.circuit} on port {to.port}"
    }
  }
}

pub fn validate(limits: Limits, routes: [Route]) fails ConfigError {
  claim succeeds == are_valid(limits, routes)

  if limits.threshold > limits.pool_size { fail :threshold_above_pool_size }
  if limits.excess_threshold > limits.threshold { fail :excess_threshold_above_threshold }

  check_distinct(routes)
  check_reserves(routes, limits.pool_size - limits.threshold)
  check_urgency(routes)
}

fn check_distinct(routes: [Route]) fails ConfigError {
  claim succeeds == are_distinct(routes)

  var sources = Set<Endpoint>()
  for at, route in routes {
    invariant every from: Endpoint {
      sources.has(from) == any earlier in 0..at { routes[earlier].from == from }
    }

    if sources.has(route.from) { fail :routed_twice(route.from) }
    sources.add(route.from)
  }
}

fn check_reserves(routes: [Route], most: u32) fails ConfigError {
  claim succeeds == (total_reserve(routes) <= most)

  var spare = most
  for route in routes {
    spare = spare.checked_sub(route.reserve) else fail :reserves_too_large
  }
}

fn check_urgency(routes: [Route]) fails ConfigError {
  claim succeeds == agree_on_urgency(routes)

  var urgency_of = Map<Endpoint, Bool>()
  for at, route in routes {
    invariant every earlier in routes[..at] { urgency_of.get(earlier.to) == earlier.is_urgent }
    invariant every to, _ in urgency_of {
      any earlier in 0..at { routes[earlier].to == to }
    }

    if urgency_of.get(route.to) is some(is_urgent) and is_urgent != route.is_urgent {
      fail :mixed_urgency(route.to)
    }

    urgency_of[route.to] = route.is_urgent
  }
}

pub spec fn are_valid(limits: Limits, routes: [Route]) -> Bool {
  limits.excess_threshold <= limits.threshold <= limits.pool_size - total_reserve(routes)
    and are_distinct(routes)
    and agree_on_urgency(routes)
}

pub spec fn total_reserve(routes: [Route]) -> Int { routes.sum(route => route.reserve) }

// Whether no two routes start at the same endpoint.
pub spec fn are_distinct(routes: [Route]) -> Bool {
  every later in 0..routes.size {
    every at in 0..later { routes[at].from != routes[later].from }
  }
}

// Whether the routes that merge are all urgent, or all ordinary.
pub spec fn agree_on_urgency(routes: [Route]) -> Bool {
  every one in routes {
    every other in routes { one.to != other.to or one.is_urgent == other.is_urgent }
  }
}

// Whether more than one route leads to a circuit.
pub spec fn merges(routes: [Route], to: Endpoint) -> Bool {
  routes.count(route => route.to == to) > 1
}
