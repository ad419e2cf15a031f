// What a switch is made from.

import ./cell { Circuit }
import ./policer { Positive }

// One of a switch's links. It can carry cells both in and out.
pub type Port = u16

pub data Endpoint { port: Port, circuit: Circuit }

pub data Route { from: Endpoint, to: Endpoint }

pub data Limits {
  // How many cells the switch can hold, in all of its queues together.
  pool_size: Positive,

  // A new packet is refused while the switch holds this many cells or more. The rest of the pool is
  // kept for packets that are under way.
  threshold: Positive,
}

pub type ConfigError = threshold_above_pool_size | routed_twice(Endpoint) | merged(Endpoint)

ConfigError is Shown {
  fn text(self) -> Text {
    match self {
      :threshold_above_pool_size => "threshold is greater than pool_size"
      :routed_twice(from) => "circuit {from.circuit} on port {from.port} has two routes"
      :merged(to) => "two routes lead to circuit {to.circuit} on port {to.port}"
    }
  }
}

pub fn validate(limits: Limits, routes: [Route]) fails ConfigError {
  if limits.threshold > limits.pool_size { fail :threshold_above_pool_size }

  var sources = Set<Endpoint>(), targets = Set<Endpoint>()
  for route in routes {
    if sources.has(route.from) { fail :routed_twice(route.from) }
    if targets.has(route.to) { fail :merged(route.to) }
    sources.add(route.from)
    targets.add(route.to)
  }
}
