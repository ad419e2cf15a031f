// Checks that a switch's memory doesn't depend on its circuits' numbers.

import cellswitch { Cell, Endpoint, Route, Sender, Switch }
import random
import sim
import ./helpers { roomy }

// Makes a switch, and checks that a packet on each route leaves by that route's port and circuit,
// with that circuit's next number. Returns how many bytes it all asked for, freed or not.
fn bytes_to_switch(routes: [Route]) -> Int {
  var sent = Map.of(routes, route => (route.to, 0))
  sim.bytes_allocated(() => {
    var switch = Switch.new(roomy, routes)
    for route in routes {
      var sender = Sender.new(route.from.circuit)
      cell = sender.cut("x")[0]
      expect switch.receive(0, route.from.port, cell) == :accepted
      expect switch.transmit(route.to.port)
        == Cell { ..cell, circuit: route.to.circuit, sequence: u64(sent[route.to]) }
      sent.increment(route.to)
    }
  })
}

test "2,000 ports that use the highest circuit take under 100 MB" {
  var circuits: List<u16> = [65_535]
  if each(false, true) { circuits.push(0) }
  endpoints = circuits.flat_map(circuit => List.filled_by(2000, port => Endpoint {
    port: u16(port),
    circuit,
  }))

  expect bytes_to_switch(endpoints.map(from => Route { from, to: from })) < 100_000_000
}

fn random_endpoint(edit rng: random.Rng, port_count: Int) -> Endpoint {
  Endpoint { port: u16(rng.below(port_count)), circuit: u16(rng.below(1 << rng.between(0, 16))) }
}

test "memory goes by the pool, the number of routes and the highest port" (seed: u64) {
  var rng = random.new(seed)
  port_count = 1 << rng.below(8)
  starts = Set.of(List.filled_by(1 << rng.below(9), _ => random_endpoint(edit rng, port_count)))
  routes = starts.map(from => Route { from, to: random_endpoint(edit rng, port_count) })
  expect bytes_to_switch(routes)
    <= 100 * Int(roomy.pool_size) + 1000 * routes.size + 200 * port_count
}
