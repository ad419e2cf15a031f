// Checks that a switch's memory doesn't depend on its circuits' numbers.

import cellswitch { Cell, Endpoint, Limits, Route, Sender, Switch }
import sim

const limits = Limits { pool_size: 512, threshold: 256, excess_threshold: 128, max_silence: 100 }

// Makes a switch, and checks that a packet on each route leaves by that route's port and circuit,
// with that circuit's next number. Returns how many bytes it all asked for, freed or not.
fn bytes_to_switch(routes: [Route]) -> Int {
  var sent = Map.of(routes, route => (route.to, 0))
  sim.bytes_allocated(() => {
    var switch = Switch.new(limits, routes)
    for route in routes {
      var sender = Sender.new(route.from.circuit)
      cell = sender.cut("x")[0]
      expect switch.receive(0, route.from.port, cell) == :accepted
      expect switch.transmit(route.to.port)
        == Cell { ..cell, circuit: route.to.circuit, sequence: u64(sent[route.to]) }
      sent.increment(route.to)
    }
  })
}

test "2,000 ports that use the highest circuit take under 100 MB" {
  var circuits: List<u16> = [65_535]
  if each(false, true) { circuits.push(0) }
  endpoints = circuits.flat_map(circuit => List.filled_by(2000, port => Endpoint {
    port: u16(port),
    circuit,
  }))

  expect bytes_to_switch(endpoints.map(from => Route { from, to: from })) < 100_000_000
}
