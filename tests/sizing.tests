// Follows README.md's advice on sizing a switch, and checks that what it gives is enough.

import cellswitch { Cell, Contract, Counts, Endpoint, Limits, Route, Sender, Switch, payload_size }

const base = Limits { pool_size: 512, threshold: 256, excess_threshold: 128, max_silence: 100 }

// Every rate here is a whole number of cells in this many ticks, so that none is rounded.
const period = 640

fn route(from: Int, to: Int, contract: Contract? = none) -> Route {
  Route {
    from: Endpoint { port: 0, circuit: u16(from) },
    to: Endpoint { port: 1, circuit: u16(to) },
    contract,
  }
}

fn cut(edit sender: Sender, cell_count: Size) -> List<Cell> {
  sender.cut(List.filled(cell_count * payload_size, u8('x')))
}

fn contract_of(route: Route) -> Contract { route.contract else panic("the route has a contract") }

fn rate(route: Route) -> Int {
  Int(contract_of(route).cells) * period / contract_of(route).ticks
}

// The steps of "Sizing a reserve", for routes that share a port.
fn size_reserves(edit limits: Limits, edit routes: List<Route>, link_rate: Int) {
  wait = (Int(limits.pool_size) * period).ceil_div(link_rate)
  for edit route in routes {
    route.reserve = u32(contract_of(route).burst + rate(route) * wait / period)
  }

  limits.pool_size += u32(routes.sum(route => route.reserve))
}

test "with the advised reserves, seven circuits lose nothing beside a flood" {
  contract = Contract { cells: 1, ticks: 10, burst: 2 }
  var limits = base, routes = List.filled_by(7, id => route(id, id, contract))
  size_reserves(edit limits, edit routes, link_rate: period)

  var switch = Switch.new(limits, routes + [route(7, 7)])
  var senders = routes.map(it => Sender.new(it.from.circuit)), flooder = Sender.new(7)
  for now in 0..100_000 {
    if now % 16 == 0 {
      for cell in cut(edit flooder, 32) { _ = switch.receive(now, 0, cell) }
    }

    if now % 10 == 0 {
      for edit sender in senders { _ = switch.receive(now, 0, sender.cut("honest")[0]) }
    }

    _ = switch.transmit(1)
  }

  counts = routes.filter_map(it => switch.counts(it.from))
  expect counts.sum(count => count.refused) == 0
  expect counts == List.filled(7, Counts { passed: 10_000 })
}
