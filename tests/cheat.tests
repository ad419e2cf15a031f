// Checks that a sender gains nothing by what it marks, skips, repeats or puts between its packets.

import cellswitch { Cell, Contract, Endpoint, Limits, Route, Sender, Switch, payload_size }

fn route(circuit: u16, contract: Contract) -> Route {
  Route { from: Endpoint { port: 0, circuit }, to: Endpoint { port: 1, circuit }, contract }
}

type Trick = plain | marks_own_cells | adds_marked_empty_packet | skips_a_number

fn cut_with(trick: Trick, edit sender: Sender, cell_count: Size) -> List<Cell> {
  var cells = sender.cut(List.filled(cell_count * payload_size, u8('x')))
  match trick {
    :plain => {}
    :marks_own_cells => for edit cell in cells { cell.is_excess = not cell.is_first }
    :adds_marked_empty_packet => cells.push(Cell { ..sender.cut("")[0], is_excess: true })
    :skips_a_number => _ = sender.cut("")
  }

  cells
}

test "a flood can't crowd an honest circuit out, whatever its trick" {
  trick = each(Trick.all)
  contract = Contract { cells: 1, ticks: 10, burst: 2 }
  limits = Limits { pool_size: 256, threshold: 128, excess_threshold: 32, max_silence: 0 }
  routes = [route(1, contract), route(2, contract)]
  var switch = Switch.new(limits, routes), flooder = Sender.new(1), honest = Sender.new(2)
  var most_used = 0
  for now in 0..10_000 {
    if now % 10 == 0 {
      cells = cut_with(trick, edit flooder, 16) + honest.cut("honest")
      for cell in cells { _ = switch.receive(now, 0, cell) }
    }

    most_used = max(most_used, switch.used())
    _ = switch.transmit(1)
  }

  expect switch.counts(routes[1].from)?.passed == 1000
  expect most_used <= 48
}
