// Eight senders offer a link about twice what it can carry. This shows how much of the link is
// spent on packets that arrive whole, with and without a congestion threshold.

import cellswitch { Cell, Endpoint, Limits, Receiver, Route, Sender, Switch }
import random

const sender_count = 8
const packet_cells = 10
const pool_size = 64
const ticks = 100_000
const in_port = 0
const out_port = 1

data Outcome { packets: Int = 0, link_cells: Int = 0 }

fn simulate_overload(threshold: u32, merge: Bool) -> Outcome {
  routes = List.filled_by(sender_count, id => Route {
    from: Endpoint { port: in_port, circuit: u16(id) },
    to: Endpoint { port: out_port, circuit: if merge { 0 } else { u16(id) } },
  })

  limits = Limits { pool_size, threshold, excess_threshold: threshold, max_silence: 200 }
  var switch = Switch.new(limits, routes)

  packet = List.filled(packet_cells * cellswitch.payload_size, u8('x'))
  var senders = List.filled_by(sender_count, id => Sender.new(u16(id)))
  var receivers = List.filled_by(sender_count, id => Receiver.new(u16(id), packet.size))
  var unsent = List.filled(sender_count, Deque<Cell>())
  var rng = random.new(1), outcome = Outcome {}

  for now in 0..ticks {
    // In each tick, every sender has one chance in four to send a cell.
    for id in 0..sender_count {
      if unsent[id].is_empty() { unsent[id] = Deque.of(senders[id].cut(packet)) }
      if rng.chance(0.25) and unsent[id].pop_front() is some(cell) {
        _ = switch.receive(now, in_port, cell)
      }
    }

    // The link takes one cell a tick.
    cell = switch.transmit(out_port) else continue
    outcome.link_cells += 1
    if receivers[cell.circuit].push(cell) is :packet(_) { outcome.packets += 1 }
  }

  outcome
}

fn report(title: Str, outcome: Outcome) {
  useful = outcome.packets * packet_cells
  wasted = outcome.link_cells - useful
  Console.print("{title.pad_end(24)}{percent(useful)}{percent(wasted)}")
}

fn percent(cell_count: Int) -> Text {
  "{(100.0 * F64(cell_count) / F64(ticks)).to_fixed(1)}%".pad_start(9)
}

fn main() {
  Console.print("Share of the link           whole   wasted")
  report("no threshold", simulate_overload(threshold: pool_size, merge: false))
  report("threshold of 32", simulate_overload(threshold: 32, merge: false))
  report("merged, threshold of 32", simulate_overload(threshold: 32, merge: true))
}
