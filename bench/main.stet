// Times cutting, policing, switching and reassembly together, on one core.

import cellswitch { Cell, Contract, Endpoint, Limits, Receiver, Route, Sender, Switch }

// Each round sends one packet on every circuit, with their cells interleaved. The circuits' numbers
// are `spacing` apart.
fn time_rounds(circuits: Size, packet_size: Size, rounds: Size, merge: Bool, spacing: Size = 1) {
  routes = List.filled_by(circuits, id => Route {
    from: Endpoint { port: 0, circuit: u16(id * spacing) },
    to: Endpoint { port: 1, circuit: if merge { 0 } else { u16(id) } },
    contract: Contract { cells: 1, ticks: u32(circuits), burst: 4 },
  })

  packet_cells = packet_size.ceil_div(cellswitch.payload_size)
  pool_size = u32(if merge { 2 * circuits * packet_cells } else { 64 })
  limits = Limits { pool_size, threshold: pool_size, excess_threshold: 0, max_silence: circuits }
  var switch = Switch.new(limits, routes)

  packet = List.filled_by(packet_size, at => u8.wrap(at))
  var senders = List.filled_by(circuits, id => Sender.new(u16(id * spacing)))
  var receivers = List.filled_by(circuits, id => Receiver.new(u16(id), packet_size))
  var round = List<Cell>(), now = 0, delivered = 0

  start = Clock.monotonic()
  for _ in 0..rounds {
    round.clear()
    for edit sender in senders { sender.cut_into(packet, edit round) }

    for index in 0..packet_cells {
      for id in 0..circuits {
        _ = switch.receive(now, 0, round[id * packet_cells + index])
        now += 1
        while switch.transmit(1) is some(cell) {
          if receivers[cell.circuit].push(cell) is :packet(bytes) and bytes == packet {
            delivered += 1
          }
        }
      }
    }
  }

  nanoseconds = (Clock.monotonic() - start).float_seconds() * 1e9 / F64(now)
  if delivered != rounds * circuits { panic("the switch had room for every packet") }

  kind = if merge { "merged" } else { "separate" }
  load = "{circuits} {kind} circuits, {spacing} apart, {packet_size}-byte packets"
  Console.print("{load}: {nanoseconds.to_fixed(1)} ns a cell")
}

fn main() {
  for merge in [false, true] {
    time_rounds(circuits: 16, packet_size: 1500, rounds: 40_000, merge)
    time_rounds(circuits: 16, packet_size: 1500, rounds: 40_000, merge, spacing: 4000)
    time_rounds(circuits: 2000, packet_size: 1500, rounds: 300, merge, spacing: 32)
    time_rounds(circuits: 65_536, packet_size: 1500, rounds: 5, merge)
    time_rounds(circuits: 2, packet_size: 100_000_000, rounds: 2, merge)
  }
}
