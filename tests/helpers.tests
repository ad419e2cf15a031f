// The helpers that the test files share. Unless a test says otherwise, cells come in by port 0 at
// tick 0, and leave by port 1.

import cellswitch {
  Cell, Circuit, Contract, Counts, Endpoint, Limits, Policer, Port, Receiver, Route, Sender, Switch,
  Tick, Verdict, payload_size,
}

pub const roomy = Limits { pool_size: 512, threshold: 256, excess_threshold: 128, max_silence: 100 }

// Where a circuit comes in.
pub fn entry(circuit: Int) -> Endpoint { Endpoint { port: 0, circuit: Circuit(circuit) } }

// A route from one circuit to another, which leaves by `port`.
pub fn route(from: Int, to: Int, contract: Contract? = none, port: Port = 1) -> Route {
  Route { from: entry(from), to: Endpoint { port, circuit: Circuit(to) }, contract }
}

pub fn contract_of(policed: Route) -> Contract {
  policed.contract else panic("the route has a contract")
}

// The bytes of a packet that fills this many cells.
pub fn packet(letter: u8, cell_count: Size) -> List<u8> {
  List.filled(cell_count * payload_size, letter)
}

// The cells of a sender's next packet. Each of its bytes is the sender's circuit.
pub fn cut(edit sender: Sender, cell_count: Size) -> List<Cell> {
  sender.cut(packet(u8(sender.circuit), cell_count))
}

// The cells of a sender's next `count` packets, which take one each.
pub fn single_cells(edit sender: Sender, count: Size) -> List<Cell> {
  List.filled_by(count, _ => cut(edit sender, 1)[0])
}

// The ways in which a sender might try to have a packet's cells forgotten.
pub type Trick =
  | plain
  | marks_own_cells
  | skips_a_number
  | adds_empty_packet
  | adds_marked_empty_packet

// The cells of a sender's next packet, and of any that the trick adds after it.
pub fn cut_with(trick: Trick, edit sender: Sender, cell_count: Size) -> List<Cell> {
  var cells = cut(edit sender, cell_count)
  match trick {
    :plain => {}
    :marks_own_cells => for edit cell in cells { cell.is_excess = not cell.is_first }
    :skips_a_number => _ = sender.cut("")
    :adds_empty_packet => sender.cut_into("", edit cells)
    :adds_marked_empty_packet => cells.push(Cell { ..sender.cut("")[0], is_excess: true })
  }

  cells
}

pub fn offer(edit switch: Switch, cells: [Cell], now: Tick = 0) -> List<Verdict> {
  cells.map(cell => switch.receive(now, 0, cell))
}

pub fn accepted(count: Size) -> List<Verdict> { List.filled(count, Verdict.accepted) }

// The next `count` cells to leave, which have to be queued.
pub fn transmit(edit switch: Switch, count: Size) -> List<Cell> {
  List.filled_by(count, _ => switch.transmit(1) else panic("a cell is queued"))
}

// Transmits all of a port's cells.
pub fn drain(edit switch: Switch, port: Port = 1) -> List<Cell> {
  var cells = List<Cell>()
  while switch.transmit(port) is some(cell) { cells.push(cell) }
  cells
}

pub fn counts_of(switch: Switch, circuit: Int) -> Counts {
  switch.counts(entry(circuit)) else panic("the switch has this route")
}

// The packets that a new receiver is handed for these cells.
pub fn deliveries(
  cells: [Cell],
  circuit: Circuit = 1,
  max_packet_size: Size = 1 << 20,
) -> List<List<u8>> {
  var receiver = Receiver.new(circuit, max_packet_size)
  cells.filter_map(cell => if receiver.push(cell) is :packet(bytes) { some(bytes) } else { none })
}

// A route's sender, with a policer to pace it and the cells that it has cut but not yet sent.
pub data Source { route: Route, sender: Sender, pace: Policer, unsent: Deque<Cell> = Deque() }

pub fn Source.new(policed: Route) -> Source {
  Source {
    route: policed,
    sender: Sender.new(policed.from.circuit),
    pace: Policer.new(contract_of(policed)),
  }
}
