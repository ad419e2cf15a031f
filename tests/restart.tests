// Checks what a receiver is handed when a sender or a switch is replaced on a live circuit.

import cellswitch { Cell, Circuit, Endpoint, Limits, Receiver, Route, Sender, Switch }

const limits = Limits { pool_size: 64, threshold: 32, excess_threshold: 0, max_silence: 0 }

fn route(from: Circuit, to: Circuit) -> Route {
  Route { from: Endpoint { port: 0, circuit: from }, to: Endpoint { port: 1, circuit: to } }
}

// A packet that takes two cells.
fn packet(letter: u8) -> List<u8> { List.filled(96, letter) }

fn forward(edit switch: Switch, cells: [Cell]) -> List<Cell> {
  for cell in cells { _ = switch.receive(0, 0, cell) }

  var left = List<Cell>()
  while switch.transmit(1) is some(cell) { left.push(cell) }
  left
}

fn deliveries(cells: [Cell], circuit: Circuit = 1) -> List<List<u8>> {
  var receiver = Receiver.new(circuit, 1000)
  cells.filter_map(cell => if receiver.push(cell) is :packet(bytes) { some(bytes) } else { none })
}

fn numbers(cells: [Cell]) -> List<u64> { cells.map(cell => cell.sequence) }

test "a new sender's packet isn't joined to the old one's" {
  var before = Sender.new(1), after = Sender.new(1, 1000)
  a = before.cut(packet('a'))
  b = after.cut(packet('b'))
  c = after.cut(packet('c'))
  expect deliveries([a[0], b[1]]).is_empty()
  expect deliveries([a[0], b[1], c[0], c[1]]) == [packet('c')]
  expect numbers(a + b + c) == [0, 1, 1000, 1001, 1002, 1003]
}

test "a new switch's packet isn't joined to the old one's" {
  var before = Switch.new(limits, [route(1, 1)]), after = Switch.new(limits, [route(1, 1)], 1000)
  var sender = Sender.new(1)
  a = forward(edit before, sender.cut(packet('a')))
  b = forward(edit after, sender.cut(packet('b')))
  c = forward(edit after, sender.cut(packet('c')))
  expect deliveries([a[0], b[1]]).is_empty()
  expect deliveries([a[0], b[1], c[0], c[1]]) == [packet('c')]
}
