// Checks what a receiver is handed when a sender or a switch is replaced on a live circuit.

import cellswitch { Cell, Circuit, Limits, Sender, Switch }
import random
import ./helpers { deliveries, drain, offer, packet, route }

const limits = Limits { pool_size: 64, threshold: 32, excess_threshold: 0, max_silence: 0 }

fn forward(edit switch: Switch, cells: [Cell]) -> List<Cell> {
  _ = offer(edit switch, cells)
  drain(edit switch)
}

fn numbers(cells: [Cell]) -> List<u64> { cells.map(cell => cell.sequence) }

test "a new sender's packet isn't joined to the old one's" {
  var before = Sender.new(1), after = Sender.new(1, 1000)
  a = before.cut(packet('a', 2))
  b = after.cut(packet('b', 2))
  c = after.cut(packet('c', 2))
  expect deliveries([a[0], b[1]]).is_empty()
  expect deliveries([a[0], b[1], c[0], c[1]]) == [packet('c', 2)]
  expect numbers(a + b + c) == [0, 1, 1000, 1001, 1002, 1003]
}

test "a new switch's packet isn't joined to the old one's" {
  var before = Switch.new(limits, [route(1, 1)]), after = Switch.new(limits, [route(1, 1)], 1000)
  var sender = Sender.new(1)
  a = forward(edit before, sender.cut(packet('a', 2)))
  b = forward(edit after, sender.cut(packet('b', 2)))
  c = forward(edit after, sender.cut(packet('c', 2)))
  expect deliveries([a[0], b[1]]).is_empty()
  expect deliveries([a[0], b[1], c[0], c[1]]) == [packet('c', 2)]
}

test "a switch numbers each outgoing circuit from its first number" {
  var switch = Switch.new(limits, [route(1, 10), route(2, 10), route(3, 11)], first_sequence: 1000)
  var cells = List<Cell>()
  for at, letter in "abc".bytes {
    var sender = Sender.new(u16(at + 1))
    sender.cut_into(packet(letter, 2), edit cells)
  }

  left = forward(edit switch, cells)
  expect numbers(left.filter(cell => cell.circuit == 10)) == [1000, 1001, 1002, 1003]
  expect numbers(left.filter(cell => cell.circuit == 11)) == [1000, 1001]
  expect deliveries(left, 10) == [packet('a', 2), packet('b', 2)]
  expect deliveries(left, 11) == [packet('c', 2)]
}

test "the first number can be the largest that a cell can carry" {
  most = u64.max_value()
  var sender = Sender.new(1, most), switch = Switch.new(limits, [route(1, 1)], most)
  cells = sender.cut(packet('a', 2))
  left = forward(edit switch, cells)
  expect numbers(cells) == [most, 0] and deliveries(cells) == [packet('a', 2)]
  expect numbers(left) == [most, 0] and deliveries(left) == [packet('a', 2)]
}

test "without a first number it's 0, even if the constructor is passed by name" {
  var senders = [Circuit(1)].map(Sender.new), switch = Switch(limits, [route(1, 1)])
  cells = senders[0].cut(packet('a', 2))
  expect numbers(cells) == [0, 1] and numbers(forward(edit switch, cells)) == [0, 1]
}

// The last packet always has to arrive, so delivering nothing wouldn't pass.
test "through any restarts and losses, only packets that were sent arrive" (
  seed: u64,
  merges: Bool,
) {
  routes = [route(1, 1), route(2, if merges { 1 } else { 2 })]
  var rng = random.new(seed), sender = Sender.new(1), switch = Switch.new(limits, routes)
  var sent = List<List<u8>>(), cells = List<Cell>(), left = List<Cell>()
  for _ in 0..100 {
    if rng.chance(0.5) { sender = Sender.new(1, above(edit rng, cells)) }
    bytes = rng.bytes(16 + rng.below(120))
    sender.cut_into(bytes, edit cells)
    sent.push(bytes)
  }

  for cell in cells {
    if rng.chance(0.2) { switch = Switch.new(limits, routes, above(edit rng, left)) }
    if rng.chance(0.8) { _ = switch.receive(0, 0, cell) }
    if rng.chance(0.8) and switch.transmit(1) is some(leaving) { left.push(leaving) }
  }

  var arrived = left.filter(_ => rng.chance(0.8)) + drain(edit switch)
  expect deliveries(arrived).all(bytes => sent.has(bytes))

  arrived += forward(edit switch, sender.cut(packet('z', 2)))
  expect deliveries(arrived).last() == packet('z', 2)
}

// A number that's just above those of all these cells.
fn above(edit rng: random.Rng, cells: [Cell]) -> u64 {
  (numbers(cells).max() else 0) + u64(1 + rng.below(3))
}
