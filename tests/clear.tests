// Checks what clearing a port throws away, and what it leaves alone.

import cellswitch { Contract, Counts, Limits, Route, Sender, Switch }
import ./helpers {
  accepted, deliveries, drain, entry, offer, packet, route, single_cells, transmit,
}

const limits = Limits { pool_size: 12, threshold: 4, excess_threshold: 2, max_silence: 100 }

test "clearing a stuck port makes room for a healthy one" {
  var switch = Switch.new(limits, [route(1, 1), route(2, 2, port: 2)])
  var stuck = Sender.new(1), healthy = Sender.new(2)
  expect offer(edit switch, stuck.cut(packet('d', 4))) == accepted(4)
  expect offer(edit switch, single_cells(edit healthy, 1)) == [:refused]
  expect switch.clear_port(1) == 4
  expect switch.used() == 0 and switch.transmit(1) is none
  expect switch.counts(entry(1)) == Counts { passed: 1 }

  expect offer(edit switch, single_cells(edit healthy, 1)) == [:accepted]
  expect switch.clear_port(1) == 0 and switch.clear_port(0) == 0 and switch.clear_port(65_535) == 0
  expect switch.transmit(2)?.circuit == 2
}

test "urgent and ordinary cells both go, and their routes no longer hold them" {
  routes = [Route { ..route(1, 1), is_urgent: true, reserve: 3 }, route(2, 2), route(3, 3, port: 2)]
  var switch = Switch.new(limits, routes)
  var voice = Sender.new(1), bulk = Sender.new(2), healthy = Sender.new(3)
  cells = healthy.cut(packet('e', 1)) + voice.cut(packet('v', 5)) + bulk.cut(packet('d', 2))
  expect offer(edit switch, cells) == accepted(8)
  expect switch.used() == 8 and switch.shared_used() == 5
  expect switch.clear_port(1) == 7
  expect switch.used_by(entry(1)) == 0 and switch.used_by(entry(2)) == 0
  expect switch.used_by(entry(3)) == 1 and switch.used() == 1 and switch.shared_used() == 1
}

test "cells that are thrown away use up no numbers" {
  var switch = Switch.new(limits, [route(1, 1)], 1000), sender = Sender.new(1)
  for letter in "abc".bytes { _ = offer(edit switch, sender.cut(packet(letter, 1))) }
  var left = transmit(edit switch, 1)
  expect switch.clear_port(1) == 2

  _ = offer(edit switch, sender.cut(packet('d', 2)))
  left.append(drain(edit switch))
  expect left.map(cell => cell.sequence) == [1000, 1001, 1002]
  expect deliveries(left, 1) == [packet('a', 1), packet('d', 2)]
}

test "a merging packet that's waiting for its last cell stays" {
  var switch = Switch.new(limits, [route(1, 9), route(2, 9)])
  var ann = Sender.new(1), bo = Sender.new(2)
  slow = ann.cut(packet('a', 3))
  expect offer(edit switch, slow[..2] + bo.cut(packet('b', 2))) == accepted(4)
  var left = transmit(edit switch, 1)
  expect left[0].payload[0] == 'b' and left[0].is_first
  expect switch.clear_port(1) == 1
  expect switch.used_by(entry(1)) == 2 and switch.used_by(entry(2)) == 0

  expect offer(edit switch, slow[2..]) == [:accepted]
  left.append(drain(edit switch))
  expect left.map(cell => cell.sequence) == [0, 1, 2, 3]
  expect deliveries(left, 9) == [packet('a', 3)]
}

test "a merging packet stays even if an earlier one of its route is thrown away" {
  var switch = Switch.new(limits, [route(1, 9), route(2, 9)]), sender = Sender.new(1)
  cells = sender.cut(packet('a', 2)) + sender.cut(packet('b', 2))
  _ = offer(edit switch, cells[..3])
  expect switch.clear_port(1) == 2
  expect offer(edit switch, cells[3..]) == [:accepted]
  expect deliveries(drain(edit switch), 9) == [packet('b', 2)]
}

test "a circuit is still charged for the cells that are thrown away" {
  contract = Contract { cells: 1, ticks: 10, burst: 2 }
  var switch = Switch.new(limits, [Route { ..route(1, 1), contract, is_urgent: true }])
  var voice = Sender.new(1)
  expect offer(edit switch, single_cells(edit voice, 2)) == accepted(2)
  expect switch.clear_port(1) == 2
  expect offer(edit switch, single_cells(edit voice, 1)) == [:refused]
  expect offer(edit switch, voice.cut("x"), now: 10) == [:accepted]
  expect switch.counts(entry(1)) == Counts { passed: 3, refused: 1, marked_cells: 1 }
}

test "all of a large pool can be used again" {
  large = Limits { ..limits, pool_size: 100_000, threshold: 100_000 }
  var switch = Switch.new(large, [route(1, 1)]), sender = Sender.new(1)
  expect offer(edit switch, single_cells(edit sender, 100_001)) == accepted(100_000) + [:refused]
  expect switch.clear_port(1) == 100_000
  expect offer(edit switch, single_cells(edit sender, 100_001)) == accepted(100_000) + [:refused]
  expect switch.transmit(1)?.sequence == 0
}

// Whichever cells had left, the last one would be numbered straight after them, and so could finish
// either packet at the receiver.
test "the rest of a packet that lost a cell is discarded, and the next packet is delivered" {
  var switch = Switch.new(limits, [Route { ..route(1, 1), is_urgent: each(false, true) }])
  var sender = Sender.new(1)
  cells = sender.cut(packet('a', 2)) + sender.cut(packet('b', 4))
  expect offer(edit switch, cells[..4]) == accepted(4)
  var left = transmit(edit switch, each(0..4))
  expect switch.clear_port(1) == 4 - left.size
  expect offer(edit switch, cells[4..]) == [:discarded, :discarded] and switch.used() == 0

  earlier: List<List<u8>> = if left.size >= 2 { [packet('a', 2)] } else { [] }
  expect offer(edit switch, sender.cut(packet('c', 2))) == accepted(2)
  left.append(drain(edit switch))
  expect deliveries(left, 1) == earlier + [packet('c', 2)]
}

test "a packet that's under way goes on if all of its cells so far have left" {
  var switch = Switch.new(limits, [route(1, 1), route(2, 2)])
  var sender = Sender.new(1), other = Sender.new(2)
  cells = sender.cut(packet('a', 3))
  _ = offer(edit switch, cells[..2] + other.cut(packet('b', 1)))
  var left = transmit(edit switch, 2)
  expect switch.clear_port(1) == 1
  expect offer(edit switch, cells[2..]) == [:accepted]
  left.append(drain(edit switch))
  expect deliveries(left, 1) == [packet('a', 3)]
}

test "a packet that's cut short is counted once, when its route's next cell arrives" {
  var switch = Switch.new(limits, [route(1, 1)]), sender = Sender.new(1)
  cells = sender.cut(packet('a', 4))
  _ = offer(edit switch, cells[..2])
  expect switch.clear_port(1) == 2 and switch.clear_port(1) == 0
  expect switch.counts(entry(1)) == Counts {}

  if each(false, true) {
    expect offer(edit switch, cells[2..]) == [:discarded, :discarded]
    expect switch.counts(entry(1)) == Counts { damaged: 1 }
  }

  expect offer(edit switch, single_cells(edit sender, 2)) == accepted(2)
  expect switch.counts(entry(1)) == Counts { passed: 2, damaged: 1 }
}

test "clearing a port times nothing out, and doesn't restart a packet's silence" {
  var switch = Switch.new(limits, [route(1, 9), route(2, 9)]), sender = Sender.new(1)
  _ = offer(edit switch, sender.cut(packet('a', 2))[..1])
  switch.advance(100)
  expect switch.clear_port(1) == 0 and switch.used() == 1
  switch.advance(101)
  expect switch.used() == 0 and switch.counts(entry(1)) == Counts { timed_out: 1 }
}
