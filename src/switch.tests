import sim
import tasks
import ./policer { Contract }
import ./sender { Sender }
import /tests/helpers { counts_of, deliveries, drain, entry, offer, packet, roomy, route }

fn limits(pool_size: u32, threshold: u32) -> Limits {
  Limits { pool_size, threshold, excess_threshold: threshold, max_silence: 100 }
}

// Circuits 1 and 2 come in on port 0, and leave by port 1 as circuits 11 and 12.
const side_by_side: List<Route> = [route(1, 11), route(2, 12)]

test "each cell leaves at once on its new circuit, so a packet can be larger than the pool" {
  var switch = Switch.new(limits(1, 1), side_by_side), sender = Sender.new(2), sent = List<Cell>()
  for cell in sender.cut(packet('a', 5)) {
    expect switch.receive(0, 0, cell) == :accepted
    expect switch.transmit(0) is none
    sent.append(drain(edit switch))
  }

  expect deliveries(sent, 12) == [packet('a', 5)]
}

test "a cell with no route takes no room" {
  var switch = Switch.new(limits(4, 2), side_by_side)
  from =
    each(entry(0), entry(3), Endpoint { port: 1, circuit: 1 }, Endpoint { port: 9, circuit: 1 })
  var sender = Sender.new(from.circuit)
  expect switch.receive(0, from.port, sender.cut("x")[0]) == :no_route
  expect switch.used() == 0 and switch.transmit(9) is none
}

test "time may stand still, but going backward panics, even with no routes" {
  sim.allow_panics(1)
  var switch = Switch.new(roomy, []), sender = Sender.new(1)
  cell = sender.cut("x")[0]
  expect switch.receive(5, 0, cell) == :no_route

  is_receiving = each(false, true)
  expect call_at(5, switch, cell, is_receiving) succeeds
  expect call_at(4, switch, cell, is_receiving) fails tasks.StopReport { reason: :panic, .. }
}

// Calls `receive` or `advance` on a copy of the switch, and turns a panic into a failure.
fn call_at(now: Tick, switch: Switch, cell: Cell, is_receiving: Bool) {
  tasks.isolated(() => {
    var own = copy switch
    if is_receiving { expect own.receive(now, 0, cell) == :no_route } else { own.advance(now) }
  })
}

test "at the threshold a new packet is refused whole, and one that's under way goes on" {
  var switch = Switch.new(limits(4, 2), side_by_side), ann = Sender.new(1), bo = Sender.new(2)
  early = ann.cut(packet('a', 4))
  late = bo.cut(packet('b', 2))
  expect offer(edit switch, early[..2]) == [:accepted, :accepted]
  expect offer(edit switch, late[..1]) == [:refused]
  expect offer(edit switch, early[2..]) == [:accepted, :accepted]
  expect deliveries(drain(edit switch), 11) == [packet('a', 4)]

  // There's room again, but the rest of the refused packet would be no use to anyone.
  expect offer(edit switch, late[1..]) == [:discarded]
  expect offer(edit switch, bo.cut(packet('c', 2))) == [:accepted, :accepted]
  expect deliveries(drain(edit switch), 12) == [packet('c', 2)]
}

test "a packet that overflows the pool loses its remains, and the next one is unharmed" {
  var switch = Switch.new(limits(2, 2), side_by_side), sender = Sender.new(1)
  cells = sender.cut(packet('a', 5))
  expect offer(edit switch, cells[..3]) == [:accepted, :accepted, :overflowed]
  head = drain(edit switch)
  expect offer(edit switch, cells[3..]) == [:discarded, :discarded]
  expect offer(edit switch, sender.cut(packet('b', 2))) == [:accepted, :accepted]
  expect deliveries(head + drain(edit switch), 11) == [packet('b', 2)]
}

test "the remains of a packet that lost a cell on the way in are discarded" {
  var switch = Switch.new(limits(9, 9), side_by_side), sender = Sender.new(1)
  cells = sender.cut(packet('a', 4))
  expect offer(edit switch, [cells[0], cells[2], cells[3]]) == [:accepted, :discarded, :discarded]
  expect deliveries(drain(edit switch), 11).is_empty()
}

test "all ports share the pool" {
  routes = [route(1, 1), route(2, 65535, port: 65535)]
  var switch = Switch.new(limits(3, 2), routes), ann = Sender.new(1), bo = Sender.new(2)
  expect offer(edit switch, ann.cut(packet('a', 2)) + bo.cut("b"))
    == [:accepted, :accepted, :refused]
  _ = switch.transmit(1)
  expect offer(edit switch, bo.cut(packet('c', 2))) == [:accepted, :accepted]
  expect deliveries(drain(edit switch, 65535), 65535) == [packet('c', 2)]
}

test "a switch isn't made from settings that contradict each other" {
  expect Switch.new(limits(2, 3), side_by_side) fails :threshold_above_pool_size

  lenient = Limits { ..limits(3, 2), excess_threshold: 3 }
  expect Switch.new(lenient, side_by_side) fails :excess_threshold_above_threshold

  twice = side_by_side + [route(2, 2, port: 2)]
  expect Switch.new(limits(2, 2), twice) fails :routed_twice(Endpoint { port: 0, circuit: 2 })
}

// Circuits 1 and 2 both leave as circuit 10.
const merging: List<Route> = [route(1, 10), route(2, 10)]

test "merging packets leave whole, in the order that they finished" {
  var switch = Switch.new(limits(9, 9), merging), ann = Sender.new(1), bo = Sender.new(2)
  a = ann.cut(packet('a', 3))
  b = bo.cut(packet('b', 2))
  _ = offer(edit switch, [a[0], b[0], a[1]])
  expect switch.transmit(1) is none
  _ = offer(edit switch, [b[1], a[2]])
  expect deliveries(drain(edit switch), 10) == [packet('b', 2), packet('a', 3)]
}

test "a merging packet that lost any cell takes no time on the link, and gives back its room" {
  var switch = Switch.new(limits(3, 1), merging), sender = Sender.new(1)
  var cells = sender.cut(packet('a', 3))
  cells.remove(each(0..3))
  _ = offer(edit switch, cells + sender.cut(packet('b', 3)))
  sent = drain(edit switch)
  expect sent.size == 3 and deliveries(sent, 10) == [packet('b', 3)]
  expect switch.used() == 0
}

test "when merging packets fill the pool, dropping one lets the other finish" {
  var switch = Switch.new(limits(4, 4), merging), ann = Sender.new(1), bo = Sender.new(2)
  a = ann.cut(packet('a', 3))
  b = bo.cut(packet('b', 3))
  _ = offer(edit switch, a[..2] + b[..2])
  expect offer(edit switch, [a[2], b[2]]) == [:overflowed, :accepted]
  expect deliveries(drain(edit switch), 10) == [packet('b', 3)]
}

test "a merging packet whose end was lost can't shut the others out for good" {
  var switch = Switch.new(limits(4, 2), merging), ann = Sender.new(1), bo = Sender.new(2)
  a = ann.cut(packet('a', 3))
  _ = offer(edit switch, a[..2])
  expect offer(edit switch, bo.cut("early"), now: 100) == [:refused]
  expect offer(edit switch, bo.cut("later"), now: 101) == [:accepted]
  expect offer(edit switch, a[2..], now: 101) == [:discarded]
  expect drain(edit switch).size == 1 and switch.used() == 0
}

test "even a cell with no route times a silent merging packet out" {
  var switch = Switch.new(roomy, merging), sender = Sender.new(1), stranger = Sender.new(3)
  expect offer(edit switch, sender.cut(packet('a', 2))[..1]) == [:accepted]
  expect offer(edit switch, stranger.cut("x"), now: 101) == [:no_route]
  expect switch.used() == 0 and counts_of(switch, 1) == Counts { timed_out: 1 }
}

test "a slow merging packet is kept for as long as its cells keep coming" {
  var switch = Switch.new(limits(9, 9), merging), sender = Sender.new(1)
  for index, cell in sender.cut(packet('a', 5)) { _ = switch.receive(index * 100, 0, cell) }
  switch.advance(Int.max_value())
  expect deliveries(drain(edit switch), 10) == [packet('a', 5)]
}

test "a packet that doesn't merge holds no room while it's silent, so it never times out" {
  var switch = Switch.new(limits(9, 9), side_by_side), sender = Sender.new(1)
  cells = sender.cut(packet('a', 2))
  expect offer(edit switch, cells[..1]) + offer(edit switch, cells[1..], now: 9999)
    == [:accepted, :accepted]
}

test "each packet is counted once, by its fate" {
  routes = [route(1, 10, Contract { cells: 1, ticks: 1, burst: 10 }), route(2, 10)]
  var switch = Switch.new(limits(3, 1), routes), sender = Sender.new(1)
  _ = offer(edit switch, sender.cut(packet('o', 5)))
  _ = offer(edit switch, sender.cut(packet('d', 2))[..1])
  _ = offer(edit switch, sender.cut(packet('t', 2))[..1])
  _ = offer(edit switch, sender.cut(packet('p', 2)) + sender.cut(packet('r', 11)), now: 101)

  expected = Counts {
    passed: 1,
    refused: 1,
    overflowed: 1,
    damaged: 1,
    timed_out: 1,
    marked_cells: 3,
  }

  expect switch.counts(entry(1)) == expected
  expect switch.counts(entry(2)) == Counts {} and switch.counts(entry(3)) is none
}

test "a merging packet may be silent for exactly max_silence, however long that is" {
  max_silence = each(0, 1, 5001, 1 << 32, Int.max_value() - 8)
  var switch = Switch.new(Limits { ..limits(9, 9), max_silence }, merging), sender = Sender.new(1)
  _ = offer(edit switch, sender.cut(packet('a', 2))[..1], now: 7)
  switch.advance(7 + max_silence)
  expect switch.used() == 1 and switch.counts(entry(1)) == Counts {}
  switch.advance(8 + max_silence)
  expect switch.used() == 0 and switch.counts(entry(1)) == Counts { timed_out: 1 }
}

test "a packet is unharmed wherever it falls in the outgoing circuit's numbering" {
  start = u64.max_value() >> each(0..64)
  var switch = Switch.new(limits(9, 9), side_by_side, start), sender = Sender.new(1)
  _ = offer(edit switch, sender.cut(packet('a', 3)))
  cells = drain(edit switch)
  expect cells.map(cell => cell.sequence) == [start, start +% 1, start +% 2]
  expect deliveries(cells, 11) == [packet('a', 3)]
}

test "every circuit of a port can have a merging packet under way at once" {
  count = 1 << 16
  routes = List.filled_by(count, id => route(id, 10))
  packets = List.filled_by(count, id => concat([packet('a', 1), u16(id).be_bytes()]))
  cells = List.filled_by(count, id => {
    var sender = Sender.new(u16(id))
    sender.cut(packets[id])
  })

  var switch = Switch.new(limits(u32(2 * count), u32(count)), routes)
  for index in 0..2 { _ = offer(edit switch, cells.map(pair => pair[index])) }
  expect switch.used() == 2 * count
  expect deliveries(drain(edit switch), 10) == packets
}
