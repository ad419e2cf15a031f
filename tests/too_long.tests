// Checks that a route's `max_packet_cells` stops a packet that goes on too long.

import cellswitch { Contract, Counts, Limits, Route, Sender, Switch, Verdict }
import ./helpers { accepted, counts_of, cut, deliveries, drain, offer, packet, roomy, route }

const contract = Contract { cells: 1, ticks: 20, burst: 2 }

const short = Route { ..route(1, 1), max_packet_cells: 3 }
const policed = Route { ..route(1, 1), contract, ceiling: 2, max_packet_cells: 32 }

test "a packet beyond the limit is dropped, and those around it are delivered" {
  merges = each(false, true)
  var switch = Switch.new(roomy, [short, route(2, if merges { 1 } else { 2 })])
  var sender = Sender.new(1)
  expect offer(edit switch, sender.cut(packet('a', 3))) == accepted(3)

  long = sender.cut(packet('b', 5))
  expect offer(edit switch, long[..4]) == accepted(3) + [:too_long]
  expect switch.used() == if merges { 3 } else { 6 }
  expect offer(edit switch, long[4..] + sender.cut(packet('c', 1))) == [:discarded, :accepted]
  expect switch.used() == if merges { 4 } else { 7 }
  expect switch.counts(short.from) == Counts { passed: 2, too_long: 1 }

  expect deliveries(drain(edit switch)) == [packet('a', 3), packet('c', 1)]
}

test "a packet is too long even if there's also no room" {
  full = Limits { ..roomy, pool_size: 3, threshold: 3, excess_threshold: 3 }
  var switch = Switch.new(full, [short]), sender = Sender.new(1)
  expect offer(edit switch, cut(edit sender, 4)) == accepted(3) + [:too_long]
  expect switch.counts(short.from) == Counts { too_long: 1 }
}

test "a packet that loses the cell after its limit is damaged, and not too long" {
  var switch = Switch.new(roomy, [short]), sender = Sender.new(1)
  var cells = cut(edit sender, 5)
  cells.remove(3)
  expect offer(edit switch, cells) == accepted(3) + [:discarded]
  expect switch.counts(short.from) == Counts { damaged: 1 }
}

test "a reserve doesn't save a packet that's too long, and its accepted cells stay charged" {
  routes = [Route { ..short, contract, reserve: 9 }]
  var switch = Switch.new(Limits { ..roomy, excess_threshold: 0 }, routes), sender = Sender.new(1)
  expect offer(edit switch, cut(edit sender, 5)) == accepted(3) + [:too_long, :discarded]
  expect offer(edit switch, cut(edit sender, 1), now: 39) == [:refused]
  expect offer(edit switch, cut(edit sender, 1), now: 40) == [:accepted]
}

test "an endless urgent packet can't take all of its port's turns" {
  var switch = Switch.new(roomy, [Route { ..policed, is_urgent: true }, route(2, 2)])
  var endless = Sender.new(1), ordinary = Sender.new(2), left_at: Int? = none
  expect offer(edit switch, cut(edit ordinary, 1)) == [:accepted]
  for now, cell in cut(edit endless, 100_000) {
    _ = switch.receive(now, 0, cell)
    if switch.transmit(1)?.circuit == 2 { left_at = now }
  }

  expect left_at == 32
}

test "an endless merging packet can't get another circuit's packets refused" {
  other = route(3, 3, contract, port: 2)
  var switch = Switch.new(roomy, [policed, route(2, 1), other])
  var endless = Sender.new(1), honest = Sender.new(3)
  cells = cut(edit endless, 1000)
  _ = offer(edit switch, cells[..256])
  for now in 0..25_000 {
    if now > 0 and now % 100 == 0 { _ = switch.receive(now, 0, cells[255 + now / 100]) }
    if now % 20 == 0 { _ = offer(edit switch, cut(edit honest, 1), now) }
    for port in 1..=2 { _ = switch.transmit(u16(port)) }
  }

  expect switch.counts(other.from) == Counts { passed: 1250 }
}

test "a limit of one cell lets through a packet of up to 48 bytes" {
  var switch = Switch.new(roomy, [Route { ..route(1, 1), max_packet_cells: 1 }])
  var sender = Sender.new(1)
  packets = [0, 48, 49, 1].map(size => List.filled(size, u8('x')))
  expect offer(edit switch, packets.flat_map(bytes => sender.cut(bytes)))
    == accepted(3) + [:too_long, :accepted]
  expect switch.used() == 4 and counts_of(switch, 1) == Counts { passed: 3, too_long: 1 }
  expect deliveries(drain(edit switch)) == [packets[0], packets[1], packets[3]]
}

test "a packet that's cut short at its limit is damaged, and not too long" {
  var switch = Switch.new(roomy, [short]), sender = Sender.new(1)
  cells = cut(edit sender, 5)
  expect offer(edit switch, cells[..3]) == accepted(3)
  expect switch.clear_port(1) == 3
  expect offer(edit switch, cells[3..]) == [:discarded, :discarded]
  expect counts_of(switch, 1) == Counts { damaged: 1 }
}

test "a merging packet at its limit is only too long if it hasn't timed out" {
  (now, verdict, counts) = each(
    (100, Verdict.too_long, Counts { too_long: 1 }),
    (101, Verdict.discarded, Counts { timed_out: 1 }),
  )

  var switch = Switch.new(roomy, [Route { ..route(1, 1), max_packet_cells: 2 }, route(2, 1)])
  var sender = Sender.new(1)
  cells = cut(edit sender, 3)
  expect offer(edit switch, cells[..2]) == accepted(2)
  expect offer(edit switch, cells[2..], now) == [verdict]
  expect switch.used() == 0 and counts_of(switch, 1) == counts
}

test "a repeated first cell starts the count again" {
  var switch = Switch.new(roomy, [short]), sender = Sender.new(1)
  cells = sender.cut(packet('a', 3))
  expect offer(edit switch, cells[..2] + cells) == accepted(5)
  expect switch.used() == 5 and counts_of(switch, 1) == Counts { passed: 1, damaged: 1 }
  expect deliveries(drain(edit switch)) == [packet('a', 3)]
}
