// Checks that a route's `max_packet_cells` stops a packet that goes on too long.

import cellswitch {
  Cell, Contract, Counts, Endpoint, Limits, Receiver, Route, Sender, Switch, Verdict, payload_size,
}

const limits = Limits { pool_size: 512, threshold: 256, excess_threshold: 128, max_silence: 100 }
const contract = Contract { cells: 1, ticks: 20, burst: 2 }

fn route(from: u16, to: u16) -> Route {
  Route { from: Endpoint { port: 0, circuit: from }, to: Endpoint { port: 1, circuit: to } }
}

const short = Route { ..route(1, 1), max_packet_cells: 3 }
const policed = Route { ..route(1, 1), contract, ceiling: 2, max_packet_cells: 32 }

fn packet(cell_count: Size) -> List<u8> { List.filled(cell_count * payload_size, u8('x')) }

fn offer(edit switch: Switch, cells: [Cell], now: Int = 0) -> List<Verdict> {
  cells.map(cell => switch.receive(now, 0, cell))
}

fn accepted(count: Size) -> List<Verdict> { List.filled(count, Verdict.accepted) }

test "a packet beyond the limit is dropped, and those around it are delivered" {
  merges = each(false, true)
  var switch = Switch.new(limits, [short, route(2, if merges { 1 } else { 2 })])
  var sender = Sender.new(1), receiver = Receiver.new(1, 1000)
  expect offer(edit switch, sender.cut(packet(3))) == accepted(3)

  long = sender.cut(packet(5))
  expect offer(edit switch, long[..4]) == accepted(3) + [:too_long]
  expect switch.used() == if merges { 3 } else { 6 }
  expect offer(edit switch, long[4..] + sender.cut(packet(1))) == [:discarded, :accepted]
  expect switch.used() == if merges { 4 } else { 7 }
  expect switch.counts(short.from) == Counts { passed: 2, too_long: 1 }

  var delivered = List<List<u8>>()
  while switch.transmit(1) is some(cell) {
    if receiver.push(cell) is :packet(bytes) { delivered.push(bytes) }
  }

  expect delivered == [packet(3), packet(1)]
}

test "a packet is too long even if there's also no room" {
  full = Limits { ..limits, pool_size: 3, threshold: 3, excess_threshold: 3 }
  var switch = Switch.new(full, [short]), sender = Sender.new(1)
  expect offer(edit switch, sender.cut(packet(4))) == accepted(3) + [:too_long]
  expect switch.counts(short.from) == Counts { too_long: 1 }
}

test "a packet that loses the cell after its limit is damaged, and not too long" {
  var switch = Switch.new(limits, [short]), sender = Sender.new(1)
  var cells = sender.cut(packet(5))
  cells.remove(3)
  expect offer(edit switch, cells) == accepted(3) + [:discarded]
  expect switch.counts(short.from) == Counts { damaged: 1 }
}

test "a reserve doesn't save a packet that's too long, and its accepted cells stay charged" {
  routes = [Route { ..short, contract, reserve: 9 }]
  var switch = Switch.new(Limits { ..limits, excess_threshold: 0 }, routes), sender = Sender.new(1)
  expect offer(edit switch, sender.cut(packet(5))) == accepted(3) + [:too_long, :discarded]
  expect offer(edit switch, sender.cut(packet(1)), now: 39) == [:refused]
  expect offer(edit switch, sender.cut(packet(1)), now: 40) == [:accepted]
}

test "an endless urgent packet can't take all of its port's turns" {
  var switch = Switch.new(limits, [Route { ..policed, is_urgent: true }, route(2, 2)])
  var endless = Sender.new(1), ordinary = Sender.new(2), left_at: Int? = none
  expect offer(edit switch, ordinary.cut(packet(1))) == [:accepted]
  for now, cell in endless.cut(packet(100_000)) {
    _ = switch.receive(now, 0, cell)
    if switch.transmit(1)?.circuit == 2 { left_at = now }
  }

  expect left_at == 32
}

test "an endless merging packet can't get another circuit's packets refused" {
  other = Route { ..route(3, 3), to: Endpoint { port: 2, circuit: 3 }, contract }
  var switch = Switch.new(limits, [policed, route(2, 1), other])
  var endless = Sender.new(1), honest = Sender.new(3)
  cells = endless.cut(packet(1000))
  _ = offer(edit switch, cells[..256])
  for now in 0..25_000 {
    if now > 0 and now % 100 == 0 { _ = switch.receive(now, 0, cells[255 + now / 100]) }
    if now % 20 == 0 { _ = offer(edit switch, honest.cut(packet(1)), now) }
    for port in 1..=2 { _ = switch.transmit(u16(port)) }
  }

  expect switch.counts(other.from) == Counts { passed: 1250 }
}
