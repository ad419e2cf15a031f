// Follows README.md's advice on sizing a switch, and checks that what it gives is enough.

import cellswitch { Cell, Contract, Counts, Limits, Route, Sender, Switch }
import random
import ./helpers { Source, contract_of, cut, offer, roomy, route }

// Every rate here is a whole number of cells in this many ticks, so that none is rounded.
const period = 640

fn rate(route: Route) -> Int {
  Int(contract_of(route).cells) * period / contract_of(route).ticks
}

fn longest_packet(route: Route) -> Size {
  route.max_packet_cells else panic("the route has a limit")
}

fn bunch(route: Route, routes: [Route]) -> Int {
  merges = routes.count(other => other.to == route.to) > 1
  var cells = Int(contract_of(route).burst)
  if merges { cells += longest_packet(route) }
  if route.is_urgent { cells += longest_packet(route) }
  cells
}

// The steps of "Sizing a reserve", for routes that share a port and have no reserves yet.
fn size_reserves(edit limits: Limits, edit routes: List<Route>, link_rate: Int) {
  for is_urgent in [true, false] {
    listed = routes.filter(route => route.is_urgent or not is_urgent)
    spare_rate = link_rate - listed.sum(rate)
    ahead = if is_urgent { 0 } else { Int(limits.pool_size) + routes.sum(route => route.reserve) }
    wait = ((listed.sum(route => bunch(route, listed)) + ahead) * period).ceil_div(spare_rate)
    for edit route in routes {
      if route.is_urgent == is_urgent {
        route.reserve = u32(bunch(route, listed) + rate(route) * wait / period)
      }
    }
  }

  limits.pool_size += u32(routes.sum(route => route.reserve))
}

test "with the advised reserves, seven circuits lose nothing beside a flood" {
  contract = Contract { cells: 1, ticks: 10, burst: 2 }
  var limits = roomy, routes = List.filled_by(7, id => route(id, id, contract))
  size_reserves(edit limits, edit routes, link_rate: period)
  expect routes.all(it => it.reserve == 177) and limits.pool_size == 1751

  var switch = Switch.new(limits, routes + [route(7, 7)])
  var senders = routes.map(it => Sender.new(it.from.circuit)), flooder = Sender.new(7)
  for now in 0..100_000 {
    if now % 16 == 0 { _ = offer(edit switch, cut(edit flooder, 32), now) }

    if now % 10 == 0 {
      for edit sender in senders { _ = switch.receive(now, 0, sender.cut("honest")[0]) }
    }

    _ = switch.transmit(1)
  }

  counts = routes.filter_map(it => switch.counts(it.from))
  expect counts.sum(count => count.refused) == 0
  expect counts == List.filled(7, Counts { passed: 10_000 })
}

// Routes whose rates add up to at most `total_rate`. Some merge, and some are urgent.
fn random_routes(edit rng: random.Rng, total_rate: Int) -> List<Route> {
  count = rng.between(1, 6)
  List.filled_by(count, id => {
    cells = if rng.chance(0.7) { total_rate / count } else { rng.between(1, total_rate / count) }
    contract = Contract { cells: u32(cells), ticks: period, burst: u32(rng.between(1, 5)) }
    to = rng.below(4)
    Route {
      ..route(id, to, contract),
      is_urgent: to == 0,
      max_packet_cells: u32(rng.between(1, 8)),
    }
  })
}

// Each packet is as long as its route allows.
fn Source.next_cell(edit self) -> Cell {
  if @unsent.is_empty() {
    @unsent = Deque.of(cut(edit @sender, longest_packet(@route)))
  }

  @unsent.pop_front() else panic("a packet has a cell")
}

// Sends all that the contract allows.
fn Source.expect_accepted(edit self, edit switch: Switch, now: Int) {
  while @pace.admit(now) { expect switch.receive(now, 0, @next_cell()) == :accepted }
}

fn end_tick(edit switch: Switch, now: Int, link_rate: Int) {
  for _ in now * link_rate / period..(now + 1) * link_rate / period { _ = switch.transmit(1) }
}

test "beside a flood, no route loses a cell or holds more than its advised reserve" (seed: u64) {
  var rng = random.new(seed)
  link_rate = rng.between(period / 4, 3 * period)
  shared_room = u32(rng.between(1, 24))
  var limits = Limits {
    pool_size: shared_room,
    threshold: shared_room,
    excess_threshold: 0,
    max_silence: 2000,
  }

  var routes = random_routes(edit rng, link_rate * 9 / 10)
  size_reserves(edit limits, edit routes, link_rate)

  var switch = Switch.new(limits, routes + [route(9, 9)])
  var sources = routes.map(Source.new), flooder = Sender.new(9)
  urgent_ones_cheat = rng.chance(0.5)
  for now in 0..1500 {
    _ = offer(edit switch, cut(edit flooder, 4), now)
    for edit source in sources {
      if rng.chance(0.1) { continue }

      if source.route.is_urgent and urgent_ones_cheat {
        for _ in 0..rng.below(12) { _ = switch.receive(now, 0, source.next_cell()) }
      } else {
        source.expect_accepted(edit switch, now)
      }

      expect switch.used_by(source.route.from) is some(used) and used <= source.route.reserve
    }

    end_tick(edit switch, now, link_rate)
  }
}

// The steps of "Room for merging", for routes that share a port and have no reserves.
fn room_for_merging(routes: [Route], link_rate: Int, max_silence: Int) -> Limits {
  threshold = u32(routes.sum(route => bunch(route, routes)) + link_rate.ceil_div(period))
  pool_size = threshold + u32(routes.sum(longest_packet))
  Limits { pool_size, threshold, excess_threshold: 0, max_silence }
}

const slow_merging: List<Route> = List.filled_by(64, id => Route {
  ..route(id, 0, Contract { cells: 1, ticks: 128, burst: 2 }),
  max_packet_cells: 32,
})

// Each circuit sends 100 packets at its agreed rate, and starts 66 ticks after the one before it.
fn slow_packets_passed(limits: Limits) -> Int {
  var switch = Switch.new(limits, slow_merging), sources = slow_merging.map(Source.new)
  arrivals = List.filled_by(64 * 3200, at => (at % 64 * 66 + at / 64 * 128, at % 64))
  var now = 0
  for (time, id) in arrivals.sorted() {
    for _ in now..time { _ = switch.transmit(1) }
    now = time
    _ = switch.receive(now, 0, sources[id].next_cell())
  }

  slow_merging.filter_map(route => switch.counts(route.from)).sum(counts => counts.passed)
}

test "with the advised room, 64 slow circuits that merge lose nothing" {
  limits = room_for_merging(slow_merging, period, max_silence: 1000)
  expect limits.threshold == 2177 and limits.pool_size == 4225
  expect slow_packets_passed(limits) == 6400
}

test "merging packets that each fit are lost if they don't fit together" {
  expect slow_packets_passed(Limits { ..roomy, max_silence: 1000 }) == 1705
}

test "with the advised room, routes that keep to their contracts lose nothing" (seed: u64) {
  var rng = random.new(seed)
  link_rate = rng.between(period / 4, 3 * period)
  var routes = random_routes(edit rng, link_rate)
  for edit route in routes {
    route.max_packet_cells = u32(rng.between(1, 1 << rng.below(9)))
  }

  var switch = Switch.new(room_for_merging(routes, link_rate, max_silence: 2000), routes)
  var sources = routes.map(Source.new)
  for now in 0..1500 {
    for edit source in sources {
      // For a while, each holds back its packet's last cell, so that they all wait together.
      is_stalled = now % 500 < 250 and source.unsent.size == 1
      if not is_stalled { source.expect_accepted(edit switch, now) }
    }

    end_tick(edit switch, now, link_rate)
  }
}
