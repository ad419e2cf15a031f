// Checks how far a circuit can go beyond its contract, and that it can't crowd out an honest one,
// whatever it marks, skips, repeats or puts between its packets.

import cellswitch { Cell, Contract, Limits, Receiver, Route, Sender, Switch, Tick }
import random
import ./helpers { Trick, cut, cut_with, drain, offer, roomy, route }

test "a flood can't crowd an honest circuit out, whatever its trick" {
  trick = each(Trick.all)
  contract = Contract { cells: 1, ticks: 10, burst: 2 }
  limits = Limits { pool_size: 256, threshold: 128, excess_threshold: 32, max_silence: 0 }
  routes = [route(1, 1, contract), route(2, 2, contract)]
  var switch = Switch.new(limits, routes), flooder = Sender.new(1), honest = Sender.new(2)
  var most_used = 0
  for now in 0..10_000 {
    if now % 10 == 0 {
      cells = cut_with(trick, edit flooder, 16) + honest.cut("honest")
      _ = offer(edit switch, cells, now)
    }

    most_used = max(most_used, switch.used())
    _ = switch.transmit(1)
  }

  expect switch.counts(routes[1].from)?.passed == 1000
  expect most_used <= 48
}

test "a cheat can't crowd an honest circuit out at the second switch" {
  merges = each(false, true)
  honest_circuit: u16 = if merges { 1 } else { 2 }
  contract = Contract { cells: 1, ticks: 10, burst: 2 }
  small = Limits { ..roomy, pool_size: 256, threshold: 128, excess_threshold: 32 }
  var first = Switch.new(small, [route(1, 1, contract), route(2, honest_circuit, contract)])
  var second = Switch.new(small, [route(1, 1), route(2, 2)])
  var cheat = Sender.new(1), honest = Sender.new(2), receiver = Receiver.new(honest_circuit, 1000)
  var arrived = 0, most_used = 0
  for now in 0..10_100 {
    if now % 10 == 0 and now < 10_000 {
      _ = offer(edit first, cut(edit cheat, 16) + honest.cut("honest"), now)
    }

    _ = offer(edit second, drain(edit first), now)
    most_used = max(most_used, second.used())
    sent = second.transmit(1) else continue
    if receiver.push(sent) is :packet(bytes) and bytes == "honest".bytes { arrived += 1 }
  }

  expect arrived == 1000
  expect most_used <= 48
}

type Small = u32 where 1 <= it <= 9

fn allowance(contract: Contract, elapsed: Int) -> Int {
  with_burst = Int(contract.burst) + elapsed * contract.cells / contract.ticks
  max(with_burst, ((elapsed + 1) * contract.cells).ceil_div(contract.ticks))
}

// Returns 200 cells of circuit 1. Each may have any flags, and may repeat a number or skip one. Its
// payload has the time at which it's to arrive.
fn forged_cells(seed: u64, longest_gap: Int) -> List<Cell> {
  var rng = random.new(seed), sender = Sender.new(1), cells = List<Cell>(), now = 0
  var cell = sender.cut("")[0]
  for _ in 0..200 {
    now += rng.between(0, longest_gap)
    cell.payload.store_be16(0, u16(now))
    cell.sequence += if rng.chance(0.8) { 1 } else { u64(rng.below(3)) }
    cell.is_first = rng.chance(0.3)
    cell.is_last = rng.chance(0.2)
    cell.is_excess = rng.chance(0.3)
    cells.push(cell)
  }

  cells
}

fn arrival_time(cell: Cell) -> Tick { cell.payload.be16(0) else panic("a payload has two bytes") }

// Gives the cells to a new switch that they can't fill to its `threshold`. Returns those that it
// accepts, and those that then leave.
fn run_switch(
  cells: [Cell],
  contract: Contract,
  excess_threshold: u32,
  merges: Bool,
  is_urgent: Bool = false,
) -> (List<Cell>, List<Cell>) {
  limits = Limits { pool_size: 999, threshold: 999, excess_threshold, max_silence: 1 }
  routes = [route(1, 1, contract), route(2, if merges { 1 } else { 2 }, contract)]
  var switch = Switch.new(limits, routes.map(it => Route { ..it, is_urgent }))
  got_in = cells.filter(cell => switch.receive(arrival_time(cell), 0, cell) == :accepted)
  (got_in, drain(edit switch))
}

// Each stretch of time has to be within the contract, but for the later cells of its last packet.
fn expect_within_a_packet(contract: Contract, cells: [Cell]) {
  times = cells.map(arrival_time)
  var packet_size = 0
  for last, cell in cells {
    packet_size = if cell.is_first { 1 } else { packet_size + 1 }
    for first in 0..=last {
      expect last - first + 1 < allowance(contract, times[last] - times[first]) + packet_size
    }
  }
}

test "whatever a circuit sends, it gets in at most one packet more than its contract" (
  cells: Small,
  ticks: Small,
  burst: Small,
  merges: Bool,
  is_urgent: Bool,
  seed: u64,
) {
  contract = Contract { cells, ticks, burst }

  // An urgent route is held to its contract even by a switch that has room for all that it sends.
  excess_threshold: u32 = if is_urgent { 999 } else { 0 }
  forged = forged_cells(seed, longest_gap: 2)
  (got_in, _) = run_switch(forged, contract, excess_threshold, merges, is_urgent)
  expect_within_a_packet(contract, got_in)
}

test "whatever a circuit sends, at most one packet beyond its contract leaves unmarked" (
  cells: Small,
  ticks: Small,
  burst: Small,
  merges: Bool,
  seed: u64,
) {
  contract = Contract { cells, ticks, burst }
  (_, left) =
    run_switch(forged_cells(seed, longest_gap: 1), contract, excess_threshold: 999, merges)

  var of_unmarked_packets = List<Cell>(), is_marked = false
  for cell in left {
    if cell.is_first { is_marked = cell.is_excess }
    if not is_marked { of_unmarked_packets.push(cell) }
  }

  expect_within_a_packet(contract, of_unmarked_packets)
}
