// Checks that a sender gains nothing by what it marks, skips, repeats or puts between its packets.

import cellswitch { Cell, Contract, Limits, Route, Sender, Switch }
import random
import ./helpers { cut, offer, route }

type Trick = plain | marks_own_cells | adds_marked_empty_packet | skips_a_number

fn cut_with(trick: Trick, edit sender: Sender, cell_count: Size) -> List<Cell> {
  var cells = cut(edit sender, cell_count)
  match trick {
    :plain => {}
    :marks_own_cells => for edit cell in cells { cell.is_excess = not cell.is_first }
    :adds_marked_empty_packet => cells.push(Cell { ..sender.cut("")[0], is_excess: true })
    :skips_a_number => _ = sender.cut("")
  }

  cells
}

test "a flood can't crowd an honest circuit out, whatever its trick" {
  trick = each(Trick.all)
  contract = Contract { cells: 1, ticks: 10, burst: 2 }
  limits = Limits { pool_size: 256, threshold: 128, excess_threshold: 32, max_silence: 0 }
  routes = [route(1, 1, contract), route(2, 2, contract)]
  var switch = Switch.new(limits, routes), flooder = Sender.new(1), honest = Sender.new(2)
  var most_used = 0
  for now in 0..10_000 {
    if now % 10 == 0 {
      cells = cut_with(trick, edit flooder, 16) + honest.cut("honest")
      _ = offer(edit switch, cells, now)
    }

    most_used = max(most_used, switch.used())
    _ = switch.transmit(1)
  }

  expect switch.counts(routes[1].from)?.passed == 1000
  expect most_used <= 48
}

type Small = u32 where 1 <= it <= 9

fn allowance(contract: Contract, elapsed: Int) -> Int {
  with_burst = Int(contract.burst) + elapsed * contract.cells / contract.ticks
  max(with_burst, ((elapsed + 1) * contract.cells).ceil_div(contract.ticks))
}

// The next cell may have any flags, and may repeat a number or skip one.
fn forge(edit rng: random.Rng, previous: Cell) -> Cell {
  Cell {
    ..previous,
    sequence: previous.sequence + if rng.chance(0.8) { 1 } else { u64(rng.below(3)) },
    is_first: rng.chance(0.3),
    is_last: rng.chance(0.2),
    is_excess: rng.chance(0.3),
  }
}

// No packet can meet this `excess_threshold`, and the tests never fill the pool to `threshold`.
const strict = Limits { pool_size: 999, threshold: 999, excess_threshold: 0, max_silence: 1 }

test "whatever a circuit sends, it gets in at most one packet more than its contract" (
  cells: Small,
  ticks: Small,
  burst: Small,
  merges: Bool,
  is_urgent: Bool,
  seed: u64,
) {
  contract = Contract { cells, ticks, burst }
  other = route(2, if merges { 1 } else { 2 }, contract)

  // An urgent route is held to its contract even by a switch that has room for all that it sends.
  limits = if is_urgent { Limits { ..strict, excess_threshold: strict.threshold } } else { strict }
  routes = [route(1, 1, contract), other].map(it => Route { ..it, is_urgent })
  var switch = Switch.new(limits, routes), sender = Sender.new(1)
  var rng = random.new(seed), cell = sender.cut("")[0], now = 0
  var times = List<Int>(), packet_size = 0
  for _ in 0..200 {
    now += rng.below(3)
    cell = forge(edit rng, cell)
    if switch.receive(now, 0, cell) != :accepted { continue }

    times.push(now)
    packet_size = if cell.is_first { 1 } else { packet_size + 1 }
    for first, start in times {
      expect times.size - first < allowance(contract, now - start) + packet_size
    }
  }
}

test "whatever a circuit sends, at most one packet beyond its contract leaves unmarked" (
  cells: Small,
  ticks: Small,
  burst: Small,
  merges: Bool,
  seed: u64,
) {
  contract = Contract { cells, ticks, burst }
  other = route(2, if merges { 1 } else { 2 }, contract)
  lenient = Limits { ..strict, excess_threshold: strict.threshold }
  var switch = Switch.new(lenient, [route(1, 1, contract), other]), sender = Sender.new(1)
  var rng = random.new(seed), cell = sender.cut("")[0], now: u8 = 0

  // Each cell carries the time at which it arrived.
  for _ in 0..200 {
    now += u8(rng.below(2))
    cell = forge(edit rng, cell)
    cell.payload[0] = now
    _ = switch.receive(now, 0, cell)
  }

  var times = List<Int>(), packet_size = 0, is_marked = false
  while switch.transmit(1) is some(sent) {
    if sent.is_first { is_marked = sent.is_excess }
    if is_marked { continue }

    times.push(sent.payload[0])
    packet_size = if sent.is_first { 1 } else { packet_size + 1 }
    for first, start in times {
      expect times.size - first < allowance(contract, sent.payload[0] - start) + packet_size
    }
  }
}
