// Checks the settings that protect a circuit from its neighbors.

import cellswitch {
  Cell, Contract, Counts, Endpoint, Limits, Receiver, Route, Sender, Switch, Verdict, payload_size,
}
import ./helpers { accepted, cut, entry, offer, roomy, route, single_cells, transmit }

const limits = Limits { pool_size: 12, threshold: 4, excess_threshold: 2, max_silence: 100 }

const voice_and_data: List<Route> = [Route { ..route(1, 1), reserve: 3 }, route(2, 2)]

test "an unused reserve is never lent, and is there when the shared room is full" {
  var switch = Switch.new(limits, voice_and_data), voice = Sender.new(1), bulk = Sender.new(2)
  expect offer(edit switch, cut(edit bulk, 10)) == accepted(9) + [:overflowed]
  expect offer(edit switch, single_cells(edit voice, 4)) == accepted(3) + [:refused]
  expect switch.used_by(entry(1)) == 3 and switch.used_by(entry(2)) == 9
  expect switch.used() == 12 and switch.shared_used() == 9
  expect switch.used_by(each(entry(0), entry(3), Endpoint { port: 7, circuit: 1 })) is none
}

test "only shared cells count toward a threshold, and a reserve doesn't let an excess packet in" {
  var switch = Switch.new(limits, voice_and_data), voice = Sender.new(1), bulk = Sender.new(2)
  expect offer(edit switch, cut(edit voice, 5)) == accepted(5)
  expect switch.shared_used() == 2
  expect offer(edit switch, single_cells(edit bulk, 3)) == accepted(2) + [:refused]
  _ = transmit(edit switch, 3)
  expect switch.used_by(entry(1)) == 2 and switch.shared_used() == 2

  var cells = single_cells(edit voice, 2)
  cells[0].is_excess = true
  expect offer(edit switch, cells) == [:refused, :accepted]
}

test "a merging packet that loses its last cell or times out gives its room back to its route" {
  routes = [Route { ..route(1, 9), reserve: 2 }, route(2, 9), route(3, 3)]
  var switch = Switch.new(limits, routes)
  var ann = Sender.new(1), bo = Sender.new(2), bulk = Sender.new(3)
  expect offer(edit switch, cut(edit ann, 4)[..3]) == accepted(3)
  expect switch.used_by(entry(1)) == 3 and switch.shared_used() == 1
  expect offer(edit switch, cut(edit bulk, 4)) == accepted(4)
  expect offer(edit switch, cut(edit ann, 2)[..1]) == accepted(1)
  expect switch.used_by(entry(1)) == 1 and switch.shared_used() == 4
  expect offer(edit switch, cut(edit bo, 1)) == [:refused]

  switch.advance(101)
  expect switch.used_by(entry(1)) == 0 and switch.shared_used() == 4
  expect switch.counts(entry(1)) == Counts { damaged: 1, timed_out: 1 }
}

fn reserving(first: u32, second: u32) -> List<Route> {
  [Route { ..route(1, 1), reserve: first }, Route { ..route(2, 2), reserve: second }]
}

test "the reserves and the threshold have to fit in the pool" {
  expect Switch.new(limits, reserving(5, 3)).used() == 0
  expect Switch.new(limits, reserving(5, 4)) fails :reserves_too_large
  expect Switch.new(limits, reserving(1 << 31, 1 << 31)) fails :reserves_too_large

  // Bad thresholds, and an endpoint with two routes, are reported ahead of the reserves.
  expect Switch.new(limits, reserving(5, 4) + [route(1, 3)]) fails :routed_twice(_)
  expect Switch.new(
    Limits { ..limits, threshold: 13 },
    reserving(5, 4),
  ) fails :threshold_above_pool_size
}

test "a ceiling refuses only its own route's new packets, and never stops one that's under way" {
  var switch = Switch.new(limits, [Route { ..route(1, 1), ceiling: 2 }, route(2, 2)])
  var greedy = Sender.new(1), bulk = Sender.new(2)
  expect offer(edit switch, cut(edit greedy, 3)) == accepted(3)
  expect offer(edit switch, cut(edit greedy, 1)) == [:refused]
  expect offer(edit switch, cut(edit bulk, 1)) == [:accepted]
  _ = transmit(edit switch, 1)
  expect offer(edit switch, cut(edit greedy, 1)) == [:refused]
  _ = transmit(edit switch, 1)
  expect offer(edit switch, cut(edit greedy, 1)) == [:accepted]
}

test "a ceiling comes before a reserve" {
  ceiling = each(0, 2)
  var switch = Switch.new(limits, [Route { ..route(1, 1), reserve: 5, ceiling: u32(ceiling) }])
  var sender = Sender.new(1)
  expect offer(edit switch, single_cells(edit sender, ceiling + 1))
    == accepted(ceiling) + [:refused]
}

const policed = route(1, 1, Contract { cells: 1, ticks: 10, burst: 2 })
const lenient = Limits { ..limits, excess_threshold: 4 }

// The third of these packets is beyond the contract of `policed`.
fn overrun_once(edit switch: Switch) -> List<Verdict> {
  var sender = Sender.new(1)
  [0, 0, 0, 10].flat_map(now => offer(edit switch, cut(edit sender, 1), now))
}

test "an excess packet gets into a switch that isn't crowded" {
  var switch = Switch.new(lenient, [policed])
  expect overrun_once(edit switch) == accepted(4)
  expect transmit(edit switch, 4).map(cell => cell.is_excess) == [false, false, true, false]
}

test "with a contract, a ceiling only refuses excess packets" {
  var switch = Switch.new(lenient, [Route { ..policed, ceiling: 0 }])
  expect overrun_once(edit switch) == [:accepted, :accepted, :refused, :accepted]
  expect switch.counts(entry(1)) == Counts { passed: 3, refused: 1, marked_cells: 1 }
}

test "an urgent route's excess packet is refused, however much room there is" {
  var switch = Switch.new(lenient, [Route { ..policed, is_urgent: true, reserve: 8 }])
  expect overrun_once(edit switch) == [:accepted, :accepted, :refused, :accepted]
  expect switch.counts(entry(1)) == Counts { passed: 3, refused: 1, marked_cells: 1 }
}

fn urgent(from: Int, to: Int) -> Route { Route { ..route(from, to), is_urgent: true } }

test "with a burst of 1, an urgent route that's slightly too fast loses half of its packets" {
  contract = Contract { cells: 1, ticks: 1000, burst: 1 }
  var switch = Switch.new(roomy, [Route { ..urgent(1, 1), contract }]), sender = Sender.new(1)
  for at in 0..100 { _ = offer(edit switch, cut(edit sender, 1), now: at * 999) }
  expect switch.counts(entry(1)) == Counts { passed: 50, refused: 50, marked_cells: 50 }
}

test "urgent packets leave in the middle of an ordinary one, and all of them are delivered" {
  var switch = Switch.new(limits, [urgent(1, 9), urgent(2, 9), route(3, 3)])
  var ann = Sender.new(1), bo = Sender.new(2), bulk = Sender.new(3)
  slow = cut(edit ann, 2)
  _ = offer(edit switch, cut(edit bulk, 3) + slow[..1])
  var left = transmit(edit switch, 1)
  _ = offer(edit switch, cut(edit bo, 2) + slow[1..])
  for circuit in 1..=3 { expect switch.used_by(entry(circuit)) == 2 }

  left.append(transmit(edit switch, 2))
  expect switch.used_by(entry(2)) == 0 and switch.used_by(entry(1)) == 2
  left.append(transmit(edit switch, 4))
  expect left.map(cell => cell.payload[0]) == [3, 2, 2, 1, 1, 3, 3]

  var receivers = [Receiver.new(3, 1000), Receiver.new(9, 1000)], delivered = List<(u8, Int)>()
  for cell in left {
    for edit receiver in receivers {
      if receiver.push(cell) is :packet(bytes) { delivered.push((bytes[0], bytes.size)) }
    }
  }

  expect delivered == [(2, 2 * payload_size), (1, 2 * payload_size), (3, 3 * payload_size)]
}

test "routes that merge have to agree on urgency, and the first that doesn't is named" {
  var routes: List<Route> = [urgent(1, 8), urgent(2, 9), route(3, 9), route(4, 8)]
  if each(false, true) { routes.reverse() }
  expect Switch.new(limits, routes) fails :mixed_urgency(Endpoint { port: 1, circuit: 9 })
  routes[0].reserve = 9
  expect Switch.new(limits, routes) fails :reserves_too_large
}

test "beside a flood of data, every voice packet leaves in the tick that it arrives" {
  contract = Contract { cells: 1, ticks: 20, burst: 2 }
  routes = [Route { ..urgent(1, 1), reserve: 1, contract }, route(2, 2)]
  var switch = Switch.new(roomy, routes), voice = Sender.new(1), bulk = Sender.new(2)
  var flood = List<Cell>()
  for now in 0..10_000 {
    at = now * 2 % 32
    if at == 0 { flood = cut(edit bulk, 32) }
    _ = offer(edit switch, flood[at..at + 2], now)

    is_speaking = now % 20 == 0
    if is_speaking {
      expect offer(edit switch, cut(edit voice, 1), now) == [:accepted]
    }

    expect switch.transmit(1)?.circuit == if is_speaking { 1 } else { 2 }
  }

  expect switch.counts(entry(1)) == Counts { passed: 500 }
  expect switch.counts(entry(2)) is some(counts) and counts.overflowed == 0 and counts.refused > 0
}
