// What a switch owes to a circuit that keeps to its contract, in terms of when its cells arrive and
// not of anything that the switch keeps.

part of proved

// Gives a switch the next cell of a circuit whose cells have all arrived within its contract.
// `times` are those of the earlier ones. The lemma below covers what may happen between two calls.
pub fn arrive_on_time(
  edit switch: Switch,
  times: ProofOnly<List<Tick>>,
  now: Tick,
  port: Port,
  cell: Cell,
) -> Verdict {
  spec from = Endpoint { port, circuit: cell.circuit }

  proved require is_in_good_standing(switch.state(from), times) and not cell.is_excess
  proved require switch.state(from).contract is some(contract) and keeps_to(contract, times + [now])

  claim is_in_good_standing(switch.state(from), times + [now])

  // None of its cells is marked.
  claim every out: Port {
    every is_urgent: Bool {
      every at, queued in switch.lane(out, is_urgent) {
        at < (old switch).lane(out, is_urgent).size or not queued.is_excess
      }
    }
  }

  // Its packets never have to meet `excess_threshold` or a ceiling.
  claim if cell.is_first and (old switch).shared_used() < switch.limits.threshold {
    result is :accepted
  }

  // A reserve lets them in however crowded the switch is, and whatever the ceiling.
  claim if cell.is_first and ((old switch).used_by(from) else 0) < switch.state(from).reserve {
    result is :accepted
  }

  proof if switch.state(from).contract is some(contract) {
    latest_fits(contract, times, now)
    fewer_fit(contract, switch.state(from).charged, times, now)
  }

  switch.receive(now, port, cell)
}

// A route starts in good standing. The other circuits can't spoil that, since to this one their
// cells are only the passing of time. Nor can clearing a port.
pub proof fn standing_is_kept(
  route: Route,
  routes: [Route],
  state: RouteState,
  times: [Tick],
  now: Tick,
  limits: Limits,
) {
  claim is_in_good_standing(first_state(route, routes), [])
    and is_in_good_standing(RouteState {}, [])
  claim if is_in_good_standing(state, times) { is_in_good_standing(state.at(now, limits), times) }
  claim if is_in_good_standing(state, times) {
    every count: Int { is_in_good_standing(state.after_losing(count), times) }
  }
}

// A circuit that never goes faster than its agreed rate keeps to its contract, whatever its burst,
// though the clock only shows whole ticks. `exact` has its cells' true times, in parts of a tick,
// `contract.cells` to the tick.
pub proof fn agreed_rate_is_allowed(contract: Contract, exact: [Int], times: [Tick]) {
  require exact.size == times.size
  require every at, time in exact { time >= 0 and times[at] == time / contract.cells }
  require every last in 0..exact.size {
    every first in 0..last {
      exact[last] - exact[first] >= (last - first) * contract.ticks
    }
  }

  claim keeps_to(contract, times)
}

// Whether no stretch of time holds more of these cells than the contract allows.
pub spec fn keeps_to(contract: Contract, times: [Tick]) -> Bool {
  every last in 0..times.size {
    every first in 0..last {
      elapsed = times[last] - times[first]
      elapsed >= 0 and last - first + 1 <= allowance(contract, elapsed)
    }
  }
}

// How many cells a contract allows between two times that are `elapsed` ticks apart.
pub spec fn allowance(contract: Contract, elapsed: Int) -> Int {
  with_burst = contract.burst + elapsed * contract.cells / contract.ticks
  at_rate = ((elapsed + 1) * contract.cells + contract.ticks - 1) / contract.ticks
  max(with_burst, at_rate)
}

pub spec fn is_in_good_standing(state: RouteState, times: [Tick]) -> Bool {
  state.admitted == times
    and trails(state.charged, times)
    and state.counts.marked_cells == 0
    and every cell in state.held { not cell.is_excess }
}

// Whether each of the times in `few`, counting from the end, is no later than that one of `all`. So
// no stretch of time that ends now holds more of them.
pub spec fn trails(few: [Tick], all: [Tick]) -> Bool {
  few.size <= all.size and every at, time in few { time <= all[at + all.size - few.size] }
}

proof fn latest_fits(contract: Contract, times: [Tick], now: Tick) {
  require keeps_to(contract, times + [now])
  claim fits(contract, times, now)
}

proof fn fewer_fit(contract: Contract, few: [Tick], all: [Tick], now: Tick) {
  require trails(few, all) and fits(contract, all, now)
  claim fits(contract, few, now)
}
