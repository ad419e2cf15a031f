// The definitions that the switch's claims are written in. None of this is built.

part of switch

pub spec fn Switch.has_route(self, from: Endpoint) -> Bool { @input_index(from) is not none }

// The sequence number that continues the packet that's under way on a route, if there is one.
pub spec fn Switch.awaited(self, from: Endpoint) -> u64? {
  input = try @inputs.get(try @input_index(from))
  input.expected
}

pub spec fn Switch.timeouts(self, from: Endpoint) -> Int {
  index = @input_index(from) else return 0
  @inputs.get(index)?.counts.timed_out else 0
}

pub spec fn Switch.has_only_timed_out_since(self, before: Switch) -> Bool {
  @limits == before.limits
    and identical(@links, before.links)
    and @pool.used <= before.pool.used
    and @inputs.size == before.inputs.size
    and every index, input in @inputs {
      was = before.inputs[index]
      identical(input, was)
        or (input.expected is none and input.counts.timed_out > was.counts.timed_out)
    }
}

// All that the switch remembers about one route.
pub spec data RouteState {
  // The sequence number that continues the packet that's under way, if there is one.
  awaited: u64? = none,

  // The cells of a merging packet that's under way, and when the latest of them arrived.
  held: List<Cell> = [],
  heard_at: Tick? = none,
  policer: Policer? = none,
  has_overrun: Bool = false,
  counts: Tally = Tally {},
}

// Counts with no upper limit.
pub spec data Tally {
  passed: Int = 0,
  refused: Int = 0,
  overflowed: Int = 0,
  damaged: Int = 0,
  timed_out: Int = 0,
  marked_cells: Int = 0,
}

pub spec fn tally(counts: Counts) -> Tally {
  Counts { passed, refused, overflowed, damaged, timed_out, marked_cells } = counts
  Tally { passed, refused, overflowed, damaged, timed_out, marked_cells }
}

// What becomes of a route if none of its cells arrives before `now`.
pub spec fn RouteState.at(self, now: Tick, limits: Limits) -> RouteState {
  if @heard_at is some(heard_at) and now - heard_at > limits.max_silence {
    counts = Tally { ..@counts, timed_out: @counts.timed_out + 1 }
    RouteState { ..self, awaited: none, held: [], heard_at: none, counts }
  } else {
    self
  }
}

// How many cells the switch will hold at a time, if none comes or goes before then.
pub spec fn Switch.used_at(self, now: Tick) -> Int {
  range_list(0, @inputs.size).sum(index => @input_state_at(index, now).held.size)
    + @links.sum(link => link.outgoing.cells.size)
}

spec fn Switch.input_state(self, index: Int) -> RouteState {
  input = @inputs.get(index) else return RouteState {}
  RouteState {
    awaited: input.expected,
    held: input.held.cells,
    heard_at: @holding.times[index],
    policer: input.policer,
    has_overrun: input.has_overrun,
    counts: tally(input.counts),
  }
}

spec fn Switch.input_state_at(self, index: Int, now: Tick) -> RouteState {
  @input_state(index).at(now, @limits)
}

// Whether the links find each route by where it starts, find no other, and can number its cells.
spec fn has_tables_for(links: [Link], routes: [Route]) -> Bool {
  (every index, route in routes {
    links.get(route.from.port) is some(entry)
      and entry.input_of.get(route.from.circuit) is some(some(found))
      and found == index
      and links.get(route.to.port) is some(exit)
      and route.to.circuit < exit.next_sequence.size
  })
    and every port, link in links {
      every circuit, found in link.input_of {
        if found is some(index) {
          index < routes.size
            and routes[index].from.port == port
            and routes[index].from.circuit == circuit
        }
      }
    }
}
