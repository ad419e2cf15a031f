// The lemmas that the switch's own proofs use. The laws that callers can rely on are in laws/.

part of switch

// Each route is found by where it starts, and nothing else is found.
proof fn inputs_are_found(switch: Switch) {
  claim every index, route in switch.routes {
    switch.directory.get(route.from) is some(found) and found == index
  }

  claim every from: Endpoint {
    if switch.directory.get(from) is some(index) { switch.routes.get(index)?.from == from }
  }
}

// Cells that join a lane from one route only add to that route's count.
proof fn counts_after_joining(earlier: [Source], added: [Source], index: Int) {
  require every source in added { source == index }
  claim every other: Int {
    (earlier + added).count(source => source == other)
      == earlier.count(source => source == other) + if other == index { added.size } else { 0 }
  }
}

// Once every silent packet has been dropped, the totals are those that were foreseen for `now`.
proof fn totals_after_waiting(before: Switch, after: Switch, now: Tick) {
  require after.routes == before.routes and identical(after.lanes, before.lanes)
  require every at in 0..after.inputs.size {
    after.input_state(at) == before.input_state_at(at, now)
  }

  claim after.used() == before.used_at(now)
  claim after.shared_used() == before.shared_used_at(now)

  prove every at, input in after.inputs {
    input.held.cells.size == before.input_state_at(at, now).held.size
  }

  prove every at, holding in after.room.holdings {
    beyond(holding.used, holding.reserve)
      == before.input_state_at(at, now).shared_cells(before.input_queued(at))
  }
}
