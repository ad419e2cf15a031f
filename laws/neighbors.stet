// What a reserve and urgency are worth to a circuit, whatever its neighbors do.

part of proved

// Lets the other circuits do anything at all, and then gives the switch a cell of a route that
// held less than its reserve. The route's own cells and restarts are left out of the events.
pub fn arrive_after_neighbors(
  edit switch: Switch,
  events: [Event],
  now: Tick,
  port: Port,
  cell: Cell,
) -> Verdict {
  spec from = Endpoint { port, circuit: cell.circuit }
  spec was = (old switch).state_at(from, now)
  spec used = (old switch).used_by(from) else 0
  spec queued = (old switch).queued_from(from)
  spec may_be_cut =
    not was.is_merging and queued > 0 and was.to is some(to) and events.has(:clear(to.port))

  proved require used < was.reserve

  // The next cell of its packet gets in, unless its own silence has timed that packet out, or
  // clearing its own port has cut it short, or the packet has reached its route's limit.
  claim if was.expects(cell) and not may_be_cut {
    if was.is_at_limit() { result is :too_long } else { result is :accepted }
  }

  // So does a new packet that isn't excess, unless a route with no contract is at its own ceiling.
  claim if cell.is_first and not was.begins_excess_packet(cell, now) {
    result is :accepted
      or (was.contract is none and was.ceiling is some(ceiling) and used >= ceiling)
  }

  for event in events {
    invariant switch.now > now
      or switch.state_at(from, now) == was
      or (may_be_cut and switch.state_at(from, now) == was.after_losing(queued))
    invariant switch.queued_from(from) <= queued
    invariant (switch.used_by(from) else 0) <= used

    match event {
      :arrive(time, other_port, other) => if other_port != port or other.circuit != cell.circuit {
        _ = switch.receive(time, other_port, other)
      }

      :wait(time) => switch.advance(time)
      :leave(out) => _ = switch.transmit(out)
      :clear(out) => _ = switch.clear_port(out)
      :restart(_) => {}
    }
  }

  switch.receive(now, port, cell)
}

// Puts a switch through any events, and returns what a port sent at each of its turns. Restarts and
// clearing that port are left out, since they throw its cells away.
pub fn serve(edit switch: Switch, port: Port, events: [Event]) -> List<Cell?> {
  spec urgent = (old switch).lane(port, true)

  // An urgent cell only waits for the urgent ones that were queued before it.
  claim result.size == events.count(event => event == :leave(port))
  claim every turn in 0..min(result.size, urgent.size) { is_sent_as(urgent[turn], result[turn]) }

  var sent = List<Cell?>()
  for event in events {
    invariant every turn, cell in urgent {
      if turn < sent.size {
        is_sent_as(cell, sent[turn])
      } else {
        switch.lane(port, true).get(turn - sent.size) == cell
      }
    }

    match event {
      :arrive(now, other_port, cell) => _ = switch.receive(now, other_port, cell)
      :wait(now) => switch.advance(now)
      :leave(out) => {
        cell = switch.transmit(out)
        if out == port { sent.push(cell) }
      }

      :clear(out) => if out != port { _ = switch.clear_port(out) }
      :restart(_) => {}
    }
  }

  sent
}

// Whether a queued cell left, with only its number changed.
pub spec fn is_sent_as(queued: Cell, sent: Cell?) -> Bool {
  sent is some(cell) and cell == Cell { ..queued, sequence: cell.sequence }
}
