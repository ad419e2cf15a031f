// What a switch keeps about one route: its settings, its current packet, and its counts.

import ./cell { Cell }
import ./config { Endpoint, Route, merges }
import ./outcome { Counts, add_one }
import ./policer { Account, Policer, Positive, Tick }
import ./pool { Queue }

// How far a packet has got.
pub data Progress {
  // The sequence number that continues it.
  expected: u64,

  // How many more cells it may have, if its route has a limit.
  cells_left: u32?,

  // An excess packet's cells aren't charged.
  is_excess_packet: Bool,
}

// The packet that a route has let in, and has yet to count.
pub type CurrentPacket =
  | idle
  | under_way(Progress)
  // Clearing a port ended it. The route's next cell counts it as damaged.
  | cut_short

pub type DropReason = overflowed | too_long | damaged | timed_out

pub type Input {
  pub readonly to: Endpoint,
  pub readonly policer: Policer?,
  pub readonly account: Account?,
  pub readonly ceiling: u32?,
  pub readonly is_urgent: Bool,
  pub readonly max_packet_cells: Positive?,
  pub readonly packet: CurrentPacket = :idle,

  // Whether other routes lead to the same circuit. If so, a packet waits in `held` until it's
  // whole, and then joins the outgoing queue in one piece.
  pub readonly is_merging: Bool,
  pub held: Queue,
  pub readonly counts: Counts = Counts {},
}

// Makes an input for each route. The id of its queue in the pool is the route's position.
pub fn inputs_for(routes: [Route]) -> List<Input> {
  claim result.size == routes.size
  claim every index, input in result {
    input.is_for(routes[index], routes) and input.is_new() and input.held == Queue.new(index)
  }

  var routes_to = Map<Endpoint, Int>()
  for at, route in routes {
    invariant every to: Endpoint {
      (routes_to.get(to) else 0) == routes[..at].count(other => other.to == to)
    }

    routes_to.increment(route.to)
  }

  List.filled_by(routes.size, index => Input {
    to: routes[index].to,
    policer: routes[index].contract.map(Policer.new),
    account: routes[index].contract.map(Account.new),
    ceiling: routes[index].ceiling,
    is_urgent: routes[index].is_urgent,
    max_packet_cells: routes[index].max_packet_cells,
    is_merging: routes_to.get(routes[index].to) != 1,
    held: Queue.new(index),
  })
}

// Marks a cell that comes too soon for the route's contract. One that's marked already uses none of
// the allowance.
pub fn Input.police(edit self, edit cell: Cell, now: Tick) {
  if not cell.is_excess and not @admit(now) { @mark(edit cell) }
}

fn Input.admit(edit self, now: Tick) -> Bool {
  edit policer = @policer else return true
  policer.admit(now)
}

// Marks a cell and counts it, unless it's marked already.
pub fn Input.mark(edit self, edit cell: Cell) {
  if cell.is_excess { return }

  cell.is_excess = true
  add_one(edit @counts.marked_cells)
}

// Whether the packet that begins with this cell is excess, once the cell has been policed. A first
// cell can be on time however fast the rest follow, so it's also judged by the cells that the
// circuit has been charged for.
pub fn Input.begins_excess_packet(self, cell: Cell, now: Tick) -> Bool {
  cell.is_excess or (@account is some(account) and not account.can_afford(now))
}

// Returns the progress of the packet that's under way, if this is the cell that continues it.
pub fn Input.continued_by(self, cell: Cell) -> Progress? {
  if @packet is :under_way(progress) and progress.expected == cell.sequence {
    progress
  } else {
    none
  }
}

pub fn Input.count_refusal(edit self) { add_one(edit @counts.refused) }

// Records that the switch has accepted a cell. `progress` is how far its packet had got before it.
pub fn Input.accept(edit self, cell: Cell, progress: Progress, now: Tick) {
  proved require progress.cells_left != 0

  if not progress.is_excess_packet and edit @account is some(account) { account.charge(now) }
  if cell.is_last {
    @packet = :idle
    add_one(edit @counts.passed)
  } else {
    cells_left = progress.cells_left.map(left => left - 1)
    @packet = :under_way(Progress { ..progress, expected: cell.sequence +% 1, cells_left })
  }
}

// Forgets the current packet, and counts it. It's up to the switch to free the cells in `held`.
pub fn Input.drop_packet(edit self, reason: DropReason) {
  @packet = :idle
  match reason {
    :overflowed => add_one(edit @counts.overflowed)
    :too_long => add_one(edit @counts.too_long)
    :damaged => add_one(edit @counts.damaged)
    :timed_out => add_one(edit @counts.timed_out)
  }
}

// Ends a packet that's under way and doesn't merge, when its route's queued cells are thrown away.
// Its latest cell is one of them, and no gap in the numbers would tell a receiver so.
pub fn Input.cut_short(edit self) {
  if @packet is :under_way(_) and not @is_merging { @packet = :cut_short }
}

// Whether it has the settings of one of these routes.
pub spec fn Input.is_for(self, route: Route, routes: [Route]) -> Bool {
  @to == route.to
    and @policer?.contract == route.contract
    and @account?.contract == route.contract
    and @ceiling == route.ceiling
    and @is_urgent == route.is_urgent
    and @max_packet_cells == route.max_packet_cells
    and @is_merging == merges(routes, @to)
}

// Whether nothing has happened on its route.
pub spec fn Input.is_new(self) -> Bool {
  @packet is :idle
    and @counts == Counts {}
    and (if @policer is some(policer) { policer.admitted.size == 0 })
    and (if @account is some(account) { account.charged.size == 0 })
}
