// What a switch keeps about one route: its settings, its current packet, and its counts.

import ./cell { Cell }
import ./config { Endpoint, Route }
import ./outcome { Counts, add_one }
import ./policer { Account, Policer, Positive, Tick }
import ./pool { Queue }

pub type DropReason = overflowed | too_long | damaged | timed_out

pub type Input {
  pub readonly to: Endpoint,
  pub readonly policer: Policer?,
  pub readonly account: Account?,
  pub readonly ceiling: u32?,
  pub readonly is_urgent: Bool,
  pub readonly max_packet_cells: Positive?,

  // How many more cells the latest packet to be let in may have, if the route has a limit.
  pub readonly cells_left: u32? = none,

  // Whether the latest packet to be let in was excess. Its cells then aren't charged.
  pub readonly is_excess_packet: Bool = false,

  // The sequence number that continues the packet that's under way, if there is one.
  pub readonly expected: u64? = none,

  // Whether clearing a port ended the latest packet. The route's next cell counts it as damaged.
  pub readonly is_cut_short: Bool = false,

  // Whether other routes lead to the same circuit. If so, a packet waits in `held` until it's
  // whole, and then joins the outgoing queue in one piece.
  pub readonly is_merging: Bool,
  pub held: Queue,
  pub readonly counts: Counts = Counts {},
}

// Makes an input for each route. The id of its queue in the pool is the route's position.
pub fn inputs_for(routes: [Route]) -> List<Input> {
  var routes_to = Map<Endpoint, Int>()
  for at, route in routes {
    invariant every to: Endpoint {
      (routes_to.get(to) else 0) == routes[..at].count(other => other.to == to)
    }

    routes_to.increment(route.to)
  }

  List.filled_by(routes.size, index => Input {
    to: routes[index].to,
    policer: routes[index].contract.map(Policer.new),
    account: routes[index].contract.map(Account.new),
    ceiling: routes[index].ceiling,
    is_urgent: routes[index].is_urgent,
    max_packet_cells: routes[index].max_packet_cells,
    is_merging: routes_to.get(routes[index].to) != 1,
    held: Queue.new(index),
  })
}

// Whether a packet has begun and has yet to be counted.
pub fn Input.has_open_packet(self) -> Bool { @expected is not none or @is_cut_short }

// Marks a cell that comes too soon for the route's contract. One that's marked already uses none of
// the allowance.
pub fn Input.police(edit self, edit cell: Cell, now: Tick) {
  if not cell.is_excess and not @admit(now) { @mark(edit cell) }
}

fn Input.admit(edit self, now: Tick) -> Bool {
  edit policer = @policer else return true
  policer.admit(now)
}

// Marks a cell and counts it, unless it's marked already.
pub fn Input.mark(edit self, edit cell: Cell) {
  if cell.is_excess { return }

  cell.is_excess = true
  add_one(edit @counts.marked_cells)
}

// Whether the packet that begins with this cell is excess, once the cell has been policed. A first
// cell can be on time however fast the rest follow, so it's also judged by the cells that the
// circuit has been charged for.
pub fn Input.begins_excess_packet(self, cell: Cell, now: Tick) -> Bool {
  cell.is_excess or (@account is some(account) and not account.can_afford(now))
}

pub fn Input.begin_packet(edit self, is_excess_packet: Bool) {
  @is_excess_packet = is_excess_packet
  @cells_left = @max_packet_cells
}

pub fn Input.count_refusal(edit self) { add_one(edit @counts.refused) }

// Records that the switch has accepted a cell.
pub fn Input.accept(edit self, cell: Cell, now: Tick) {
  proved require @cells_left != 0

  @expected = if cell.is_last { none } else { cell.sequence +% 1 }
  if edit @cells_left is some(left) { left -= 1 }
  if cell.is_last { add_one(edit @counts.passed) }
  if not @is_excess_packet and edit @account is some(account) { account.charge(now) }
}

// Forgets the current packet, and counts it. It's up to the switch to free the cells in `held`.
pub fn Input.drop_packet(edit self, reason: DropReason) {
  @expected = none
  @is_cut_short = false
  match reason {
    :overflowed => add_one(edit @counts.overflowed)
    :too_long => add_one(edit @counts.too_long)
    :damaged => add_one(edit @counts.damaged)
    :timed_out => add_one(edit @counts.timed_out)
  }
}

// Ends a packet that's under way and doesn't merge, when its route's queued cells are thrown away.
// Its latest cell is one of them, and no gap in the numbers would tell a receiver so.
pub fn Input.cut_short(edit self) {
  if @is_merging or @expected is none { return }

  @expected = none
  @is_cut_short = true
}
