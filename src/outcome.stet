// What a switch reports about its cells and packets.

// What a switch did with a cell.
pub type Verdict =
  | accepted
  // It began a packet while the switch was crowded, or one that its route's settings rule out.
  | refused
  // Its packet was under way, but its route's reserve and the shared room were full.
  | overflowed
  // It's part of a packet that had already been dropped, or had lost a cell.
  | discarded
  | no_route
  // It would have taken its packet beyond its route's `max_packet_cells`.
  | too_long

// What has happened on one route. Each packet whose first cell arrived is counted once, when its
// fate is settled.
pub data Counts {
  // Its last cell joined the outgoing queue.
  passed: Size = 0,
  refused: Size = 0,
  overflowed: Size = 0,
  too_long: Size = 0,

  // It lost a cell on its way to this switch, or was cut short when its port was cleared.
  damaged: Size = 0,
  timed_out: Size = 0,

  // How many cells, not packets, this switch marked as excess.
  marked_cells: Size = 0,
}

// It's a function so that the claims can allow a count to overflow.
pub fn add_one(edit count: Size) { count += 1 }
