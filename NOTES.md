# Notes

## Open questions
None.

## Rules that must always hold
1. If I keep to my agreed rate and burst, none of my cells is marked as excess.
2. I'm never handed a packet that lost a cell. What I get is exactly what was sent.
3. A packet whose cells all reach me, in a row and in order, is delivered if it's within my size
   limit, whatever happened to the one before it.
4. When the shared cells reach the congestion threshold, a new packet is refused at its first cell, unless
   rule 11 lets it in. A packet that's under way keeps going for as long as its route's reserve or the
   shared room has space, whatever its ceiling, unless clearing its port cuts it short, or it goes beyond
   its route's `max_packet_cells`.
5. Once a packet has lost a cell, the switch spends no more room on it.
6. Packets from circuits that merge are never interleaved.
7. The switch never holds more cells than its one pool has, and no room in the pool is lost.
8. Whatever a sender marks, skips, repeats or puts between its packets, the cells that it gets in without
   meeting `excess_threshold` go beyond its contract by one packet at most, in any stretch of time.
9. If all my cells arrive unmarked and within my contract, none of my packets is refused while the
   shared cells are below `threshold`, whatever my ceiling.
10. If a new sender or switch starts above every number that the old ones used, and numbers haven't
    wrapped, I'm only handed packets that were sent, whichever cells are lost.
11. While I hold less than my reserve, nothing that other circuits do costs me a cell of a packet that
    isn't excess. Only my own ceiling can refuse one, and my own `max_packet_cells` still applies.
12. My urgent cell never waits for an ordinary one, and each outgoing circuit's cells leave in order.
13. An urgent route with a contract gets in at most one packet beyond it, in any stretch of time.
14. Once I've cleared a port, it has nothing to send, and all the room that its queued cells took is free.
15. Clearing a port changes nothing that's queued on another.
16. Whatever a policed circuit sends, its packets that leave with an unmarked first cell went beyond its
    contract by one packet at most, in any stretch of time in which they arrived.
17. A switch never accepts more of one packet's cells than its route's `max_packet_cells`, and never calls
    a packet within that limit too long.

## Other rules
- A switch's routes are fixed when it's made. Each has one way out, so there's no multicast.
- A new switch knows nothing of the one that it replaces, so each circuit starts with no charges.
- A port's urgent cells leave in the order that they were queued, and so do its ordinary ones. A merging
  packet is queued at its last cell.
- A merging packet that's silent for more than `max_silence` times out. Until then it's under way, and
  its cells can get other circuits' new packets refused.
- One circuit or port may fill the shared room up to the threshold, even within its contract. New packets
  are then refused for every port, apart from those that a reserve lets in.
- Excess cells travel on. A mark only matters on a first cell, where it makes the packet excess.
- A contract is for a circuit's first switch. A later one that's given it may mark cells that were sent
  on time.
- A new packet is excess if its first cell is marked, here or earlier, or if that cell, with the cells
  charged so far, would go beyond the contract in some stretch of time that ends now.
- The first of these that applies decides on a new packet, and every refusal counts as refused:
  1. An excess packet on an urgent route is refused.
  2. If its route holds its ceiling or more, it's refused, unless the route has a contract and the packet
     isn't excess.
  3. If it isn't excess, and its route holds less than its reserve, it's accepted.
  4. It's accepted if the shared cells are below `threshold`, or `excess_threshold` if it's excess.
- On a route with a contract, each accepted cell of a packet that isn't excess is charged when it
  arrives, marked or not. It stays charged if the packet is dropped. Nothing else is charged.
- A first cell, even a repeated one, ends any packet that's under way on its route, which counts as
  damaged. What was held of that one is freed before the new one is judged, and so are packets that
  have timed out.
- Of several bad settings, the first of these is reported: the thresholds, an endpoint with two routes,
  the reserves, and merging routes that differ in urgency. The last names the outgoing endpoint of the
  first route that differs from an earlier one.
- Only the cell that would continue a packet can be `too_long`, and it is even if there's also no room.
  If that cell is lost, the packet counts as damaged.
- Once a packet is under way, its excess cells are treated like any others.
- A cell that arrives marked stays marked. Neither it nor a cell that's marked here for coming too soon
  counts toward marking later cells. Any other cell does, even if the switch then drops it, or marks it
  for beginning an excess packet.
- `marked_cells` counts a cell once if it arrived unmarked, and either came too soon or began an excess
  packet that was accepted.
- On a route that doesn't merge, the cells that were queued before a packet was dropped still leave.
  The receiver throws them away.
- Clearing a port changes no count, so a packet that it cuts short counts as damaged when its route's
  next cell arrives. One whose last cell was already queued stays counted as passed.
- A cell that's repeated or out of order in the middle of a packet counts as a loss. A whole packet
  that's repeated is delivered again.
- A stray cell may cost the packet that it lands in.
- An empty packet takes one cell, and is delivered like any other.
- The cells needn't have ATM's format, and have a header of their own.
