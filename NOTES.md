# Notes

## Open questions
None.

## Rules that must always hold
1. If I keep to my agreed rate and burst, none of my cells is marked as excess. If they all arrive unmarked
   and within my contract, none of my packets is refused while the shared cells are below `threshold`,
   whatever my ceiling.
2. I'm never handed a packet that lost a cell. What I get is exactly what was sent, whichever cells are lost.
   That holds across a restart too, if the new sender or switch starts above every number that the old
   ones used, and numbers haven't wrapped.
3. A packet whose cells all reach me, in a row and in order, is delivered if it's within my size
   limit, whatever happened to the one before it.
4. When the shared cells reach the congestion threshold, a new packet is refused at its first cell, unless
   rule 9 lets it in. A packet that's under way keeps going for as long as its route's reserve or the
   shared room has space, whatever its ceiling, unless clearing its port cuts it short, or it goes beyond
   its route's `max_packet_cells`.
5. Once a packet has lost a cell, the switch spends no more room on it.
6. Packets from circuits that merge are never interleaved.
7. The switch never holds more cells than its one pool has, and no room in the pool is lost.
8. Whatever a policed circuit marks, skips, repeats or puts between its packets, it goes beyond its contract
   by one packet at most, in any stretch of time in which its cells arrive. On an urgent route, that counts
   every packet that gets in. On an ordinary one, it counts those that get in without meeting
   `excess_threshold`, and those that leave with an unmarked first cell.
9. While I hold less than my reserve, nothing that other circuits do costs me a cell of a packet that
   isn't excess. Only my own ceiling can refuse one, and my own `max_packet_cells` still applies.
10. My urgent cell never waits for an ordinary one, and each outgoing circuit's cells leave in order.
11. Once I've cleared a port, it has nothing to send, and all the room that its queued cells took is free.
    Nothing that's queued on another port has changed.
12. A switch never accepts more of one packet's cells than its route's `max_packet_cells`, and never calls
    a packet within that limit too long.

## Other rules
- A port's urgent cells leave in the order that they were queued, and so do its ordinary ones. A merging
  packet is queued at its last cell.
- A first cell, even a repeated one, ends any packet that's under way on its route, which counts as
  damaged. What was held of that one is freed before the new one is judged, and so are packets that
  have timed out.
- Of several bad settings, the first of these is reported: the thresholds, an endpoint with two routes,
  the reserves, and merging routes that differ in urgency. The last names the outgoing endpoint of the
  first route that differs from an earlier one.
- Only the cell that would continue a packet can be `too_long`, and it is even if there's also no room.
  If that cell is lost, the packet counts as damaged.
- Neither a cell that arrives marked nor one that's marked here for coming too soon counts toward marking
  later cells. Any other cell does, even if the switch then drops it, or marks it for beginning an excess
  packet.
- `marked_cells` counts a cell once if it arrived unmarked, and either came too soon or began an excess
  packet that was accepted.
- On a route that doesn't merge, the cells that were queued before a packet was dropped still leave.
  The receiver throws them away.
- A cell that's repeated or out of order in the middle of a packet counts as a loss, so a stray cell may
  cost the packet that it lands in. A whole packet that's repeated is delivered again.
- An empty packet takes one cell, and is delivered like any other.
