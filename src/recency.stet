// Keeps some of the numbers below a limit in order of when each was last heard from. Every
// operation takes constant time.

import ./policer { Tick }

// A number that isn't listed has links to itself, so it's always safe to unlink one.
type Node { older: Size, newer: Size, heard_at: Tick = 0 }

// The nodes form a ring. An extra one at the end of the list joins the newest to the oldest.
pub type Recency { nodes: List<Node> } where nodes.size >= 1

pub fn Recency.new(limit: Size) -> Recency {
  Recency { nodes: List.filled_by(limit + 1, id => Node { older: id, newer: id }) }
}

// Lists a number as the newest. `now` can't be earlier than in the last call.
pub fn Recency.touch(edit self, id: Size, now: Tick) {
  @remove(id)
  anchor = @anchor()
  newest = @nodes[anchor].older
  @nodes[id] = Node { older: newest, newer: anchor, heard_at: now }
  @nodes[newest].newer = id
  @nodes[anchor].older = id
}

pub fn Recency.remove(edit self, id: Size) {
  require id < @anchor()

  Node { older, newer, .. } = @nodes[id]
  @nodes[older].newer = newer
  @nodes[newer].older = older
  @nodes[id] = Node { older: id, newer: id }
}

// Returns the oldest number, if it was last heard from before `time`.
pub fn Recency.oldest_before(self, time: Int) -> Size? {
  oldest = @nodes[@anchor()].newer
  if oldest != @anchor() and @nodes[oldest].heard_at < time { oldest } else { none }
}

fn Recency.anchor(self) -> Size { @nodes.size - 1 }
