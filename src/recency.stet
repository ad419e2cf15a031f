// Keeps some of the numbers below a limit in order of when each was last heard from. Every
// operation takes constant time.

import ./policer { Tick }

// A number that isn't listed has links to itself, so it's always safe to unlink one.
type Node { older: Size, newer: Size, heard_at: Tick = 0 }

// The nodes form a ring. An extra one at the end of the list joins the newest to the oldest.
pub type Recency {
  nodes: List<Node>,

  // When each number was last heard from, or none if it isn't listed.
  pub readonly times: ProofOnly<List<Tick?>>,

  // The nodes in the ring, from the extra one through the listed numbers and back to it.
  ring: ProofOnly<List<Size>>,
} where nodes.size >= 1
  claim @times.size == @nodes.size - 1
  claim @ring.size >= 2 and @ring[0] == @times.size and @ring[@ring.size - 1] == @times.size
  claim every at in 1..@ring.size - 1 { @ring[at] < @times.size and @times[@ring[at]] is not none }
  // The links follow the ring, which has no number twice and is in order of time.
  claim every at in 1..@ring.size {
    @nodes[@ring[at - 1]].newer == @ring[at] and @nodes[@ring[at]].older == @ring[at - 1]
  }
  claim every later in 1..@ring.size - 1 {
    every at in 1..later {
      @ring[at] != @ring[later] and @nodes[@ring[at]].heard_at <= @nodes[@ring[later]].heard_at
    }
  }
  // Every listed number is in the ring.
  claim every id, time in @times {
    if time is none {
      @nodes[id].older == id and @nodes[id].newer == id
    } else {
      @ring.has(id) and time == @nodes[id].heard_at
    }
  }

pub fn Recency.new(limit: Size) -> Recency {
  claim result.times.size == limit and every time in result.times { time is none }

  Recency {
    nodes: List.filled_by(limit + 1, id => Node { older: id, newer: id }),
    times: proof_only(range_list(0, limit).map(_ => none)),
    ring: proof_only([limit, limit]),
  }
}

// Lists a number as the newest.
pub fn Recency.touch(edit self, id: Size, now: Tick) {
  proved require id < @times.size and every time in @times { (time else 0) <= now }
  claim @times == (old @times).with_item_at(id, now)

  @remove(id)
  anchor = @anchor()
  newest = @nodes[anchor].older
  @nodes[id] = Node { older: newest, newer: anchor, heard_at: now }
  @nodes[newest].newer = id
  @nodes[anchor].older = id

  @times = proof_only(@times.with_item_at(id, now))
  @ring = proof_only(@ring[..@ring.size - 1] + [id, anchor])
}

pub fn Recency.remove(edit self, id: Size) {
  require id < @anchor()
  claim @times == (old @times).with_item_at(id, none)

  Node { older, newer, .. } = @nodes[id]
  @nodes[older].newer = newer
  @nodes[newer].older = older
  @nodes[id] = Node { older: id, newer: id }

  @times = proof_only(@times.with_item_at(id, none))
  @ring = proof_only(if @ring.find(id) is some(at) { @ring.without(at) } else { @ring })
}

// Returns the oldest number, if it was last heard from before `time`.
pub fn Recency.oldest_before(self, time: Int) -> Size? {
  claim if result is some(id) {
    id < @times.size and @times[id] is some(heard_at) and heard_at < time
  } else {
    every heard in @times {
      if heard is some(heard_at) { heard_at >= time }
    }
  }

  oldest = @nodes[@anchor()].newer
  if oldest != @anchor() and @nodes[oldest].heard_at < time { oldest } else { none }
}

fn Recency.anchor(self) -> Size { @nodes.size - 1 }
