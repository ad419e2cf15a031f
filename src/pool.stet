// One fixed store of cells that many queues share. Every operation takes constant time.

import ./cell { Cell, payload_size }

type Slot = u32

// A number that's kept with a cell, to say where it came from.
pub type Source = u32

// A chain of slots in a pool. `first` and `last` mean nothing while it's empty.
pub type Queue {
  first: Slot = 0,
  last: Slot = 0,
  pub readonly size: u32 = 0,

  // Which of the pool's queues this is, and what it holds, from the front to the back.
  pub readonly id: ProofOnly<Int>,
  pub readonly cells: ProofOnly<List<Cell>> = proof_only([]),
  pub readonly sources: ProofOnly<List<Source>> = proof_only([]),
  slots: ProofOnly<List<Slot>> = proof_only([]),
}

pub type Pool {
  cells: List<Cell>,

  // Each cell's source, and the slot after it in its chain. They're apart from the cells, which
  // fill a cache line each.
  sources: List<Source>,
  next: List<Slot>,

  // The free slots are a stack, so the one that's used next is likely to be in the cache.
  first_free: Slot = 0,
  pub readonly used: u32 = 0,
  pub readonly capacity: u32,

  // The queues as they were last left, the free slots in order, and the queue that has each slot.
  pub readonly queues: ProofOnly<List<Queue>>,
  free_slots: ProofOnly<List<Slot>>,
  owners: ProofOnly<List<Int>>,
}
  claim @used <= @capacity
  claim @cells.size == @capacity and @next.size == @capacity and @owners.size == @capacity
  claim @sources.size == @capacity
  // Each queue's slots are its own, and have its cells in them.
  claim every id, queue in @queues { queue.id == id and is_stored(queue, @cells, @next, @owners) }
  claim every queue in @queues { has_sources(queue, @sources) }
  // No room is lost: as many slots are free as the queues don't need.
  claim @used == @queues.sum(queue => queue.cells.size)
  claim @free_slots.size == @capacity - @used
  claim is_chain(@free_slots, @first_free, @next, @owners, nobody)

const nobody = -1

pub fn Queue.new(id: Int) -> Queue { Queue { id: proof_only(id) } }

// Makes a pool for the queues whose ids are below `queue_count`.
pub fn Pool.new(capacity: u32, queue_count: Size) -> Pool {
  claim result.capacity == capacity and result.used == 0 and result.queues.size == queue_count
  claim every id, queue in result.queues { queue == Queue.new(id) }

  blank = Cell {
    sequence: 0,
    circuit: 0,
    is_first: false,
    is_last: false,
    size: 0,
    payload: [0; payload_size],
  }

  Pool {
    cells: List.filled(capacity, blank),
    sources: List.filled(capacity, Source(0)),
    next: List.filled_by(capacity, slot => Slot(slot + 1)),
    capacity,
    queues: proof_only(range_list(0, queue_count).map(id => Queue { id })),
    free_slots: proof_only(range_list(0, capacity).map(slot => Slot(slot))),
    owners: proof_only(range_list(0, capacity).map(_ => nobody)),
  }
}

pub fn Pool.push(edit self, edit queue: Queue, cell: Cell, source: Source) {
  proved require @has(queue) and @used < @capacity
  claim queue.cells == old queue.cells + [cell] and queue.id == old queue.id
  claim queue.sources == old queue.sources + [source]
  claim @queues == (old @queues).with_item_at(queue.id, queue)
  claim @used == old @used + 1 and @capacity == old @capacity

  slot = @first_free
  @first_free = @next[slot]
  @used += 1
  @cells[slot] = cell
  @sources[slot] = source
  queue.link(edit @next, Queue {
    first: slot,
    last: slot,
    size: 1,
    id: queue.id,
    cells: proof_only([cell]),
    sources: proof_only([source]),
    slots: proof_only([slot]),
  })

  @free_slots = proof_only(@free_slots[1..])
  @owners = proof_only(@owners.with_item_at(slot, queue.id))
  @queues = proof_only(@queues.with_item_at(queue.id, queue))
}

// The source of the cell that `pop` would return.
pub fn Pool.first_source(self, queue: Queue) -> Source? {
  proved require @has(queue)
  claim result == queue.sources.first()

  if queue.size == 0 { none } else { @sources[queue.first] }
}

pub fn Pool.pop(edit self, edit queue: Queue) -> Cell? {
  proved require @has(queue)
  claim result == (old queue.cells).first() and queue.id == old queue.id
  claim queue.cells == if result is none { old queue.cells } else { (old queue.cells)[1..] }
  claim queue.sources == if result is none { old queue.sources } else { (old queue.sources)[1..] }
  claim @queues == (old @queues).with_item_at(queue.id, queue)
  claim @used == old @used - Int(result is not none) and @capacity == old @capacity

  if queue.size == 0 { return none }

  slot = queue.first
  queue.first = @next[slot]
  queue.size -= 1
  @next[slot] = @first_free
  @first_free = slot
  @used -= 1

  queue.cells = proof_only(queue.cells[1..])
  queue.sources = proof_only(queue.sources[1..])
  queue.slots = proof_only(queue.slots[1..])
  @free_slots = proof_only([slot] + @free_slots)
  @owners = proof_only(@owners.with_item_at(slot, nobody))
  @queues = proof_only(@queues.with_item_at(queue.id, queue))
  @cells[slot]
}

// Moves all the cells in `from` to the end of `to`.
pub fn Pool.move_all(edit self, edit from: Queue, edit to: Queue) {
  proved require @has(from) and @has(to) and from.id != to.id
  claim to.cells == old to.cells + old from.cells and to.id == old to.id
  claim from.cells.size == 0 and from.id == old from.id
  claim to.sources == old to.sources + old from.sources and from.sources.size == 0
  claim @queues == (old @queues).with_item_at(from.id, from).with_item_at(to.id, to)
  claim @used == old @used and @capacity == old @capacity

  if from.size == 0 { return }

  to.link(edit @next, from)
  from = Queue { id: from.id }

  @owners = proof_only(handed_over(@owners, from.id, to.id))
  @queues = proof_only(@queues.with_item_at(from.id, from).with_item_at(to.id, to))
}

// Throws away all of a queue's cells.
pub fn Pool.clear(edit self, edit queue: Queue) {
  proved require @has(queue)
  claim queue.cells.size == 0 and queue.sources.size == 0 and queue.id == old queue.id
  claim @queues == (old @queues).with_item_at(queue.id, queue)
  claim @used == old @used - old queue.cells.size and @capacity == old @capacity

  if queue.size == 0 { return }

  @next[queue.last] = @first_free
  @first_free = queue.first
  @used -= queue.size
  @free_slots = proof_only(queue.slots + @free_slots)
  queue = Queue { id: queue.id }

  @owners = proof_only(handed_over(@owners, queue.id, nobody))
  @queues = proof_only(@queues.with_item_at(queue.id, queue))
}

fn Queue.link(edit self, edit next: [Slot], chain: Queue) {
  proved require (@size == 0 or @last < next.size) and @size + chain.size < 1 << 32

  if @size == 0 { @first = chain.first } else { next[@last] = chain.first }
  @last = chain.last
  @size += chain.size
  @cells = proof_only(@cells + chain.cells)
  @sources = proof_only(@sources + chain.sources)
  @slots = proof_only(@slots + chain.slots)
}

// Whether a queue is one of this pool's, and not an outdated copy.
pub spec fn Pool.has(self, queue: Queue) -> Bool { @queues.get(queue.id) == queue }

spec fn is_stored(queue: Queue, cells: [Cell], next: [Slot], owners: [Int]) -> Bool {
  queue.slots.size == queue.size
    and queue.cells.size == queue.size
    and (queue.size == 0 or queue.slots[queue.size - 1] == queue.last)
    and is_chain(queue.slots, queue.first, next, owners, queue.id)
    and every at, slot in queue.slots { cells.get(slot) == queue.cells[at] }
}

spec fn has_sources(queue: Queue, sources: [Source]) -> Bool {
  queue.sources.size == queue.slots.size
    and every at, slot in queue.slots { sources.get(slot) == queue.sources[at] }
}

// Whether following the links from `first` visits these slots, once each, and `owner` has them all.
spec fn is_chain(slots: [Slot], first: Slot, next: [Slot], owners: [Int], owner: Int) -> Bool {
  (slots.size == 0 or slots[0] == first)
    and (every slot in slots { owners.get(slot) == owner })
    and (every at in 1..slots.size { next.get(slots[at - 1]) == slots[at] })
    and every later in 0..slots.size {
      every at in 0..later { slots[at] != slots[later] }
    }
}

spec fn handed_over(owners: [Int], from: Int, to: Int) -> [Int] {
  owners.map(owner => if owner == from { to } else { owner })
}
