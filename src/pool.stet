// One fixed store of cells that many queues share. Every operation takes constant time.

import ./cell { Cell, payload_size }

type Slot = u32

// A chain of slots in a pool. `first` and `last` mean nothing while it's empty.
pub type Queue { first: Slot = 0, last: Slot = 0, pub readonly size: u32 = 0 }

pub type Pool {
  cells: List<Cell>,

  // The slot after each one in its chain. They're apart from the cells, which fill a cache line
  // each.
  next: List<Slot>,

  // The free slots are a stack, so the one that's used next is likely to be in the cache.
  first_free: Slot = 0,
  pub readonly used: u32 = 0,
  pub readonly capacity: u32,
}
  claim @used <= @capacity

pub fn Queue.new() -> Queue { Queue {} }

pub fn Pool.new(capacity: u32) -> Pool {
  blank = Cell {
    sequence: 0,
    circuit: 0,
    is_first: false,
    is_last: false,
    size: 0,
    payload: [0; payload_size],
  }

  Pool {
    cells: List.filled(capacity, blank),
    next: List.filled_by(capacity, slot => Slot(slot + 1)),
    capacity,
  }
}

pub fn Pool.push(edit self, edit queue: Queue, cell: Cell) {
  proved require @used < @capacity

  slot = @first_free
  @first_free = @next[slot]
  @used += 1
  @cells[slot] = cell
  @link(edit queue, Queue { first: slot, last: slot, size: 1 })
}

pub fn Pool.pop(edit self, edit queue: Queue) -> Cell? {
  if queue.size == 0 { return none }

  slot = queue.first
  queue.first = @next[slot]
  queue.size -= 1
  @free(Queue { first: slot, last: slot, size: 1 })
  @cells[slot]
}

// Moves all the cells in `from` to the end of `to`.
pub fn Pool.move_all(edit self, edit from: Queue, edit to: Queue) {
  if from.size > 0 { @link(edit to, replace(edit from, Queue {})) }
}

// Throws away all of a queue's cells.
pub fn Pool.clear(edit self, edit queue: Queue) {
  if queue.size > 0 { @free(replace(edit queue, Queue {})) }
}

fn Pool.link(edit self, edit queue: Queue, chain: Queue) {
  if queue.size == 0 { queue.first = chain.first } else { @next[queue.last] = chain.first }
  queue.last = chain.last
  queue.size += chain.size
}

fn Pool.free(edit self, chain: Queue) {
  @next[chain.last] = @first_free
  @first_free = chain.first
  @used -= chain.size
}
