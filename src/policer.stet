// Checks the timing of a circuit's cells against its agreed rate and burst.

// A time on the caller's clock, in ticks of whatever length the caller likes.
pub type Tick = Int where it >= 0

pub type Positive = u32 where it >= 1

// A circuit may send `cells` cells every `ticks` ticks, and up to `burst` of them at once. That is,
// it may send `burst + t * cells / ticks` cells between two times that are `t` ticks apart. However
// small the burst, `n` ticks in a row may hold `n * cells / ticks` cells, rounded up.
pub data Contract { cells: Positive, ticks: Positive, burst: Positive }

// This is the generic cell rate algorithm, in its virtual scheduling form. It counts time in parts
// of a tick, `contract.cells` to the tick, so a rate such as 3 cells in 7 ticks is never rounded.
pub type Policer {
  pub readonly contract: Contract,

  // When the next cell would be due, if the circuit never sent ahead of its rate.
  due: i128 = 0,

  // The times of the cells that were admitted.
  pub readonly admitted: ProofOnly<List<Tick>> = proof_only([]),
}
  // No run of admitted cells goes beyond the contract.
  claim every last in 0..@admitted.size {
    every first in 0..last {
      permits(@contract, last - first + 1, @admitted[last] - @admitted[first])
    }
  }
  claim is_due_after(@contract, @admitted, @due)

pub fn Policer.new(contract: Contract) -> Policer {
  claim result.contract == contract and result.admitted.size == 0

  Policer { contract }
}

// Returns whether a cell at this time is within the contract, and counts it if it is. A cell that
// isn't uses up nothing, so a sender can also call this to pace itself.
pub fn Policer.admit(edit self, now: Tick) -> Bool {
  spec earlier = old @admitted

  // A cell is refused only if it and the cells since some earlier one would break the contract.
  claim result == fits(@contract, earlier, now)
  claim @admitted == if result { earlier + [now] } else { earlier }
  claim @contract == old @contract
  claim never panics

  if is_early(@contract, @due, now) { return false }

  @due = next_due(@contract, @due, now)
  @admitted = proof_only(@admitted + [now])
  true
}

// The cells that have been charged to a circuit. Unlike a policer, it also counts those that go
// beyond the contract, so the circuit has to make up for them by waiting.
pub type Account {
  pub readonly contract: Contract,
  due: i128 = 0,
  pub readonly charged: ProofOnly<List<Tick>> = proof_only([]),
}
  claim is_due_after(@contract, @charged, @due)

pub fn Account.new(contract: Contract) -> Account { Account { contract } }

// Whether a cell at this time, together with those charged so far, is within the contract.
pub fn Account.can_afford(self, now: Tick) -> Bool {
  claim result == fits(@contract, @charged, now)

  not is_early(@contract, @due, now)
}

pub fn Account.charge(edit self, now: Tick) {
  claim @charged == old @charged + [now] and @contract == old @contract

  @due = next_due(@contract, @due, now)
  @charged = proof_only(@charged + [now])
}

// Whether a cell at `now` is further ahead of `due` than the contract tolerates.
fn is_early(contract: Contract, due: i128, now: Tick) -> Bool {
  // The clock only shows whole ticks, so a cell that's on time can look almost a tick early.
  tolerance = max((i128(contract.burst) - 1) * i128(contract.ticks), i128(contract.cells) - 1)
  due > i128(now) * i128(contract.cells) + tolerance
}

// What `due` becomes when a cell at `now` is counted.
fn next_due(contract: Contract, due: i128, now: Tick) -> i128 {
  max(due, i128(now) * i128(contract.cells)).checked_add(i128(contract.ticks))
    else account_is_full()
}

// It's a function so that the claims can allow this panic, which takes over 2^94 cells to reach.
pub fn account_is_full() -> never { panic("too many cells were charged to one circuit") }

// Whether a contract allows `count` cells, of which the last is `elapsed` ticks after the first.
pub spec fn permits(contract: Contract, count: Int, elapsed: Int) -> Bool {
  (count - contract.burst) * contract.ticks <= elapsed * contract.cells
    or (count - 1) * contract.ticks < (elapsed + 1) * contract.cells
}

// Whether a cell at `now` is within a contract, after cells at the `earlier` times.
pub spec fn fits(contract: Contract, earlier: [Tick], now: Tick) -> Bool {
  every first in 0..earlier.size {
    permits(contract, earlier.size - first + 1, now - earlier[first])
  }
}

// Whether `due` is the latest of the times that these cells each set for the next one.
spec fn is_due_after(contract: Contract, times: [Tick], due: Int) -> Bool {
  (every at in 0..times.size { due_after(contract, times, at) <= due })
    and (due == 0 or any at in 0..times.size { due_after(contract, times, at) == due })
}

// When the next cell is due, going by the one at `at` and those after it.
spec fn due_after(contract: Contract, times: [Tick], at: Int) -> Int {
  (times.get(at) else 0) * contract.cells + (times.size - at) * contract.ticks
}
