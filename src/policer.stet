// Checks the timing of a circuit's cells against its agreed rate and burst.

// A time on the caller's clock, in ticks of whatever length the caller likes.
pub type Tick = Int where it >= 0

pub type Positive = u32 where it >= 1

// A circuit may send `cells` cells every `ticks` ticks, and up to `burst` of them at once. That is,
// any stretch of `t` ticks may hold at most `burst + t * cells / ticks` cells.
pub data Contract { cells: Positive, ticks: Positive, burst: Positive }

// This is the generic cell rate algorithm, in its virtual scheduling form. It counts time in parts
// of a tick, `contract.cells` to the tick, so a rate such as 3 cells in 7 ticks is never rounded.
pub type Policer {
  pub readonly contract: Contract,

  // When the next cell would be due, if the circuit never sent ahead of its rate.
  due: i128 = 0,
}

pub fn Policer.new(contract: Contract) -> Policer { Policer { contract } }

// Returns whether a cell at this time is within the contract, and counts it if it is. A cell that
// isn't uses up nothing, so a sender can also call this to pace itself.
pub fn Policer.admit(edit self, now: Tick) -> Bool {
  arrival = i128(now) * i128(@contract.cells)
  interval = i128(@contract.ticks)
  tolerance = (i128(@contract.burst) - 1) * interval
  if @due > arrival + tolerance { return false }

  @due = max(@due, arrival) + interval
  true
}
