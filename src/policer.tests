fn verdicts(contract: Contract, times: [Tick]) -> List<Bool> {
  var policer = Policer.new(contract)
  times.map(now => policer.admit(now))
}

test "a burst passes at once, and then the rate applies" {
  contract = Contract { cells: 1, ticks: 10, burst: 3 }
  expect verdicts(contract, [0, 0, 0, 0, 9, 10, 10])
    == [true, true, true, false, false, true, false]
}

test "a long silence earns no more than one burst" {
  contract = Contract { cells: 1, ticks: 10, burst: 2 }
  expect verdicts(contract, [0, 9999, 9999, 9999]) == [true, true, true, false]
}

test "a flood gets exactly its rate, even if that isn't a whole number of ticks to the cell" {
  contract = Contract { cells: 3, ticks: 7, burst: 2 }
  flood = List.filled_by(7001, now => Tick(now))
  expect verdicts(contract, flood).count(passed => passed) == 2 + 3000
}

test "a circuit gets its whole rate, however small its burst" {
  nine_in_ten = Contract { cells: 9, ticks: 10, burst: 1 }
  expect verdicts(nine_in_ten, [0, 1, 2, 3, 4, 5, 6, 7, 8, 9, 10])
    == List.filled(9, true) + [false, true]

  three_a_tick = Contract { cells: 3, ticks: 1, burst: 2 }
  expect verdicts(three_a_tick, [0, 0, 0, 0, 1, 1, 1, 1])
    == [true, true, true, false, true, true, true, false]
}

test "the largest times and contracts don't overflow" {
  end = Int.max_value()
  most = u32.max_value()
  slowest = Contract { cells: 1, ticks: most, burst: 1 }
  expect verdicts(slowest, [0, end, end]) == [true, true, false]
  largest = Contract { cells: most, ticks: most, burst: most }
  expect verdicts(largest, [0, end, end]) == [true, true, true]
}

test "a clock that goes back earns nothing" {
  contract = Contract { cells: 1, ticks: 10, burst: 1 }
  expect verdicts(contract, [100, 0, 100, 110]) == [true, false, false, true]
}

test "a clock that goes back gets cells refused until it has caught up" {
  contract = Contract { cells: 1, ticks: 10, burst: 2 }
  expect verdicts(contract, [1_000_000, 10, 500_000, 1_000_000]) == [true, false, false, true]
}

type Small = u32 where 1 <= it <= 9
type Gaps = List<u8> where it.size <= 100

test "it agrees with a count of the cells in every stretch of time" (
  cells: Small,
  ticks: Small,
  burst: Small,
  gaps: Gaps,
) {
  var policer = Policer.new(Contract { cells, ticks, burst }), passed = List<Int>(), now = 0
  for gap in gaps {
    now += gap % 4
    fits = (passed + [now]).all(start => {
      count = passed.count(time => time >= start) + 1
      count <= Int(burst) + (now - start) * cells / ticks
        or count <= ((now - start + 1) * cells).ceil_div(ticks)
    })

    expect policer.admit(now) == fits
    if fits { passed.push(now) }
  }
}

test "evenly spaced cells at any agreed rate all pass" (contract: Contract, start: u32) {
  times = List.filled_by(50, at => Tick((start + at * contract.ticks) / contract.cells))
  expect verdicts(contract, times).all(passed => passed)
}
