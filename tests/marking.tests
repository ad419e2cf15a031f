// Checks which cells a switch marks as excess, and how it counts them.

import cellswitch { Contract, Counts, Limits, Route, Sender, Switch, Verdict }
import ./helpers { accepted, counts_of, cut, deliveries, drain, offer, packet, roomy, route }

const contract = Contract { cells: 1, ticks: 10, burst: 2 }
const small = Limits { pool_size: 9, threshold: 9, excess_threshold: 9, max_silence: 100 }

// Circuit 1 may send a cell every 10 ticks, and two at once. Circuit 2 isn't policed.
const policed: List<Route> = [route(1, 11, contract), route(2, 12)]

test "only early cells and an excess packet's first are marked, and they still arrive" {
  var switch = Switch.new(small, policed), ann = Sender.new(1), bo = Sender.new(2)
  _ = offer(edit switch, ann.cut(packet('a', 3)) + bo.cut(packet('b', 3)))
  _ = offer(edit switch, ann.cut(packet('c', 1)), now: 10)
  cells = drain(edit switch)
  expect cells.map(cell => cell.is_excess) == [false, false, true, false, false, false, true]
  expect deliveries(cells, 11) == [packet('a', 3), packet('c', 1)]
}

test "a cell that comes in marked stays marked, and uses none of the allowance" {
  var switch = Switch.new(small, policed), sender = Sender.new(1)
  var cells = sender.cut(packet('a', 3))
  cells[0].is_excess = true
  _ = offer(edit switch, cells)
  expect drain(edit switch).map(cell => cell.is_excess) == [true, false, false]
}

// Sends four cells at tick 0, and then three at `now`. Returns the marks that those three leave
// with, and `marked_cells`.
fn marks_after_overrun(now: Int, excess_threshold: u32 = 128) -> (List<Bool>, Int) {
  var switch = Switch.new(Limits { ..roomy, excess_threshold }, [route(1, 1, contract)])
  var sender = Sender.new(1)
  _ = offer(edit switch, cut(edit sender, 4))
  _ = offer(edit switch, cut(edit sender, 3), now)

  var marks = drain(edit switch).map(cell => cell.is_excess)
  expect marks[..4] == [false, false, true, true]
  (marks.split_off(4), counts_of(switch, 1).marked_cells)
}

test "an excess packet's first cell leaves marked, and is counted once" {
  expect marks_after_overrun(10) == ([true, true, true], 5)
  expect marks_after_overrun(29) == ([true, false, true], 4)
  expect marks_after_overrun(30) == ([false, false, true], 3)
}

test "a refused packet's first cell isn't counted as marked if it came on time" {
  expect marks_after_overrun(29, excess_threshold: 0) == ([], 3)
}

test "an urgent route at a later switch refuses just the packet that the first one found excess" {
  var first = Switch.new(roomy, [route(1, 1, contract)])
  var second = Switch.new(roomy, [Route { ..route(1, 1), is_urgent: true }])
  var sender = Sender.new(1), verdicts = List<Verdict>()
  for (now, cell_count) in [(0, 4), (29, 1), (39, 1)] {
    _ = offer(edit first, cut(edit sender, cell_count), now)
    verdicts += offer(edit second, drain(edit first), now)
  }

  expect verdicts == accepted(4) + [:refused, :accepted]
  expect counts_of(first, 1) == Counts { passed: 3, marked_cells: 3 }
  expect counts_of(second, 1) == Counts { passed: 2, refused: 1 }
}
