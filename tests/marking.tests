// Checks that a later switch can tell which packets a circuit's first switch found excess.

import cellswitch { Contract, Limits, Receiver, Sender, Switch }
import ./helpers { counts_of, cut, drain, offer, roomy, route }

const contract = Contract { cells: 1, ticks: 10, burst: 2 }

test "a cheat can't crowd an honest circuit out at the second switch" {
  merges = each(false, true)
  honest_circuit: u16 = if merges { 1 } else { 2 }
  small = Limits { ..roomy, pool_size: 256, threshold: 128, excess_threshold: 32 }
  var first = Switch.new(small, [route(1, 1, contract), route(2, honest_circuit, contract)])
  var second = Switch.new(small, [route(1, 1), route(2, 2)])
  var cheat = Sender.new(1), honest = Sender.new(2), receiver = Receiver.new(honest_circuit, 1000)
  var arrived = 0, most_used = 0
  for now in 0..10_100 {
    if now % 10 == 0 and now < 10_000 {
      _ = offer(edit first, cut(edit cheat, 16) + honest.cut("honest"), now)
    }

    _ = offer(edit second, drain(edit first), now)
    most_used = max(most_used, second.used())
    sent = second.transmit(1) else continue
    if receiver.push(sent) is :packet(bytes) and bytes == "honest".bytes { arrived += 1 }
  }

  expect arrived == 1000
  expect most_used <= 48
}

// Sends four cells at tick 0, and then three at `now`. Returns the marks that those three leave
// with, and `marked_cells`.
fn marks_after_overrun(now: Int, excess_threshold: u32 = 128) -> (List<Bool>, Int) {
  var switch = Switch.new(Limits { ..roomy, excess_threshold }, [route(1, 1, contract)])
  var sender = Sender.new(1)
  _ = offer(edit switch, cut(edit sender, 4))
  _ = offer(edit switch, cut(edit sender, 3), now)

  var marks = drain(edit switch).map(cell => cell.is_excess)
  expect marks[..4] == [false, false, true, true]
  (marks.split_off(4), counts_of(switch, 1).marked_cells)
}

test "an excess packet's first cell leaves marked, and is counted once" {
  expect marks_after_overrun(10) == ([true, true, true], 5)
  expect marks_after_overrun(29) == ([true, false, true], 4)
  expect marks_after_overrun(30) == ([false, false, true], 3)
}

test "a refused packet's first cell isn't counted as marked if it came on time" {
  expect marks_after_overrun(29, excess_threshold: 0) == ([], 3)
}
