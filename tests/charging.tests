// Checks which cells a circuit is charged for, and which of its later packets that makes excess.

import cellswitch { Contract, Counts, Limits, Receiver, Sender, Switch, Tick }
import random
import ./helpers { Trick, accepted, counts_of, cut, cut_with, drain, offer, packet, route }

const policed = route(1, 1, Contract { cells: 1, ticks: 10, burst: 2 })

// No excess packet can get in, and the tests begin no other while the switch is at `threshold`. So
// a packet is refused exactly when it's excess.
const limits = Limits { pool_size: 64, threshold: 32, excess_threshold: 0, max_silence: 0 }

// A one-cell packet is refused a tick before this time, and another is then accepted.
fn expect_paid_up_at(edit switch: Switch, edit sender: Sender, now: Tick) {
  expect offer(edit switch, cut(edit sender, 1), now - 1) == [:refused]
  expect offer(edit switch, cut(edit sender, 1), now) == accepted(1)
}

test "all of a packet's cells are charged, marked or not" {
  var switch = Switch.new(limits, [policed]), sender = Sender.new(1)
  expect offer(edit switch, cut(edit sender, 4)) == accepted(4)
  expect_paid_up_at(edit switch, edit sender, 30)
  expect switch.counts(policed.from) == Counts { passed: 2, refused: 1, marked_cells: 2 }
}

test "no trick clears what was charged" {
  var switch = Switch.new(limits, [policed]), sender = Sender.new(1)
  cells = cut_with(each(Trick.all), edit sender, 4)
  expect offer(edit switch, cells[..4]) == accepted(4)
  for added in cells[4..] { expect switch.receive(10, 0, added) == :refused }
  expect_paid_up_at(edit switch, edit sender, 30)
}

test "a packet that loses its first cell isn't charged" {
  var switch = Switch.new(limits, [policed]), sender = Sender.new(1)
  for cell in cut(edit sender, 4)[1..] { expect switch.receive(0, 0, cell) == :discarded }
  expect offer(edit switch, cut(edit sender, 1), now: 10) == accepted(1)
}

test "a packet that loses its last cell stays charged for the others, even if it times out" {
  var switch = Switch.new(limits, [policed, route(2, 1)][..each(1, 2)]), sender = Sender.new(1)
  expect offer(edit switch, cut(edit sender, 4)[..3]) == accepted(3)
  expect_paid_up_at(edit switch, edit sender, 20)
}

test "a packet that had to meet excess_threshold isn't charged" {
  var switch = Switch.new(Limits { ..limits, excess_threshold: 16 }, [policed])
  var sender = Sender.new(1)
  expect offer(edit switch, cut(edit sender, 4)) == accepted(4)
  expect offer(edit switch, cut(edit sender, 12), now: 10) == accepted(12)
  expect switch.used() == 16
  expect_paid_up_at(edit switch, edit sender, 30)
}

test "one long packet can fill the pool, and is charged for just the cells that fit" {
  var switch = Switch.new(limits, [policed]), sender = Sender.new(1)
  _ = offer(edit switch, cut(edit sender, 100))
  expect switch.used() == 64
  _ = drain(edit switch)
  expect_paid_up_at(edit switch, edit sender, 630)
}

// One queued cell is enough to keep an excess packet out.
const small = Limits { pool_size: 9, threshold: 9, excess_threshold: 1, max_silence: 100 }

test "a circuit that overran is refused sooner, until it has waited for the cells it was charged" {
  var switch = Switch.new(small, [policed, route(2, 2)])
  var ann = Sender.new(1), bo = Sender.new(2)
  expect offer(edit switch, ann.cut(packet('a', 3))) == [:accepted, :accepted, :accepted]
  expect offer(edit switch, ann.cut("too fast")) == [:refused]
  expect offer(edit switch, bo.cut("innocent")) == [:accepted]
  expect offer(edit switch, ann.cut("still owing"), now: 19) == [:refused]
  expect offer(edit switch, ann.cut("forgiven"), now: 20) == [:accepted]
}

test "a packet that loses its first cell doesn't get the next one refused in its place" {
  var switch = Switch.new(small, [policed, route(2, 2)])
  var sender = Sender.new(1)
  _ = offer(edit switch, sender.cut(packet('a', 3)))
  expect offer(edit switch, sender.cut(packet('b', 2))[1..], now: 100) == [:discarded]
  expect offer(edit switch, sender.cut("forgiven"), now: 200) == [:accepted]
}

test "whichever cells are lost, a packet only pays for itself and the cells that got through" (
  seed: u64,
) {
  var rng = random.new(seed), switch = Switch.new(limits, [policed]), now = 0
  var sender = Sender.new(1), receiver = Receiver.new(1, 200)

  // Each cell that gets through takes up 10 ticks, and the burst lets the circuit be one cell
  // ahead.
  var paid_until = 0
  for _ in 0..100 {
    packet = rng.bytes(rng.below(200))
    marked_before = counts_of(switch, 1).marked_cells
    var is_whole = true, starts_early = false, is_delivered = false
    for cell in sender.cut(packet) {
      now += rng.below(20)
      if rng.chance(0.2) {
        is_whole = false
        continue
      }

      _ = switch.receive(now, 0, cell)
      if cell.is_first {
        starts_early = counts_of(switch, 1).marked_cells > marked_before or paid_until > now + 10
      }

      sent = switch.transmit(1) else continue
      paid_until = max(paid_until, now) + 10
      if receiver.push(sent) is :packet(bytes) {
        expect bytes == packet
        is_delivered = true
      }
    }

    expect is_delivered == (is_whole and not starts_early)
  }
}
