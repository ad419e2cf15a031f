import ./sender { Sender }
import /tests/helpers { deliveries }

fn packet_of(size: Size, seed: Int) -> List<u8> { List.filled_by(size, at => u8.wrap(at + seed)) }

test "a packet of any size comes back as it was sent" {
  var sender = Sender.new(1)
  for size in 0..200 {
    packet = packet_of(size, size)
    expect deliveries(sender.cut(packet)) == [packet]
  }
}

// Three of these packets have the same size, so the head of one and the tail of the next would add
// up to a packet that looks whole.
test "whichever cells are lost, exactly the packets that lost none are delivered" {
  packets = List.filled_by(6, at => packet_of([100, 100, 100, 0, 49, 48][at], at))
  var sender = Sender.new(1)
  sent = packets.map(packet => sender.cut(packet))

  for losses in 0..1 << sent.sum(cells => cells.size) {
    var arrived = List<Cell>(), whole = List<List<u8>>()
    for at, cells in sent {
      kept = cells.filter(cell => ((losses >> Int(cell.sequence)) & 1) == 0)
      if kept.size == cells.size { whole.push(packets[at]) }
      arrived.extend(kept)
    }

    expect deliveries(arrived) == whole
  }
}

// The short last cell of the first packet would fit after any of its others.
test "whichever cells a packet that's too long loses, none of it is delivered" {
  limit = each(4, 47, 48, 60, 96, 100, 147)
  var sender = Sender.new(1)
  long = sender.cut(packet_of(148, 0))
  next = sender.cut(packet_of(limit, 1))

  for losses in 0..1 << long.size {
    kept = long.filter(cell => ((losses >> Int(cell.sequence)) & 1) == 0)
    expect deliveries(kept + next, max_packet_size: limit) == [packet_of(limit, 1)]
  }
}

test "a long outage can't join two packets" {
  var sender = Sender.new(1)
  var cells = sender.cut(packet_of(60, 0))
  cells[1].sequence += 1 << each(8, 16, 32, 48)
  expect deliveries(cells).is_empty()
}

test "a packet isn't delivered with a cell repeated or out of order" {
  var sender = Sender.new(1)
  cells = sender.cut(packet_of(150, 0))
  expect deliveries([0, 1, 1, 2, 3].map(at => cells[at])).is_empty()
  expect deliveries([0, 2, 1, 2, 3].map(at => cells[at])).is_empty()
}

test "a packet can span the point where the numbering starts again" {
  var sender = Sender.new(1)
  var cells = sender.cut(packet_of(100, 0))
  for edit cell in cells { cell.sequence -%= 1 }
  expect deliveries(cells) == [packet_of(100, 0)]
}

test "a packet that's too long is reported once, and the next one gets through" {
  var sender = Sender.new(1), receiver = Receiver.new(1, 60)
  long = sender.cut(packet_of(100, 0))
  expect receiver.push(long[0]) is :partial
  expect receiver.push(long[1]) is :too_long
  expect receiver.push(long[2]) is :damaged

  cells = long + sender.cut(packet_of(61, 1)) + sender.cut(packet_of(60, 2))
  expect deliveries(cells, max_packet_size: 60) == [packet_of(60, 2)]
}

test "another circuit's cell doesn't disturb a packet" {
  var sender = Sender.new(1), stranger = Sender.new(2), receiver = Receiver.new(1, 100)
  cells = sender.cut(packet_of(60, 0))
  expect receiver.push(cells[0]) is :partial
  expect receiver.push(stranger.cut("hello")[0]) is :wrong_circuit
  expect receiver.push(cells[1]) is :packet(bytes) and bytes == packet_of(60, 0)
}
