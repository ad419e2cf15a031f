fn cell_sizes(packet_size: Size) -> List<Int> {
  var sender = Sender.new(1)
  sender.cut(List.filled(packet_size, u8(7))).map(cell => Int(cell.size))
}

test cell_sizes {
  0  => [0]
  1  => [1]
  48 => [48]
  49 => [48, 1]
  96 => [48, 48]
  97 => [48, 48, 1]
}

test "cells carry the packet in order, with both of its ends marked" (size: u8, circuit: Circuit) {
  packet = List.filled_by(size, at => u8(at))
  var sender = Sender.new(circuit)
  cells = sender.cut(packet)
  expect cells.flat_map(cell => copy cell.bytes()) == packet

  for at, cell in cells {
    expect cell.circuit == circuit and not cell.is_excess
    expect cell.is_first == (at == 0) and cell.is_last == (at == cells.size - 1)
    expect cell.payload[cell.size..].all(byte => byte == 0)
  }
}

test "the numbering runs on from one packet to the next" {
  var sender = Sender.new(1), cells = List<Cell>()
  for size in [100, 0, 50] { sender.cut_into(List.filled(size, u8(7)), edit cells) }
  expect cells.map(cell => cell.sequence) == [0, 1, 2, 3, 4, 5]
}
