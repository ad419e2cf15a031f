// Checks that a link that corrupts bytes is, to a receiver, one that loses cells.

import cellswitch { Receiver, Sender, decode, encode }

test "a corrupt byte costs its own packet, and no other" {
  packets = List.filled_by(3, id => List.filled(100, u8(id)))
  var sender = Sender.new(7), receiver = Receiver.new(7, 100), delivered = List<List<u8>>()
  var frames = packets.flat_map(packet => sender.cut(packet)).map(cell => encode(cell))

  // The middle packet's cells are the fourth to the sixth.
  frames[each(3..6)][each(0..cellswitch.encoded_size)] ^= 0xff
  for frame in frames {
    if decode(frame) is some(cell) and receiver.push(cell) is :packet(bytes) {
      delivered.push(bytes)
    }
  }

  expect delivered == [packets[0], packets[2]]
}
