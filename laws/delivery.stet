// What a receiver is handed of each packet in turn, over a link that loses cells.

part of proved

// Sends a packet over a link that loses the cells whose positions are in `lost`, and returns all
// that the receiver delivers meanwhile. It leaves the two ends as it needs to find them, so its
// claims hold for each packet in turn, whatever became of the earlier ones.
pub fn carry(
  edit sender: Sender,
  edit receiver: Receiver,
  packet: [u8],
  lost: [Int],
) -> List<List<u8>> {
  proved require are_connected(sender, receiver)
  proved require sender.next_sequence + cell_count(packet.size) < 1 << 64

  claim never panics
  claim are_connected(sender, receiver) and receiver.max_packet_size == old receiver.max_packet_size
  claim sender.next_sequence == old sender.next_sequence + cell_count(packet.size)
  claim if packet.size > receiver.max_packet_size
      or any index in 0..cell_count(packet.size) { lost.has(index) } {
    result.size == 0
  } else {
    result.size == 1 and result[0] == packet
  }

  spec start = sender.next_sequence
  cells = sender.cut(packet)
  var delivered = List<List<u8>>()
  spec var is_whole = true
  for index, cell in cells {
    invariant is_whole
      == (min(index * payload_size, packet.size) <= receiver.max_packet_size
        and every earlier in 0..index { not lost.has(earlier) })
    invariant if receiver.expected is some(next) { next <= start + index }
    invariant if not is_whole { receiver.expected != u64(start + index) }
    invariant if is_whole and 0 < index < cells.size {
      receiver.expected == u64(start + index) and receiver.bytes == packet[..index * payload_size]
    }

    invariant if is_whole and index == cells.size {
      delivered.size == 1 and delivered[0] == packet
    } else {
      delivered.size == 0
    }

    spec size_so_far = min((index + 1) * payload_size, packet.size)
    spec is_whole = is_whole and not lost.has(index) and size_so_far <= receiver.max_packet_size
    if not lost.has(index) and receiver.push(cell) is :packet(bytes) { delivered.push(bytes) }
  }

  delivered
}

pub proof fn new_ends_are_connected(circuit: u16, first_sequence: u64, max_packet_size: Size) {
  claim are_connected(Sender.new(circuit, first_sequence), Receiver.new(circuit, max_packet_size))
}

// The two are on one circuit, and the receiver has had no cell that the sender has yet to make.
pub spec fn are_connected(sender: Sender, receiver: Receiver) -> Bool {
  sender.circuit == receiver.circuit and (receiver.expected else 0) <= sender.next_sequence
}
