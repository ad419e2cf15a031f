// Cuts packets into cells.

import ./cell { Cell, Circuit, payload_size }

// The sending end of one circuit. It numbers the circuit's cells, so a circuit has one at a time.
pub type Sender { pub readonly circuit: Circuit, pub readonly next_sequence: u64 }

// Its cells are numbered from `first_sequence`. If it replaces a sender, start it above every
// number that the circuit has used, or parts of two packets can be joined.
pub fn Sender.new(circuit: Circuit, first_sequence: u64 = 0) -> Sender {
  claim result.circuit == circuit and result.next_sequence == first_sequence

  Sender { circuit, next_sequence: first_sequence }
}

// Returns a packet's cells, in the order to send them. An empty packet takes one cell.
pub fn Sender.cut(edit self, packet: [u8]) -> List<Cell> {
  claim result.size == cell_count(packet.size)
  claim every index, cell in result {
    is_piece(cell, packet, index)
      and cell.circuit == @circuit
      and cell.sequence == old @next_sequence +% u64(index)
  }

  claim @circuit == old @circuit and @next_sequence == old @next_sequence +% u64(result.size)

  var cells = List<Cell>()
  @cut_into(packet, edit cells)
  cells
}

// Does what `cut` does, but adds the cells to the end of a list that the caller can reuse.
pub fn Sender.cut_into(edit self, packet: [u8], edit cells: List<Cell>) {
  spec start = old cells.size

  claim cells.size == start + cell_count(packet.size) and cells[..start] == old cells
  claim every at in start..cells.size {
    is_piece(cells[at], packet, at - start)
      and cells[at].circuit == @circuit
      and cells[at].sequence == old @next_sequence +% u64(at - start)
  }

  claim @circuit == old @circuit
  claim @next_sequence == old @next_sequence +% u64(cell_count(packet.size))
  claim never panics

  count = max(1, packet.size.ceil_div(payload_size))
  cells.reserve(count)
  for index in 0..count {
    cells.push(cell_at(packet, index, @circuit, @next_sequence +% u64(index)))
  }

  @next_sequence +%= u64(count)
}

inline fn cell_at(packet: [u8], index: Size, circuit: Circuit, sequence: u64) -> Cell {
  require index * payload_size <= packet.size
  claim is_piece(result, packet, index) and result.circuit == circuit
  claim result.sequence == sequence

  rest = packet[index * payload_size..]
  var payload = [u8(0); payload_size]

  // A copy of a fixed size compiles to a few moves, so full cells have a branch of their own.
  if rest.size >= payload_size {
    payload.copy_from(rest[..payload_size])
  } else {
    payload[..rest.size].copy_from(rest)
  }

  Cell {
    sequence,
    circuit,
    is_first: index == 0,
    is_last: rest.size <= payload_size,
    size: u8(min(rest.size, payload_size)),
    payload,
  }
}

pub spec fn cell_count(packet_size: Int) -> Int {
  if packet_size == 0 { 1 } else { (packet_size + payload_size - 1) / payload_size }
}

// Whether a cell is the packet's piece number `index`, as its sender made it.
pub spec fn is_piece(cell: Cell, packet: [u8], index: Int) -> Bool {
  start = index * payload_size
  end = min(start + payload_size, packet.size)
  0 <= start <= end
    and cell.bytes() == packet[start..end]
    and not cell.is_excess
    and cell.is_first == (start == 0)
    and cell.is_last == (end == packet.size)
}
