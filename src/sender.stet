// Cuts packets into cells.

import ./cell { Cell, Circuit, payload_size }

// The sending end of one circuit. It numbers the circuit's cells, so a circuit needs exactly one.
pub type Sender { pub readonly circuit: Circuit, pub readonly next_sequence: u64 = 0 }

pub fn Sender.new(circuit: Circuit) -> Sender { Sender { circuit } }

// Returns a packet's cells, in the order to send them. An empty packet takes one cell.
pub fn Sender.cut(edit self, packet: [u8]) -> List<Cell> {
  var cells = List<Cell>()
  @cut_into(packet, edit cells)
  cells
}

// Does what `cut` does, but adds the cells to the end of a list that the caller can reuse.
pub fn Sender.cut_into(edit self, packet: [u8], edit cells: List<Cell>) {
  count = max(1, packet.size.ceil_div(payload_size))
  cells.reserve(count)
  for index in 0..count {
    cells.push(cell_at(packet, index, @circuit, @next_sequence))
    @next_sequence +%= 1
  }
}

inline fn cell_at(packet: [u8], index: Size, circuit: Circuit, sequence: u64) -> Cell {
  require index * payload_size <= packet.size

  rest = packet[index * payload_size..]
  var payload = [u8(0); payload_size]

  // A copy of a fixed size compiles to a few moves, so full cells have a branch of their own.
  if rest.size >= payload_size {
    payload.copy_from(rest[..payload_size])
  } else {
    payload[..rest.size].copy_from(rest)
  }

  Cell {
    sequence,
    circuit,
    is_first: index == 0,
    is_last: rest.size <= payload_size,
    size: u8(min(rest.size, payload_size)),
    payload,
  }
}
