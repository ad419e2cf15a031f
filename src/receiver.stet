// Puts packets back together.

import ./cell { Cell, Circuit }

// What came of a cell.
pub type Arrival =
  // It finished this packet.
  | packet(List<u8>)
  // It was kept, and its packet has more to come.
  | partial
  // It's part of a packet that lost a cell or was too long, and was thrown away.
  | damaged
  // It took its packet over `max_packet_size`, so the packet was thrown away.
  | too_long
  // It belongs to another circuit, and was ignored.
  | wrong_circuit

// The receiving end of one circuit.
pub type Receiver {
  pub readonly circuit: Circuit,
  pub readonly max_packet_size: Size,

  // The sequence number that continues the packet in `bytes`, or none if no packet is under way.
  pub readonly expected: u64? = none,
  pub readonly bytes: List<u8> = [],
}
  claim @bytes.size <= @max_packet_size

// `max_packet_size` is in bytes. It keeps a packet that never ends from filling the memory.
pub fn Receiver.new(circuit: Circuit, max_packet_size: Size) -> Receiver {
  Receiver { circuit, max_packet_size }
}

pub fn Receiver.push(edit self, cell: Cell) -> Arrival {
  claim never panics

  // Another circuit's cell changes nothing.
  claim (result is :wrong_circuit) == (cell.circuit != @circuit)
  claim if result is :wrong_circuit { identical(self, old self) }

  if cell.circuit != @circuit { return :wrong_circuit }

  expected = @expected.take()
  if cell.is_first { @bytes.clear() } else if expected != cell.sequence { return :damaged }

  if @bytes.size + Int(cell.size) > @max_packet_size { return :too_long }
  @bytes.extend(cell.bytes())
  if cell.is_last { return :packet(@bytes) }

  @expected = cell.sequence +% 1
  :partial
}
