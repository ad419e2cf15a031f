// The unit that circuits carry.

pub const payload_size = 48

// A circuit's number on one link. Each switch gives it a new one for the next link.
pub type Circuit = u16

pub type PayloadSize = u8 where it <= payload_size

pub data Cell {
  // Counts the cells that the circuit has carried on this link, so that a lost one leaves a gap.
  // It's wide enough that no outage lasts until the count comes round again.
  sequence: u64,
  circuit: Circuit,

  // Both ends of a packet are marked, so that losing its last cell can't join it to the next one.
  is_first: Bool,
  is_last: Bool,

  // The cell's mark. It went beyond its circuit's agreed rate and burst, or began a packet that a
  // switch found excess. A mark only makes the packet excess if it's on the first cell.
  is_excess: Bool = false,

  // How many bytes of the payload belong to the packet.
  size: PayloadSize,
  payload: [u8; payload_size],
}

// The part of the packet that this cell carries.
pub fn Cell.bytes(self) -> [u8] { @payload[..@size] }
