// A cell as bytes, for a link that can corrupt them. Numbers are big-endian.
//
//     bytes 0 to 7    sequence
//     bytes 8 and 9   circuit
//     byte 10         flags: 1 for first, 2 for last and 4 for excess
//     byte 11         size
//     bytes 12 to 59  payload
//     bytes 60 to 63  the CRC-32C of all the bytes before

must not panic

import crc

import ./cell { Cell, PayloadSize, payload_size }

pub const encoded_size = 64

const circuit_at = 8
const flags_at = 10
const size_at = 11
const payload_at = 12
const checksum_at = payload_at + payload_size

const first_flag: u8 = 1
const last_flag: u8 = 2
const excess_flag: u8 = 4

pub fn encode(cell: Cell) -> [u8; encoded_size] {
  var bytes = [u8(0); encoded_size]
  bytes.store_be64(0, cell.sequence)
  bytes.store_be16(circuit_at, cell.circuit)
  if cell.is_first { bytes[flags_at] |= first_flag }
  if cell.is_last { bytes[flags_at] |= last_flag }
  if cell.is_excess { bytes[flags_at] |= excess_flag }
  bytes[size_at] = cell.size
  bytes[payload_at..checksum_at].copy_from(cell.payload)

  checksum = crc.crc32c(0, bytes[..checksum_at])
  bytes.store_be32(checksum_at, checksum)
  bytes
}

// Returns none unless these are the bytes of exactly one cell. A corrupt cell is then a lost one.
pub fn decode(bytes: [u8]) -> Cell? {
  if bytes.size != encoded_size { return none }
  if bytes.load_be32(checksum_at) != crc.crc32c(0, bytes[..checksum_at]) { return none }

  flags = bytes[flags_at]
  if flags > (first_flag | last_flag | excess_flag) { return none }

  var payload = [u8(0); payload_size]
  payload.copy_from(bytes[payload_at..checksum_at])
  Cell {
    sequence: bytes.load_be64(0),
    circuit: bytes.load_be16(circuit_at),
    is_first: (flags & first_flag) != 0,
    is_last: (flags & last_flag) != 0,
    is_excess: (flags & excess_flag) != 0,
    size: try PayloadSize.of(bytes[size_at]),
    payload,
  }
}
