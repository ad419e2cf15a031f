import codec

fn sample() -> Cell {
  var payload = [u8(0); payload_size]
  payload[..2].copy_from("hi")
  Cell {
    sequence: 0x0102_0304_0506_0708,
    circuit: 0x090a,
    is_first: true,
    is_last: false,
    is_excess: true,
    size: 2,
    payload,
  }
}

// The checksum here came from another implementation.
test "the layout is as documented" {
  expect codec.hex(encode(sample())) == "0102030405060708090a05026869{"00".repeat(46)}f0d5bc32"
}

test "a cell reads back the same" (cell: Cell) { expect decode(encode(cell)) == cell }

test "a cell with any bit flipped is refused" {
  for bit in 0..encoded_size * 8 {
    var bytes = encode(sample())
    bytes[bit / 8] ^= u8(1) << (bit % 8)
    expect decode(bytes) is none
  }
}

test "too few or too many bytes are refused" {
  bytes = concat([encode(sample()), [u8(0)]])
  expect decode(bytes[..each(0, 63, 65)]) is none
}

test "an impossible size or an unknown flag is refused, even with a good checksum" {
  (at, value) = each((size_at, u8(49)), (flags_at, u8(8)))
  var bytes = encode(sample())
  bytes[at] = value
  checksum = crc.crc32c(0, bytes[..checksum_at])
  bytes.store_be32(checksum_at, checksum)
  expect decode(bytes) is none
}
