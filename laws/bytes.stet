// What `encode` and `decode` do together. These are the ones that users call, in cellswitch.stet.

part of proved

pub proof fn reads_back(cell: Cell) { claim decode(encode(cell)) == cell }

// No other bytes read as that cell, so none with a wrong checksum does.
pub proof fn has_one_encoding(bytes: [u8]) {
  claim if decode(bytes) is some(cell) { encode(cell) == bytes }
}
