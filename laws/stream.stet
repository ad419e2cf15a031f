// What a circuit carries, and what its two ends do with that over a link that may lose, repeat and
// reorder cells. A sender makes an orderly stream, and a receiver only needs its stream to be one.

part of proved

// The id tells apart packets that have the same bytes.
pub spec data Packet { id: Int, bytes: List<u8> }

// One cell's worth of a packet. A stream is a list of these, and a cell's sequence number is the
// position of its piece.
pub spec data Piece { packet: Packet, index: Int }

// Stands for a number that a restart skipped. No cell carries it.
pub spec fn unused() -> Piece { Piece { packet: Packet { id: 0, bytes: [] }, index: -1 } }

// What a stream becomes when its numbering starts again from `first_sequence`.
pub spec fn restarted(stream: [Piece], first_sequence: u64) -> [Piece] {
  claim result.size == first_sequence
  claim every at, piece in result { piece == (stream.get(at) else unused()) }

  range_list(0, first_sequence).map(at => stream.get(at) else unused())
}

// Whether nothing comes between a packet's pieces, and none is skipped. A packet may stop early.
pub spec fn is_orderly(stream: [Piece]) -> Bool {
  every at, piece in stream {
    piece.index == 0
      or piece == unused()
      or (at > 0 and stream[at - 1] == Piece { ..piece, index: piece.index - 1 })
  }
}

// Whether a cell has a piece's bytes and ends. It may have been marked on the way.
pub spec fn carries(cell: Cell, piece: Piece) -> Bool {
  piece.index < cell_count(piece.packet.bytes.size)
    and is_piece(Cell { ..cell, is_excess: false }, piece.packet.bytes, piece.index)
}

pub spec fn is_from(cell: Cell, stream: [Piece]) -> Bool {
  stream.get(cell.sequence) is some(piece) and carries(cell, piece)
}

pub spec fn first_pieces(packet: Packet, count: Int) -> [Piece] {
  claim result.size == max(count, 0)
  claim every index, piece in result { piece == Piece { packet, index } }

  range_list(0, count).map(index => Piece { packet, index })
}

// In an orderly stream, each piece comes straight after all the earlier ones of its packet.
proof fn follows_its_packet(stream: [Piece], at: Int) {
  require is_orderly(stream), 0 <= at < stream.size, stream[at].index >= 0
  decreases at

  claim stream[at].index <= at
  claim stream[at - stream[at].index..at + 1]
    == first_pieces(stream[at].packet, stream[at].index + 1)

  if stream[at].index > 0 { follows_its_packet(stream, at - 1) }
}

// Cuts a packet, and adds its pieces to the stream of all that the sender has cut.
pub fn send(
  edit sender: Sender,
  edit stream: ProofOnly<List<Piece>>,
  id: Int,
  bytes: [u8],
) -> List<Cell> {
  proved require is_orderly(stream) and stream.size == sender.next_sequence
  proved require stream.size + cell_count(bytes.size) < 1 << 64

  claim is_orderly(stream) and stream.size == sender.next_sequence
  claim stream == old stream + first_pieces(Packet { id, bytes }, result.size)
  claim result.size == cell_count(bytes.size)
  claim every at, cell in result {
    cell.sequence == old stream.size + at and is_from(cell, stream)
  }

  cells = sender.cut(bytes)
  stream = proof_only(stream + first_pieces(Packet { id, bytes }, cells.size))
  cells
}

// Replaces a sender, and leaves the new one as `send` needs to find it.
pub fn restart_sender(
  edit sender: Sender,
  edit stream: ProofOnly<List<Piece>>,
  first_sequence: u64,
) {
  proved require is_orderly(stream)

  claim is_orderly(stream) and stream.size == sender.next_sequence
  claim stream == restarted(old stream, first_sequence) and sender.circuit == old sender.circuit

  // The old cells below that number are still the stream's, so `hear` and `cross` cover them too.
  claim every cell: Cell {
    is_from(cell, stream) == (cell.sequence < first_sequence and is_from(cell, old stream))
  }

  sender = Sender.new(sender.circuit, first_sequence)
  stream = proof_only(restarted(stream, first_sequence))
}

// Gives a new receiver any of a stream's cells, in any order, and returns what came of each.
pub fn hear(
  circuit: Circuit,
  max_packet_size: Size,
  stream: ProofOnly<List<Piece>>,
  cells: [Cell],
) -> List<Arrival> {
  proved require is_orderly(stream) and stream.size < 1 << 64
  proved require every cell in cells { cell.circuit == circuit and is_from(cell, stream) }

  claim result.size == cells.size
  claim every at, arrival in result { is_due(arrival, max_packet_size, stream, cells, at) }

  var receiver = Receiver.new(circuit, max_packet_size), arrivals = List<Arrival>()
  for at, cell in cells {
    invariant if at == 0 {
      receiver.expected is none
    } else {
      latest = cells[at - 1]
      piece = stream[latest.sequence]
      size = (piece.index + 1) * payload_size
      if not latest.is_last and size <= max_packet_size and ends_run(cells, at - 1, piece.index) {
        receiver.expected == latest.sequence +% 1 and receiver.bytes == piece.packet.bytes[..size]
      } else {
        receiver.expected is none
      }
    }

    arrivals.push(receiver.push(cell))
  }

  arrivals
}

// A cell delivers its packet, byte for byte, exactly if it's the last one, all the others came just
// before it in order, and the packet isn't too long. Otherwise it delivers nothing.
pub spec fn is_due(
  arrival: Arrival,
  max_packet_size: Int,
  stream: [Piece],
  cells: [Cell],
  at: Int,
) -> Bool {
  cell = cells.get(at) else return false
  piece = stream.get(cell.sequence) else return false
  if cell.is_last
      and ends_run(cells, at, piece.index)
      and piece.packet.bytes.size <= max_packet_size {
    arrival is :packet(bytes) and bytes == piece.packet.bytes
  } else {
    arrival is not :packet(_)
  }
}

// Whether the cell at `at` comes straight after the `count` cells that were numbered before it.
pub spec fn ends_run(cells: [Cell], at: Int, count: Int) -> Bool {
  0 <= count <= at < cells.size and every earlier in at - count..at {
    cells[earlier].sequence + (at - earlier) == cells[at].sequence
  }
}
