# cellswitch

A Stet package that carries packets over simulated virtual circuits as small fixed cells. It polices
each circuit's rate, merges circuits without interleaving their packets, and drops whole packets
early when a switch is crowded. It does no input or output: you move the cells, and say what time it
is, in ticks of any length.

Add it to a project with `stet add PATH/TO/THIS/FOLDER net/cellswitch`.

```stet
import net/cellswitch { Contract, Endpoint, Limits, Receiver, Route, Sender, Switch }

fn main() {
  route = Route {
    from: Endpoint { port: 0, circuit: 5 },
    to: Endpoint { port: 1, circuit: 9 },
    contract: Contract { cells: 1, ticks: 10, burst: 2 },
  }

  limits = Limits { pool_size: 64, threshold: 32, excess_threshold: 16, max_silence: 1000 }
  var switch = Switch.new(limits, [route])
  var sender = Sender.new(5), receiver = Receiver.new(9, max_packet_size: 1500)

  // Three cells in three ticks are one more than the contract allows.
  for now, cell in sender.cut("hello ".repeat(20)) {
    verdict = switch.receive(now, 0, cell)
    if verdict != :accepted { Console.print("dropped: {verdict}") }
  }

  while switch.transmit(1) is some(cell) {
    if cell.is_excess { Console.print("cell {cell.sequence} is excess") }
    if receiver.push(cell) is :packet(bytes) { Console.print("received {bytes.size} bytes") }
  }
}
```
```text
cell 2 is excess
received 120 bytes
```

| Call | What it does |
|-|-|
| `Sender.cut(packet)`, `cut_into` | Cuts a packet into numbered cells of up to 48 bytes. Use one sender for each circuit. |
| `Receiver.push(cell)` | Returns `:packet(bytes)` when a packet is whole, or else what became of the cell. |
| `Switch.receive(now, port, cell)` | Polices a cell, and queues or drops it. It panics if time goes backward. |
| `Switch.transmit(port)` | Returns the next cell to leave. Call it as often as the link can take one. |
| `Switch.advance(now)` | Tells an idle switch the time, so that it drops packets that have fallen silent. |
| `Switch.counts(from)`, `used()` | Say what became of a route's packets, and how many cells are in the pool. |
| `Policer.admit(now)` | Checks a cell's time against a contract. A sender can pace itself with one. |
| `encode(cell)`, `decode(bytes)` | Write and read a cell as 64 bytes with a checksum. It isn't ATM's format. |

## Setting up a switch
- **`Contract`.** Any stretch of `t` ticks may hold `burst + t * cells / ticks` cells. The ones beyond
  that are marked as excess. Give a contract only at a circuit's first switch, since queues bunch
  cells together.
- **`pool_size`** is how many cells all of the switch's queues can hold together.
- **`threshold`.** With this many cells in the pool, new packets are refused, and the rest of the pool
  is for packets that are under way. If it fills anyway, the packet whose cell doesn't fit is dropped.
- **`excess_threshold`** is the same for circuits that are going beyond their contracts.
- **Merging.** Routes with the same `to` merge. Their packets wait in the pool until they're whole, so
  each has to fit in it, and one is dropped if it has no cell for more than **`max_silence`** ticks.
  On other routes each cell can leave at once, and a packet can be of any size.

## Demo and speed
demo/main.stet offers a link twice what it can carry. Build it with
`stet build demo/main.stet -o tmp/demo`, and `tmp/demo` prints:
```text
Share of the link           whole   wasted
no threshold                56.0%    44.0%
threshold of 32            100.0%     0.0%
merged, threshold of 32     92.5%     0.0%
```
bench/main.stet times cutting, policing, switching and reassembly together. On one server core they
took 30 to 45 ns a cell with 16 circuits, and 170 to 270 ns with 65,536.

## What's proved
- A policer refuses a cell exactly when that cell, with those that it admitted before, would go beyond
  the contract. So it never refuses a circuit that keeps to its rate and burst.
- Over a link that loses any cells but keeps the rest in order, a packet within the receiver's size
  limit is delivered, once and byte for byte, exactly if it lost no cell. Nothing else is delivered,
  and what became of earlier packets makes no difference. This covers a circuit's first 2^64 - 1 cells.
- A switch's count of the cells that it holds never goes above `pool_size`, and accepting a new
  packet's first cell never takes it above `threshold`. Below `excess_threshold`, none is refused.
- The next cell of a packet that's under way is accepted whenever the pool has room, unless the packet
  has timed out. A cell that neither begins a packet nor continues one is never accepted, and a
  dropped cell ends its packet.
- A cell reads back from its bytes unchanged, and no bytes can make `decode` panic.

## What's only tested
The rest of the switch is tested cell for cell against a plain model, and across two crowded switches
with lossy links. That covers finding a cell's route, marking the cells that the policer refuses,
choosing between the two thresholds, timing packets out, keeping merged packets apart, sending on the
cells that were accepted, and losing no room in the pool. The counts, the receiver's size limit and
the refusal of corrupt bytes have example tests. Indexes and counters in the switch are checked at run
time.
