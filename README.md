# cellswitch

This is a Stet package for programs that simulate a network, or that share a link among many senders. It cuts
packets into small cells, carries the cells through switches, and puts the packets together again.

Losing one cell makes the rest of its packet useless. So a crowded switch refuses whole packets at their first
cell, and spends its room on packets that can still arrive. It can also hold each sender to an agreed rate,
keep room for a sender, and let urgent cells leave first.

The package does no input or output. You move the cells, and you say what time it is, in *ticks* of any length.

## Sending a packet through a switch
Make a project, and add this package to it:
```sh
stet new hello tool empty
cd hello
stet add PATH/TO/THIS/FOLDER net/cellswitch
```
Put this program in src/main.stet, and run it with `stet run`. It sends a 120-byte packet as three cells, a
little faster than its sender agreed to. The switch marks the cell that comes too soon, and the packet still
arrives.
```stet
import net/cellswitch { Contract, Endpoint, Limits, Receiver, Route, Sender, Switch }

fn main() {
  route = Route {
    from: Endpoint { port: 0, circuit: 5 },
    to: Endpoint { port: 1, circuit: 9 },
    contract: Contract { cells: 1, ticks: 10, burst: 2 },
  }

  limits = Limits { pool_size: 64, threshold: 32, excess_threshold: 16, max_silence: 1000 }
  var switch = Switch.new(limits, [route])
  var sender = Sender.new(5), receiver = Receiver.new(9, max_packet_size: 1500)

  // Three cells in three ticks are one more than the contract allows.
  for now, cell in sender.cut("hello ".repeat(20)) {
    verdict = switch.receive(now, 0, cell)
    if verdict != :accepted { Console.print("dropped: {verdict}") }
  }

  while switch.transmit(1) is some(cell) {
    if cell.is_excess { Console.print("cell {cell.sequence} is excess") }
    if receiver.push(cell) is :packet(bytes) { Console.print("received {bytes.size} bytes") }
  }
}
```
```text
cell 2 is excess
received 120 bytes
```

## How it works
### Cells, circuits and routes
A *cell* carries up to 48 bytes of a packet. It has a number, so that a lost cell leaves a gap, and a receiver
never hands you a packet that has one. Each of a switch's links is a *port*, and a link carries many numbered
*circuits*, each with one sender at a time. A *route* tells a switch that the cells which come in on one port
and circuit are to leave on another. A packet is *under way* from when its first cell is accepted until its last
one is, or until the switch drops it.

Routes with the same `to` *merge*. Their packets mustn't be interleaved, so each waits in the switch until it's
whole. On any other route, each cell can leave at once.

### The pool, reserves and shared cells
A switch keeps all of its cells in one *pool* of a fixed size. A route *holds* each cell that came in by it,
queued or waiting to merge, until that cell leaves or is dropped.

A route may have a *reserve*, which is a part of the pool that's kept for it alone. Any cells that it holds beyond
its reserve are *shared*. They go in the *shared room*, which is the pool less all of the reserves. If there are
no reserves, every cell is shared, and the shared room is the whole pool.

### Contracts, marks and excess packets
A route may have a *contract*, which is the rate and burst that its sender has agreed to. The switch *marks* a
cell that comes too soon, by setting its `is_excess`. A marked cell travels on, and stays marked.

A first cell can be on time however fast the rest follow, so a route with a contract is also *charged* for the
cells that it gets in. A new packet is *excess* if its first cell is marked, here or at an earlier switch. It's
also excess if that cell, with the cells charged so far, would go beyond the contract in some stretch of time that
ends now. A mark on any later cell changes nothing for its packet.

Each accepted cell of a packet that isn't excess is charged when it arrives, marked or not, and nothing else is.
It stays charged even if its packet is then dropped, so only waiting clears a charge. An excess packet that's
accepted leaves with its first cell marked, so that later switches treat it as excess too.

### Which packets get in
A route may be *urgent*, so that its cells leave before ordinary ones. It may also have a *ceiling*, which is a
number of cells at which its new packets are refused. A switch judges a new packet at its first cell, by the first
of these steps that applies:
1. An excess packet on an urgent route is refused.
2. If the route holds its ceiling or more, the packet is refused, unless the route has a contract and the packet
   isn't excess.
3. If the packet isn't excess, and its route holds less than its reserve, it's accepted.
4. Otherwise it's accepted if the number of shared cells is below the switch's `threshold`, or below its
   `excess_threshold` for an excess packet. If not, it's refused.

Every refusal counts as `refused`. Once a packet is under way, those steps no longer apply to it. It goes on while
its route's reserve or the shared room has space, and it *overflows* and is dropped if neither has. It's also
dropped if it gets too long, if it falls silent while it waits to merge, or if clearing its port cuts it short. When
a packet is refused or dropped, or loses a cell, the switch discards the rest of its cells.

## The calls
| Call | What it does |
|-|-|
| `Sender.cut(packet)`, `cut_into` | Cuts a packet into numbered cells of up to 48 bytes. Use one sender at a time for each circuit. |
| `Receiver.push(cell)` | Returns `:packet(bytes)` when a packet is whole, or else what became of the cell. |
| `Switch.receive(now, port, cell)` | Polices a cell, and queues or drops it. It panics if time goes backward. |
| `Switch.transmit(port)` | Returns the next cell to leave. Call it as often as the link can take one. |
| `Switch.clear_port(port)` | Throws away the cells that are queued on a port, and returns how many. |
| `Switch.advance(now)` | Tells an idle switch the time, so that it drops packets that have fallen silent. |
| `Switch.counts(from)`, `used()` | Say what became of a route's packets, and how many cells are in the pool. |
| `Switch.used_by(from)`, `shared_used()` | Say how many cells a route holds, or none if there's no such route, and how many of the switch's cells are shared. |
| `Policer.admit(now)` | Checks a cell's time against a contract. A sender can pace itself with one. |
| `encode(cell)`, `decode(bytes)` | Write and read a cell as 64 bytes with a checksum. The format is this package's own, and isn't ATM's. |

## Setting up a switch
`Switch.new` takes a `Limits` and a list of routes. The limits are for the whole switch:
- **`pool_size`** is how many cells the pool has.
- **`threshold`** is the number of shared cells at which new packets are refused. The rest of the shared room is
  for packets that are under way.
- **`excess_threshold`** is the same for excess packets, and can't be greater than `threshold`. Even if a circuit
  cheats, the packets that it begins in a switch that's this crowded go beyond its contract by one packet at most.
  Those that it began earlier, while there was room, can still go on.
- **`max_silence`** is how many ticks a merging packet may wait for its next cell. After that, it times out and is
  dropped. Until then it's under way, and all such packets have to fit together (see "Room for merging"). A packet
  that doesn't merge never times out, and can be larger than the pool.

A `Route` needs only its `from` and `to`. These settings are optional, and each works with or without the others:
- **`contract`** lets a circuit send `burst + t * cells / ticks` cells between two times that are `t` ticks
  apart. However small the burst, it gets its whole rate: `n` ticks in a row may always hold `n * cells / ticks`
  cells, rounded up. Cells beyond both are marked. Give a contract only at a circuit's first switch. Queues bunch
  cells together, so a later switch could mark cells that were sent on time.
- **`max_packet_cells`** limits a packet's length. Once that many of its cells have been accepted, the next is
  `:too_long`, even if the route's reserve has room. The packet is dropped as one that overflows is, and counts as
  `too_long`. **Set it on every route whose sender you don't trust.** Without it, one endless packet can fill the
  shared room for as long as it likes, whatever its contract or ceiling.
- **`reserve`** is how many of the pool's cells are kept for this route, and they're never lent. While it holds
  fewer, crowding can't stop its packets, apart from new ones that are excess.
- **`ceiling`** refuses the route's new packets while it holds this many cells or more, even if its reserve has
  room. If it has a contract, that's only the excess ones.
- **`is_urgent`** makes the route's cells leave first. A port only sends an ordinary cell when no urgent one is
  queued. Routes that merge have to agree on this setting, or `Switch.new` fails with `:mixed_urgency(to)`.

A switch's memory goes by the pool, the number of routes and the highest port, whichever circuits you use.

## Protecting a circuit from its neighbors
One circuit or port may fill the shared room up to `threshold`, even within its contract. New packets are then
refused for every port, apart from those that a reserve lets in. So give a circuit a reserve if it mustn't lose
packets, and make it urgent if it mustn't wait.

**An urgent route with no contract can starve its port.** If it sends as fast as the link, no ordinary
cell leaves, and a ceiling doesn't prevent that. So police every urgent circuit at its first switch, and
keep the urgent contracts on a port below its link's rate. Give each a `max_packet_cells` too, or one very
long urgent packet can hold the port until it ends.

Here voice shares a port with twice as much data as the link can carry:
```stet
import net/cellswitch { Contract, Endpoint, Limits, Route, Sender, Switch }

fn main() {
  voice = Route {
    from: Endpoint { port: 0, circuit: 1 },
    to: Endpoint { port: 1, circuit: 1 },
    contract: Contract { cells: 1, ticks: 20, burst: 2 },
    reserve: 3,
    is_urgent: true,
    max_packet_cells: 1,
  }

  bulk = Route { from: Endpoint { port: 0, circuit: 2 }, to: Endpoint { port: 1, circuit: 2 } }
  limits = Limits { pool_size: 515, threshold: 256, excess_threshold: 128, max_silence: 100 }
  var switch = Switch.new(limits, [voice, bulk])
  var speaker = Sender.new(1), uploader = Sender.new(2), on_time = 0

  for now in 0..10_000 {
    if now % 16 == 0 {
      for cell in uploader.cut("x".repeat(1500)) { _ = switch.receive(now, 0, cell) }
    }

    is_speaking = now % 20 == 0
    if is_speaking { _ = switch.receive(now, 0, speaker.cut("hello")[0]) }
    if switch.transmit(1)?.circuit == 1 and is_speaking { on_time += 1 }
  }

  Console.print("{on_time} of 500 voice packets left at once")
}
```
```text
500 of 500 voice packets left at once
```

## Limits of the package
- **Routes are fixed when a switch is made,** so a circuit can't be set up or torn down. Each route has one way
  out, so there's no multicast.
- **With a small burst, an urgent route that's only slightly too fast can lose half of its packets.** That
  happens to a one-cell packet every 999 ticks, if the contract is 1 cell in 1,000 ticks with a burst of 1.
- **If a `Policer`'s clock is set back, it doesn't panic,** but it may refuse cells until the clock catches up.
  A switch does panic if time goes backward.

## How much room to give
This supposes that each link takes cells at a steady rate. First work out two numbers for each route:
- Its *rate* is its contract's `cells / ticks`.
- Its *bunch* is its burst, plus its longest packet's cells if it merges. If it's urgent, add its
  `max_packet_cells` as well, since it can get that far beyond its contract.

At a later switch, go by the contract at the first. Queues bunch cells together, so add to the bunch the
rate times the longest that a cell can spend in the earlier switches, queued or waiting to merge. If circuits
have already merged into the route, add up their rates and their bunches.

### Sizing a reserve
A reserve has to hold all that its route sends while one of its cells waits. Larger reserves make that wait
longer, so size all of a port's together:
1. List the port's urgent routes, and the ordinary ones that you want to protect.
2. Take their rates from the link's. What's left is the *spare rate*, which has to be above 0.
3. Add up their bunches, the shared room, and the reserves of the port's urgent and unlisted routes.
4. Divide that by the spare rate, and round up. No queued cell *waits* for more ticks than this.
5. Give each ordinary route on the list a reserve of `bunch + rate * wait`, rounded down.

Size the urgent routes' reserves first, by the same steps. List only them, and in step 3 add only their
bunches. When every port is done, make `pool_size` the shared room plus all of the reserves. If the reserves and
`threshold` add up to more than `pool_size`, `Switch.new` fails with `:reserves_too_large`.

Here the link takes one cell a tick, the shared room is 512, and every burst is 2:

| | The urgent voice above | Seven ordinary circuits, each 1 cell in 10 ticks |
|-|-|-|
| Spare rate | 1 - 0.05 = 0.95 | 1 - 7 × 0.1 = 0.3 |
| Step 3 | 2 + 1 = 3 | 7 × 2 + 512 = 526 |
| Wait | 3 / 0.95, so 4 | 526 / 0.3, so 1,754 |
| Each reserve | 3 + 0.05 × 4, so **3** | 2 + 0.1 × 1,754, so **177** |
| `pool_size` | 512 + 3 = **515** | 512 + 7 × 177 = **1,751** |

**No reserve can be enough** in these cases:
- The route is ordinary, and the listed rates add up to the link's or more, as ten of those circuits' would.
  The link never makes up for the cells that a flood gets in, so the wait keeps growing. Lower the rates, or
  use a faster link.
- An urgent circuit on the port has no contract or no `max_packet_cells` at its first switch, or the link
  stops. The wait then has no limit.
- The route itself carries more than its contract, as it can if a cheat has merged into it. A reserve never
  lets an excess packet in, but those that do get in take it up.

Nor does a reserve stop a merging packet from timing out. At a later switch, `max_silence` has to allow for
the time that a cell can spend in the earlier ones.

### Room for merging
**All the merging packets that are under way have to fit at once,** across all of the switch's ports. Their
waiting cells count toward `threshold`, unless they're in a reserve, so they can get new packets refused
even while the link is idle. Slow circuits need as much room as fast ones, and hold it for longer.
1. Make `threshold` at least the sum of every route's bunch, which has a whole packet for each one that
   merges. Add the cells that each outgoing link takes in a tick, rounded up.
2. Make the shared room `threshold` plus every route's longest packet, so that a packet that's let in can
   always finish. `pool_size` is that plus any reserves.

No packet is then refused or overflows, so long as every route keeps to its contract, and each port's rates
add up to no more than its link's. A flood can fill any `threshold`, so beside one, give the merging routes
reserves too.

Say that 64 circuits merge into a link that takes one cell a tick. Each sends 32-cell packets at 1 cell in 128
ticks, with a burst of 2. `threshold` is then 64 × (32 + 2) + 1 = **2,177**, and the pool is 2,177 + 64 × 32 =
**4,225**. `max_silence` has to cover the 128 ticks between cells. With those, all of 6,400 packets pass. With
a `threshold` of 256 and a pool of 512, only 1,705 do, though they need just half of the link.

## When a link fails
Nothing leaves by its port, so the cells that are queued there keep their room, and can get every other
port's packets refused. Call `clear_port` then, and don't transmit them just to throw them away:
```stet
if not is_link_up { lost += switch.clear_port(1) }
```
The room is free at once. The cells use up no numbers, so the far end sees no gap. It takes time only for
the cells that it throws away, and changes no count or charge.
- **The port stays open,** and fills again if cells keep coming. So keep clearing it while the link is down.
- **A merging packet** that's waiting for its last cell isn't queued yet, so it stays.
- **Any other packet that's still arriving** is cut short if one of its cells is thrown away. The rest of it
  is discarded, since a receiver couldn't tell that cells were missing. It counts as damaged when its
  route's next cell arrives.

## Starting again after a crash
`Sender.new` and `Switch.new` take a `first_sequence`, which can be any `u64`, and is 0 if you leave it
out. A sender numbers its cells from there, and a switch each of its outgoing circuits. Start a new one
above every number that the old ones used, and the switches and receivers after it can carry on.
**Reusing numbers can still join two packets:** if the cells between them are lost, the head of an old
one and the tail of a new one are delivered as one.

A simple way is to start every one, including the first, at the time in nanoseconds:
```stet
first_sequence = u64(Clock.now().micros()) * 1000
var switch = Switch.new(limits, [route], first_sequence)
var sender = Sender.new(5, first_sequence)
```
That works until the year 2554, if a circuit carries less than one cell a nanosecond and the clock
never goes back. If you can't trust the clock, count the starts in a file, save it before you send
anything, and use `count << 48`. That allows 65,535 starts, with 2^48 cells on a circuit in each.

## Demo and speed
demo/main.stet offers a link twice what it can carry. Build it with
`stet build demo/main.stet -o tmp/demo`, and `tmp/demo` prints:
```text
Share of the link           whole   wasted
no threshold                56.0%    44.0%
threshold of 32            100.0%     0.0%
merged, threshold of 32     92.5%     0.0%
```
bench/main.stet times cutting, policing, switching and reassembly together. On one server core they
took about 50 ns a cell with 16 circuits, and 175 to 245 ns with 65,536.

## What's proved
Stet's prover checks each of these for every input, within the bounds under "Where the proofs stop". To check
them yourself, run `stet prove` in this folder. The numbers are for maintainers, and name the rules in NOTES.md.

- **Marking (1).** A switch marks an unmarked cell exactly when that cell, with the circuit's earlier
  ones that stayed unmarked, would go beyond the contract, or when it begins an excess packet that's
  accepted. If all of a circuit's cells arrive within its contract and unmarked, none is marked, and none
  of its packets is refused while the shared cells are below `threshold` or it holds less than its
  reserve. Cells that never come faster than the agreed rate are within the contract, whatever its burst.
- **Cheating (8).** Whatever a circuit sends, it gets in at most one packet beyond its contract, in
  any stretch of time. Only `max_packet_cells` limits that packet's length. On an ordinary route, this only
  counts the packets that go on with an unmarked first cell, or that began while the switch held
  `excess_threshold` shared cells or more. On an urgent one, it counts them all. A route with a contract is
  charged for exactly the accepted cells of its packets that aren't excess.
- **Long packets (12).** Whatever a circuit sends, no more of a packet's cells are accepted than its route's
  `max_packet_cells`. A cell is only too long if it's the next of its packet, and beyond that limit.
- **Reserves (9).** If a route holds less than its reserve, then whatever the other circuits go on to do,
  the next cell of its packet is accepted, unless its own silence has timed that packet out, clearing
  its own port has cut it short, or it's too long. So is a new packet that isn't excess, unless the route
  has no contract and holds its ceiling.
- **Urgency (10).** Whatever arrives later, a port's next turns go to the urgent cells that are queued
  there, in order, unless that port is cleared. All of an outgoing circuit's cells wait in one queue, so
  none overtakes another.
- **Clearing a port (11).** It returns how many cells were queued there, and leaves none. Their room is
  free, and their routes no longer hold them. Other ports' queues, waiting merging packets, numbers, counts,
  charges and the time don't change. A packet that's under way is cut short exactly when it doesn't merge
  and its route had cells queued there. The rest of this list still holds if ports are cleared.
- **Delivery (2, 3).** Over a link that loses any cells, a packet is delivered, once and byte for byte,
  exactly if it lost no cell and is within the receiver's size limit. What became of earlier packets
  makes no difference, even if they were too long. If the link also repeats or reorders cells, a
  packet within the limit is delivered each time that all of its cells arrive in a row and in order,
  and nothing else ever is. Another circuit's cell changes nothing at a receiver.
- **Across a switch (2, 3, 6).** Whatever cells are lost, repeated or reordered on either side of a
  switch, a receiver is only handed whole packets that were sent on a route to it. A packet whose last
  cell was accepted is queued whole. A circuit's queued cells leave in order, each once unless it's
  cleared away, and numbered without gaps. No other packet's cell comes between two of a packet's on
  their circuit. A merging packet is queued whole or not at all.
- **Restarts (2).** A sender, and each of a switch's outgoing circuits, numbers its cells from the first
  number that it's given. However often either is replaced by one that starts above the numbers used so
  far, a receiver is still only handed packets that were sent.
- **Crowding (4, 5).** A new packet is refused exactly when the four steps under "Which packets get in" say
  so. The next cell of a packet that's under way is accepted exactly when it isn't too long, and either its
  route holds less than its reserve or the shared room isn't full. A cell that neither begins a packet nor
  continues one is never accepted, and a dropped cell ends its packet.
- **Timeouts (4).** `receive` and `advance` time a packet out exactly when it's merging and has been
  silent for more than `max_silence` ticks.
- **The pool (7).** `used()` is the number of cells that are queued or held for merging, and never goes
  above `pool_size`. All the rest of the pool is free, and no queue disturbs another's cells.
  `used_by` is how many of them came in by a route. `shared_used()` is how many are beyond their routes'
  reserves, and never goes above the shared room.
- **Routes.** A switch is made exactly when its thresholds are in order, no endpoint has two
  routes, the reserves and `threshold` fit in the pool, and routes that merge agree on urgency. Each cell
  follows its own route, and only its circuit, its number and its mark change.
- **Counts.** Marks, refusals, overflows, timeouts and packets that are too long are counted as they happen.
  A packet counts as passed when its last cell is queued, even if it's then cleared away. One that loses a
  cell or is cut short only counts as damaged when its route's next cell arrives. One whose first cell never
  arrives isn't counted.
- **Bytes.** A cell reads back from its bytes unchanged, no other bytes read as that cell, and no bytes
  can make `decode` panic.
- **Panics.** No packet, cell or list of routes can make a sender, a receiver or a switch panic, apart
  from the checks at the end of this page. Running out of memory isn't covered.

### Where the proofs stop
- Those about delivery cover cells numbered below 2^64 - 1. They suppose that a circuit has one
  sender at a time, and that links don't make cells up or change them, except to mark them.
- That nothing wrong is delivered is proved across one switch, and any replacements that have its
  settings. A replacement's first number, plus one for each call, has to stay below 2^64 - 2^33.
- Longer paths and a sender's restart are proved a stage at a time: what each stage puts out is what the
  next one needs. So is a packet's getting across: it's accepted, queued, sent and put together. No one
  claim joins those stages.
- It's up to you to choose a first number above the old ones, and nothing checks it.
- The limit on cheating is for the life of one switch, since a new one has no charges.
- A contract is judged by the times that you pass to `receive`, and not by when the cells were sent. So
  an honest sender's cells can be marked if a link bunches or repeats them, or if rounding to whole ticks
  brings a full burst and the cells after it closer together.
- A queued cell only leaves when you call `transmit`. Nothing is proved about speed or memory.

The claims on a switch's methods are written in the terms of src/switch_terms.stet. The laws about several
calls are in laws/, and proved.stet lists them.

## What's only tested
Run `stet test` in this folder to try these, which aren't proved:
- Only packets that were sent arrive through up to five crowded switches, over links that lose, corrupt, repeat
  and reorder cells.
- A cheat doesn't crowd an honest circuit out at a second switch.
- Over a link that loses cells, a whole packet is delivered unless its first cell is marked, or the cells that
  got through before it have used up the contract.
- The advice under "How much room to give" is enough at a circuit's first switch. What it adds for later
  switches isn't tested.
- A packet is delivered even if it spans the point where a circuit's numbers start again from 0.
- A switch's memory doesn't grow with its circuits' numbers.
- A cell's bytes have the documented layout, and the checksum catches a flipped bit or a corrupt byte.
- A receiver reports the right one of `:partial`, `:damaged` and `:too_long`.
- A bad setting gives the right `ConfigError`, with the right text.

The switch is also tested against a plain model, cell for cell and count for count, including with
reserves, ceilings, urgency, packet limits, cleared ports, long silences, large numbers, and cells that are
repeated or out of order.

## What's checked at run time
`receive` and `advance` panic if time goes backward. A count would panic if it passed 2^56, and a
circuit's charges could after 2^94 cells.
