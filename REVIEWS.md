# Reviews

## 2027-01-08, at bb7a2f0
**No bug found.** I read the code and the laws, and tried these from a separate project that adds the package:
- README.md's two programs and the demo print what it says, and a program that uses the package can be released.
- 20,000 random networks of three switches, with merging, contracts, reserves, ceilings and urgency. Ports
  were cleared, senders and switches restarted, numbers wrapped, and cells were corrupted or repeated late.
  All 1.1 million delivered packets were exact, and at the right receiver. No room was lost. A circuit
  within its contract was never marked, or refused below `threshold` or its reserve.
- Clearing a port twice in the middle of a packet, no routes, and the largest time, port, circuit and contracts.
- Up to 4 million routes, all merging or none, and a 192 MB packet. Times grow about in step with the size,
  and clearing an empty port doesn't slow with the routes.

### Gaps for the owner to decide
README.md or NOTES.md allows each of these, but they could hurt a user. I saw each one, and the worst is first.
The pool is 512, `threshold` 256, `excess_threshold` 128 and `max_silence` 100.

1. **A packet can be of any length, so one packet beyond a contract is no real limit.** Take a route with a
   contract of 1 cell in 20 ticks, a burst of 2 and a ceiling of 2.
   - When it's urgent, one packet of 100,000 cells, at one a tick, took all 100,000 of its port's turns. An
     ordinary cell waited throughout. So a contract doesn't stop an urgent route from starving its port.
   - When it merges, it sent 256 cells of a packet, and then one more every 100 ticks. For 25,000 ticks, a
     circuit to another port, within its contract but with no reserve, had all 1,250 of its packets refused.
2. **A restart with the default first number can deliver a packet that nobody sent.** A receiver got the first
   cell of 96 `a`s, and then the second cell of a new sender's 96 `b`s. It delivered 48 of each as a packet.
3. **A coarse clock can mark a sender that keeps to its rate and burst.** With 100 cells a tick and a burst of
   50, a sender sent 50 at once, and went on at exactly its rate. 49 cells were judged excess, since all of a
   tick's cells count as arriving together. With ticks 100 times shorter, none was.
4. **The counts can hide losses.** Ten packets that each lost their first cell left every count at 0. A whole
   packet and the start of another were then queued and cleared. A million ticks later, with no more cells
   and nothing transmitted, the counts were 1 passed and 0 damaged.
5. **A late or repeated cell can cost the next packet.** When one packet's last cell and the next one's first
   swap places, neither is delivered. A repeat also uses up the contract: on an urgent route with a burst
   of 2, a link repeated the first of two one-cell packets, and the second was refused.
6. **A cheat can get two packets into a crowded switch.** With a burst of 1, it began a 100-cell packet with
   marked cells while the switch was empty. Once 128 other cells were queued, it got the other 99 in, and
   then an unmarked packet of 100, all at tick 0. Rule 8 holds, since it leaves out the first packet, but
   README.md's summary under `excess_threshold` didn't say so.
7. **High circuit numbers take a lot of memory.** 2,000 routes, each on circuit 65,535 of its own port, took
   1.4 GB.

## 2027-01-08, a second review, at d5dc145
**One bug found.** The review above checked what's delivered, so I looked at what's lost, above all after a
circuit's first switch. A link here takes one cell at the end of each tick, unless I
say otherwise. These showed nothing wrong:
- Every error of one, two or three bits in one encoded cell, bytes read at the wrong offset, and runs of one byte.
  None decoded, and the cell's checksum matches a separate CRC-32C.
- Up to 1.6 million packets cut into one list, small packets after a huge one, and 800,000 timeouts in one call.
- The benchmark before and after `clear_port` was added. Any difference is within this machine's noise, which
  took one build from 32 to 68 ns a cell.

### Bug: a cheat crowds an honest circuit out at the second switch
**Input.** This is fault 1 of the ticket in b2fca72, with one more switch on the path.
- Both switches have a pool of 256, `threshold` 128, `excess_threshold` 32 and `max_silence` 100. In each,
  circuits 1 and 2 go unmerged from port 0 to port 1, with no reserve, ceiling or urgency.
- Each circuit has a contract of 1 cell in 10 ticks and a burst of 2, at the first switch only, as README.md says.
- At ticks 0, 10, ... 9,990, circuit 1 sends a 16-cell packet, and then circuit 2 sends a one-cell packet.
- In each tick, all that the first switch has queued goes to the second, which then transmits one cell.

**The right answer.** All 1,000 honest packets arrive, as they do through one switch. README.md says that even
if a circuit cheats, "the packets that it begins in a switch that's this crowded go beyond its contract by one
packet at most". That's about 1,017 cells. The owner has also called this same loss a fault at one switch.

**What it did.** Only 16 honest packets arrived. The cheat got 10,032 cells in, in packets that began while the
second switch held 32 or more. No packet reached that switch with its first cell marked.

Each switch does follow NOTES.md's four steps, and that ticket left marking as it was, so a fix may have to change
one of the owner's rules. All 1,000 arrived if the cheat sent the same load as one-cell packets, if the first
switch's `excess_threshold` was 0, or if the honest route had a reserve of 28 at the second. But when the two
circuits merged at the first switch, a reserve of 64 at the second got only 26 honest packets through.

### More gaps for the owner to decide
I saw each one, and the worst is first. The pool is 512, `threshold` 256, `excess_threshold` 128 and
`max_silence` 100, unless I say otherwise.

8. **Following "Sizing a reserve" once can give far too small a reserve.** Seven ordinary circuits each send a
   one-cell packet every 10 ticks, within a contract with a burst of 2. They share a port with a flood of 32-cell
   packets, at two cells a tick. README.md's steps give reserves of 53, and then a pool of 883. With those, 11,123
   of their 70,000 packets were refused. A larger pool means a longer wait, and README.md doesn't say to go round
   again. Repeating its steps until they settle gives 175 and 1,737, and then none was refused.
9. **A neighbor at one switch can time a circuit out at the next, despite its reserves.** Every 1,000 ticks, a
   circuit sends a two-cell packet, with 10 ticks between its cells. Between them, a neighbor queues 100 cells
   for the same port. Both keep to their contracts. The circuit merges only at the second switch, and has reserves
   of 64 and 128. All 100 of its packets timed out there, and with 99 cells none did. So rule 11 is only about
   neighbors at the same switch, and nothing says that `max_silence` has to allow for earlier queues.
10. **Many slow circuits that merge can lose most of their packets on a link that's half idle.** 64 circuits each
    send 32-cell packets at 1 cell in 128 ticks, within their contracts, with their starts spread out.
    `max_silence` is 1,000. Unmerged, all 6,400 packets passed. Merged, 1,721 passed, 3,717 were refused and 962
    overflowed. With a pool of 4,096 and a `threshold` of 2,048, all passed. README.md says that each merging
    packet has to fit, but not that all those under way have to fit together.
11. **With a small burst, sending slightly too fast costs an urgent route up to half of its packets.** The switch
    was empty, and the contract was 1 cell in 1,000 ticks. With a burst of 1, a cell every 999 ticks lost half.
    With a burst of 2 and 32-cell packets, one every 990 lost a fifth. With a burst of 64, that lost 1%.
12. **A `Policer` doesn't say when time goes backward,** though a switch panics. With 1 cell in 10 ticks and a
    burst of 2, it admitted a cell at tick 1,000,000, and then refused those at 10 and 500,000. So a sender that
    paces itself by a clock that's set back stops until the clock catches up.
