# Reviews

## 2027-01-08, at bb7a2f0
**No bug found.** I read the code and the laws, and tried these from a separate project that adds the package:
- README.md's two programs and the demo print what it says, and a program that uses the package can be released.
- 20,000 random networks of three switches, with merging, contracts, reserves, ceilings and urgency. Ports
  were cleared, senders and switches restarted, numbers wrapped, and cells were corrupted or repeated late.
  All 1.1 million delivered packets were exact, and at the right receiver. No room was lost. A circuit
  within its contract was never marked, or refused below `threshold` or its reserve.
- Clearing a port twice in the middle of a packet, no routes, and the largest time, port, circuit and contracts.
- Up to 4 million routes, all merging or none, and a 192 MB packet. Times grow about in step with the size,
  and clearing an empty port doesn't slow with the routes.

### Gaps for the owner to decide
README.md or NOTES.md allows each of these, but they could hurt a user. I saw each one, and the worst is first.
The pool is 512, `threshold` 256, `excess_threshold` 128 and `max_silence` 100.

1. **A packet can be of any length, so one packet beyond a contract is no real limit.** Take a route with a
   contract of 1 cell in 20 ticks, a burst of 2 and a ceiling of 2.
   - When it's urgent, one packet of 100,000 cells, at one a tick, took all 100,000 of its port's turns. An
     ordinary cell waited throughout. So a contract doesn't stop an urgent route from starving its port.
   - When it merges, it sent 256 cells of a packet, and then one more every 100 ticks. For 25,000 ticks, a
     circuit to another port, within its contract but with no reserve, had all 1,250 of its packets refused.
2. **A restart with the default first number can deliver a packet that nobody sent.** A receiver got the first
   cell of 96 `a`s, and then the second cell of a new sender's 96 `b`s. It delivered 48 of each as a packet.
3. **A coarse clock can mark a sender that keeps to its rate and burst.** With 100 cells a tick and a burst of
   50, a sender sent 50 at once, and went on at exactly its rate. 49 cells were judged excess, since all of a
   tick's cells count as arriving together. With ticks 100 times shorter, none was.
4. **The counts can hide losses.** Ten packets that each lost their first cell left every count at 0. A whole
   packet and the start of another were then queued and cleared. A million ticks later, with no more cells
   and nothing transmitted, the counts were 1 passed and 0 damaged.
5. **A late or repeated cell can cost the next packet.** When one packet's last cell and the next one's first
   swap places, neither is delivered. A repeat also uses up the contract: on an urgent route with a burst
   of 2, a link repeated the first of two one-cell packets, and the second was refused.
6. **A cheat can get two packets into a crowded switch.** With a burst of 1, it began a 100-cell packet with
   marked cells while the switch was empty. Once 128 other cells were queued, it got the other 99 in, and
   then an unmarked packet of 100, all at tick 0. Rule 8 holds, since it leaves out the first packet, but
   README.md's summary under `excess_threshold` didn't say so.
7. **High circuit numbers take a lot of memory.** 2,000 routes, each on circuit 65,535 of its own port, took
   1.4 GB.
