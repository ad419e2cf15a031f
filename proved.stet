// The package's laws, which say more than any one function's claims do. They're only here to be
// proved, and users can't import them. Each is in one of these parts:
// - bytes: a cell reads back from its encoding.
// - cheat: how far a circuit can go beyond its contract.
// - contract: what a circuit gets for keeping to its contract.
// - delivery: which packets cross a link that loses cells.
// - events: the calls that several laws put a switch through.
// - length: no packet gets past `max_packet_cells`.
// - neighbors: what reserves and urgency are worth.
// - relay: only whole packets cross a switch.
// - routes: how routes share circuits, lanes and room.
// - stream: what a receiver is handed if cells are also repeated or reordered.

part laws/bytes, laws/cheat, laws/contract, laws/delivery, laws/events, laws/length
part laws/neighbors, laws/relay, laws/routes, laws/stream

import ./cellswitch { decode, encode }
import ./src/cell { Cell, Circuit, payload_size }
import ./src/config { ConfigError, Endpoint, Limits, Port, Route, are_valid, total_reserve }
import ./src/outcome { Verdict }
import ./src/policer { Contract, Tick, fits, permits }
import ./src/receiver { Arrival, Receiver }
import ./src/sender { Sender, cell_count, is_piece }
import ./src/switch { RouteState, Switch, first_state }
