// Carries packets over virtual circuits as small cells of one size.

pub module

must only panic explicitly

import ./src/cell
import ./src/config
import ./src/outcome
import ./src/policer
import ./src/receiver
import ./src/sender
import ./src/switch
import ./src/wire

pub const payload_size = cell.payload_size
pub const encoded_size = wire.encoded_size

pub type Circuit = cell.Circuit
pub type PayloadSize = cell.PayloadSize
pub type Cell = cell.Cell

pub type Sender = sender.Sender
pub type Receiver = receiver.Receiver
pub type Arrival = receiver.Arrival

pub type Tick = policer.Tick
pub type Positive = policer.Positive
pub type Contract = policer.Contract
pub type Policer = policer.Policer

pub type Port = config.Port
pub type Endpoint = config.Endpoint
pub type Route = config.Route
pub type Limits = config.Limits
pub type ConfigError = config.ConfigError

pub type Switch = switch.Switch
pub type Verdict = outcome.Verdict
pub type Counts = outcome.Counts

// These are only for claims about a switch.
pub type RouteState = switch.RouteState
pub type PacketState = switch.PacketState
pub type ProgressState = switch.ProgressState
pub type Tally = switch.Tally

// Returns a cell's bytes, with a checksum, for a real link.
pub fn encode(value: Cell) -> [u8; encoded_size] { wire.encode(value) }

// Returns none unless these are the bytes of exactly one cell. A corrupt cell is then a lost one.
pub fn decode(bytes: [u8]) -> Cell? { wire.decode(bytes) }
