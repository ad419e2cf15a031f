// Carries packets over virtual circuits as small cells of one size.

pub module

import ./src/cell
import ./src/policer
import ./src/receiver
import ./src/sender

pub const payload_size = cell.payload_size

pub type Circuit = cell.Circuit
pub type PayloadSize = cell.PayloadSize
pub type Cell = cell.Cell

pub type Sender = sender.Sender
pub type Receiver = receiver.Receiver
pub type Arrival = receiver.Arrival

pub type Tick = policer.Tick
pub type Positive = policer.Positive
pub type Contract = policer.Contract
pub type Policer = policer.Policer
