// What can happen to a switch. A law that takes a list of these holds for calls in any order.

part of proved

pub type Event =
  // `receive` is given a cell at this time and port.
  | arrive(Tick, Port, Cell)
  // `advance` is given this time.
  | wait(Tick)
  // `transmit` is called for this port.
  | leave(Port)
  // `clear_port` is called for this port.
  | clear(Port)
  // The switch is replaced by a new one with its settings, and this first number.
  | restart(u64)
