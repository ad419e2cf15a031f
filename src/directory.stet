// Finds the route that starts at an endpoint. Its memory goes by the number of routes and the
// highest port, and not by the circuits' numbers.

import ./cell { Circuit }
import ./config { Endpoint, Port }

data Shortcut { circuit: Circuit, index: u32 }

pub type Directory {
  pub readonly indexes: Map<Endpoint, u32>,

  // A small table for each port, since searching the map for every cell can double a large switch's
  // time. Where two circuits want the same slot, one is only in the map.
  shortcuts: List<List<Shortcut>>,
}
  claim agree(@shortcuts, @indexes)

pub fn Directory.new(take indexes: Map<Endpoint, u32>) -> Directory {
  claim identical(result.indexes, indexes)

  var by_port = List<List<Shortcut>>()
  for from, index in indexes {
    invariant agree(by_port, indexes)

    by_port.grow_to(Int(from.port) + 1, [])
    by_port[from.port].push(Shortcut { circuit: from.circuit, index })
  }

  Directory { indexes, shortcuts: by_port.map(table_of) }
}

pub fn Directory.get(self, from: Endpoint) -> u32? {
  claim result == @indexes.get(from)

  if @shortcuts.get(from.port) is some(slots)
      and slots.get(slot_of(from.circuit, slots.size)) is some(shortcut)
      and shortcut.circuit == from.circuit {
    return shortcut.index
  }

  @indexes.get(from)
}

// Puts each of a port's shortcuts in its slot. The spare slots repeat the first.
fn table_of(shortcuts: List<Shortcut>) -> List<Shortcut> {
  claim every shortcut in result { shortcuts.has(shortcut) }

  first = shortcuts.first() else return []
  var size = 2
  while size < 2 * shortcuts.size and size < 1 << 16 { size *= 2 }
  var slots = List.filled(size, first)
  for shortcut in shortcuts { slots[slot_of(shortcut.circuit, size)] = shortcut }
  slots
}

// `size` is a power of two. Circuits below it never share a slot, and mixing in the high bits
// spreads most others.
fn slot_of(circuit: Circuit, size: Size) -> Int {
  Int(circuit ^ (circuit >> 5) ^ (circuit >> 10)) & (size - 1)
}

// Whether each port's shortcuts say what the map does.
spec fn agree(by_port: [List<Shortcut>], indexes: Map<Endpoint, u32>) -> Bool {
  every port: Port {
    if by_port.get(port) is some(shortcuts) {
      every shortcut in shortcuts {
        indexes.get(Endpoint { port, circuit: shortcut.circuit }) == shortcut.index
      }
    }
  }
}
