// Finds the route that starts at an endpoint. Its memory goes by the number of routes and the
// highest port, and not by the circuits' numbers.

import ./cell { Circuit }
import ./config { Endpoint, Port, Route, are_distinct }

data Shortcut { circuit: Circuit, index: u32 }

pub type Directory {
  indexes: Map<Endpoint, u32>,

  // A small table for each port, since searching the map for every cell can double a large switch's
  // time. Where two circuits want the same slot, one is only in the map.
  shortcuts: List<List<Shortcut>>,
}
  claim agree(@shortcuts, @indexes)

pub fn Directory.new(routes: [Route]) -> Directory {
  proved require are_distinct(routes)
  claim result.lists(routes) and routes.size <= 1 << 32

  // There are only so many endpoints, so a route's position fits in a u32.
  proof pigeonhole_in_range(
    routes,
    route => Int(route.from.port) * 65_536 + route.from.circuit,
    0,
    1 << 32,
  )
  var indexes = Map<Endpoint, u32>()
  for index, route in routes { indexes[route.from] = u32(index) }

  shortcuts = shortcuts_for(indexes)
  Directory { indexes, shortcuts }
}

// Returns the position of the route that starts at an endpoint, if there is one.
pub fn Directory.get(self, from: Endpoint) -> u32? {
  claim result == @indexes.get(from)

  if @shortcuts.get(from.port) is some(slots)
      and slots.get(slot_of(from.circuit, slots.size)) is some(shortcut)
      and shortcut.circuit == from.circuit {
    return shortcut.index
  }

  @indexes.get(from)
}

fn shortcuts_for(indexes: Map<Endpoint, u32>) -> List<List<Shortcut>> {
  claim agree(result, indexes)

  var by_port = List<List<Shortcut>>()
  for from, index in indexes {
    invariant agree(by_port, indexes)

    by_port.grow_to(Int(from.port) + 1, [])
    by_port[from.port].push(Shortcut { circuit: from.circuit, index })
  }

  by_port.map(table_of)
}

// Puts each of a port's shortcuts in its slot. The spare slots repeat the first.
fn table_of(shortcuts: List<Shortcut>) -> List<Shortcut> {
  claim every shortcut in result { shortcuts.has(shortcut) }

  first = shortcuts.first() else return []
  var size = 2
  while size < 2 * shortcuts.size and size < 1 << 16 { size *= 2 }
  var slots = List.filled(size, first)
  for shortcut in shortcuts { slots[slot_of(shortcut.circuit, size)] = shortcut }
  slots
}

// `size` is a power of two. Circuits below it never share a slot, and mixing in the high bits
// spreads most others.
fn slot_of(circuit: Circuit, size: Size) -> Int {
  Int(circuit ^ (circuit >> 5) ^ (circuit >> 10)) & (size - 1)
}

// Whether it finds each of these routes by where it starts, and finds no other.
pub spec fn Directory.lists(self, routes: [Route]) -> Bool {
  (every index, route in routes { @indexes.get(route.from) is some(found) and found == index })
    and every from, index in @indexes { routes.get(index)?.from == from }
}

// Whether each port's shortcuts say what the map does.
spec fn agree(by_port: [List<Shortcut>], indexes: Map<Endpoint, u32>) -> Bool {
  every port: Port {
    if by_port.get(port) is some(shortcuts) {
      every shortcut in shortcuts {
        indexes.get(Endpoint { port, circuit: shortcut.circuit }) == shortcut.index
      }
    }
  }
}
