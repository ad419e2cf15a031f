test "each endpoint finds its own index, and its neighbors find none" (
  circuits: List<Circuit>,
  shift: u8,
) {
  var indexes = Map<Endpoint, u32>(), routes = List<Route>()
  for at, circuit in circuits {
    from = Endpoint { port: u16(at % 2 * 2), circuit: circuit <<% (shift % 16) }
    if indexes.has(from) { continue }

    indexes[from] = u32(routes.size)
    routes.push(Route { from, to: from })
  }

  directory = Directory.new(routes)
  for from, _ in indexes {
    for port in 0..4 {
      for circuit in [from.circuit, from.circuit +% 1, from.circuit ^ 0x8000] {
        near = Endpoint { port: u16(port), circuit }
        expect directory.get(near) == indexes.get(near)
      }
    }
  }
}

test "circuits that are numbered from 0 never share a slot" {
  size = 1 << each(0..=16)
  expect Set.of(List.filled_by(size, circuit => slot_of(u16(circuit), size))).size == size
}
