test "a threshold turns the link's wasted time into whole packets" {
  without = simulate_overload(threshold: pool_size, merge: false)
  early = simulate_overload(threshold: 32, merge: false)
  expect without.packets * packet_cells < ticks * 80 / 100
  expect early.packets * packet_cells > ticks * 99 / 100
}
