type Small = u32 where it <= 4
type RouteIndex = Int where 0 <= it < 3
type Step = occupy(RouteIndex, Small) | release(RouteIndex, Small)

test "the shared cells are those beyond each route's reserve" (
  reserves: [Small; 3],
  shared_size: Small,
  steps: List<Step>,
) {
  sizes = reserves.map(reserve => u32(reserve))
  var room = Room.new(u32(sizes.sum() + shared_size), sizes), used = [0; 3]
  for step in steps {
    match step {
      :occupy(route, count) => for _ in 0..count {
        if room.has_space_for(route) {
          room.occupy(route)
          used[route] += 1
        }
      }
      :release(route, most) => {
        count = min(Int(most), used[route])
        room.release(route, u32(count))
        used[route] -= count
      }
    }

    shared_used = [0, 1, 2].sum(route => max(used[route] - reserves[route], 0))
    expect room.shared_used == shared_used
    for route, reserve in reserves {
      expect room.has_space_for(route) == (used[route] < reserve or shared_used < shared_size)
    }
  }
}
