// Divides a pool's room into a reserve for each route and a part that they all share. It only
// counts cells, and every operation on one takes constant time.

// How many cells are kept for a route, and how many it holds.
pub data Holding { reserve: u32, used: u32 = 0 }

pub type Room {
  pub readonly holdings: List<Holding>,

  // The size of the shared room, and how many cells the routes hold beyond their reserves.
  pub readonly shared_size: u32,
  pub readonly shared_used: u32 = 0,
  pub readonly capacity: ProofOnly<u32>,
}
  claim @shared_size == @capacity - @holdings.sum(holding => holding.reserve)
  claim @shared_used == @holdings.sum(holding => beyond(holding.used, holding.reserve))
  claim @shared_used <= @shared_size

pub fn Room.new(capacity: u32, reserves: [u32]) -> Room {
  proved require reserves.sum() <= capacity
  claim result.capacity == capacity and result.shared_size == capacity - reserves.sum()
  claim result.holdings.size == reserves.size and result.shared_used == 0 and result.used() == 0
  claim every route, holding in result.holdings { holding == Holding { reserve: reserves[route] } }

  Room {
    holdings: reserves.map(reserve => Holding { reserve }),
    shared_size: u32(capacity - reserves.sum()),
    capacity: proof_only(capacity),
  }
}

// Whether a route holds less than its reserve.
pub fn Room.has_reserve_for(self, route: Size) -> Bool {
  require route < @holdings.size

  @holdings[route].used < @holdings[route].reserve
}

// Whether a route can hold one more cell. An unused reserve is never lent.
pub fn Room.has_space_for(self, route: Size) -> Bool {
  require route < @holdings.size

  @has_reserve_for(route) or @shared_used < @shared_size
}

// Counts one more cell for a route.
pub fn Room.occupy(edit self, route: Size) {
  proved require route < @holdings.size and @has_space_for(route)
  claim @has_changed(old self, route, 1) and @used() <= @capacity

  if not @has_reserve_for(route) { @shared_used += 1 }
  @holdings[route].used += 1
}

// Gives back the room for some of a route's cells. Its shared ones go first.
pub fn Room.release(edit self, route: Size, count: u32) {
  proved require route < @holdings.size and count <= @holdings[route].used
  claim @has_changed(old self, route, -Int(count))

  edit holding = @holdings[route]
  if holding.used > holding.reserve { @shared_used -= min(count, holding.used - holding.reserve) }
  holding.used -= count
}

// How many of a route's cells are shared.
pub spec fn beyond(used: Int, reserve: Int) -> Int { max(used - reserve, 0) }

pub spec fn Room.used(self) -> Int { @holdings.sum(holding => holding.used) }

// Whether one route holds `change` more cells than before, and nothing else is different.
pub spec fn Room.has_changed(self, before: Room, route: Int, change: Int) -> Bool {
  was = before.holdings.get(route) else return false
  holding = @holdings.get(route) else return false
  holding.used == was.used + change
    and holding.reserve == was.reserve
    and @holdings == before.holdings.with_item_at(route, holding)
    and @used() == before.used() + change
    and @shared_used
      == before.shared_used + beyond(holding.used, was.reserve) - beyond(was.used, was.reserve)
    and @shared_size == before.shared_size
    and @capacity == before.capacity
}
