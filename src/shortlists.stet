// The routes that a beam has left, held as their differences from the answer.
import ./grid { Layout, Squares }
import ./hints { most_routes }
import ./surveys { RouteList }

// Each route has a lane. `rising` and `falling` have the squares where it's wrong about a mirror of
// that slant. A lane with no route holds the right one again, which changes no result, and so every
// loop here has a fixed length.
pub type Shortlist {
  settled: Lanes = no_lanes,
  rising: Lanes = no_lanes,
  falling: Lanes = no_lanes,
  // The right route's squares.
  path: Squares = 0,
  // The squares that some route has wrong. Only settling one of these can rule out a route.
  pub readonly doubts: Squares = 0,
}

type Lanes = [Squares; most_routes]

const no_lanes: Lanes = [0; most_routes]

pub fn Shortlist.new() -> Shortlist { Shortlist {} }

// Takes the first `count` routes, and returns the squares that they agree on. With none, the beam
// has only its right route.
pub inline fn Shortlist.fill(
  edit self,
  routes: RouteList,
  count: Int,
  answer: Layout,
  path: Squares,
) -> Squares {
  var shared = path, doubts: Squares = 0
  @settled = [path; most_routes]
  @rising = no_lanes
  @falling = no_lanes
  for at, route in routes[..count] {
    rising = (route.layout.rising ^ answer.rising) & route.settled
    falling = (route.layout.falling ^ answer.falling) & route.settled
    (@settled[at], @rising[at], @falling[at]) = (route.settled, rising, falling)
    shared &= route.settled
    doubts |= rising | falling
  }

  (@path, @doubts) = (path, doubts)
  shared & ~doubts
}

// Drops the routes that the settled squares rule out, and returns what the rest agree on. One of
// them is right, so that's the squares that none gets wrong or leaves out.
pub inline fn Shortlist.prune(edit self, settled: Squares) -> Squares {
  var shared = @path, doubts: Squares = 0
  for at in 0..most_routes {
    is_left = grid.mask_if((@rising[at] | @falling[at]) & settled == 0)
    @rising[at] &= is_left
    @falling[at] &= is_left
    @settled[at] = (@settled[at] & is_left) | (@path & ~is_left)
    shared &= @settled[at]
    doubts |= @rising[at] | @falling[at]
  }

  @doubts = doubts
  shared & ~doubts
}

// A route that blocks the other beam has to clash with that beam's right route, among the rest.
pub inline fn Shortlist.might_block(self, other: Shortlist) -> Bool { @doubts & other.path != 0 }

// Returns what the routes agree on, apart from those that would block the other beam.
pub inline fn Shortlist.agreed_beside(self, other: Shortlist) -> Squares {
  var has_room = no_lanes
  for rival in 0..most_routes {
    for at in 0..most_routes {
      differences = (@rising[at] ^ other.rising[rival]) | (@falling[at] ^ other.falling[rival])
      has_room[at] |= grid.mask_if(@settled[at] & other.settled[rival] & differences == 0)
    }
  }

  var shared = @path
  for at in 0..most_routes {
    shared &= (@settled[at] & ~(@rising[at] | @falling[at])) | ~has_room[at]
  }

  shared
}
