// Why scanning from one mirror to the next comes to the same as the rules, which cross each square.
import ../beams { Clue }
import ../grid { Direction, Gate, Layout, Line, Ray, Side, Slant, Square, Squares }
import ../rules { Spot, has, leaves, next_bounces }

// Whether the ray bounces exactly this many more times, and then leaves by this gate.
pub spec fn lead_to(squares: Squares, layout: Layout, ray: Ray, bounces: Int, exit: Gate) -> Bool {
  opaque

  decreases max(bounces, 0)

  square = ray.first_of(layout.mirrors()) else return bounces == 0 and ray.exit() == exit
  onward = ray.bounced(squares, square, layout.slant_at(square))
  bounces > 0 and lead_to(squares, layout, onward, bounces - 1, exit)
}

pub proof fn match_the_rules(side: Side, clue: Clue) {
  spec squares = grid.all_squares(side)
  spec ray = Ray.entering(squares, clue.entry)
  claim every layout: Layout {
    rules.fits(side, layout, clue) == lead_to(squares, layout, ray, clue.bounces, clue.exit)
  } by {
    enters(side, clue.entry)
    match_from(side, layout, ray, Spot.outside(side, clue.entry), clue.bounces, clue.exit)
  }
}

proof fn match_from(side: Side, layout: Layout, ray: Ray, spot: Spot, bounces: Int, exit: Gate) {
  require is_ray_of(side, ray, spot)
  decreases max(bounces, 0)
  claim leaves(side, layout, spot, bounces, exit)
    == lead_to(grid.all_squares(side), layout, ray, bounces, exit)

  finds_next_bounce(side, layout, ray, spot)
  if bounces > 0 and ray.first_of(layout.mirrors()) is some(square) {
    onward = ray.bounced(grid.all_squares(side), square, layout.slant_at(square))
    match_from(side, layout, onward, spot_at(square, onward.heading), bounces - 1, exit)
  }
}

pub spec fn spot_at(square: Square, heading: Direction) -> Spot {
  Spot { row: square / 8, column: square % 8, heading }
}

pub spec fn is_ray_of(side: Side, ray: Ray, spot: Spot) -> Bool {
  opaque

  ray.heading == spot.heading and ray.line == spot.line() and ray.ahead == sight(side, spot)
}

// The squares between a beam and the border.
spec fn sight(side: Side, spot: Spot) -> Squares {
  next = spot.next()
  if next.is_inside(side) { onward_from(side, next.row, next.column, spot.heading) } else { 0 }
}

// A square, and those that come after it.
spec fn onward_from(side: Side, row: Line, column: Line, heading: Direction) -> Squares {
  opaque

  square = grid.square_at(row, column)
  grid.all_squares(side)
    & grid.line_mask(heading, if heading is :east | :west { row } else { column })
    & (grid.only(square) | grid.beyond(square, heading))
}

pub proof fn enters(side: Side, gate: Gate) {
  spec ray = Ray.entering(grid.all_squares(side), gate)
  claim is_ray_of(side, ray, Spot.outside(side, gate))

  prove ray.ahead == match gate.edge {
    _ if gate.line >= side => 0
    :north => onward_from(side, 0, gate.line, :south)
    :south => onward_from(side, side - 1, gate.line, :north)
    :west => onward_from(side, gate.line, 0, :east)
    :east => onward_from(side, gate.line, side - 1, :west)
  } by bits
}

// The mask of a ray has one square more than the mask from the next square on.
proof fn sight_shrinks(side: Side, row: Line, column: Line, heading: Direction) {
  require row < side, column < side

  spec square = grid.square_at(row, column)
  spec rest = sight(side, Spot { row, column, heading })
  spec line = grid.line_mask(heading, if heading is :east | :west { row } else { column })
  claim rest == grid.all_squares(side) & line & grid.beyond(square, heading)
  claim onward_from(side, row, column, heading) == grid.only(square) | rest

  prove grid.all_squares(side) & line & grid.beyond(square, heading) == match heading {
    :north if row > 0 => onward_from(side, row - 1, column, heading)
    :south if row + 1 < side => onward_from(side, row + 1, column, heading)
    :west if column > 0 => onward_from(side, row, column - 1, heading)
    :east if column + 1 < side => onward_from(side, row, column + 1, heading)
    else => 0
  } by bits
}

proof fn bounces_on(side: Side, ray: Ray, square: Square, slant: Slant) {
  require square / 8 < side, square % 8 < side

  spec onward = ray.bounced(grid.all_squares(side), square, slant)
  claim is_ray_of(side, onward, spot_at(square, onward.heading))

  sight_shrinks(side, square / 8, square % 8, onward.heading)
}

proof fn scans_nearest_first(ray: Ray, square: Square, rest: Squares, mirrors: Squares) {
  require ray.ahead == grid.only(square) | rest, rest & ~grid.beyond(square, ray.heading) == 0
  claim if has(mirrors, square) {
    ray.first_of(mirrors) == square
  } else {
    ray.first_of(mirrors) == Ray { ..ray, ahead: rest }.first_of(mirrors)
  } by bits
}

// A scan stops on the next square if that has a mirror, and otherwise is a scan from there.
proof fn steps_on(side: Side, mirrors: Squares, ray: Ray, spot: Spot) {
  require is_ray_of(side, ray, spot), spot.next().is_inside(side)

  spec next = spot.next()
  spec rest = Ray { ..ray, ahead: sight(side, next) }
  claim if has(mirrors, next.square()) {
    ray.first_of(mirrors) is some(square) and square == next.square()
  } else {
    ray.first_of(mirrors) == rest.first_of(mirrors)
  }

  sight_shrinks(side, next.row, next.column, next.heading)
  scans_nearest_first(ray, next.square(), rest.ahead, mirrors)
}

// The rules take a beam to the mirror that a scan finds, or out of the grid if it finds none.
pub proof fn finds_next_bounce(side: Side, layout: Layout, ray: Ray, spot: Spot) {
  require is_ray_of(side, ray, spot)
  decreases max(spot.room(side), 0)
  claim if ray.first_of(layout.mirrors()) is some(square) {
    onward = ray.bounced(grid.all_squares(side), square, layout.slant_at(square))
    there = spot_at(square, onward.heading)
    is_ray_of(side, onward, there)
      and (every count: Int, exit: Gate {
        leaves(side, layout, spot, count, exit)
          == (count > 0 and leaves(side, layout, there, count - 1, exit))
      })
      and every count: Int {
        count <= 0
          or next_bounces(side, layout, spot, count)
            == [u8(square)] + next_bounces(side, layout, there, count - 1)
      }
  } else {
    every count: Int, exit: Gate {
      leaves(side, layout, spot, count, exit) == (count == 0 and exit == ray.exit())
    }
  }

  next = spot.next()
  if next.is_inside(side) {
    steps_on(side, layout.mirrors(), ray, spot)
    if has(layout.mirrors(), next.square()) {
      bounces_on(side, ray, next.square(), layout.slant_at(next.square()))
      prove rules.mirror_at(layout, next.square()) == layout.slant_at(next.square())
    } else {
      prove rules.mirror_at(layout, next.square()) is none
      finds_next_bounce(side, layout, Ray { ..ray, ahead: sight(side, next) }, next)
    }
  }
}
