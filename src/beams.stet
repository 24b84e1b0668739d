// Clues, and the bounces of a beam in a known layout.
import ./grid { Gate, Layout, Ray, Side, Square }

// A beam can be followed from either end. A mirror that it hits twice counts as two bounces.
pub data Clue { entry: Gate, exit: Gate, bounces: Size }

// Calls `visit` with the square of each bounce in turn, and returns where the beam leaves. It
// always does leave, since a beam can be run backward and so can't join a loop.
pub inline fn follow(side: Side, layout: Layout, entry: Gate, visit: fn(Square)) -> Gate {
  squares = grid.all_squares(side)
  var ray = Ray.entering(squares, entry)
  loop {
    square = ray.first_of(layout.mirrors()) else return ray.exit()
    visit(square)
    ray = ray.bounced(squares, square, layout.slant_at(square))
  }
}
