// Traces beams through a known layout, which gives a puzzle its clues.
import ./grid { Gate, Layout, Ray, Side, Square }

// A beam can be followed from either end. A mirror that it hits twice counts as two bounces.
pub data Clue { entry: Gate, exit: Gate, bounces: Size }

// Calls `visit` with the square of each bounce in turn, and returns where the beam leaves. It
// always does leave, since a beam can be run backward and so can't join a loop.
pub inline fn follow(side: Side, layout: Layout, entry: Gate, visit: fn(Square)) -> Gate {
  squares = grid.all_squares(side)
  var ray = Ray.entering(squares, entry)
  loop {
    square = ray.first_of(layout.mirrors()) else return ray.exit()
    visit(square)
    ray = ray.bounced(squares, square, layout.slant_at(square))
  }
}

pub fn trace(side: Side, layout: Layout, entry: Gate) -> Clue {
  var bounces = 0
  exit = follow(side, layout, entry, _ => { bounces += 1 })
  Clue { entry, exit, bounces }
}

// Returns one clue for each beam, in clockwise order of their first ends.
pub fn all_clues(side: Side, layout: Layout) -> List<Clue> {
  var clues = List<Clue>()
  grid.for_each_gate(side, gate => {
    if not clues.any(clue => clue.exit == gate) { clues.push(trace(side, layout, gate)) }
  })

  clues
}
