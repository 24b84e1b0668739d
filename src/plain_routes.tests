// The plain way to list routes and count trials, which tries every mirror in the same way.
import ./beams { Clue }
import ./grid { Gate, Ray, Side, Slant, Squares }
import ./marks { Marks }
import ./routes { Routes }

// Returns every route that fits the marks, or none if that takes more than `max_trials`.
pub fn find(side: Side, clue: Clue, marks: Marks, max_trials: Size) -> Routes? {
  // A solver would start at whichever end is less work.
  forward = find_from_entry(side, clue, marks, max_trials)
  if forward?.trials == 0 { return forward }
  to_beat = if forward is some(routes) { routes.trials - 1 } else { max_trials }
  reversed = Clue { ..clue, entry: clue.exit, exit: clue.entry }
  find_from_entry(side, reversed, marks, to_beat) else forward
}

fn find_from_entry(side: Side, clue: Clue, marks: Marks, max_trials: Size) -> Routes? {
  walk = Walk { squares: grid.all_squares(side), exit: clue.exit, max_trials }
  var routes = Routes {}
  walk.follow(edit routes, marks, Ray.entering(walk.squares, clue.entry), clue.bounces)
  if routes.trials > max_trials { none } else { routes }
}

type Walk { squares: Squares, exit: Gate, max_trials: Size }

// Adds the routes on which this ray reaches the exit after this many more bounces.
fn Walk.follow(self, edit routes: Routes, marks: Marks, ray: Ray, bounces: Size) {
  mirror = ray.first_of(marks.layout.mirrors())
  if bounces == 0 {
    if mirror is none and ray.exit() == @exit { routes.all.push(marks.with_empty(ray.ahead)) }

    return
  }

  reach = if mirror is some(square) { ray.before(square) } else { ray.ahead }
  var open = reach & ~marks.settled
  while ray.first_of(open) is some(square) {
    open ^= grid.only(square)
    for slant in Slant.all {
      onward = ray.bounced(@squares, square, slant)
      if @is_plainly_lost(onward, bounces - 1) { continue }
      routes.trials += 1
      if routes.trials > @max_trials { return }
      guess = marks.with_empty(ray.before(square)).with_mirror(square, slant)
      @follow(edit routes, guess, onward, bounces - 1)
    }
  }

  if mirror is some(square) {
    onward = ray.bounced(@squares, square, marks.layout.slant_at(square))
    @follow(edit routes, marks.with_empty(reach), onward, bounces - 1)
  }
}

// Whether a solver would see at a glance that the ray can't reach the exit, and so not try it.
inline fn Walk.is_plainly_lost(self, ray: Ray, bounces: Size) -> Bool {
  match bounces {
    0 => ray.exit() != @exit
    1 => ray.ahead & grid.line_mask(@exit.edge, @exit.line) == 0
    else => false
  }
}
