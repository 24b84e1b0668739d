// Lists the routes that one beam could take, in the way that a solver with a pencil would.
//
// The search in search.stet walks a grid in much the same way. The two are kept apart because it
// checks the work that's done here.
part proofs/routes

import ./beams { Clue }
import ./grid { Gate, Layout, Ray, Side, Slant, Square, Squares }
import ./marks { Marks }
import ./proofs/pencil { Partway }
import ./proofs/scans
import ./rules

// Each route is given as the marks that there would be if the beam took it. `trials` measures the
// work of finding them all: it's how many mirrors were pencilled in, including those at dead ends.
pub data Routes { all: List<Marks> = [], trials: Size = 0 }

// Whether the arrangements that have the marks and fit the clue are just those that take one of
// these routes. So no route is missing, and none is wrong.
pub spec fn are_all(side: Side, clue: Clue, marks: Marks, all: [Marks]) -> Bool {
  opaque

  (every route in all { route.are_within(grid.all_squares(side)) }) and every layout: Layout {
    if rules.is_arrangement(side, layout) {
      takes_one(all, layout) == (marks.allows(layout) and rules.fits(side, layout, clue))
    }
  }
}

pub spec fn takes_one(all: [Marks], layout: Layout) -> Bool {
  opaque

  any route in all { route.allows(layout) }
}

// Returns every route that fits the marks, or none if that takes more than `max_trials`.
pub fn find(side: Side, clue: Clue, marks: Marks, max_trials: Size) -> Routes? {
  proved require marks.are_within(grid.all_squares(side))
  claim if result is some(found) { are_all(side, clue, marks, found.all) }
  claim if result is some(found) { found.trials <= max_trials }

  // A solver would start at whichever end is less work.
  forward = find_from_entry(side, clue, marks, max_trials)
  if forward?.trials == 0 { return forward }
  to_beat = if forward is some(routes) { routes.trials - 1 } else { max_trials }
  reversed = Clue { ..clue, entry: clue.exit, exit: clue.entry }
  proof lists_from_either_end(side, clue, marks)
  find_from_entry(side, reversed, marks, to_beat) else forward
}

fn find_from_entry(side: Side, clue: Clue, marks: Marks, max_trials: Size) -> Routes? {
  proved require marks.are_within(grid.all_squares(side))
  claim if result is some(found) { are_all(side, clue, marks, found.all) }

  exit_line = grid.line_mask(clue.exit.edge, clue.exit.line)
  walk = Walk { squares: grid.all_squares(side), exit: clue.exit, exit_line, max_trials }
  var routes = Routes {}
  walk.follow(edit routes, marks, Ray.entering(walk.squares, clue.entry), clue.bounces)
  proof lists_a_whole_beam(side, clue, marks, routes.all)
  if routes.trials > max_trials { none } else { routes }
}

type Walk { squares: Squares, exit: Gate, exit_line: Squares, max_trials: Size }
  claim @exit_line == grid.line_mask(@exit.edge, @exit.line)

// Adds the routes on which this ray reaches the exit after this many more bounces.
inline fn Walk.follow(self, edit routes: Routes, marks: Marks, ray: Ray, bounces: Size) {
  spec beam = @partway(marks, ray, bounces)
  proved require beam.is_valid()
  claim @has_listed(old routes, routes, beam)

  match bounces {
    0 => @leave(edit routes, marks, ray)
    1 => @last_bounce(edit routes, marks, ray)
    else => @next_bounce(edit routes, marks, ray, bounces)
  }
}

simd fn Walk.next_bounce(self, edit routes: Routes, marks: Marks, ray: Ray, bounces: Size) {
  spec beam = @partway(marks, ray, bounces)
  proved require beam.is_valid(), bounces >= 2
  claim @has_listed(old routes, routes, beam)

  mirror = ray.first_of(marks.layout.mirrors())
  reach = if mirror is some(square) { ray.before(square) } else { ray.ahead }
  var open = reach & ~marks.settled
  while ray.first_of(open) is some(square) {
    invariant open & ~beam.open() == 0, open & ~ray.ahead == 0, routes.trials >= old routes.trials
    invariant if are_within(@squares, old routes.all) { are_within(@squares, routes.all) }
    invariant routes.trials > @max_trials or every layout: Layout {
      has_added(@squares, old routes.all, routes.all, layout, beam.has_tried(open, layout))
    }

    proof pencil.tries_one(beam, open, square)
    proof has_to_cross_the_exit_line(beam.bounced(square, :rising))
    proof has_to_cross_the_exit_line(beam.bounced(square, :falling))
    open ^= grid.only(square)
    for slant in Slant.all {
      // A solver would see at a glance if the last bounce can't be in line with the exit.
      onward = ray.bounced(@squares, square, slant)
      if bounces == 2 and onward.ahead & @exit_line == 0 { continue }
      routes.trials += 1
      if routes.trials > @max_trials { return }
      guess = marks.with_empty(ray.before(square)).with_mirror(square, slant)
      @follow(edit routes, guess, onward, bounces - 1)
    }
  }

  proof pencil.tries_all(beam)
  if mirror is some(square) {
    onward = ray.bounced(@squares, square, marks.layout.slant_at(square))
    @follow(edit routes, marks.with_empty(reach), onward, bounces - 1)
  }
}

// A solver would only try the last mirror where it sends the beam toward the exit.
inline fn Walk.last_bounce(self, edit routes: Routes, marks: Marks, ray: Ray) {
  spec beam = @partway(marks, ray, 1)
  proved require beam.is_valid()
  claim @has_listed(old routes, routes, beam)

  proof finds_the_last_bounce(beam)
  square = ray.first_of(@exit_line | marks.layout.mirrors()) else return
  is_open = not grid.has(marks.settled, square)
  slant = Slant.all[Int(grid.reflect(ray.heading, :rising) != @exit.edge)]
  guess = marks.with_empty(ray.before(square)).with_mirror(square, slant)
  onward = ray.bounced(@squares, square, slant)
  if (onward.exit() != @exit) | guess.clashes_with(marks) { return }
  routes.trials += Int(is_open)
  @leave(edit routes, guess, onward)
}

inline fn Walk.leave(self, edit routes: Routes, marks: Marks, ray: Ray) {
  spec beam = @partway(marks, ray, 0)
  proved require beam.is_valid()
  claim @has_listed(old routes, routes, beam)

  proof pencil.goes_straight_out(beam)
  if ray.ahead & marks.layout.mirrors() == 0 and ray.exit() == @exit {
    routes.all.push(marks.with_empty(ray.ahead))
  }
}
