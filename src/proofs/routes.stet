// The terms and the lemmas behind the claim on find.
part of routes

spec fn Walk.partway(self, marks: Marks, ray: Ray, bounces: Int) -> Partway {
  Partway { squares: @squares, marks, ray, bounces, exit: @exit }
}

// Whether the walk has added just the routes that finish this beam, unless it has given up.
spec fn Walk.has_listed(self, earlier: Routes, routes: Routes, beam: Partway) -> Bool {
  routes.trials >= earlier.trials
    and (not are_within(@squares, earlier.all) or are_within(@squares, routes.all))
    and (routes.trials > @max_trials or every layout: Layout {
      has_added(@squares, earlier.all, routes.all, layout, beam.allows(layout))
    })
}

spec fn has_added(
  squares: Squares,
  earlier: [Marks],
  all: [Marks],
  layout: Layout,
  is_new: Bool,
) -> Bool {
  covers(squares, all, layout) == (covers(squares, earlier, layout) or is_new)
}

spec fn covers(squares: Squares, all: [Marks], layout: Layout) -> Bool {
  opaque

  pencil.is_within(squares, layout) and takes_one(all, layout)
}

spec fn are_within(squares: Squares, all: [Marks]) -> Bool {
  opaque

  every route in all { route.are_within(squares) }
}

proof fn has_to_cross_the_exit_line(beam: Partway) {
  require beam.is_valid()
  claim if beam.bounces == 1 and beam.crossing() == 0 {
    every layout: Layout { not beam.allows(layout) }
  } by {
    pencil.takes_the_last_bounce(beam)
  }
}

// The lister finds the last bounce by a scan, which also stops at any mirror that's in the way.
proof fn finds_the_last_bounce(beam: Partway) {
  require beam.is_valid(), beam.bounces == 1

  spec stops = grid.line_mask(beam.exit.edge, beam.exit.line) | beam.marks.layout.mirrors()
  spec slant = Slant.all[Int(grid.reflect(beam.ray.heading, :rising) != beam.exit.edge)]
  claim if beam.ray.first_of(stops) is some(square)
      and beam.bounced(square, slant).ray.exit() == beam.exit
      and not beam.bounced(square, slant).marks.clashes_with(beam.marks) {
    next = beam.bounced(square, slant)
    next.is_valid() and every layout: Layout { beam.allows(layout) == next.allows(layout) }
  } else {
    every layout: Layout { not beam.allows(layout) }
  }

  pencil.takes_the_last_bounce(beam)
  if beam.ray.first_of(stops) is some(square) {
    prove beam.ray.before(square) & beam.marks.layout.mirrors() == 0
    unfold beam.turns_out_at(square, slant)
    if beam.turns_out_at(square, slant) { pencil.has_one_way_out(beam, square, slant) }
  }
}

proof fn lists_a_whole_beam(side: Side, clue: Clue, marks: Marks, all: [Marks]) {
  spec squares = grid.all_squares(side)
  spec beam = Partway.entering(squares, marks, clue)
  claim are_within(squares, []), every layout: Layout { not covers(squares, [], layout) }
  claim if are_within(squares, all)
      and every layout: Layout { covers(squares, all, layout) == beam.allows(layout) } {
    are_all(side, clue, marks, all)
  } by {
    pencil.arrangements_are_within(side)
    scans.match_the_rules(side, clue)
    prove every layout: Layout {
      if rules.is_arrangement(side, layout) {
        takes_one(all, layout) == (marks.allows(layout) and rules.fits(side, layout, clue))
      }
    }
  }
}

proof fn lists_from_either_end(side: Side, clue: Clue, marks: Marks) {
  spec reversed = Clue { ..clue, entry: clue.exit, exit: clue.entry }
  claim every all: List<Marks> {
    if are_all(side, reversed, marks, all) { are_all(side, clue, marks, all) }
  }

  prove every layout: Layout {
    rules.fits(side, layout, clue) == rules.fits(side, layout, reversed)
  } by {
    rules.beams_run_both_ways(side, layout, clue)
  }
}

// A route's own mirrors are an arrangement that has the marks and fits the clue.
pub proof fn each_is_possible(side: Side, clue: Clue, marks: Marks, all: [Marks], route: Marks) {
  require are_all(side, clue, marks, all), all.has(route)
  claim rules.is_arrangement(side, route.layout), route.allows(route.layout)
  claim marks.allows(route.layout), rules.fits(side, route.layout, clue)
}
