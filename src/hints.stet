// Solves a puzzle by steps that a person can take, and keeps each step as a hint.
//
// Nothing here is given the answer, so a hint can only come from the clues and the earlier hints.
// planning.stet only chooses which beams to look at.
part proofs/hints

import ./beams { Clue }
import ./grid { Layout, Side, Squares }
import ./marks { Marks }
import ./routes { Routes }
import ./rules

// The ways of reasoning, from the easiest. `effort` is what it takes to spot one, counted in
// trials.
pub table Method | effort: Size {
  only_route     | 1   // The beam has one route left.
  shared_squares | 5   // It has several, and they agree about some squares.
  two_beams      | 15  // They agree once those that would block another beam are crossed out.
}

// The most routes that any level lists for one beam.
pub const most_routes = 4

pub type RouteCount = Int where 1 <= it <= most_routes

// Every hint needs room for one trial, since a beam with one bounce may take that.
pub type Effort = Int where it >= 1

// The most that one hint may ask of a solver. The numbers are for each beam that it names.
pub data Limits { hardest: Method, max_routes: RouteCount, max_trials: Effort }

// A beam, by its place among the clues, and all of the routes that it has left.
pub data Choices { beam: Size, routes: Routes }

// `other` is the second beam of a two_beams hint. `before` is what the earlier hints have settled.
pub data Hint { choices: Choices, other: Choices?, before: Marks, after: Marks }

pub fn Hint.method(self) -> Method {
  if @other is not none { return :two_beams }
  if @choices.routes.all.size == 1 { :only_route } else { :shared_squares }
}

pub fn Hint.effort(self) -> Int {
  @method().effort + @choices.routes.trials + (@other?.routes.trials else 0)
}

// Whether the other beam would still have a route if a beam took this one.
pub fn Choices.has_room_beside(self, route: Marks) -> Bool {
  // A route is only crossed out if no layout has it and one of the other beam's too.
  claim every layout: Layout {
    if route.allows(layout) and routes.takes_one(@routes.all, layout) { result }
  }

  @routes.all.any(own => not own.clashes_with(route))
}

// Returns a bit for each of the beam's routes that would leave the other beam none.
pub fn Hint.blocked(self) -> u8 {
  claim @crosses_out(result)
  claim if @other is none { result == 0 }

  other = @other else return 0
  var bits: u8 = 0
  for at, route in @choices.routes.all {
    invariant every bit in 0..8 { ((bits >> bit) & 1 == 1) == (bit < at and @is_blocked(bit)) }

    bits |= u8(Int(not other.has_room_beside(route))) << at
  }

  bits
}

pub spec fn Hint.crosses_out(self, bits: u8) -> Bool {
  opaque

  every at in 0..8 { ((bits >> at) & 1 == 1) == @is_blocked(at) }
}

pub spec fn Hint.is_blocked(self, at: Int) -> Bool {
  opaque

  @choices.routes.all.get(at) is some(route) and not is_kept(route, @other)
}

// The beams that a hint is about, by their places among the clues. Listing one of them is given up
// after `max_trials`, so a tight number saves the work of starting from the harder end.
pub data Step { beam: Size, other: Size?, max_trials: Effort }

// Whether these are just the routes that the marks leave their beam.
pub spec fn Choices.are_right(self, side: Side, clues: [Clue], marks: Marks) -> Bool {
  @beam < clues.size and routes.are_all(side, clues[@beam], marks, @routes.all)
}

// Whether the hint lists the right routes, and what it says to write in is true of every
// arrangement that has the earlier marks and fits the one or two clues that it names.
pub spec fn Hint.follows(self, side: Side, clues: [Clue]) -> Bool {
  opaque

  other = @other else @choices
  @choices.are_right(side, clues, @before)
    and other.are_right(side, clues, @before)
    and every layout: Layout {
      if rules.is_arrangement(side, layout)
          and @before.allows(layout)
          and rules.fits(side, layout, clues[@choices.beam])
          and rules.fits(side, layout, clues[other.beam]) {
        @after.allows(layout)
      }
    }
}

// The marks after the first `count` hints.
pub spec fn marks_after(hints: [Hint], count: Int) -> Marks {
  if 0 < count <= hints.size { hints[count - 1].after } else { Marks {} }
}

// Whether each hint starts from the marks of the one before it, and follows.
pub spec fn all_follow(side: Side, clues: [Clue], hints: [Hint]) -> Bool {
  every at, hint in hints {
    hint.before == marks_after(hints, at) and hint.follows(side, clues)
  }
}

// Whether no hint lists a route that an earlier one has crossed out.
pub spec fn stay_crossed_out(hints: [Hint]) -> Bool {
  opaque

  every at in 0..hints.size, later in at + 1..hints.size {
    hints[later].choices.leave_out(hints[at])
      and (hints[later].other else hints[later].choices).leave_out(hints[at])
  }
}

// Whether no layout takes both one of these routes, and one that the hint crossed out for the beam.
spec fn Choices.leave_out(self, hint: Hint) -> Bool {
  opaque

  @beam != hint.choices.beam or every at, route in hint.choices.routes.all {
    every layout: Layout {
      if hint.is_blocked(at) and route.allows(layout) { not routes.takes_one(@routes.all, layout) }
    }
  }
}

pub spec fn Hint.is_within(self, limits: Limits) -> Bool {
  opaque

  Int(@method()) <= Int(limits.hardest)
    and @choices.are_within(limits)
    and (@other else @choices).are_within(limits)
}

spec fn Choices.are_within(self, limits: Limits) -> Bool {
  @routes.all.size <= limits.max_routes and @routes.trials <= limits.max_trials
}

// Works out what each step shows. Returns none unless every step is within the limits and settles
// something new, and together they settle every square.
pub fn work_out(side: Side, clues: [Clue], steps: [Step], limits: Limits) -> List<Hint>? {
  claim if result is some(all) {
    all_follow(side, clues, all) and marks_after(all, all.size).settled == grid.all_squares(side)
  }

  claim if result is some(all) {
    every hint in all { hint.is_within(limits) }
  }

  var hints = List<Hint>(), marks = Marks {}
  hints.reserve(steps.size)
  for step in steps {
    invariant marks.are_within(grid.all_squares(side)), marks == marks_after(hints, hints.size)

    // Each hint so far follows from the ones before it.
    invariant all_follow(side, clues, hints)

    tighter = Limits { ..limits, max_trials: min(limits.max_trials, step.max_trials) }
    choices = try choices_of(side, clues, step.beam, marks, tighter)
    other = if step.other is some(beam) {
      try choices_of(side, clues, beam, marks, tighter)
    } else {
      none
    }

    hint = Hint { choices, other, before: marks, after: try agreed(choices, other) }
    if hint.after == marks or Int(hint.method()) > Int(limits.hardest) { return none }
    proof agreement_follows(side, clues, hint)
    marks = hint.after
    hints.push(hint)
  }

  if marks.settled == grid.all_squares(side) { hints } else { none }
}

inline fn choices_of(
  side: Side,
  clues: [Clue],
  beam: Size,
  marks: Marks,
  limits: Limits,
) -> Choices? {
  proved require marks.are_within(grid.all_squares(side))
  claim if result is some(choices) {
    choices.are_right(side, clues, marks) and choices.are_within(limits)
  }

  found = try routes.find(side, clues[beam], marks, limits.max_trials)
  if found.all.size <= limits.max_routes { Choices { beam, routes: found } } else { none }
}

// Returns what the routes that leave the other beam room have in common, or none if none does.
inline fn agreed(choices: Choices, other: Choices?) -> Marks? {
  claim is_agreed(choices.routes.all, other, result)

  var shared: Marks? = none
  for route in choices.routes.all {
    if other?.has_room_beside(route) else true { shared = route.shared_with(shared else route) }
  }

  shared
}

// Only mirrors and dots carry over from one hint to the next. So a route that's been crossed out
// comes back, if its beam is listed again before any mark is in its way.
pub fn bring_back_a_route(hints: [Hint]) -> Bool {
  claim result or stay_crossed_out(hints)

  for at, hint in hints {
    for later in hints[at + 1..] {
      if later.choices.undo(hint) or (later.other?.undo(hint) else false) { return true }
    }
  }

  false
}

// Whether one of these is a route that the hint crossed out. A beam's other routes all clash with
// that one, on the square where they part from it.
fn Choices.undo(self, hint: Hint) -> Bool {
  claim result or @leave_out(hint)

  other = hint.other else return false
  @beam == hint.choices.beam
    and hint.choices.routes.all.any(
      route => @has_room_beside(route) and not other.has_room_beside(route)
    )
}
