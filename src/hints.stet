// Solves a puzzle by steps that a person can take, and keeps each step as a hint.
//
// Nothing here is given the answer, so a hint can only come from the clues and the earlier hints.
// planning.stet only chooses which beams to look at.
import ./beams { Clue }
import ./grid { Side }
import ./marks { Marks }
import ./routes { Routes }

// The ways of reasoning, from the easiest. `effort` is what it takes to spot one, counted in
// trials.
pub table Method | effort: Size {
  only_route     | 1   // The beam has one route left.
  shared_squares | 5   // It has several, and they agree about some squares.
  two_beams      | 15  // They agree once those that would block another beam are crossed out.
}

// The most routes that any level lists for one beam.
pub const most_routes = 4

pub type RouteCount = Int where 1 <= it <= most_routes

// Every hint needs room for one trial, since a beam with one bounce may take that.
pub type Effort = Int where it >= 1

// The most that one hint may ask of a solver. The numbers are for each beam that it names.
pub data Limits { hardest: Method, max_routes: RouteCount, max_trials: Effort }

// A beam, by its place among the clues, and all of the routes that it has left.
pub data Choices { beam: Size, routes: Routes }

// `other` is the second beam of a two_beams hint. `before` is what the earlier hints have settled.
pub data Hint { choices: Choices, other: Choices?, before: Marks, after: Marks }

pub fn Hint.method(self) -> Method {
  if @other is not none { return :two_beams }
  if @choices.routes.all.size == 1 { :only_route } else { :shared_squares }
}

pub fn Hint.effort(self) -> Int {
  @method().effort + @choices.routes.trials + (@other?.routes.trials else 0)
}

// Whether the other beam would still have a route if a beam took this one.
pub fn Choices.has_room_beside(self, route: Marks) -> Bool {
  @routes.all.any(own => not own.clashes_with(route))
}

// Returns a bit for each of the beam's routes that would leave the other beam none.
pub fn Hint.blocked(self) -> u8 {
  other = @other else return 0
  var bits: u8 = 0
  for at, route in @choices.routes.all { bits |= u8(Int(not other.has_room_beside(route))) << at }
  bits
}

// The beams that a hint is about, by their places among the clues. Listing one of them is given up
// after `max_trials`, so a tight number saves the work of starting from the harder end.
pub data Step { beam: Size, other: Size?, max_trials: Effort }

// Works out what each step shows. Returns none unless every step is within the limits and settles
// something new, and together they settle every square.
pub fn work_out(side: Side, clues: [Clue], steps: [Step], limits: Limits) -> List<Hint>? {
  var hints = List<Hint>(), marks = Marks {}
  hints.reserve(steps.size)
  for step in steps {
    tighter = Limits { ..limits, max_trials: min(limits.max_trials, step.max_trials) }
    choices = try choices_of(side, clues, step.beam, marks, tighter)
    other = if step.other is some(beam) {
      try choices_of(side, clues, beam, marks, tighter)
    } else {
      none
    }

    hint = Hint { choices, other, before: marks, after: try agreed(choices, other) }
    if hint.after == marks or Int(hint.method()) > Int(limits.hardest) { return none }
    marks = hint.after
    hints.push(hint)
  }

  if marks.settled == grid.all_squares(side) { hints } else { none }
}

inline fn choices_of(
  side: Side,
  clues: [Clue],
  beam: Size,
  marks: Marks,
  limits: Limits,
) -> Choices? {
  found = try routes.find(side, clues[beam], marks, limits.max_trials)
  if found.all.size <= limits.max_routes { Choices { beam, routes: found } } else { none }
}

// Returns what the routes that leave the other beam room have in common, or none if none does.
inline fn agreed(choices: Choices, other: Choices?) -> Marks? {
  var shared: Marks? = none
  for route in choices.routes.all {
    if other?.has_room_beside(route) else true { shared = route.shared_with(shared else route) }
  }

  shared
}
