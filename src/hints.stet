// Solves a puzzle by steps that a person can take, and keeps each step as a hint.
//
// Nothing here is given the answer, so a hint can only come from the clues and the earlier hints.
import ./beams { Clue }
import ./grid { Side }
import ./marks { Marks }
import ./routes { Routes }

// The ways of reasoning, from the easiest. `effort` is what it takes to spot one, counted in
// trials.
pub table Method | effort: Size {
  only_route     | 1   // The beam has one route left.
  shared_squares | 5   // It has several, and they agree about some squares.
  two_beams      | 15  // They agree once those that would block another beam are crossed out.
}

// The most routes that any level lists for one beam.
pub const most_routes = 4

pub type RouteCount = Int where 1 <= it <= most_routes

// Every hint needs room for one trial, since a beam with one bounce may take that.
pub type Effort = Int where it >= 1

// The most that one hint may ask of a solver. The numbers are for each beam that it names.
pub data Limits { hardest: Method, max_routes: RouteCount, max_trials: Effort }

// A beam, by its place among the clues, and all of the routes that it has left.
pub data Choices { beam: Size, routes: Routes }

// `other` is the second beam of a two_beams hint. `before` is what the earlier hints have settled.
pub data Hint { choices: Choices, other: Choices?, before: Marks, after: Marks }

pub fn Hint.method(self) -> Method {
  if @other is not none { return :two_beams }
  if @choices.routes.all.size == 1 { :only_route } else { :shared_squares }
}

pub fn Hint.effort(self) -> Int {
  @method().effort + @choices.routes.trials + (@other?.routes.trials else 0)
}

// Whether the other beam would still have a route if a beam took this one.
pub fn Choices.has_room_beside(self, route: Marks) -> Bool {
  @routes.all.any(own => not own.clashes_with(route))
}

// Returns hints that settle every square, or none if the limits don't allow that.
pub fn solve(side: Side, clues: [Clue], limits: Limits) -> List<Hint>? {
  var hints = List<Hint>(), marks = Marks {}
  while marks.settled != grid.all_squares(side) {
    hint = try best_hint(short_lists(side, clues, marks, limits), marks, limits.hardest)
    marks = hint.after
    hints.push(hint)
  }

  hints
}

// Returns the choices of each unfinished beam whose routes are few enough to list.
fn short_lists(side: Side, clues: [Clue], marks: Marks, limits: Limits) -> List<Choices> {
  var lists = List<Choices>()
  for beam, clue in clues {
    found = routes.find(side, clue, marks, limits.max_trials) else continue
    is_finished = found.all.size == 1 and found.all[0] == marks
    if found.all.size <= limits.max_routes and not is_finished {
      lists.push(Choices { beam, routes: found })
    }
  }

  lists
}

fn best_hint(lists: [Choices], before: Marks, hardest: Method) -> Hint? {
  var best: Hint? = none
  for choices in lists {
    if agreed(choices, _ => true) is some(after) and after != before {
      keep_better(edit best, Hint { choices, other: none, before, after }, hardest)
    } else if hardest is :two_beams {
      for other in lists {
        if agreed(choices, route => other.has_room_beside(route)) is some(after)
            and after != before {
          keep_better(edit best, Hint { choices, other, before, after }, hardest)
        }
      }
    }
  }

  best
}

// Returns what all of the beam's possible routes have in common, or none if it has no such route.
inline fn agreed(choices: Choices, is_possible: fn(Marks) -> Bool) -> Marks? {
  var shared: Marks? = none
  for route in choices.routes.all {
    if is_possible(route) { shared = route.shared_with(shared else route) }
  }

  shared
}

// The better hint takes less effort for each square that it settles. Going by effort alone would
// give long runs of hints that each settle one square.
fn keep_better(edit best: Hint?, take hint: Hint, hardest: Method) {
  if Int(hint.method()) > Int(hardest) { return }
  if best is some(rival) and rival.effort() * hint.gain() <= hint.effort() * rival.gain() { return }
  best = hint
}

fn Hint.gain(self) -> Int { (@after.settled & ~@before.settled).count_ones() }
