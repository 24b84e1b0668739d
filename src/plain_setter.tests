// The plain way to set a puzzle, which the fast one has to match. It solves each layout from
// nothing, by choosing the best hint at every step.
import random { Rng }
import ./beams { Clue }
import ./grid { Layout, Side, Slant }
import ./hints { Choices, Hint, Limits, Method }
import ./levels { Level }
import ./marks { Marks }
import ./plain
import ./plain_routes

pub data Setting { clues: List<Clue>, answer: Layout, hints: List<Hint>, score: Int }

pub fn try_to_set(level: Level, edit rng: Rng) -> Setting? {
  answer = try grow_layout(level, edit rng)
  var clues = plain.all_clues(level.side, answer)
  if level.hides_beams() { hide_spare_beams(level, edit clues, edit rng) }

  steps = try solve(level.side, clues, level.limits())
  score = steps.sum(hint => hint.effort())
  uses_hardest = steps.any(hint => hint.method() == level.limits().hardest)
  if not uses_hardest or Level.of_score(score) != level { return none }
  if offers_a_crossed_out_route(level.side, clues, steps) { return none }
  Setting { clues, answer, hints: steps, score }
}

// A route is known here as it is on paper, by its beam and the squares where it bounces.
fn offers_a_crossed_out_route(side: Side, clues: [Clue], steps: [Hint]) -> Bool {
  var crossed_out = Set<(Size, List<u8>)>()
  for hint in steps {
    other = hint.other else hint.choices
    for choices in [hint.choices, other] {
      for route in choices.routes.all {
        name = (choices.beam, plain.bounce_squares(side, route.layout, clues[choices.beam].entry))
        if crossed_out.has(name) { return true }
        if not other.has_room_beside(route) { crossed_out.add(name) }
      }
    }
  }

  false
}

fn grow_layout(level: Level, edit rng: Rng) -> Layout? {
  side = level.side
  wanted = rng.between(level.min_mirrors, level.max_mirrors)
  var squares = List.filled_by(side * side, i => grid.square_at(i / side, i % side))
  rng.shuffle(edit squares)

  var layout = Layout {}
  for square in squares {
    larger = layout.with_mirror(square, Slant.all[rng.below(2)])
    if is_solvable(level, plain.all_clues(side, larger)) { layout = larger }
    if layout.mirror_count() == wanted { break }
  }

  if layout.mirror_count() >= level.min_mirrors { layout } else { none }
}

fn hide_spare_beams(level: Level, edit clues: List<Clue>, edit rng: Rng) {
  var candidates = copy clues
  rng.shuffle(edit candidates)
  for candidate in candidates {
    others = clues.filter(clue => clue != candidate)
    if is_solvable(level, others) { clues = others }
  }
}

fn is_solvable(level: Level, clues: [Clue]) -> Bool {
  solve(level.side, clues, level.limits()) is not none
}

// Returns hints that settle every square, or none if the limits don't allow that.
pub fn solve(side: Side, clues: [Clue], limits: Limits) -> List<Hint>? {
  var hints = List<Hint>(), marks = Marks {}
  while marks.settled != grid.all_squares(side) {
    hint = try best_hint(short_lists(side, clues, marks, limits), marks, limits.hardest)
    marks = hint.after
    hints.push(hint)
  }

  hints
}

// Returns the choices of each unfinished beam whose routes are few enough to list.
fn short_lists(side: Side, clues: [Clue], marks: Marks, limits: Limits) -> List<Choices> {
  var lists = List<Choices>()
  for beam, clue in clues {
    found = plain_routes.find(side, clue, marks, limits.max_trials) else continue
    is_finished = found.all.size == 1 and found.all[0] == marks
    if found.all.size <= limits.max_routes and not is_finished {
      lists.push(Choices { beam, routes: found })
    }
  }

  lists
}

fn best_hint(lists: [Choices], before: Marks, hardest: Method) -> Hint? {
  var best: Hint? = none
  for choices in lists {
    if agreed(choices, _ => true) is some(after) and after != before {
      keep_better(edit best, Hint { choices, other: none, before, after }, hardest)
    } else if hardest is :two_beams {
      for other in lists {
        if agreed(choices, route => other.has_room_beside(route)) is some(after)
            and after != before {
          keep_better(edit best, Hint { choices, other, before, after }, hardest)
        }
      }
    }
  }

  best
}

// Returns what all of the beam's possible routes have in common, or none if it has no such route.
inline fn agreed(choices: Choices, is_possible: fn(Marks) -> Bool) -> Marks? {
  var shared: Marks? = none
  for route in choices.routes.all {
    if is_possible(route) { shared = route.shared_with(shared else route) }
  }

  shared
}

// The better hint takes less effort for each square that it settles. Going by effort alone would
// give long runs of hints that each settle one square.
fn keep_better(edit best: Hint?, take hint: Hint, hardest: Method) {
  if Int(hint.method()) > Int(hardest) { return }
  if best is some(rival) and rival.effort() * hint.gain() <= hint.effort() * rival.gain() { return }
  best = hint
}

fn Hint.gain(self) -> Int { (@after.settled & ~@before.settled).count_ones() }
