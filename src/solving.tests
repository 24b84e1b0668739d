import random
import ./grid { Side }
import ./plain
import ./plain_setter

// Returns whether it's solvable, after checking that choosing each hint in turn says the same.
fn compare(edit solver: Solver, side: Side, seed: u64) -> Bool {
  var rng = random.new(seed)
  board = Board.new(side, plain.random_layout(side, seed))
  var shown = board.all_beams()
  for _ in 0..rng.below(3) { shown &= ~boards.only(rng.below(2 * side)) }
  limits = Limits {
    hardest: Method.all[rng.below(3)],
    max_routes: rng.between(1, most_routes),
    max_trials: rng.between(1, 40),
  }

  clues = board.clues_of(shown)
  expected = plain_setter.solve(side, clues, limits)
  expect solver.can_solve(board, shown, limits) == (expected is not none)
  plan = solver.plan(board, shown, limits) else {
    expect expected is none
    return false
  }

  best = expected else panic("there's a plan for a board that can't be solved")
  expect hints.work_out(side, clues, plan.steps, limits) == best
  expect plan.score == best.sum(hint => hint.effort())
  expect Int(plan.hardest) == best.map(hint => Int(hint.method())).max()
  true
}

test "a board is solvable just if the best hints solve it, and they're its plan" (
  side: Side,
  seed: u64,
) {
  var solver = Solver.new()
  _ = compare(edit solver, side, seed)
}

test "one solver can judge thousands of boards in turn" {
  set_time_limit(120s)
  var solver = Solver.new(), solvable = 0
  for seed in 0..3000 {
    solvable += Int(compare(edit solver, 4 + seed % 5, u64(seed)))
  }

  expect 300 < solvable < 2700
}
