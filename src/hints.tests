import ./boards { Beams, Board }
import ./grid { Layout }
import ./plain
import ./solving { Solver }

const generous = Limits { hardest: :two_beams, max_routes: 4, max_trials: 40 }

fn solve(side: Side, answer: Layout, limits: Limits, hidden: Beams = 0) -> List<Hint>? {
  var solver = Solver.new()
  board = Board.new(side, answer)
  shown = board.all_beams() & ~hidden
  plan = try solver.plan(board, shown, limits)
  work_out(side, board.clues_of(shown), plan.steps, limits) else panic("a plan should work out")
}

// Works out what the beams that a hint names allow, given the marks before it.
fn cases_left(side: Side, clues: [Clue], hint: Hint) -> List<(Layout, u64)> {
  cases = plain.completions(side, clues[hint.choices.beam], hint.before.layout, hint.before.settled)
  other = hint.other else return cases
  cases.filter(
    ((layout, known)) => not plain.completions(side, clues[other.beam], layout, known).is_empty()
  )
}

// Checks that each hint holds in every case that's left, and returns the methods that were used.
fn check_hints(side: Side, answer: Layout) -> List<Method> {
  clues = plain.all_clues(side, answer)
  hints = solve(side, answer, generous) else return []
  var marks = Marks {}
  for hint in hints {
    expect hint.before == marks and hint.after.settled & ~marks.settled != 0
    marks = hint.after
    for (layout, known) in cases_left(side, clues, hint) {
      expect known & marks.settled == marks.settled
      expect layout.rising & marks.settled == marks.layout.rising
      expect layout.falling & marks.settled == marks.layout.falling
    }
  }

  expect marks.layout == answer and marks.settled.count_ones() == side * side
  hints.map(hint => hint.method())
}

test "each hint follows from the beams that it names and the hints before it" (
  side: Side,
  seed: u64,
) {
  set_time_limit(120s)
  _ = check_hints(side, plain.random_layout(side, seed))
}

test "every method gets used, and checked" {
  set_time_limit(120s)
  var used = Set<Method>()
  for seed in 0..100 {
    used.extend(check_hints(5, plain.random_layout(5, u64(seed))))
  }

  expect used.size == Method.all.size
}

test "no hint asks for more than the limits allow" (seed: u64, hardest: Method) {
  answer = plain.random_layout(5, seed)
  hints = solve(5, answer, Limits { hardest, max_routes: 2, max_trials: 8 }) else return
  for hint in hints {
    expect Int(hint.method()) <= Int(hardest)
    for choices in [hint.choices, hint.other else hint.choices] {
      expect choices.routes.all.size <= 2 and choices.routes.trials <= 8
    }
  }
}

test "clues with several answers can't be solved" {
  // Each beam meets one corner of this diamond, so without its beam a corner could be anything.
  expect solve(2, plain.layout(`/\ \/`), generous, hidden: boards.only(3)) is none
}

test "clues that contradict each other can't be solved" {
  crossed = plain.all_clues(2, Layout {})[..1] + plain.all_clues(2, plain.layout(`/. ..`))[..1]
  steps = each([0, 1], [1, 0]).map(beam => Step { beam, other: none, max_trials: 40 })
  expect work_out(2, crossed, steps, generous) is none
}

test "steps that stop short, settle nothing or ask too much are refused" {
  // The first three beams go down the columns of an empty grid.
  clues = plain.all_clues(3, Layout {})
  steps = [0, 1, 2].map(beam => Step { beam, other: none, max_trials: 40 })
  expect work_out(3, clues, steps, generous)?.size == 3
  expect work_out(3, clues, steps[..2], generous) is none
  expect work_out(3, clues, steps[..1] + steps, generous) is none

  compared = steps[..2] + [Step { beam: 2, other: 3, max_trials: 40 }]
  expect work_out(3, clues, compared, generous)?.size == 3
  expect work_out(3, clues, compared, Limits { ..generous, hardest: :shared_squares }) is none
}
