// Sets one puzzle.
part proofs/puzzles

import random { Rng }
import ./beams { Clue }
import ./boards { Beam, Beams, Board }
import ./grid { Layout, Side, Slant, Squares }
import ./hints { Hint, Limits }
import ./levels { Level }
import ./marks { Marks }
import ./rules
import ./scripts { Script, Told }
import ./search
import ./solving { Plan, Solver }

pub type Puzzle {
  pub readonly side: Side,
  pub readonly answer: Layout,
  pub readonly script: Script,
  pub readonly score: Int,
}
  // The answer fits the clues, and no other arrangement of mirrors does.
  claim rules.is_only_answer(@side, @script.shown(), @answer)
  // The script tells hints that list the right routes, and cross out the right ones for good.
  claim any steps: List<Hint> { is_told_from(@side, @script, steps) }
  // Each hint that's read from the script is forced, and together they settle every square.
  claim hints_are_forced(@side, @script.shown(), @script.told(), @answer)

spec fn is_told_from(side: Side, script: Script, steps: [Hint]) -> Bool {
  opaque

  hints.all_follow(side, script.shown(), steps)
    and hints.stay_crossed_out(steps)
    and scripts.tell_all(side, script.shown(), script.told(), steps)
}

spec fn Puzzle.is_within(self, limits: Limits) -> Bool {
  any steps: List<Hint> {
    is_told_from(@side, @script, steps) and every hint in steps { hint.is_within(limits) }
  }
}

spec fn hints_are_forced(side: Side, clues: [Clue], told: [Told], answer: Layout) -> Bool {
  opaque

  grid.all_squares(side) & ~settled_by(told, told.size) == 0
    and every at, hint in told { is_forced(side, clues, answer, settled_by(told, at), hint) }
}

// A booklet says to write in what the answer has on the squares that a hint settles. That's forced
// if it's so in every arrangement that has the `earlier` squares right and fits the beams named.
spec fn is_forced(side: Side, clues: [Clue], answer: Layout, earlier: Squares, hint: Told) -> Bool {
  opaque

  own = clues.get(hint.routes.beam) else return false
  other = clues.get((hint.other else hint.routes).beam) else return false
  every layout: Layout {
    if rules.is_arrangement(side, layout)
        and agree_on(earlier, layout, answer)
        and rules.fits(side, layout, own)
        and rules.fits(side, layout, other) {
      agree_on(hint.settles, layout, answer)
    }
  }
}

spec fn agree_on(squares: Squares, a: Layout, b: Layout) -> Bool {
  a.rising & squares == b.rising & squares and a.falling & squares == b.falling & squares
}

// The squares that the first `count` hints settle.
spec fn settled_by(told: [Told], count: Int) -> Squares {
  if 0 < count <= told.size { settled_by(told, count - 1) | told[count - 1].settles } else { 0 }
}

// Makes the puzzle that shows these beams, or returns none if it gets no good hints within the
// limits.
pub fn Puzzle.of(board: Board, shown: Beams, limits: Limits) -> Puzzle? {
  var solver = Solver.new()
  Puzzle.from_plan(board.side, board.clues_of(shown), try solver.plan(board, shown, limits), limits)
}

// The answer comes from the clues alone, and by two methods that have to agree. Returns none if a
// hint would go back on an earlier one.
fn Puzzle.from_plan(side: Side, clues: [Clue], plan: Plan, limits: Limits) -> Puzzle? {
  claim if result is some(puzzle) {
    puzzle.is_within(limits) and puzzle.side == side and puzzle.score == plan.score
  }

  steps =
    hints.work_out(side, clues, plan.steps, limits) else panic("the plan doesn't solve the clues")
  if hints.bring_back_a_route(steps) { return none }

  script = Script.new(side, clues, steps)
  :one(answer) = search.find_answers(side, script.clues())
    else panic("the hints solved clues that don't have exactly one answer")
  if steps.last()?.after.layout != answer { panic("the hints led to a wrong answer") }

  score = steps.sum(hint => hint.effort())
  if score != plan.score { panic("the hints take another effort than was planned") }
  prove is_told_from(side, script, steps)
  proof told_hints_are_forced(side, clues, steps, script.told(), answer)
  Puzzle { side, answer, script, score }
}

pub fn Puzzle.level(self) -> Level { Level.of_score(@score) }

// Makes one try at a puzzle of this level. About half of all tries come out too easy or too hard.
pub fn try_to_set(level: Level, edit rng: Rng) -> Puzzle? {
  // No hint has a harder method or more routes than the level that's printed beside it allows.
  claim if result is some(puzzle) {
    puzzle.level() == level and puzzle.side == level.side and puzzle.is_within(level.limits())
  }

  // A script doesn't keep its hints' trials, so those can only be limited as they're worked out.
  claim before hints.work_out(limits: allowed) { allowed == level.limits() }

  var solver = Solver.new()
  board = Board.new(level.side, try grow_layout(level, edit solver, edit rng))
  shown = if level.hides_beams() {
    needed_beams(level, board, edit solver, edit rng)
  } else {
    board.all_beams()
  }

  plan = solver.plan(board, shown, level.limits())
    else panic("a board that was judged solvable has no plan")
  if plan.hardest != level.limits().hardest or Level.of_score(plan.score) != level { return none }
  Puzzle.from_plan(level.side, board.clues_of(shown), plan, level.limits())
}

const empty_boards: List<Board> = Level.all.map(level => Board.new(level.side, Layout {}))

// Adds mirrors one at a time, and keeps those that leave the layout solvable. On the largest grid,
// fewer than one in a hundred layouts that are scattered all at once can be solved by hand.
simd fn grow_layout(level: Level, edit solver: Solver, edit rng: Rng) -> Layout? {
  side = level.side
  wanted = rng.between(level.min_mirrors, level.max_mirrors)
  var squares = [u8(0); 64]
  for row in 0..side {
    for column in 0..side {
      squares[row * side + column] = u8(grid.square_at(row, column))
    }
  }

  rng.shuffle(edit squares[..side * side])

  limits = level.limits()
  var board = empty_boards[Int(level)], placed = 0
  for at, square in squares[..side * side] {
    if placed == wanted or placed + side * side - at < level.min_mirrors { break }
    is_kept = board.try_mirror(square, Slant.all[rng.below(2)], larger => {
      solver.can_solve(larger, larger.all_beams(), limits)
    })

    placed += Int(is_kept)
  }

  if placed >= level.min_mirrors { board.layout } else { none }
}

// Leaves out each beam that a solver can do without, in a random order.
fn needed_beams(level: Level, board: Board, edit solver: Solver, edit rng: Rng) -> Beams {
  var order: [Beam; boards.most_beams] = [0; boards.most_beams]
  for beam in 0..boards.most_beams { order[beam] = beam }
  rng.shuffle(edit order[..2 * board.side])
  var shown = board.all_beams()
  for beam in order[..2 * board.side] {
    others = shown & ~boards.only(beam)
    if solver.can_solve(board, others, level.limits()) { shown = others }
  }

  shown
}
