// Sets one puzzle.
import random { Rng }
import ./beams { Clue }
import ./grid { Layout, Side, Slant }
import ./hints { Hint }
import ./levels { Level }
import ./search

pub type Puzzle {
  pub readonly side: Side,
  pub readonly clues: List<Clue>,
  pub readonly answer: Layout,
  pub readonly hints: List<Hint>,
  pub readonly score: Int,
}
  // The exhaustive search has found this answer, and no other.
  claim search.find_answers(@side, @clues) == :one(@answer)

// Returns none if the clues can't be solved within the level's limits. The answer comes from the
// clues alone, and by two methods that have to agree.
pub fn Puzzle.from_clues(side: Side, take clues: List<Clue>, level: Level) -> Puzzle? {
  steps = try hints.solve(side, clues, level.limits())
  :one(answer) = search.find_answers(side, clues)
    else panic("the hints solved clues that don't have exactly one answer")
  if steps.last()?.after.layout != answer { panic("the hints led to a wrong answer") }

  score = steps.sum(hint => hint.effort())
  Puzzle { side, clues, answer, hints: steps, score }
}

pub fn Puzzle.level(self) -> Level { Level.of_score(@score) }

// Makes one try at a puzzle of this level. About half of all tries come out too easy or too hard.
pub fn try_to_set(level: Level, edit rng: Rng) -> Puzzle? {
  layout = try grow_layout(level, edit rng)
  var clues = beams.all_clues(level.side, layout)
  if level.hides_beams() { hide_spare_beams(level, edit clues, edit rng) }

  puzzle = try Puzzle.from_clues(level.side, clues, level)
  uses_hardest = puzzle.hints.any(hint => hint.method() == level.limits().hardest)
  if uses_hardest and puzzle.level() == level { puzzle } else { none }
}

// Adds mirrors one at a time, and keeps those that leave the layout solvable. On the largest grid,
// fewer than one in a hundred layouts that are scattered all at once can be solved by hand.
fn grow_layout(level: Level, edit rng: Rng) -> Layout? {
  side = level.side
  wanted = rng.between(level.min_mirrors, level.max_mirrors)
  var squares = List.filled_by(side * side, i => grid.square_at(i / side, i % side))
  rng.shuffle(edit squares)

  var layout = Layout {}
  for square in squares {
    larger = layout.with_mirror(square, Slant.all[rng.below(2)])
    if is_solvable(level, beams.all_clues(side, larger)) { layout = larger }
    if layout.mirror_count() == wanted { break }
  }

  if layout.mirror_count() >= level.min_mirrors { layout } else { none }
}

fn hide_spare_beams(level: Level, edit clues: List<Clue>, edit rng: Rng) {
  var candidates = copy clues
  rng.shuffle(edit candidates)
  for candidate in candidates {
    others = clues.filter(clue => clue != candidate)
    if is_solvable(level, others) { clues = others }
  }
}

fn is_solvable(level: Level, clues: [Clue]) -> Bool {
  hints.solve(level.side, clues, level.limits()) is not none
}
