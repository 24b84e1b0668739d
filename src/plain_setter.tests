// The plain way to set a puzzle, which the fast one has to match. It solves each layout from
// nothing, by choosing the best hint at every step.
import random { Rng }
import ./beams { Clue }
import ./grid { Layout, Slant }
import ./hints
import ./levels { Level }
import ./puzzles { Puzzle }

pub fn try_to_set(level: Level, edit rng: Rng) -> Puzzle? {
  layout = try grow_layout(level, edit rng)
  var clues = beams.all_clues(level.side, layout)
  if level.hides_beams() { hide_spare_beams(level, edit clues, edit rng) }

  puzzle = try Puzzle.from_clues(level.side, clues, level)
  uses_hardest = puzzle.hints.any(hint => hint.method() == level.limits().hardest)
  if uses_hardest and puzzle.level() == level { puzzle } else { none }
}

fn grow_layout(level: Level, edit rng: Rng) -> Layout? {
  side = level.side
  wanted = rng.between(level.min_mirrors, level.max_mirrors)
  var squares = List.filled_by(side * side, i => grid.square_at(i / side, i % side))
  rng.shuffle(edit squares)

  var layout = Layout {}
  for square in squares {
    larger = layout.with_mirror(square, Slant.all[rng.below(2)])
    if is_solvable(level, beams.all_clues(side, larger)) { layout = larger }
    if layout.mirror_count() == wanted { break }
  }

  if layout.mirror_count() >= level.min_mirrors { layout } else { none }
}

fn hide_spare_beams(level: Level, edit clues: List<Clue>, edit rng: Rng) {
  var candidates = copy clues
  rng.shuffle(edit candidates)
  for candidate in candidates {
    others = clues.filter(clue => clue != candidate)
    if is_solvable(level, others) { clues = others }
  }
}

fn is_solvable(level: Level, clues: [Clue]) -> Bool {
  hints.solve(level.side, clues, level.limits()) is not none
}
