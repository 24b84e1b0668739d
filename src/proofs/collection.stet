// The lemmas behind the claims that no puzzle comes twice.
part of collection

// Whether the pile's shapes of this level are just those that these tries have listed.
spec fn Pile.has_list(self, level: Level, seed: u64, tries: Int, found: Int) -> Bool {
  list = listed(level, seed, tries)
  list.size == found and every shape: Shape {
    if shape.side == level.side { @shapes.has(shape) == list.has(shape) }
  }
}

spec fn Pile.lacks(self, level: Level) -> Bool {
  every shape: Shape {
    if shape.side == level.side { not @shapes.has(shape) }
  }
}

// Whether the pile has only gained shapes of this level, and puzzles from `first..end` of its list.
spec fn Pile.has_grown_from(
  self,
  earlier: Pile,
  level: Level,
  seed: u64,
  first: Int,
  end: Int,
) -> Bool {
  (every shape: Shape {
    if shape.side != level.side { @shapes.has(shape) == earlier.shapes.has(shape) }
  })
    and every puzzle in @puzzles {
      earlier.puzzles.has(puzzle)
        or (puzzle.level() == level and is_listed_in(level, seed, first, end, shape_of(puzzle)))
    }
}

proof fn lists_one_more_try(
  level: Level,
  seed: u64,
  tries: Int,
  candidate: Puzzle?,
  first: Int,
  end: Int,
) {
  require 0 <= tries < Int.max_value(), candidate == make_try(level, seed, tries)

  spec before = listed(level, seed, tries)
  spec after = listed(level, seed, tries + 1)
  claim if candidate is some(puzzle) {
    puzzle.level() == level and shape_of(puzzle).side == level.side
  }

  claim if candidate is some(puzzle) and not before.has(shape_of(puzzle)) {
    after == before + [shape_of(puzzle)]
      and if first <= before.size < end { is_listed_in(level, seed, first, end, shape_of(puzzle)) }
  } else {
    after == before
  }
}

proof fn list_only_grows(level: Level, seed: u64, fewer: Int, more: Int) {
  require fewer <= more <= Int.max_value()
  decreases more - fewer
  claim listed(level, seed, fewer).is_prefix_of(listed(level, seed, more))

  if fewer < more { list_only_grows(level, seed, fewer, more - 1) }
}

proof fn differ_by_week(earlier: Order, later: Order, a: Puzzle, b: Puzzle) {
  spec level = a.level()

  require is_due(earlier, a), is_due(later, b), earlier.seed == later.seed
  require later.used().at(level) >= earlier.used().at(level) + earlier.mix().at(level)

  claim shape_of(a) != shape_of(b)

  prove every fewer: Int, more: Int {
    if fewer <= more {
      listed(level, later.seed, fewer).is_prefix_of(listed(level, later.seed, more))
    }
  } by {
    list_only_grows(level, later.seed, fewer, more)
  }
}

proof fn differ_by_shape(a: Puzzle, b: Puzzle, how: Symmetry) {
  require shape_of(a) != shape_of(b)
  claim not are_images(a, b, how)

  if a.side != b.side { return }
  symmetry.answers_turn_with_clues(
    a.side,
    a.script.shown(),
    a.answer,
    b.script.shown(),
    b.answer,
    how,
  )
  symmetry.images_share_a_shape(a.side, a.answer, b.answer, how)
}
