// The terms and the lemmas behind the claims on find_answers.
part of search

// Whether these answers have a layout just if the earlier ones had it or it's newly found. Once
// there are several, the search keeps no account of them.
spec fn Answers.has_added(self, earlier: Answers, layout: Layout, is_found: Bool) -> Bool {
  self is :several
    or (earlier is not :several and @is_just(layout) == (earlier.is_just(layout) or is_found))
}

spec fn Answers.is_just(self, layout: Layout) -> Bool {
  opaque

  self is :one(answer) and answer == layout
}

spec fn fits_all(squares: Squares, clues: [Clue], layout: Layout) -> Bool {
  opaque

  every clue in clues {
    scans.lead_to(squares, layout, Ray.entering(squares, clue.entry), clue.bounces, clue.exit)
  }
}

// Whether a layout has these marks, and fits these clues.
spec fn completes(squares: Squares, clues: [Clue], marks: Marks, layout: Layout) -> Bool {
  pencil.is_within(squares, layout) and marks.allows(layout) and fits_all(squares, clues, layout)
}

spec fn first_beam(
  squares: Squares,
  clues: [Clue],
  marks: Marks,
  ray: Ray,
  bounces: Int,
) -> Partway {
  require clues.size > 0

  Partway { squares, marks, ray, bounces, exit: clues[0].exit }
}

// Whether the search has added just the layouts that finish this beam and fit the other clues.
spec fn Search.has_followed(self, earlier: Search, beam: Partway, others: [Clue]) -> Bool {
  @squares == earlier.squares and every layout: Layout {
    is_found = beam.allows(layout) and fits_all(@squares, others, layout)
    @answers.has_added(earlier.answers, layout, is_found)
  }
}

proof fn starts_with_every_answer(side: Side, clues: [Clue], order: [Clue]) {
  require is_permutation(clues, order)

  spec squares = grid.all_squares(side)
  claim Marks {}.are_within(squares)
  claim every layout: Layout {
    rules.is_answer(side, clues, layout) == completes(squares, order, Marks {}, layout)
  } by {
    pencil.arrangements_are_within(side)
    prove every clue in clues {
      rules.fits(side, layout, clue) == scans.lead_to(
        squares,
        layout,
        Ray.entering(squares, clue.entry),
        clue.bounces,
        clue.exit,
      )
    } by {
      scans.match_the_rules(side, clue)
    }
  }
}

proof fn takes_a_clue(squares: Squares, clues: [Clue], marks: Marks) {
  require clues.size > 0, marks.are_within(squares)

  spec beam = Partway.entering(squares, marks, clues[0])
  claim beam.is_valid() by { pencil.starts(squares, marks, clues[0]) }
  claim every layout: Layout {
    completes(squares, clues, marks, layout)
      == (beam.allows(layout) and fits_all(squares, clues[1..], layout))
  }
}

proof fn ends_with_one_layout(squares: Squares, clues: [Clue], marks: Marks) {
  require clues.size == 0, marks.are_within(squares)
  claim if marks.settled == squares {
    every layout: Layout {
      completes(squares, clues, marks, layout) == (layout == marks.layout)
    }
  }
}

proof fn drops_the_lowest(squares: Squares) {
  require squares != 0
  claim rules.has(squares, squares.trailing_zeros()) by bits
  claim squares & (squares - 1) == squares ^ grid.only(squares.trailing_zeros()) by bits
}

// The search takes the last bounce and the way out as one step.
proof fn bounces_and_leaves(beam: Partway) {
  require beam.is_valid(), beam.bounces == 1
  claim if last_guess(beam) is some(guess) {
    guess.are_within(beam.squares) and every layout: Layout {
      beam.allows(layout) == (pencil.is_within(beam.squares, layout) and guess.allows(layout))
    }
  } else {
    every layout: Layout { not beam.allows(layout) }
  }

  pencil.takes_the_last_bounce(beam)
  guesses_two_steps(beam)
  if beam.last_bounce() is some((square, slant)) {
    pencil.goes_straight_out(beam.bounced(square, slant))
  }
}

spec fn last_guess(beam: Partway) -> Marks? {
  Partway { squares, marks, ray, exit, .. } = beam
  if beam.crossing() == 0 or ray.heading.is_horizontal() == exit.edge.is_horizontal() {
    return none
  }

  square: Square = beam.crossing().trailing_zeros()
  slant = Slant.all[Int(grid.reflect(ray.heading, :rising) != exit.edge)]
  crossed = ray.before(square) | ray.bounced(squares, square, slant).ahead
  guess = marks.with_empty(crossed).with_mirror(square, slant)
  if crossed & marks.layout.mirrors() == 0 and not guess.clashes_with(marks) { guess } else { none }
}

proof fn guesses_two_steps(beam: Partway) {
  require beam.is_valid(), beam.bounces == 1
  claim if beam.last_bounce() is some((square, slant)) {
    next = beam.bounced(square, slant)
    next.ray.exit() == beam.exit
      and if next.ray.ahead & next.marks.layout.mirrors() == 0 {
        last_guess(beam) == next.marks.with_empty(next.ray.ahead)
      } else {
        last_guess(beam) is none
      }
  } else {
    last_guess(beam) is none
  }

  if beam.crossing() != 0 {
    square: Square = beam.crossing().trailing_zeros()
    slant = Slant.all[Int(grid.reflect(beam.ray.heading, :rising) != beam.exit.edge)]
    is_on_both(beam.ray.ahead, grid.line_mask(beam.exit.edge, beam.exit.line))
    pencil.exits_by(beam.squares, beam.ray, square, slant, beam.exit)
    ahead = beam.ray.bounced(beam.squares, square, slant).ahead
    marks_in_any_order(beam.marks, beam.ray.before(square), ahead, square, slant)
  }
}

proof fn is_on_both(one: Squares, other: Squares) {
  require one & other != 0

  spec square = (one & other).trailing_zeros()
  claim rules.has(one, square) and rules.has(other, square) by bits
}

proof fn marks_in_any_order(
  marks: Marks,
  passed: Squares,
  ahead: Squares,
  square: Square,
  slant: Slant,
) {
  require ahead & grid.only(square) == 0

  spec first = marks.with_empty(passed).with_mirror(square, slant)
  spec both = marks.with_empty(passed | ahead).with_mirror(square, slant)
  claim both == first.with_empty(ahead)
  claim ((passed | ahead) & marks.layout.mirrors() == 0)
    == (passed & marks.layout.mirrors() == 0 and ahead & first.layout.mirrors() == 0)
  claim both.clashes_with(marks) == first.clashes_with(marks)
}
