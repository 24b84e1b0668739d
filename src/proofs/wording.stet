// Why a third hint names each of its squares only once.
part of wording

proof fn has_one_slant_on_a_square(puzzle: Puzzle) {
  claim puzzle.answer.rising & puzzle.answer.falling == 0

  prove rules.is_answer(puzzle.side, puzzle.script.shown(), puzzle.answer)

  pencil.arrangements_are_within(puzzle.side)
  prove pencil.is_within(grid.all_squares(puzzle.side), puzzle.answer)
}

proof fn squares_are_of_three_kinds(squares: Squares, layout: Layout) {
  claim if layout.rising & layout.falling == 0 {
    (squares & layout.rising).count_ones()
        + (squares & layout.falling).count_ones()
        + (squares & ~layout.mirrors()).count_ones()
      == squares.count_ones()
  } by bits
}
