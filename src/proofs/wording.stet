// Why a third hint names each of its squares only once.
part of wording

proof fn has_one_slant_on_a_square(puzzle: Puzzle) {
  claim puzzle.answer.rising & puzzle.answer.falling == 0
}
