import random
import ./plain

// Checks each beam against a walk from square to square.
fn check(board: Board) {
  var ends = Set<Gate>()
  for beam in 0..2 * board.side {
    clue = board.clue(beam)
    expect clue == plain.trace(board.side, board.layout, clue.entry)
    ends.extend([clue.entry, clue.exit])

    var walker = plain.Walker.entering(board.side, clue.entry), path: Squares = 0
    while walker.exit(board.side) is none {
      path |= plain.bit(walker.row, walker.column)
      _ = walker.step(board.layout)
    }

    expect board.paths[beam] & ~board.outside() == path
    expect [board.short, board.twice, board.thrice].map(set => set & only(beam) != 0)
      == [clue.bounces < 2, clue.bounces == 2, clue.bounces == 3]
  }

  expect ends.size == 4 * board.side
}

test "a new board has the layout's clues, in order" (side: Side, seed: u64) {
  board = Board.new(side, plain.random_layout(side, seed))
  check(board)
  expect board.clues_of(board.all_beams()) == plain.all_clues(side, board.layout)
}

test "the beams stay right as mirrors are kept and refused" (side: Side, seed: u64) {
  var rng = random.new(seed), board = Board.new(side, Layout {})
  for _ in 0..2 * side * side {
    square = grid.square_at(rng.below(side), rng.below(side))
    if grid.has(board.layout.mirrors(), square) { continue }
    before = copy board
    slant = Slant.all[rng.below(2)]
    is_kept = rng.below(2) == 0
    expect board.try_mirror(square, slant, _ => is_kept) == is_kept
    expect if is_kept {
      board.layout == before.layout.with_mirror(square, slant)
    } else {
      board == before
    }

    check(board)
  }
}
