// Makes puzzles by hand, for tests.
import ./boards { Beam, Board }
import ./grid { Layout, Side }
import ./levels { Level }
import ./puzzles { Puzzle }

// `hidden` has places in the list of all of the layout's clues.
pub fn puzzle(side: Side, answer: Layout, level: Level, hidden: [Beam] = []) -> Puzzle? {
  board = Board.new(side, answer)
  var shown = board.all_beams()
  for beam in hidden { shown &= ~boards.only(beam) }
  Puzzle.of(board, shown, level.limits())
}
