// Values that the tests of several modules make by hand.
import ./boards { Beam, Board }
import ./grid { Layout, Side, Squares }
import ./levels { Level }
import ./marks { Marks }
import ./mixes { Mix }
import ./puzzles { Puzzle }

// No mix within the limit takes more room in a command.
pub const widest_mix = Mix { shares: [100_000; 5] }

// `hidden` has places in the list of all of the layout's clues.
pub fn puzzle(side: Side, answer: Layout, level: Level, hidden: [Beam] = []) -> Puzzle? {
  board = Board.new(side, answer)
  var shown = board.all_beams()
  for beam in hidden { shown &= ~boards.only(beam) }
  Puzzle.of(board, shown, level.limits())
}

pub fn one_puzzle_of(level: Level) -> Mix {
  var mix = Mix {}
  mix.shares[Int(level)] = 1
  mix
}

// The marks of a solver who has got these squares of the answer.
pub fn marks_of(answer: Layout, settled: Squares) -> Marks {
  layout = Layout { rising: answer.rising & settled, falling: answer.falling & settled }
  Marks { layout, settled }
}
