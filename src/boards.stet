// A known layout with its beams traced, which is kept up to date as mirrors are tried.
import arrays
import masks
import ./beams { Clue }
import ./grid { Direction, Gate, Layout, Side, Slant, Square, Squares }
import ./marks { Marks }

pub const most_beams = 2 * grid.max_side

// A beam's place on a board.
pub type Beam = Int where 0 <= it < most_beams

// A set of beams, with a bit for each.
pub type Beams = u16

pub inline fn only(beam: Beam) -> Beams { u16(1) << beam }

pub inline fn first_of(set: Beams) -> Beam {
  require set != 0

  set.trailing_zeros()
}

pub inline fn for_each(set: Beams, visit: fn(Beam)) {
  var left = set
  while left != 0 {
    beam = first_of(left)
    left &= left - 1
    visit(beam)
  }
}

// A beam's path has the squares that it crosses or bounces on, as if the grid were 8 by 8.
pub type Board {
  pub readonly side: Side,
  pub readonly layout: Layout,
  pub readonly clues: [Clue; most_beams] = [no_clue; most_beams],
  pub readonly paths: [Squares; most_beams] = [0; most_beams],
  // The beams with at most one bounce, with two and with three.
  pub readonly short: Beams = 0,
  pub readonly twice: Beams = 0,
  pub readonly thrice: Beams = 0,
}

const no_gate = Gate { edge: :north, line: 0 }
const no_clue = Clue { entry: no_gate, exit: no_gate, bounces: 0 }

// The beams are in the order of beams.all_clues, until a mirror is added.
pub fn Board.new(side: Side, layout: Layout) -> Board {
  var board = Board { side, layout }, exits: u32 = 0, beam = 0
  grid.for_each_gate(side, gate => {
    if exits & bit_of(gate) != 0 { return }
    board.trace(beam, gate)
    exits |= bit_of(board.clues[beam].exit)
    beam += 1
  })

  board
}

inline fn bit_of(gate: Gate) -> u32 { u32(1) << (8 * Int(gate.edge) + gate.line) }

pub inline fn Board.all_beams(self) -> Beams { u16.max_value() >> (most_beams - 2 * @side) }

// Returns the squares outside the grid, which count as settled from the start.
pub inline fn Board.outside(self) -> Squares { ~grid.all_squares(@side) }

// Returns the beams whose paths have any of these squares.
pub inline fn Board.beams_on(self, squares: Squares) -> Beams {
  masks.bitmask_x16(beam => @paths[beam] & squares != 0)
}

pub inline fn Board.squares_on(self, set: Beams) -> Squares {
  var squares: Squares = 0
  for beam in 0..most_beams {
    squares |= if (set >> beam) & 1 == 1 { @paths[beam] } else { 0 }
  }

  squares
}

// Returns the marks of a solver who has settled these squares, and made no mistake.
pub inline fn Board.marks(self, settled: Squares) -> Marks {
  layout = Layout { rising: @layout.rising & settled, falling: @layout.falling & settled }
  Marks { layout, settled }
}

pub fn Board.clues_of(self, set: Beams) -> List<Clue> {
  var clues = List<Clue>()
  for_each(set, beam => clues.push(@clues[beam]))
  clues
}

// Puts a mirror on an empty square, and takes it off again unless `is_wanted` accepts the board.
pub inline fn Board.try_mirror(
  edit self,
  square: Square,
  slant: Slant,
  is_wanted: fn(Board) -> Bool,
) -> Bool {
  // The two beams that cross here swap ends. They may be one beam, or a closed loop may be one.
  crossing = @beams_on(grid.only(square))
  one = if crossing == 0 { 0 } else { first_of(crossing) }
  other = if crossing == 0 { 0 } else { most_beams - 1 - crossing.leading_zeros() }
  (layout, short, twice, thrice) = (@layout, @short, @twice, @thrice)
  (one_clue, one_path) = (@clues[one], @paths[one])
  (other_clue, other_path) = (@clues[other], @paths[other])

  @layout = layout.with_mirror(square, slant)
  @trace(other, one_clue.exit)
  @trace(one, one_clue.entry)
  if is_wanted(self) { return true }

  (@layout, @short, @twice, @thrice) = (layout, short, twice, thrice)
  (@clues[one], @paths[one]) = (one_clue, one_path)
  (@clues[other], @paths[other]) = (other_clue, other_path)
  false
}

// The squares that are straight ahead of each square, at 64 times the heading plus the square.
const sights: [Squares; 256] = arrays.filled_by(at => {
  heading = Direction.all[at / 64]
  square = at % 64
  line = if heading.is_horizontal() { grid.row_of(square) } else { grid.column_of(square) }
  grid.line_mask(heading, line) & grid.beyond(square, heading)
})

// This is beams.trace with no branch for each direction, and it also finds the path.
inline fn Board.trace(edit self, beam: Beam, entry: Gate) {
  mirrors = @layout.mirrors()
  var heading = Int(entry.edge) ^ 2, bounces = 0, path: Squares = 0
  var square = grid.square_at(entry.line, entry.line)
  var ahead = grid.line_mask(entry.edge, entry.line)
  while ahead & mirrors != 0 {
    // Going east or south, the first mirror is the lowest bit. Otherwise it's the highest.
    met = ahead & mirrors
    is_ascending = (heading ^ (heading >> 1)) & 1
    square = 63 - (met & ((0 -% met) | (u64(is_ascending) -% 1))).leading_zeros()
    path |= ahead ^ sights[64 * heading + square]
    heading ^= 1 + 2 * Int(grid.has(@layout.falling, square))
    ahead = sights[64 * heading + square]
    bounces += 1
  }

  exit = Gate { edge: Direction.all[heading], line: (square >> (3 * (heading & 1))) & 7 }
  @clues[beam] = Clue { entry, exit, bounces }
  @paths[beam] = path | ahead
  @short = (@short & ~only(beam)) | (u16(Int(bounces < 2)) << beam)
  @twice = (@twice & ~only(beam)) | (u16(Int(bounces == 2)) << beam)
  @thrice = (@thrice & ~only(beam)) | (u16(Int(bounces == 3)) << beam)
}
