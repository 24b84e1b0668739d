// A known layout with its beams traced, which is kept up to date as mirrors are tried.
import masks
import ./beams { Clue }
import ./grid { Direction, Gate, Layout, Side, Slant, Square, Squares }
import ./marks { Marks }

pub const most_beams = 2 * grid.max_side

// A beam's place on a board.
pub type Beam = Int where 0 <= it < most_beams

// A set of beams, with a bit for each.
pub type Beams = u16

pub inline fn only(beam: Beam) -> Beams { u16(1) << beam }

pub inline fn first_of(set: Beams) -> Beam {
  require set != 0

  set.trailing_zeros()
}

pub inline fn for_each(set: Beams, visit: fn(Beam)) {
  var left = set
  while left != 0 {
    beam = first_of(left)
    left &= left - 1
    visit(beam)
  }
}

// A gate, as a number: 16 if it's on a column, twice its line, and 1 if it's at the line's high
// end. So of two ends, the lesser is the one on a row, or else the one on the lower line.
pub type End = Int where 0 <= it < 32

pub inline fn end_of(gate: Gate) -> End {
  16 * Int(not gate.edge.is_horizontal()) + 2 * gate.line + Int(gate.edge is :east | :south)
}

pub inline fn gate_at_end(end: End) -> Gate {
  Gate { edge: [Direction.west, :east, :north, :south][end / 16 * 2 + end % 2], line: end / 2 % 8 }
}

// A clue, with its gates as numbers.
pub data Track { entry: End = 0, exit: End = 0, bounces: Size = 0 }

// A beam's path has the squares that it crosses or bounces on, as if the grid were 8 by 8.
pub type Board {
  pub readonly side: Side,
  pub readonly layout: Layout,
  pub readonly tracks: [Track; most_beams] = [Track {}; most_beams],
  pub readonly paths: [Squares; most_beams] = [0; most_beams],
  // The beams with at most one bounce, with two and with three.
  pub readonly short: Beams = 0,
  pub readonly twice: Beams = 0,
  pub readonly thrice: Beams = 0,
}

// The beams are in clockwise order of their first ends, until a mirror is added.
pub fn Board.new(side: Side, layout: Layout) -> Board {
  var board = Board { side, layout }, exits: u32 = 0, beam = 0
  grid.for_each_gate(side, gate => {
    entry = end_of(gate)
    if (exits >> entry) & 1 == 1 { return }
    board.trace(beam, entry)
    exits |= u32(1) << board.tracks[beam].exit
    beam += 1
  })

  board
}

pub inline fn Board.all_beams(self) -> Beams { u16.max_value() >> (most_beams - 2 * @side) }

// Returns the squares outside the grid, which count as settled from the start.
pub inline fn Board.outside(self) -> Squares { ~grid.all_squares(@side) }

// Returns the beams whose paths have any of these squares.
pub inline fn Board.beams_on(self, squares: Squares) -> Beams {
  masks.bitmask_x16(beam => @paths[beam] & squares != 0)
}

pub inline fn Board.squares_on(self, set: Beams) -> Squares {
  var squares: Squares = 0
  for beam in 0..most_beams {
    squares |= if (set >> beam) & 1 == 1 { @paths[beam] } else { 0 }
  }

  squares
}

// Returns the marks of a solver who has settled these squares, and made no mistake.
pub inline fn Board.marks(self, settled: Squares) -> Marks {
  layout = Layout { rising: @layout.rising & settled, falling: @layout.falling & settled }
  Marks { layout, settled }
}

pub inline fn Board.clue(self, beam: Beam) -> Clue {
  track = @tracks[beam]
  Clue { entry: gate_at_end(track.entry), exit: gate_at_end(track.exit), bounces: track.bounces }
}

pub fn Board.clues_of(self, set: Beams) -> List<Clue> {
  var clues = List<Clue>()
  clues.reserve(set.count_ones())
  for_each(set, beam => clues.push(@clue(beam)))
  clues
}

// Puts a mirror on an empty square, and takes it off again unless `is_wanted` accepts the board.
pub inline fn Board.try_mirror(
  edit self,
  square: Square,
  slant: Slant,
  is_wanted: fn(Board) -> Bool,
) -> Bool {
  // The two beams that cross here swap ends. They may be one beam, or a closed loop may be one.
  crossing = @beams_on(grid.only(square))
  one = if crossing == 0 { 0 } else { first_of(crossing) }
  other = if crossing == 0 { 0 } else { most_beams - 1 - crossing.leading_zeros() }
  (layout, short, twice, thrice) = (@layout, @short, @twice, @thrice)
  (one_track, one_path) = (@tracks[one], @paths[one])
  (other_track, other_path) = (@tracks[other], @paths[other])

  @layout = layout.with_mirror(square, slant)
  @trace(other, one_track.exit)
  @trace(one, one_track.entry)
  if is_wanted(self) { return true }

  (@layout, @short, @twice, @thrice) = (layout, short, twice, thrice)
  (@tracks[one], @paths[one]) = (one_track, one_path)
  (@tracks[other], @paths[other]) = (other_track, other_path)
  false
}

// A way is a number for where a beam is heading: 2 if it's along a column, and 1 if it's toward
// lower squares. This has the squares that are straight ahead, at 64 times the way plus the square.
const sights: List<Squares> = List.filled_by(256, at => {
  heading = [Direction.east, :west, :south, :north][at / 64]
  square = at % 64
  line = if heading.is_horizontal() { grid.row_of(square) } else { grid.column_of(square) }
  grid.line_mask(heading, line) & grid.beyond(square, heading)
})

const lines: List<Squares> =
  List.filled_by(32, end => grid.line_mask(gate_at_end(end).edge, gate_at_end(end).line))

// Follows a beam with a bit scan for each bounce. The rays of grid.stet are slower, as they work
// out their masks each time.
inline fn Board.trace(edit self, beam: Beam, entry: End) {
  mirrors = @layout.mirrors()
  var way = entry / 16 * 2 + entry % 2, bounces = 0, path: Squares = 0
  var square = 9 * (entry / 2 % 8), ahead = lines[entry]
  while ahead & mirrors != 0 {
    // Toward lower squares, the first mirror is the highest bit. Otherwise it's the lowest.
    met = ahead & mirrors
    square = 63 - (met & ((0 -% met) | grid.mask_if(way & 1 == 1))).leading_zeros()
    path |= ahead ^ sights[64 * way + square]
    way ^= 2 + Int(grid.has(@layout.rising, square))
    ahead = sights[64 * way + square]
    bounces += 1
  }

  line = (square >> (3 - 3 * (way / 2))) & 7
  @tracks[beam] = Track { entry, exit: way / 2 * 16 + 2 * line + 1 - way % 2, bounces }
  @paths[beam] = path | ahead
  @short = (@short & ~only(beam)) | (u16(Int(bounces < 2)) << beam)
  @twice = (@twice & ~only(beam)) | (u16(Int(bounces == 2)) << beam)
  @thrice = (@thrice & ~only(beam)) | (u16(Int(bounces == 3)) << beam)
}
