// A square grid as bit masks, and the scans that move a beam across it.
import ./rules

pub const max_side = 8

pub type Side = Int where 1 <= it <= max_side

// A row or a column, counted from the top left.
pub type Line = Int where 0 <= it < max_side

// Whatever the grid's side, the square at a given row and column is number 8 * row + column.
pub type Square = Int where 0 <= it < 64

// A set of squares, with a bit for each.
pub type Squares = u64

pub type Direction = north | east | south | west

// A rising mirror is drawn as / and a falling one as \. Both of a mirror's faces reflect.
pub type Slant = rising | falling

// An arrangement of mirrors. No square is in both sets.
pub data Layout { rising: Squares = 0, falling: Squares = 0 }

// A place on the border where a beam can enter or leave.
pub data Gate { edge: Direction, line: Line }

// A beam between two bounces. `ahead` has the squares between it and the border.
pub data Ray { heading: Direction, line: Line, ahead: Squares }

pub const every_square = ~u64(0)

const first_row: Squares = 0xff
pub const first_column: Squares = 0x0101_0101_0101_0101

pub inline fn square_at(row: Line, column: Line) -> Square { 8 * row + column }
pub inline fn row_of(square: Square) -> Line { square >> 3 }
pub inline fn column_of(square: Square) -> Line { square & 7 }
pub inline fn only(square: Square) -> Squares { u64(1) << square }
pub inline fn has(squares: Squares, square: Square) -> Bool { (squares >> square) & 1 == 1 }

// Visits the squares in order of their numbers.
pub inline fn for_each(squares: Squares, visit: fn(Square)) {
  var left = squares
  while left != 0 {
    square = left.trailing_zeros()
    left &= left - 1
    visit(square)
  }
}

// Returns every square or none, to choose between values without a branch.
pub inline fn mask_if(condition: Bool) -> Squares { 0 -% u64(Int(condition)) }

pub inline fn all_squares(side: Side) -> Squares {
  claim every square in 0..64 {
    has(result, square) == (square / 8 < side and square % 8 < side)
  } by bits

  (first_row >> (8 - side)) * (first_column >> (8 * (8 - side)))
}

pub inline fn Direction.opposite(self) -> Direction { Direction.all[Int(self) ^ 2] }

pub inline fn Direction.is_horizontal(self) -> Bool { Int(self) & 1 == 1 }

// Has every bit set if the squares' numbers go down in this direction, and none if they go up.
inline fn Direction.descending(self) -> Squares { u64(((Int(self) + 1) >> 1) & 1) -% 1 }

// A rising mirror swaps north with east and south with west. A falling one swaps the other pairs.
pub inline fn reflect(heading: Direction, slant: Slant) -> Direction {
  claim result == rules.turn(heading, slant)

  Direction.all[Int(heading) ^ (1 + 2 * Int(slant))]
}

// Returns the mask of the row or the column that runs in this direction.
pub inline fn line_mask(direction: Direction, line: Line) -> Squares {
  is_row = mask_if(direction.is_horizontal())
  ((first_row << (8 * line)) & is_row) | ((first_column << line) & ~is_row)
}

pub inline fn Layout.mirrors(self) -> Squares { @rising | @falling }
pub fn Layout.mirror_count(self) -> Int { @mirrors().count_ones() }

// The square has to hold a mirror.
pub inline fn Layout.slant_at(self, square: Square) -> Slant {
  Slant.all[Int(not has(@rising, square))]
}

pub inline fn Layout.with_mirror(self, square: Square, slant: Slant) -> Layout {
  is_rising = mask_if(slant is :rising)
  Layout {
    rising: @rising | (only(square) & is_rising),
    falling: @falling | (only(square) & ~is_rising),
  }
}

// `grid` is the mask of all of the grid's squares.
pub inline fn Ray.entering(grid: Squares, gate: Gate) -> Ray {
  ahead = grid & line_mask(gate.edge, gate.line)
  Ray { heading: gate.edge.opposite(), line: gate.line, ahead }
}

// Returns the ray that leaves a mirror of this slant on this square.
pub inline fn Ray.bounced(self, grid: Squares, square: Square, slant: Slant) -> Ray {
  claim every other in 0..64 {
    has(result.ahead, other) == (has(grid, other) and is_in_sight(other, square, result.heading))
  } by bits

  heading = reflect(@heading, slant)
  line = (square >> (3 * Int(heading.is_horizontal()))) & 7
  Ray { heading, line, ahead: grid & line_mask(heading, line) & beyond(square, heading) }
}

// Finds the first of these squares that the ray meets, with one bit scan.
pub inline fn Ray.first_of(self, squares: Squares) -> Square? {
  claim (result is none) == (@ahead & squares == 0)
  claim if result is some(first) {
    has(@ahead & squares, first) and every other in 0..64 {
      if has(@ahead & squares, other) { not is_past(first, other, @heading) }
    }
  }

  met = @ahead & squares
  if met == 0 { return none }
  63 - (met & ((0 -% met) | @heading.descending())).leading_zeros()
}

// Returns the squares that the ray crosses on its way to this one.
pub inline fn Ray.before(self, square: Square) -> Squares {
  claim every other in 0..64 {
    has(result, other) == (has(@ahead, other) and is_past(square, other, @heading))
  } by bits

  @ahead & ~(only(square) | beyond(square, @heading))
}

// Returns where the ray leaves the grid if nothing is in its way.
pub inline fn Ray.exit(self) -> Gate { Gate { edge: @heading, line: @line } }

// Within the square's own row or column, these are the squares that come after it.
pub inline fn beyond(square: Square, heading: Direction) -> Squares {
  ~only(square) & ~((only(square) - 1) ^ heading.descending())
}

// Whether a beam along their line reaches `square` later than `other`.
spec fn is_past(square: Int, other: Int, heading: Direction) -> Bool {
  if heading is :east | :south { square > other } else { square < other }
}

// Whether `square` is straight ahead of `start`, by rows and columns and not by masks.
spec fn is_in_sight(square: Int, start: Int, heading: Direction) -> Bool {
  match heading {
    :north => square % 8 == start % 8 and square / 8 < start / 8
    :south => square % 8 == start % 8 and square / 8 > start / 8
    :west => square / 8 == start / 8 and square % 8 < start % 8
    :east => square / 8 == start / 8 and square % 8 > start % 8
  }
}

// Visits the gates clockwise, from the top of the first column.
pub inline fn for_each_gate(side: Side, visit: fn(Gate)) {
  for edge in Direction.all {
    for step in 0..side {
      visit(Gate { edge, line: if edge is :north | :east { step } else { side - 1 - step } })
    }
  }
}
