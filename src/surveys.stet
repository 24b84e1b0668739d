// Counts a beam's routes, and the trials that listing them with a pencil would take.
//
// routes.stet does that one mirror at a time, as a solver would. Here a route's last two or three
// bounces are found for all routes at once, with masks, and the routes come in no special order.
//
// Every grid is treated as 8 by 8. The marks of a smaller one must have the squares outside it
// settled as empty, which changes no route and no count.
import ./beams { Clue }
import ./grid {
  Direction, Gate, Layout, Line, Square, Squares, every_square, first_column, mask_if,
}
import ./hints { RouteCount, most_routes }
import ./marks { Marks }

// The most that a beam may have, if it's to be listed.
pub data Budget { routes: RouteCount, trials: Int }

// `count` and `trials` are exact if they're within the budget. Otherwise the beam stays over it
// until a square in `guessed` is settled, or a mirror is found in `crossed`.
pub data Tally { count: Int = 0, trials: Int = 0, guessed: Squares = 0, crossed: Squares = 0 }

pub inline fn Tally.is_within(self, budget: Budget) -> Bool {
  (@count <= budget.routes) & (@trials <= budget.trials)
}

pub type RouteList = [Marks; most_routes]

// A ray, in a form that needs no branches. `descending` has every bit set if the squares' numbers
// go down along it, and none if they go up.
data Leg { ahead: Squares, descending: u64, line: Line }

// The leg that enters at a gate. `lower` has the lines before its own, and `stride` is the step
// from one of them to the next.
data Entrance { leg: Leg, lower: Squares, stride: Stride }

type Stride = Int where 1 <= it <= 8

const entrances: List<Entrance> = List.filled_by(32, at => {
  edge = Direction.all[at / 8]
  line = at % 8
  descending = if edge is :east | :south { every_square } else { 0 }
  leg = Leg { ahead: grid.line_mask(edge, line), descending, line }
  if edge.is_horizontal() {
    Entrance { leg, lower: rows_above(line), stride: 8 }
  } else {
    Entrance { leg, lower: columns_before(line), stride: 1 }
  }
})

inline fn entrance_at(gate: Gate) -> Entrance { entrances[8 * Int(gate.edge) + gate.line] }

inline fn rows_above(row: Line) -> Squares { grid.only(8 * row) - 1 }
inline fn columns_before(column: Line) -> Squares { (grid.only(column) - 1) * first_column }
inline fn lowest(squares: Squares) -> Squares { squares & (0 -% squares) }

// Returns the squares that the leg can get to, up to and including the first mirror.
inline fn Leg.reach(self, mirrors: Squares) -> Squares {
  met = @ahead & mirrors
  going_up = met ^ (met -% 1)
  going_down = every_square <<% (63 - (met | 1).leading_zeros())
  @ahead & (going_up ^ ((going_up ^ going_down) & @descending))
}

// Returns the leg's squares, up to and including this one.
inline fn Leg.up_to(self, square: Squares) -> Squares {
  (@ahead & ((square -% 1) ^ @descending)) | square
}

// Where a leg can bounce: `open` has the unsettled squares in its reach, and `low` and `high` have
// those and the mirror that ends it, by whether it would turn toward lower or higher squares.
data Turns { reach: Squares, open: Squares, low: Squares, high: Squares }

inline fn Leg.turns(self, marks: Marks) -> Turns {
  mirrors = marks.layout.mirrors()
  reach = @reach(mirrors)
  open = reach & ~marks.settled
  low = reach & (marks.layout.rising ^ (mirrors & @descending))
  Turns { reach, open, low: open | low, high: open | ((reach & mirrors) ^ low) }
}

// Returns the squares whose numbers are from one of these up to, but not including, the other.
inline fn span(a: Squares, b: Squares) -> Squares { (a -% 1) ^ (b -% 1) }

// Surveys a beam with two bounces. Its ends are on parallel lines, and each route steps straight
// from one to the other. If it has several routes and is within the budget, they go in `list`.
pub inline fn of_two(clue: Clue, marks: Marks, budget: Budget, edit list: RouteList) -> Tally {
  is_entry_lower = clue.entry.line < clue.exit.line
  near = entrance_at(if is_entry_lower { clue.entry } else { clue.exit })
  far = entrance_at(if is_entry_lower { clue.exit } else { clue.entry })
  distance = ((far.leg.line - near.leg.line) * near.stride) & 63
  between = far.lower & ~(near.lower | near.leg.ahead)

  // Each mirror between the lines casts a shadow on the nearer one.
  var shadow = marks.layout.mirrors() & between
  shadow |= shadow >> near.stride
  shadow |= shadow >> (2 * near.stride)
  shadow |= shadow >> (4 * near.stride)

  near_turns = near.leg.turns(marks)
  far_turns = far.leg.turns(marks)
  outward = near_turns.high & ~shadow
  inward = (far_turns.low >> distance) & ~shadow
  steps = outward & inward
  tally = Tally {
    count: steps.count_ones(),
    trials: min(
      (near_turns.open | ((outward <<% distance) & ~marks.settled)).count_ones(),
      (far_turns.open | (inward & ~marks.settled)).count_ones(),
    ),
    guessed: near.leg.ahead | far.leg.ahead,
    crossed: between,
  }

  if (tally.count > 1) & tally.is_within(budget) {
    across = if near.stride == 8 { first_column } else { every_square }
    var left = steps
    for at in 0..tally.count {
      first = lowest(left)
      second = first <<% distance
      left ^= first
      step = span(first, second) & (across <<% (first.trailing_zeros() & 63))
      path = near.leg.up_to(first) | step | far.leg.up_to(second)
      rising = (first & near.leg.descending) | (second & ~far.leg.descending)
      list[at] = marks.with_route(path, first | second, rising)
    }
  }

  tally
}

// The routes of three bounces between a leg along a row and a leg along a column. A route is known
// by its middle bounce, since the others are in line with that.
data Corners { middles: Squares, row_trials: Int, column_trials: Int, guessed: Squares }

inline fn corners(along_row: Leg, along_column: Leg, marks: Marks) -> Corners {
  (row, column) = (along_row.line, along_column.line)
  mirrors = marks.layout.mirrors()
  above = rows_above(row)
  below = ~(above | grid.line_mask(:east, row))
  left = columns_before(column)
  right = ~(left | grid.line_mask(:south, column))
  sees_row = (above & ~shadow_up(mirrors & above)) | (below & ~shadow_down(mirrors & below))
  sees_column = (left & ~shadow_left(mirrors & left)) | (right & ~shadow_right(mirrors & right))

  row_turns = along_row.turns(marks)
  column_turns = along_column.turns(marks)
  from_row = sees_row
    & ((columns_of(row_turns.low, row) & above) | (columns_of(row_turns.high, row) & below))
  from_column = sees_column
    & ((rows_of(column_turns.low, column) & left) | (rows_of(column_turns.high, column) & right))

  // A middle mirror is rising above and to the left of where the lines cross, and opposite there.
  open = ~marks.settled
  usable = open | (mirrors & (marks.layout.rising ^ above ^ left))
  row_seconds = from_row & (left | right) & open
  column_seconds = from_column & (above | below) & open
  row_thirds = from_row & usable & sees_column & rows_of(open, column)
  column_thirds = from_column & usable & sees_row & columns_of(open, row)
  Corners {
    middles: from_row & from_column & usable,
    row_trials: 2 * row_turns.open.count_ones()
      + row_seconds.count_ones()
      + row_thirds.count_ones(),
    column_trials: 2 * column_turns.open.count_ones()
      + column_seconds.count_ones()
      + column_thirds.count_ones(),
    guessed: from_row | from_column | ~(above | below) | ~(left | right),
  }
}

// These return the squares that have one of the mirrors below them, above them, and so on.
inline fn shadow_up(mirrors: Squares) -> Squares {
  two = (mirrors >> 8) | (mirrors >> 16)
  four = two | (two >> 16)
  four | (four >> 32)
}

inline fn shadow_down(mirrors: Squares) -> Squares {
  two = (mirrors <<% 8) | (mirrors <<% 16)
  four = two | (two <<% 16)
  four | (four <<% 32)
}

inline fn shadow_left(mirrors: Squares) -> Squares {
  one = (mirrors >> 1) & 0x7f7f_7f7f_7f7f_7f7f
  two = one | ((one >> 1) & 0x7f7f_7f7f_7f7f_7f7f)
  four = two | ((two >> 2) & 0x3f3f_3f3f_3f3f_3f3f)
  four | ((four >> 4) & 0x0f0f_0f0f_0f0f_0f0f)
}

// A borrow runs along each row as far as its first mirror, or else its last square.
inline fn shadow_right(mirrors: Squares) -> Squares {
  stops = mirrors | (first_column << 7)
  ~(stops ^ (stops -% first_column))
}

// Returns the whole of each column that has one of these squares in this row.
inline fn columns_of(squares: Squares, row: Line) -> Squares {
  ((squares >> (8 * row)) & 0xff) *% first_column
}

inline fn rows_of(squares: Squares, column: Line) -> Squares {
  ((squares >> column) & first_column) *% 0xff
}

// Adds the routes that have these middles to the list, from `start` on.
inline fn list_corners(
  along_row: Leg,
  along_column: Leg,
  marks: Marks,
  middles: Squares,
  edit list: RouteList,
  start: Int,
) {
  var left = middles, at = start
  while left != 0 {
    square: Square = left.trailing_zeros()
    middle = grid.only(square)
    left ^= middle
    first = grid.only(grid.square_at(along_row.line, grid.column_of(square)))
    third = grid.only(grid.square_at(grid.row_of(square), along_column.line))
    (is_above, is_left) = (mask_if(middle < first), mask_if(middle < third))
    path = along_row.up_to(first)
      | (span(first, middle) & grid.line_mask(:south, grid.column_of(square)))
      | middle
      | span(third, middle)
      | along_column.up_to(third)
    rising = (first & (is_above ^ along_row.descending))
      | (middle & ~(is_above ^ is_left))
      | (third & (is_left ^ along_column.descending))
    list[at] = marks.with_route(path, first | middle | third, rising)
    at += 1
  }
}

// Does for a beam with three bounces what of_two does for one with two.
pub inline fn of_three(clue: Clue, marks: Marks, budget: Budget, edit list: RouteList) -> Tally {
  enters_row = clue.entry.edge.is_horizontal()
  along_row = entrance_at(if enters_row { clue.entry } else { clue.exit }).leg
  along_column = entrance_at(if enters_row { clue.exit } else { clue.entry }).leg
  found = corners(along_row, along_column, marks)
  tally = Tally {
    count: found.middles.count_ones(),
    trials: min(found.row_trials, found.column_trials),
    guessed: found.guessed,
    crossed: every_square,
  }

  if (tally.count > 1) & tally.is_within(budget) {
    list_corners(along_row, along_column, marks, found.middles, edit list, 0)
  }

  tally
}

// The start of some routes, and the middles of their last three bounces.
data Ending { marks: Marks, leg: Leg, middles: Squares }

// A walk along a beam from one end. It's scratch space, which is kept to save clearing it.
pub type Walk {
  tally: Tally = Tally {},
  budget: Budget = Budget { routes: 1, trials: 0 },
  exit: Leg = no_leg,
  endings: [Ending; most_routes + 1] =
    [Ending { marks: Marks {}, leg: no_leg, middles: 0 }; most_routes + 1],
  ending_count: Int = 0,
}

const no_leg = Leg { ahead: 0, descending: 0, line: 0 }

pub fn Walk.new() -> Walk { Walk {} }

// Surveys a beam with four or more bounces, from its entry alone.
pub inline fn Walk.from_entry(
  edit self,
  clue: Clue,
  marks: Marks,
  budget: Budget,
  edit list: RouteList,
) -> Tally {
  @tally = Tally { crossed: every_square }
  @budget = budget
  @exit = entrance_at(clue.exit).leg
  @ending_count = 0
  is_in_row = clue.entry.edge.is_horizontal()
  if @follow(marks, entrance_at(clue.entry).leg, is_in_row, clue.bounces) and @tally.count > 1 {
    exits_row = clue.exit.edge.is_horizontal()
    var at = 0
    for ending in @endings[..@ending_count] {
      (along_row, along_column) = if exits_row { (@exit, ending.leg) } else { (ending.leg, @exit) }
      list_corners(along_row, along_column, ending.marks, ending.middles, edit list, at)
      at += ending.middles.count_ones()
    }
  }

  @tally
}

// Follows a leg that has four or more bounces to go. Returns false once it's over the budget.
fn Walk.follow(edit self, marks: Marks, leg: Leg, is_in_row: Bool, bounces: Size) -> Bool {
  if is_in_row { @branch(marks, leg, true, bounces) } else { @branch(marks, leg, false, bounces) }
}

inline fn Walk.branch(edit self, marks: Marks, leg: Leg, is_in_row: Bool, bounces: Size) -> Bool {
  turns = leg.turns(marks)
  @tally.trials += 2 * turns.open.count_ones()
  @tally.guessed |= turns.open
  if @tally.trials > @budget.trials { return false }

  var low = turns.low, high = turns.high
  while low | high != 0 {
    descending = mask_if(low != 0)
    mirror = lowest(low | (high & ~descending))
    low ^= mirror & descending
    high ^= mirror & ~descending
    square: Square = mirror.trailing_zeros() & 63
    line = if is_in_row { grid.column_of(square) } else { grid.row_of(square) }
    across = grid.line_mask(if is_in_row { :south } else { :east }, line)
    onward = Leg { ahead: across & ~mirror & ~((mirror -% 1) ^ descending), descending, line }
    guess = marks.with_route(leg.up_to(mirror), mirror, descending ^ leg.descending)
    is_within = if bounces == 4 {
      @finish(guess, onward, not is_in_row)
    } else {
      @follow(guess, onward, not is_in_row, bounces - 1)
    }

    if not is_within { return false }
  }

  true
}

inline fn Walk.finish(edit self, marks: Marks, leg: Leg, is_in_row: Bool) -> Bool {
  found = if is_in_row { corners(leg, @exit, marks) } else { corners(@exit, leg, marks) }
  @tally.count += found.middles.count_ones()
  @tally.trials += if is_in_row { found.row_trials } else { found.column_trials }
  @tally.guessed |= found.guessed
  @endings[@ending_count] = Ending { marks, leg, middles: found.middles }
  @ending_count += Int(found.middles != 0)
  @tally.is_within(@budget)
}

// Surveys a beam with four or more bounces. With `is_exact`, the trials are those from the easier
// end, and otherwise those from the first end that's within the budget.
pub inline fn Walk.of_many(
  edit self,
  clue: Clue,
  marks: Marks,
  budget: Budget,
  edit list: RouteList,
  is_exact: Bool,
) -> Tally {
  forward = @from_entry(clue, marks, budget, edit list)
  if forward.count > budget.routes or (forward.trials <= budget.trials and not is_exact) {
    return forward
  }

  to_beat = Budget { ..budget, trials: min(budget.trials, forward.trials - 1) }
  reversed = Clue { ..clue, entry: clue.exit, exit: clue.entry }
  backward = @from_entry(reversed, marks, to_beat, edit list)
  if forward.trials <= budget.trials and backward.trials >= forward.trials { return forward }
  Tally { ..backward, guessed: forward.guessed | backward.guessed }
}
