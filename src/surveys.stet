// Counts a beam's routes, and the trials that listing them with a pencil would take.
//
// routes.stet does that one mirror at a time, as a solver would. Here a route's last two or three
// bounces are found for all routes at once, with masks, and the routes come in no special order.
//
// Every grid is treated as 8 by 8. The marks of a smaller one must have the squares outside it
// settled as empty, which changes no route and no count.
import ./boards { End, Track }
import ./grid { Gate, Layout, Line, Square, Squares, every_square, first_column, mask_if }
import ./hints { RouteCount, most_routes }
import ./marks { Marks }

// The most that a beam may have, if it's to be listed.
pub data Budget { routes: RouteCount, trials: Int }

// These are exact if they're within the budget. Otherwise counting may have stopped early.
pub data Tally { count: Int = 0, trials: Int = 0 }

pub inline fn Tally.is_within(self, budget: Budget) -> Bool {
  (@count <= budget.routes) & (@trials <= budget.trials)
}

pub type RouteList = [Marks; most_routes]

// A ray, in a form that needs no branches. `descending` has every bit set if the squares' numbers
// go down along it, and none if they go up.
data Leg { ahead: Squares, descending: u64, line: Line }

// The leg that enters at a gate. `lower` has the lines before its own, and `stride` is the step
// from one of them to the next.
data Entrance { leg: Leg, lower: Squares, stride: Stride }

type Stride = Int where 1 <= it <= 8

const entrances: List<Entrance> = List.filled_by(32, end => {
  Gate { edge, line } = boards.gate_at_end(end)
  descending = if edge is :east | :south { every_square } else { 0 }
  leg = Leg { ahead: grid.line_mask(edge, line), descending, line }
  if edge.is_horizontal() {
    Entrance { leg, lower: rows_above(line), stride: 8 }
  } else {
    Entrance { leg, lower: columns_before(line), stride: 1 }
  }
})

inline fn is_on_row(end: End) -> Bool { end < 16 }

inline fn rows_above(row: Line) -> Squares { grid.only(8 * row) - 1 }
inline fn columns_before(column: Line) -> Squares { (grid.only(column) - 1) * first_column }
inline fn lowest(squares: Squares) -> Squares { squares & (0 -% squares) }

// These return the squares that come no later than the first mirror, by rising or falling numbers.
inline fn up_to_first(mirrors: Squares) -> Squares { mirrors ^ (mirrors -% 1) }

inline fn down_to_first(mirrors: Squares) -> Squares {
  u64.wrap(Int.min_value() >> (mirrors | 1).leading_zeros())
}

// Returns the leg's squares, up to and including this one.
inline fn Leg.up_to(self, square: Squares) -> Squares {
  (@ahead & ((square -% 1) ^ @descending)) | square
}

// Where a leg can bounce: `open` has the unsettled squares in its reach, and `low` and `high` have
// those and the mirror that ends it, by whether it would turn toward lower or higher squares.
data Turns { open: Squares, low: Squares, high: Squares }

inline fn Leg.turns(self, marks: Marks) -> Turns {
  met = @ahead & marks.layout.mirrors()
  (up, down) = (up_to_first(met), down_to_first(met))
  turns_within(@ahead & (up ^ ((up ^ down) & @descending)), @descending, marks)
}

// `descending` has those squares of the reach that are reached by going down in number.
inline fn turns_within(reach: Squares, descending: Squares, marks: Marks) -> Turns {
  open = reach & ~marks.settled
  mirrors = reach & marks.layout.mirrors()
  low = mirrors & (marks.layout.rising ^ descending)
  Turns { open, low: open | low, high: open | (mirrors ^ low) }
}

// Returns the squares whose numbers are from one of these up to, but not including, the other.
inline fn span(a: Squares, b: Squares) -> Squares { (a -% 1) ^ (b -% 1) }

// Surveys a beam with two bounces. Its ends are on parallel lines, and each route steps straight
// from one to the other. If it has several routes and is within the budget, they go in `list`.
pub inline fn of_two(track: Track, marks: Marks, budget: Budget, edit list: RouteList) -> Tally {
  near = entrances[min(track.entry, track.exit)]
  far = entrances[max(track.entry, track.exit)]
  distance = ((far.leg.line - near.leg.line) * near.stride) & 63
  between = far.lower & ~(near.lower | near.leg.ahead)

  // Each mirror between the lines casts a shadow on the nearer one.
  var shadow = marks.layout.mirrors() & between
  shadow |= shadow >> near.stride
  shadow |= shadow >> (2 * near.stride)
  shadow |= shadow >> (4 * near.stride)

  near_turns = near.leg.turns(marks)
  far_turns = far.leg.turns(marks)
  outward = near_turns.high & ~shadow
  inward = (far_turns.low >> distance) & ~shadow
  steps = outward & inward
  if steps.count_ones() > budget.routes { return Tally { count: steps.count_ones() } }
  tally = Tally {
    count: steps.count_ones(),
    trials: min(
      (near_turns.open | ((outward <<% distance) & ~marks.settled)).count_ones(),
      (far_turns.open | (inward & ~marks.settled)).count_ones(),
    ),
  }

  if (tally.count > 1) & tally.is_within(budget) {
    across = if near.stride == 8 { first_column } else { every_square }
    var left = steps
    for at in 0..tally.count {
      first = lowest(left)
      second = first <<% distance
      left ^= first
      step = span(first, second) & (across <<% (first.trailing_zeros() & 63))
      path = near.leg.up_to(first) | step | far.leg.up_to(second)
      rising = (first & near.leg.descending) | (second & ~far.leg.descending)
      list[at] = marks.with_route(path, first | second, rising)
    }
  }

  tally
}

// A row or a column, the lines on each side of it, and the squares of those that are in sight of
// it.
data View { is_row: Bool, line: Line, lower: Squares, higher: Squares, in_sight: Squares }

inline fn view_of(is_row: Bool, line: Line, mirrors: Squares) -> View {
  lower = if is_row { rows_above(line) } else { columns_before(line) }
  higher = ~(lower | line_at(is_row, line))
  in_sight = if is_row {
    (lower & ~shadow_up(mirrors & lower)) | (higher & ~shadow_down(mirrors & higher))
  } else {
    (lower & ~shadow_left(mirrors & lower)) | (higher & ~shadow_right(mirrors & higher))
  }

  View { is_row, line, lower, higher, in_sight }
}

inline fn line_at(is_row: Bool, line: Line) -> Squares {
  grid.line_mask(if is_row { :east } else { :south }, line)
}

// Returns the whole of each line that crosses this one at one of these squares.
inline fn View.crossing_at(self, squares: Squares) -> Squares {
  if @is_row {
    ((squares >> (8 * @line)) & 0xff) *% first_column
  } else {
    ((squares >> @line) & first_column) *% 0xff
  }
}

// Returns the squares that a beam on this line can get to with one bounce.
inline fn View.after(self, turns: Turns) -> Squares {
  @in_sight & ((@crossing_at(turns.low) & @lower) | (@crossing_at(turns.high) & @higher))
}

// Returns the squares that can turn a beam from one of two crossing lines toward the other. Such a
// mirror is rising if it's lower than both lines or higher than both.
inline fn usable_between(a: View, b: View, marks: Marks) -> Squares {
  ~marks.settled | (marks.layout.mirrors() & (marks.layout.rising ^ a.lower ^ b.lower))
}

// Counts the trials for a beam's last three bounces. The first is tried with both slants, the
// second only so as to head for the exit's line, and the third only on that line. `seconds` has the
// squares that the first leads to, and `open` those where the third can be pencilled in.
inline fn last_trials(
  first: Turns,
  seconds: Squares,
  usable: Squares,
  exit: View,
  open: Squares,
  marks: Marks,
) -> Int {
  2 * first.open.count_ones()
    + (seconds & (exit.lower | exit.higher) & ~marks.settled).count_ones()
    + (seconds & usable & exit.in_sight & exit.crossing_at(open)).count_ones()
}

// These return the squares that have one of the mirrors below them, above them, and so on.
inline fn shadow_up(mirrors: Squares) -> Squares {
  two = (mirrors >> 8) | (mirrors >> 16)
  four = two | (two >> 16)
  four | (four >> 32)
}

inline fn shadow_down(mirrors: Squares) -> Squares {
  two = (mirrors <<% 8) | (mirrors <<% 16)
  four = two | (two <<% 16)
  four | (four <<% 32)
}

inline fn shadow_left(mirrors: Squares) -> Squares {
  one = (mirrors >> 1) & 0x7f7f_7f7f_7f7f_7f7f
  two = one | ((one >> 1) & 0x7f7f_7f7f_7f7f_7f7f)
  four = two | ((two >> 2) & 0x3f3f_3f3f_3f3f_3f3f)
  four | ((four >> 4) & 0x0f0f_0f0f_0f0f_0f0f)
}

// A borrow runs along each row as far as its first mirror, or else its last square.
inline fn shadow_right(mirrors: Squares) -> Squares {
  stops = mirrors | (first_column << 7)
  ~(stops ^ (stops -% first_column))
}

// Adds a route's last three bounces to the marks, given the middle one. The others are in line with
// that, on these two legs.
inline fn with_corner(marks: Marks, along_row: Leg, along_column: Leg, square: Square) -> Marks {
  middle = grid.only(square)
  first = grid.only(grid.square_at(along_row.line, grid.column_of(square)))
  third = grid.only(grid.square_at(grid.row_of(square), along_column.line))
  (is_above, is_left) = (mask_if(middle < first), mask_if(middle < third))
  path = along_row.up_to(first)
    | (span(first, middle) & line_at(false, grid.column_of(square)))
    | middle
    | span(third, middle)
    | along_column.up_to(third)
  rising = (first & (is_above ^ along_row.descending))
    | (middle & ~(is_above ^ is_left))
    | (third & (is_left ^ along_column.descending))
  marks.with_route(path, first | middle | third, rising)
}

// Does for a beam with three bounces what of_two does for one with two. One of its ends is on a row
// and the other on a column, and a route is known by its middle bounce.
pub inline fn of_three(track: Track, marks: Marks, budget: Budget, edit list: RouteList) -> Tally {
  along_row = entrances[min(track.entry, track.exit)].leg
  along_column = entrances[max(track.entry, track.exit)].leg
  row = view_of(true, along_row.line, marks.layout.mirrors())
  column = view_of(false, along_column.line, marks.layout.mirrors())
  (row_turns, column_turns) = (along_row.turns(marks), along_column.turns(marks))
  (from_row, from_column) = (row.after(row_turns), column.after(column_turns))
  usable = usable_between(row, column, marks)
  middles = from_row & from_column & usable
  if middles.count_ones() > budget.routes { return Tally { count: middles.count_ones() } }
  tally = Tally {
    count: middles.count_ones(),
    trials: min(
      last_trials(row_turns, from_row, usable, column, ~marks.settled, marks),
      last_trials(column_turns, from_column, usable, row, ~marks.settled, marks),
    ),
  }

  if (tally.count > 1) & tally.is_within(budget) {
    var at = 0
    grid.for_each(middles, middle => {
      list[at] = with_corner(marks, along_row, along_column, middle)
      at += 1
    })
  }

  tally
}

// Some routes that share all but their last four bounces. The first of those is on `square` of the
// leg, and `middles` has each route's third.
data Ending { marks: Marks, leg: Leg, square: Square, middles: Squares }

// A walk along a beam from one end. It's scratch space, which is kept to save clearing it.
pub type Walk {
  tally: Tally = Tally {},
  budget: Budget = Budget { routes: 1, trials: 0 },
  exit: Leg = no_leg,
  endings: [Ending; most_routes + 1] = [no_ending; most_routes + 1],
  ending_count: Int = 0,
}

const no_leg = Leg { ahead: 0, descending: 0, line: 0 }
const no_ending = Ending { marks: Marks {}, leg: no_leg, square: 0, middles: 0 }

pub fn Walk.new() -> Walk { Walk {} }

// Surveys a beam with four or more bounces. With `is_exact`, the trials are those from the easier
// end, and otherwise those from the first end that's within the budget.
pub inline fn Walk.of_many(
  edit self,
  track: Track,
  marks: Marks,
  budget: Budget,
  edit list: RouteList,
  is_exact: Bool,
) -> Tally {
  // The end with fewer squares to try is likely to be the easier.
  is_entry_easier = choices_at(track.entry, marks) <= choices_at(track.exit, marks)
  (start, end) = if is_entry_easier { (track.entry, track.exit) } else { (track.exit, track.entry) }
  forward = @between(start, end, track.bounces, marks, budget, edit list)
  if forward.count > budget.routes or (forward.trials <= budget.trials and not is_exact) {
    return forward
  }

  to_beat = Budget { ..budget, trials: min(budget.trials, forward.trials - 1) }
  backward = @between(end, start, track.bounces, marks, to_beat, edit list)
  if forward.trials <= budget.trials and backward.trials >= forward.trials {
    forward
  } else {
    backward
  }
}

inline fn choices_at(end: End, marks: Marks) -> Int {
  entrances[end].leg.turns(marks).open.count_ones()
}

simd fn Walk.between(
  edit self,
  start: End,
  end: End,
  bounces: Size,
  marks: Marks,
  budget: Budget,
  edit list: RouteList,
) -> Tally {
  @tally = Tally {}
  @budget = budget
  @exit = entrances[end].leg
  @ending_count = 0
  leg = entrances[start].leg
  is_within = if is_on_row(start) {
    @along_row(marks, leg, bounces)
  } else {
    @along_column(marks, leg, bounces)
  }

  if is_within and @tally.count > 1 {
    if is_on_row(end) { @list_routes(true, edit list) } else { @list_routes(false, edit list) }
  }

  @tally
}

inline fn Walk.list_routes(self, ends_in_row: Bool, edit list: RouteList) {
  var at = 0
  for ending in @endings[..@ending_count] {
    grid.for_each(ending.middles, middle => {
      line = if ends_in_row { grid.row_of(middle) } else { grid.column_of(middle) }
      (marks, onward) = bounced(
        ending.marks,
        ending.leg,
        ends_in_row,
        ending.square,
        mask_if(line < ending.leg.line),
      )
      list[at] = if ends_in_row {
        with_corner(marks, @exit, onward, middle)
      } else {
        with_corner(marks, onward, @exit, middle)
      }

      at += 1
    })
  }
}

// Returns the marks and the next leg after a bounce on this square.
inline fn bounced(
  marks: Marks,
  leg: Leg,
  is_in_row: Bool,
  square: Square,
  descending: u64,
) -> (Marks, Leg) {
  mirror = grid.only(square)
  line = if is_in_row { grid.column_of(square) } else { grid.row_of(square) }
  ahead = line_at(not is_in_row, line) & ~mirror & ~((mirror - 1) ^ descending)
  (
    marks.with_route(leg.up_to(mirror), mirror, descending ^ leg.descending),
    Leg { ahead, descending, line },
  )
}

// These follow a leg that has four or more bounces to go, and return false once it's over the
// budget.
simd fn Walk.along_row(edit self, marks: Marks, leg: Leg, bounces: Int) -> Bool {
  @follow(marks, leg, true, bounces)
}

simd fn Walk.along_column(edit self, marks: Marks, leg: Leg, bounces: Int) -> Bool {
  @follow(marks, leg, false, bounces)
}

inline fn Walk.follow(edit self, marks: Marks, leg: Leg, is_in_row: Bool, bounces: Int) -> Bool {
  turns = leg.turns(marks)
  @tally.trials += 2 * turns.open.count_ones()
  if @tally.trials > @budget.trials { return false }
  if bounces <= 4 { return @finish(marks, leg, is_in_row, turns) }

  var low = turns.low, high = turns.high
  while low | high != 0 {
    descending = mask_if(low != 0)
    mirror = lowest(low | (high & ~descending))
    low ^= mirror & descending
    high ^= mirror & ~descending
    (guess, onward) = bounced(marks, leg, is_in_row, mirror.trailing_zeros() & 63, descending)
    is_within = if is_in_row {
      @along_column(guess, onward, bounces - 1)
    } else {
      @along_row(guess, onward, bounces - 1)
    }

    if not is_within { return false }
  }

  true
}

// Counts the last four bounces. The leg is parallel to the exit, and what's in sight of the exit's
// line is the same wherever the leg bounces, since the next bounces are off that crossing line.
inline fn Walk.finish(edit self, marks: Marks, leg: Leg, is_in_row: Bool, turns: Turns) -> Bool {
  var left = turns.low | turns.high
  if left == 0 { return true }
  mirrors = marks.layout.mirrors()
  exit = view_of(is_in_row, @exit.line, mirrors)
  exit_turns = @exit.turns(marks)
  var from_exit = exit.after(exit_turns), open = ~marks.settled
  while left != 0 {
    square: Square = left.trailing_zeros()
    first = grid.only(square)
    left &= left - 1
    if leg.line == @exit.line {
      // The last bounce can't be on a square that the leg has crossed, or have its mirror in the
      // way.
      open = ~(marks.settled | leg.up_to(first))
      allowed = @exit.up_to(first) & ~leg.up_to(first)
      from_exit = exit.after(exit_turns) & exit.crossing_at(allowed)
    }

    // Both slants of the first mirror are followed at once.
    across = view_of(
      not is_in_row,
      if is_in_row { grid.column_of(square) } else { grid.row_of(square) },
      mirrors,
    )
    line = line_at(not is_in_row, across.line)
    lower = line & (first - 1) & mask_if(turns.low & first != 0)
    higher = line & ~(first | (first - 1)) & mask_if(turns.high & first != 0)
    reach = (lower & down_to_first(lower & mirrors)) | (higher & up_to_first(higher & mirrors))
    second = turns_within(reach, lower, marks)
    thirds = across.after(second)
    usable = usable_between(across, exit, marks)
    middles = thirds & usable & from_exit
    @tally.count += middles.count_ones()
    @tally.trials += last_trials(second, thirds, usable, exit, open, marks)
    if not @tally.is_within(@budget) { return false }
    @endings[@ending_count] = Ending { marks, leg, square, middles }
    @ending_count += Int(middles != 0)
  }

  true
}
