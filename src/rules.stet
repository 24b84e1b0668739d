// The rules of the puzzle, as the booklet's first page gives them, for claims to be stated in.
//
// They go a square at a time, by rows and columns. They use the program's types but none of its
// functions, so that a slip in a mask or a scan can't also be in the claim about it.
part proofs/rules

import ./beams { Clue }
import ./grid { Direction, Gate, Layout, Side, Slant, Squares }

// A beam that's leaving the square at `row` and `column`, which may be just outside the grid.
pub spec data Spot { row: Int, column: Int, heading: Direction }

pub spec fn Spot.outside(side: Side, gate: Gate) -> Spot {
  match gate.edge {
    :north => Spot { row: -1, column: gate.line, heading: :south }
    :south => Spot { row: side, column: gate.line, heading: :north }
    :west => Spot { row: gate.line, column: -1, heading: :east }
    :east => Spot { row: gate.line, column: side, heading: :west }
  }
}

pub spec fn Spot.next(self) -> Spot {
  match @heading {
    :north => Spot { ..self, row: @row - 1 }
    :south => Spot { ..self, row: @row + 1 }
    :west => Spot { ..self, column: @column - 1 }
    :east => Spot { ..self, column: @column + 1 }
  }
}

pub spec fn Spot.turned(self, slant: Slant) -> Spot {
  Spot { ..self, heading: turn(@heading, slant) }
}

pub spec fn turn(heading: Direction, slant: Slant) -> Direction {
  match heading {
    :north => if slant is :rising { :east } else { :west }
    :south => if slant is :rising { :west } else { :east }
    :west => if slant is :rising { :south } else { :north }
    :east => if slant is :rising { :north } else { :south }
  }
}

pub spec fn Spot.is_inside(self, side: Side) -> Bool { 0 <= @row < side and 0 <= @column < side }
pub spec fn Spot.square(self) -> Int { 8 * @row + @column }

pub spec fn Spot.line(self) -> Int {
  if @heading is :east | :west { @row } else { @column }
}

// How many squares there are between the beam and the border that it's heading for.
pub spec fn Spot.room(self, side: Side) -> Int {
  match @heading {
    :north => @row
    :south => side - 1 - @row
    :west => @column
    :east => side - 1 - @column
  }
}

pub spec fn has(squares: Squares, square: Int) -> Bool {
  0 <= square < 64 and (squares >> square) & 1 == 1
}

pub spec fn mirror_at(layout: Layout, square: Int) -> Slant? {
  if has(layout.rising, square) { return :rising }
  if has(layout.falling, square) { :falling } else { none }
}

// Whether each mirror is inside the grid, and has a square to itself.
pub spec fn is_arrangement(side: Side, layout: Layout) -> Bool {
  opaque

  every square in 0..64 {
    Int(has(layout.rising, square)) + Int(has(layout.falling, square))
      <= Int(square / 8 < side and square % 8 < side)
  }
}

// Whether the beam bounces exactly this many more times, and then leaves by this gate.
pub spec fn leaves(side: Side, layout: Layout, spot: Spot, bounces: Int, exit: Gate) -> Bool {
  decreases (max(bounces, 0), max(spot.room(side), 0))

  next = spot.next()
  if not next.is_inside(side) {
    return bounces == 0 and exit.edge == spot.heading and exit.line == spot.line()
  }

  slant = mirror_at(layout, next.square()) else return leaves(side, layout, next, bounces, exit)
  bounces > 0 and leaves(side, layout, next.turned(slant), bounces - 1, exit)
}

// The squares of the beam's next bounces, up to this many.
pub spec fn next_bounces(side: Side, layout: Layout, spot: Spot, count: Int) -> [u8] {
  decreases (max(count, 0), max(spot.room(side), 0))

  next = spot.next()
  if count <= 0 or not next.is_inside(side) { return [] }
  slant = mirror_at(layout, next.square()) else return next_bounces(side, layout, next, count)
  [u8(next.square())] + next_bounces(side, layout, next.turned(slant), count - 1)
}

pub spec fn fits(side: Side, layout: Layout, clue: Clue) -> Bool {
  opaque

  leaves(side, layout, Spot.outside(side, clue.entry), clue.bounces, clue.exit)
}

pub spec fn is_answer(side: Side, clues: [Clue], layout: Layout) -> Bool {
  opaque

  is_arrangement(side, layout) and every clue in clues { fits(side, layout, clue) }
}

// Whether this arrangement fits every clue, and no other does.
pub spec fn is_only_answer(side: Side, clues: [Clue], answer: Layout) -> Bool {
  opaque

  every layout: Layout { is_answer(side, clues, layout) == (layout == answer) }
}

// The squares on which a clue's beam bounces, in order from its entry.
pub spec fn bounces_of(side: Side, layout: Layout, clue: Clue) -> [u8] {
  opaque

  next_bounces(side, layout, Spot.outside(side, clue.entry), clue.bounces)
}

pub proof fn bounces_are_counted(side: Side, layout: Layout, clue: Clue) {
  claim if fits(side, layout, clue) { bounces_of(side, layout, clue).size == clue.bounces } by {
    counts_from(side, layout, Spot.outside(side, clue.entry), clue.bounces, clue.exit)
  }
}

// A beam that's sent back in at its exit comes out at its entry, after as many bounces. So it
// doesn't matter that a printed puzzle has the same label at both ends.
pub proof fn beams_run_both_ways(side: Side, layout: Layout, clue: Clue) {
  claim fits(side, layout, clue)
    == fits(side, layout, Clue { ..clue, entry: clue.exit, exit: clue.entry })

  if fits(side, layout, clue) {
    runs_back(side, layout, Spot.outside(side, clue.entry), 0, clue.entry, clue.bounces, clue.exit)
  }

  if fits(side, layout, Clue { ..clue, entry: clue.exit, exit: clue.entry }) {
    runs_back(side, layout, Spot.outside(side, clue.exit), 0, clue.exit, clue.bounces, clue.entry)
  }
}
