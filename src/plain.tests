// Slow and obvious versions of the rules, for tests to compare the real code with. They go a square
// at a time, and use the program's types but none of its functions.
import random
import ./beams { Clue }
import ./grid { Direction, Gate, Layout, Side }

pub fn bit(row: Int, column: Int) -> u64 { u64(1) << (8 * row + column) }

// Reads rows such as "./." that are separated by spaces.
pub fn layout(drawing: Str) -> Layout {
  var result = Layout {}
  for row, line in drawing.words().list() {
    for column, symbol in line.bytes {
      if symbol == '/' { result.rising |= bit(row, column) }
      if symbol == '\\' { result.falling |= bit(row, column) }
    }
  }

  result
}

// The seed also chooses how crowded it is, from a few mirrors to one on every square.
pub fn random_layout(side: Side, seed: u64) -> Layout {
  var rng = random.new(seed), result = Layout {}
  choices = 2 + rng.below(10)
  for row in 0..side {
    for column in 0..side {
      choice = rng.below(choices)
      if choice == 0 { result.rising |= bit(row, column) }
      if choice == 1 { result.falling |= bit(row, column) }
    }
  }

  result
}

// A beam that's about to enter the square at `row` and `column`. `down` and `right` are its step.
pub data Walker { row: Int, column: Int, down: Int, right: Int }

pub fn Walker.entering(side: Side, gate: Gate) -> Walker {
  match gate.edge {
    :north => Walker { row: 0, column: gate.line, down: 1, right: 0 }
    :south => Walker { row: side - 1, column: gate.line, down: -1, right: 0 }
    :west => Walker { row: gate.line, column: 0, down: 0, right: 1 }
    :east => Walker { row: gate.line, column: side - 1, down: 0, right: -1 }
  }
}

pub fn Walker.exit(self, side: Side) -> Gate? {
  if @row < 0 { return Gate { edge: :north, line: @column } }
  if @row >= side { return Gate { edge: :south, line: @column } }
  if @column < 0 { return Gate { edge: :west, line: @row } }
  if @column >= side { return Gate { edge: :east, line: @row } }
  none
}

// Crosses one square, and returns whether it had a mirror.
pub fn Walker.step(edit self, mirrors: Layout) -> Bool {
  is_rising = mirrors.rising & bit(@row, @column) != 0
  is_falling = mirrors.falling & bit(@row, @column) != 0
  if is_rising { (@down, @right) = (-@right, -@down) }
  if is_falling { (@down, @right) = (@right, @down) }
  @row += @down
  @column += @right
  is_rising or is_falling
}

pub fn trace(side: Side, mirrors: Layout, entry: Gate) -> Clue {
  var walker = Walker.entering(side, entry), bounces = 0
  loop {
    if walker.exit(side) is some(exit) { return Clue { entry, exit, bounces } }
    if walker.step(mirrors) { bounces += 1 }
  }
}

// Returns one clue for each beam, in clockwise order of their first ends.
pub fn all_clues(side: Side, mirrors: Layout) -> List<Clue> {
  var gates = List<Gate>(), clues = List<Clue>()
  for line in 0..side { gates.push(Gate { edge: :north, line }) }
  for line in 0..side { gates.push(Gate { edge: :east, line }) }
  for line in reverse 0..side { gates.push(Gate { edge: :south, line }) }
  for line in reverse 0..side { gates.push(Gate { edge: :west, line }) }
  for gate in gates {
    if not clues.any(clue => clue.exit == gate) { clues.push(trace(side, mirrors, gate)) }
  }

  clues
}

pub fn bounce_squares(side: Side, mirrors: Layout, entry: Gate) -> List<u8> {
  var walker = Walker.entering(side, entry), squares = List<u8>()
  while walker.exit(side) is none {
    square = u8(8 * walker.row + walker.column)
    if walker.step(mirrors) { squares.push(square) }
  }

  squares
}

pub fn fits(side: Side, mirrors: Layout, clues: [Clue]) -> Bool {
  clues.all(clue => trace(side, mirrors, clue.entry) == clue)
}

// There are 3 to the power of the number of squares, so keep the side small.
pub fn every_layout(side: Side) -> List<Layout> {
  var all: List<Layout> = [Layout {}]
  for row in 0..side {
    for column in 0..side {
      for old_layout in copy all {
        all.push(Layout { ..old_layout, rising: old_layout.rising | bit(row, column) })
        all.push(Layout { ..old_layout, falling: old_layout.falling | bit(row, column) })
      }
    }
  }

  all
}

// Returns the ways to fill in the squares outside `known` so that one beam fits its clue. Each is
// a layout, and the squares that are known once the beam has crossed them.
pub fn completions(side: Side, clue: Clue, mirrors: Layout, known: u64) -> List<(Layout, u64)> {
  var found = List<(Layout, u64)>()
  var waiting: List<(Walker, Int, Layout, u64)> = [
    (Walker.entering(side, clue.entry), 0, mirrors, known),
  ]

  while waiting.pop() is some((walker, bounces, so_far, seen)) {
    if bounces > clue.bounces { continue }
    if walker.exit(side) is some(exit) {
      if exit == clue.exit and bounces == clue.bounces { found.push((so_far, seen)) }
      continue
    }

    here = bit(walker.row, walker.column)
    var choices: List<Layout> = [so_far]
    if seen & here == 0 {
      choices.push(Layout { ..so_far, rising: so_far.rising | here })
      choices.push(Layout { ..so_far, falling: so_far.falling | here })
    }

    for choice in choices {
      var next = walker
      has_bounced = next.step(choice)
      waiting.push((next, bounces + Int(has_bounced), choice, seen | here))
    }
  }

  found
}

// Returns the layout's four rotations, each followed by its reflection in a vertical line.
pub fn images(side: Side, mirrors: Layout) -> List<Layout> {
  var all = List<Layout>(), turned = mirrors
  for _ in 0..4 {
    all.push(turned)
    all.push(rearranged(side, turned, (row, column) => bit(row, side - 1 - column)))
    turned = rearranged(side, turned, (row, column) => bit(column, side - 1 - row))
  }

  all
}

// Both a quarter turn and that reflection change every mirror's slant.
fn rearranged(side: Side, mirrors: Layout, new_place: fn(Int, Int) -> u64) -> Layout {
  var result = Layout {}
  for row in 0..side {
    for column in 0..side {
      if mirrors.rising & bit(row, column) != 0 { result.falling |= new_place(row, column) }
      if mirrors.falling & bit(row, column) != 0 { result.rising |= new_place(row, column) }
    }
  }

  result
}
