// The eight rotations and reflections of a grid.
part proofs/symmetry, proofs/turned_clues

import ./beams { Clue }
import ./grid { Direction, Gate, Layout, Side, Slant, Squares }
import ./rules { Spot, has }

// The flips are made first. A quarter turn is one flip and a transpose, and a half turn is two
// flips.
pub data Symmetry { flips_rows: Bool, flips_columns: Bool, transposes: Bool }

// What a layout has in common with its rotations and reflections, and with no other layout.
pub data Shape { side: Side, least_image: Layout }

pub fn shape_of(side: Side, layout: Layout) -> Shape {
  upright = least_flip(side, layout, transposes: false)
  Shape { side, least_image: lesser(upright, least_flip(side, layout, transposes: true)) }
}

fn least_flip(side: Side, layout: Layout, transposes: Bool) -> Layout {
  neither = image(side, layout, Symmetry { flips_rows: false, flips_columns: false, transposes })
  rows = image(side, layout, Symmetry { flips_rows: true, flips_columns: false, transposes })
  columns = image(side, layout, Symmetry { flips_rows: false, flips_columns: true, transposes })
  both = image(side, layout, Symmetry { flips_rows: true, flips_columns: true, transposes })
  lesser(lesser(neither, rows), lesser(columns, both))
}

fn lesser(a: Layout, b: Layout) -> Layout {
  if a.rising < b.rising or (a.rising == b.rising and a.falling < b.falling) { a } else { b }
}

fn image(side: Side, layout: Layout, symmetry: Symmetry) -> Layout {
  rising = moved(side, layout.rising, symmetry)
  falling = moved(side, layout.falling, symmetry)

  // Each flip changes a mirror's slant, and a transpose doesn't.
  if symmetry.flips_rows == symmetry.flips_columns { return Layout { rising, falling } }
  Layout { rising: falling, falling: rising }
}

fn moved(side: Side, squares: Squares, symmetry: Symmetry) -> Squares {
  claim every square in 0..64 {
    has(result, square)
      == (square / 8 < side and square % 8 < side and has(squares, origin(side, square, symmetry)))
  }

  var bits = squares & grid.all_squares(side)
  if symmetry.flips_rows { bits = flip_rows(side, bits) }
  if symmetry.flips_columns { bits = flip_columns(side, bits) }
  if symmetry.transposes { transpose(bits) } else { bits }
}

// Each row is a byte. A small grid ends up at the far end of the word, and is shifted back.
fn flip_rows(side: Side, squares: Squares) -> Squares {
  claim every square in 0..64 {
    has(result, square) == has(squares, 8 * (side - 1 - square / 8) + square % 8)
  } by bits

  squares.swap_bytes() >> (8 * (8 - side))
}

fn flip_columns(side: Side, squares: Squares) -> Squares {
  proved require squares & ~grid.all_squares(side) == 0
  claim every square in 0..64 {
    has(result, square)
      == (square % 8 < side and has(squares, 8 * (square / 8) + side - 1 - square % 8))
  } by bits

  squares.reverse_bits().swap_bytes() >> (8 - side)
}

// Swaps single squares across the diagonal, then 2 by 2 blocks, and then 4 by 4 blocks.
fn transpose(squares: Squares) -> Squares {
  claim every square in 0..64 {
    has(result, square) == has(squares, 8 * (square % 8) + square / 8)
  } by bits

  pairs = swap_bits(squares, 0x00aa_00aa_00aa_00aa, 7)
  swap_bits(swap_bits(pairs, 0x0000_cccc_0000_cccc, 14), 0x0000_0000_f0f0_f0f0, 28)
}

// Swaps each bit in the mask with the one that's `distance` above it.
inline fn swap_bits(bits: u64, mask: u64, distance: Int) -> u64 {
  require 0 <= distance < 64

  changed = (bits ^ (bits >> distance)) & mask
  bits ^ changed ^ (changed <<% distance)
}

// Whether the symmetry turns one layout into the other, judged a square at a time. Each flip
// changes a mirror's slant.
pub spec fn turns_into(side: Side, from: Layout, to: Layout, symmetry: Symmetry) -> Bool {
  if symmetry.flips_rows == symmetry.flips_columns {
    moves_to(side, from.rising, to.rising, symmetry)
      and moves_to(side, from.falling, to.falling, symmetry)
  } else {
    moves_to(side, from.rising, to.falling, symmetry)
      and moves_to(side, from.falling, to.rising, symmetry)
  }
}

spec fn moves_to(side: Side, from: Squares, to: Squares, symmetry: Symmetry) -> Bool {
  every square in 0..64 {
    if square / 8 < side and square % 8 < side {
      has(to, square) == has(from, origin(side, square, symmetry))
    }
  }
}

// Returns the square that the symmetry moves to this one.
spec fn origin(side: Side, square: Int, symmetry: Symmetry) -> Int {
  row = if symmetry.transposes { square % 8 } else { square / 8 }
  column = if symmetry.transposes { square / 8 } else { square % 8 }
  8 * (if symmetry.flips_rows { side - 1 - row } else { row })
    + (if symmetry.flips_columns { side - 1 - column } else { column })
}

pub proof fn images_share_a_shape(side: Side, from: Layout, to: Layout, symmetry: Symmetry) {
  claim if turns_into(side, from, to, symmetry) { shape_of(side, from) == shape_of(side, to) }

  if turns_into(side, from, to, symmetry) {
    // A shape is the lesser of two halves: the images without a transpose, and those with one.
    flips_match(side, from, to, symmetry, false)
    flips_match(side, from, to, symmetry, true)
  }
}

// Whether the symmetry makes each of the clues `to` out of one of the clues `from`. A printed
// puzzle doesn't say which end of a beam is its entry, so they may be swapped.
pub spec fn turns_clues_into(side: Side, from: [Clue], to: [Clue], symmetry: Symmetry) -> Bool {
  every image in to {
    any clue in from {
      moves_clue(side, clue, image, symmetry)
        or moves_clue(side, clue, Clue { ..image, entry: image.exit, exit: image.entry }, symmetry)
    }
  }
}

spec fn moves_clue(side: Side, from: Clue, to: Clue, symmetry: Symmetry) -> Bool {
  opaque

  from.bounces == to.bounces
    and moves_gate(side, from.entry, to.entry, symmetry)
    and moves_gate(side, from.exit, to.exit, symmetry)
}

spec fn moves_gate(side: Side, from: Gate, to: Gate, symmetry: Symmetry) -> Bool {
  moved_spot(side, Spot.outside(side, from), symmetry) == Spot.outside(side, to)
}

spec fn moved_spot(side: Side, spot: Spot, symmetry: Symmetry) -> Spot {
  opaque

  row = if symmetry.flips_rows { side - 1 - spot.row } else { spot.row }
  column = if symmetry.flips_columns { side - 1 - spot.column } else { spot.column }
  heading: Direction = match spot.heading {
    :north if symmetry.flips_rows => :south
    :south if symmetry.flips_rows => :north
    :west if symmetry.flips_columns => :east
    :east if symmetry.flips_columns => :west
    else => spot.heading
  }

  if not symmetry.transposes { return Spot { row, column, heading } }

  // A transpose is a reflection in the falling diagonal.
  Spot { row: column, column: row, heading: rules.turn(heading, :falling) }
}

// A slip in moved_spot could leave no clue the image of any other, and the claims about images with
// nothing to say. So this pins down a quarter turn and a reflection, which between them make the
// rest.
pub proof fn gates_move_as_on_paper(side: Side, line: grid.Line) {
  require line < side

  spec back = side - 1 - line
  spec clockwise = Symmetry { flips_rows: true, flips_columns: false, transposes: true }
  spec sideways = Symmetry { flips_rows: false, flips_columns: true, transposes: false }
  claim moves_gate(side, Gate { edge: :north, line }, Gate { edge: :east, line }, clockwise)
  claim moves_gate(side, Gate { edge: :east, line }, Gate { edge: :south, line: back }, clockwise)
  claim moves_gate(side, Gate { edge: :south, line }, Gate { edge: :west, line }, clockwise)
  claim moves_gate(side, Gate { edge: :west, line }, Gate { edge: :north, line: back }, clockwise)
  claim moves_gate(side, Gate { edge: :north, line }, Gate { edge: :north, line: back }, sideways)
  claim moves_gate(side, Gate { edge: :east, line }, Gate { edge: :west, line }, sideways)
  claim moves_gate(side, Gate { edge: :south, line }, Gate { edge: :south, line: back }, sideways)
  claim moves_gate(side, Gate { edge: :west, line }, Gate { edge: :east, line }, sideways)
}

// If two puzzles each have one answer, a symmetry of their clues is one of their answers too.
pub proof fn answers_turn_with_clues(
  side: Side,
  from: [Clue],
  from_answer: Layout,
  to: [Clue],
  to_answer: Layout,
  symmetry: Symmetry,
) {
  require rules.is_only_answer(side, from, from_answer), rules.is_only_answer(side, to, to_answer)
  claim if turns_clues_into(side, from, to, symmetry) {
    turns_into(side, from_answer, to_answer, symmetry)
  } by {
    turned = image(side, from_answer, symmetry)
    image_is_an_arrangement(side, from_answer, symmetry)
    prove every clue in to { rules.fits(side, turned, clue) } by {
      image_fits(side, from, from_answer, turned, clue, symmetry)
    }

    // The image of one answer fits the other's clues, and only one layout does.
    prove turned == to_answer
  }
}
