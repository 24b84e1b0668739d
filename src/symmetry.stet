// The eight rotations and reflections of a grid.
import ./grid { Layout, Side, Squares }

// The flips are made first. A quarter turn is one flip and a transpose, and a half turn is two
// flips.
pub data Symmetry { flips_rows: Bool, flips_columns: Bool, transposes: Bool }

// What a layout has in common with its rotations and reflections, and with no other layout.
pub data Shape { side: Side, least_image: Layout }

pub fn shape_of(side: Side, layout: Layout) -> Shape {
  upright = least_flip(side, layout, transposes: false)
  Shape { side, least_image: lesser(upright, least_flip(side, layout, transposes: true)) }
}

fn least_flip(side: Side, layout: Layout, transposes: Bool) -> Layout {
  neither = image(side, layout, Symmetry { flips_rows: false, flips_columns: false, transposes })
  rows = image(side, layout, Symmetry { flips_rows: true, flips_columns: false, transposes })
  columns = image(side, layout, Symmetry { flips_rows: false, flips_columns: true, transposes })
  both = image(side, layout, Symmetry { flips_rows: true, flips_columns: true, transposes })
  lesser(lesser(neither, rows), lesser(columns, both))
}

fn lesser(a: Layout, b: Layout) -> Layout {
  if a.rising < b.rising or (a.rising == b.rising and a.falling < b.falling) { a } else { b }
}

pub fn image(side: Side, layout: Layout, symmetry: Symmetry) -> Layout {
  rising = moved(side, layout.rising, symmetry)
  falling = moved(side, layout.falling, symmetry)

  // Each flip changes a mirror's slant, and a transpose doesn't.
  if symmetry.flips_rows == symmetry.flips_columns { return Layout { rising, falling } }
  Layout { rising: falling, falling: rising }
}

fn moved(side: Side, squares: Squares, symmetry: Symmetry) -> Squares {
  var bits = squares & grid.all_squares(side)
  if symmetry.flips_rows { bits = flip_rows(side, bits) }
  if symmetry.flips_columns { bits = flip_columns(side, bits) }
  if symmetry.transposes { transpose(bits) } else { bits }
}

// Each row is a byte. A small grid ends up at the far end of the word, and is shifted back.
fn flip_rows(side: Side, squares: Squares) -> Squares { squares.swap_bytes() >> (8 * (8 - side)) }

fn flip_columns(side: Side, squares: Squares) -> Squares {
  squares.reverse_bits().swap_bytes() >> (8 - side)
}

// Swaps single squares across the diagonal, then 2 by 2 blocks, and then 4 by 4 blocks.
fn transpose(squares: Squares) -> Squares {
  pairs = swap_bits(squares, 0x00aa_00aa_00aa_00aa, 7)
  swap_bits(swap_bits(pairs, 0x0000_cccc_0000_cccc, 14), 0x0000_0000_f0f0_f0f0, 28)
}

// Swaps each bit in the mask with the one that's `distance` above it.
inline fn swap_bits(bits: u64, mask: u64, distance: Int) -> u64 {
  require 0 <= distance < 64

  changed = (bits ^ (bits >> distance)) & mask
  bits ^ changed ^ (changed <<% distance)
}
