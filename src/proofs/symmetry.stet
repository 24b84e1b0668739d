// The lemmas behind images_share_a_shape.
part of symmetry

// The two layouts have the same images, in another order.
proof fn flips_match(side: Side, from: Layout, to: Layout, first: Symmetry, transposes: Bool) {
  require turns_into(side, from, to, first)
  claim least_flip(side, to, transposes) == least_flip(side, from, transposes != first.transposes)

  images_compose(side, from, to, first, Symmetry {
    flips_rows: false,
    flips_columns: false,
    transposes,
  })

  images_compose(side, from, to, first, Symmetry {
    flips_rows: true,
    flips_columns: false,
    transposes,
  })

  images_compose(side, from, to, first, Symmetry {
    flips_rows: false,
    flips_columns: true,
    transposes,
  })

  images_compose(side, from, to, first, Symmetry {
    flips_rows: true,
    flips_columns: true,
    transposes,
  })
}

// After a transpose, flipping the rows does what flipping the columns would have done before it.
spec fn followed_by(first: Symmetry, next: Symmetry) -> Symmetry {
  Symmetry {
    flips_rows: first.flips_rows
      != if first.transposes { next.flips_columns } else { next.flips_rows },
    flips_columns: first.flips_columns
      != if first.transposes { next.flips_rows } else { next.flips_columns },
    transposes: first.transposes != next.transposes,
  }
}

proof fn images_compose(side: Side, from: Layout, to: Layout, first: Symmetry, next: Symmetry) {
  require turns_into(side, from, to, first)
  claim image(side, to, next) == image(side, from, followed_by(first, next))

  keeps_slants = first.flips_rows == first.flips_columns

  // Each kind of mirror moves as a set of squares.
  moves_compose(side, from.rising, if keeps_slants { to.rising } else { to.falling }, first, next)
  moves_compose(side, from.falling, if keeps_slants { to.falling } else { to.rising }, first, next)
}

proof fn moves_compose(side: Side, from: Squares, to: Squares, first: Symmetry, next: Symmetry) {
  require moves_to(side, from, to, first)
  claim moved(side, to, next) == moved(side, from, followed_by(first, next))

  spec in_two = moved(side, to, next)
  spec in_one = moved(side, from, followed_by(first, next))
  prove every square in 0..64 { has(in_two, square) == has(in_one, square) } by {
    origins_compose(side, square, first, next)
  }
}

proof fn origins_compose(side: Side, square: Int, first: Symmetry, next: Symmetry) {
  require 0 <= square < 64

  spec between = origin(side, square, next)
  claim if square / 8 < side and square % 8 < side {
    0 <= between < 64
      and between / 8 < side
      and between % 8 < side
      and origin(side, between, first) == origin(side, square, followed_by(first, next))
  }
}
