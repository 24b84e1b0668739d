// What's been pencilled into a grid so far: a partial layout.
import ./grid { Layout, Slant, Square, Squares }

// `settled` has the squares whose contents are known, which includes those of all the mirrors.
pub data Marks { layout: Layout = Layout {}, settled: Squares = 0 }

// Marks the squares as empty, apart from any that are settled already.
pub inline fn Marks.with_empty(self, squares: Squares) -> Marks {
  Marks { ..self, settled: @settled | squares }
}

pub inline fn Marks.with_mirror(self, square: Square, slant: Slant) -> Marks {
  Marks { layout: @layout.with_mirror(square, slant), settled: @settled | grid.only(square) }
}

// Adds a route's squares to the marks. `rising` says which of its mirrors lean that way.
pub inline fn Marks.with_route(self, path: Squares, mirrors: Squares, rising: Squares) -> Marks {
  layout = Layout {
    rising: @layout.rising | (mirrors & rising),
    falling: @layout.falling | (mirrors & ~rising),
  }

  Marks { layout, settled: @settled | path }
}

// Whether a layout has just what the marks say on every settled square.
pub spec fn Marks.allows(self, layout: Layout) -> Bool {
  layout.rising & @settled == @layout.rising and layout.falling & @settled == @layout.falling
}

// Whether only these squares are marked, and each mirror has a settled square to itself.
pub spec fn Marks.are_within(self, squares: Squares) -> Bool {
  opaque

  @layout.rising & @layout.falling == 0
    and @layout.mirrors() & ~@settled == 0
    and @settled & ~squares == 0
}

// Returns the marks that the two have in common.
pub fn Marks.shared_with(self, other: Marks) -> Marks {
  // Whichever of the two is right, the shared marks are right.
  claim every layout: Layout {
    if @allows(layout) or other.allows(layout) { result.allows(layout) }
  }

  claim every squares: Squares {
    if @are_within(squares) { result.are_within(squares) }
  }

  settled = @settled & other.settled & ~@differences(other)
  Marks {
    layout: Layout { rising: @layout.rising & settled, falling: @layout.falling & settled },
    settled,
  }
}

// Whether there's a square that both have settled, and in different ways.
pub inline fn Marks.clashes_with(self, other: Marks) -> Bool {
  // Marks that clash can't both be right.
  claim every layout: Layout {
    if @allows(layout) and other.allows(layout) { not result }
  }

  @settled & other.settled & @differences(other) != 0
}

pub inline fn Marks.differences(self, other: Marks) -> Squares {
  (@layout.rising ^ other.layout.rising) | (@layout.falling ^ other.layout.falling)
}
