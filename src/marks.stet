// What's been pencilled into a grid so far: a partial layout.
import ./grid { Layout, Slant, Square, Squares }

// `settled` has the squares whose contents are known, which includes those of all the mirrors.
pub data Marks { layout: Layout = Layout {}, settled: Squares = 0 }

// Marks the squares as empty, apart from any that are settled already.
pub inline fn Marks.with_empty(self, squares: Squares) -> Marks {
  Marks { ..self, settled: @settled | squares }
}

pub inline fn Marks.with_mirror(self, square: Square, slant: Slant) -> Marks {
  Marks { layout: @layout.with_mirror(square, slant), settled: @settled | grid.only(square) }
}
