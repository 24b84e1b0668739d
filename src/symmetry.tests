import ./plain

test "a layout has the shape of each of its rotations and reflections" (side: Side, seed: u64) {
  layout = plain.random_layout(side, seed)
  images = plain.images(side, layout)
  for other in images { expect shape_of(side, other) == shape_of(side, layout) }

  // So two layouts with the same shape are images of each other.
  expect images.has(shape_of(side, layout).least_image)
}

test "the eight symmetries are the rotations and reflections" (side: Side, seed: u64) {
  layout = plain.random_layout(side, seed)
  var images = Set<Layout>()
  for n in 0..8 {
    symmetry = Symmetry { flips_rows: n & 1 != 0, flips_columns: n & 2 != 0, transposes: n >= 4 }
    images.add(image(side, layout, symmetry))
  }

  expect images == Set.of(plain.images(side, layout))
}

test "slants and the grid's size are part of a shape" {
  expect shape_of(2, plain.layout(`/. ..`)) == shape_of(2, plain.layout(`.\ ..`))
  expect shape_of(2, plain.layout(`/. ..`)) != shape_of(2, plain.layout(`\. ..`))
  expect shape_of(2, Layout {}) != shape_of(3, Layout {})
}
