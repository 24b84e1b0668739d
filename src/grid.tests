// Returns a heading as its steps down and to the right.
table steps(heading: Direction) -> (Int, Int) {
  :north => (-1, 0)
  :east  => (0, 1)
  :south => (1, 0)
  :west  => (0, -1)
}

test "the arithmetic on directions agrees with steps on the page" {
  heading = each(Direction.all)
  (down, right) = steps(heading)
  expect steps(reflect(heading, :rising)) == (-right, -down)
  expect steps(reflect(heading, :falling)) == (right, down)
  expect steps(heading.opposite()) == (-down, -right)
  expect heading.is_horizontal() == (down == 0)
}
