import ./plain

test "a puzzle has each beam's label at both ends, and none for a hidden beam" {
  layout = plain.layout(`\.. ... \./`)
  expect with_clues(3, beams.all_clues(3, layout)[..5], layout) == [
    `          a   b   c`,
    `          J1  K0  L3`,
    `        +---+---+---+`,
    `  1  L3 | \ |   |   | J1`,
    `        +---+---+---+`,
    `  2  M0 |   |   |   | M0`,
    `        +---+---+---+`,
    `  3     | \ |   | / | N1`,
    `        +---+---+---+`,
    `              K0  N1`,
  ]
}

test "an answer has a dot for each empty square" {
  expect answer(2, plain.layout(`./ \.`)) == [`     a b`, `  1  . /`, `  2  \ .`]
}

test "a square is named by its column and then its row" {
  expect square_name(grid.square_at(0, 2)) == "c1" and square_name(63) == "h8"
}
