import ./plain

fn drawn_by(draw: fn(edit Paragraph)) -> List<Text> {
  var out = Paragraph.new()
  draw(edit out)
  out.lines()
}

test "a puzzle has each beam's label at both ends, and none for a hidden beam" {
  layout = plain.layout(`\.. ... \./`)
  expect drawn_by((edit out) => add_grid(edit out, 3, plain.all_clues(3, layout)[..5], layout)) == [
    `          a   b   c`,
    `          J1  K0  L3`,
    `        +---+---+---+`,
    `  1  L3 | \ |   |   | J1`,
    `        +---+---+---+`,
    `  2  M0 |   |   |   | M0`,
    `        +---+---+---+`,
    `  3     | \ |   | / | N1`,
    `        +---+---+---+`,
    `              K0  N1`,
  ]
}

test "an answer has a dot for each empty square" {
  expect drawn_by((edit out) => add_answer(edit out, 2, plain.layout(`./ \.`)))
    == [`     a b`, `  1  . /`, `  2  \ .`]
}

test "a square is named by its column and then its row" {
  expect square_name(grid.square_at(0, 2)) == "c1" and square_name(63) == "h8"
}

test "a long label takes the space before it, and no line ends in a space" {
  clues = [
    Clue {
      entry: Gate { edge: :north, line: 0 },
      exit: Gate { edge: :west, line: 0 },
      bounces: 11,
    },
    Clue {
      entry: Gate { edge: :north, line: 1 },
      exit: Gate { edge: :east, line: 1 },
      bounces: 13,
    },
  ]

  expect drawn_by((edit out) => add_grid(edit out, 2, clues)) == [
    `          a   b`,
    `         J11 K13`,
    `        +---+---+`,
    `  1 J11 |   |   |`,
    `        +---+---+`,
    `  2     |   |   | K13`,
    `        +---+---+`,
    "",
  ]
}

test "drawings are as tall as they're said to be" (side: Side) {
  expect drawn_by((edit out) => add_grid(edit out, side, [])).size == grid_height(side)
  expect drawn_by((edit out) => add_answer(edit out, side, Layout {})).size == answer_height(side)
}
