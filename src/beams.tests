import ./plain

fn scan(side: Side, layout: Layout, entry: Gate) -> Clue {
  var path = List<u8>()
  exit = follow(side, layout, entry, edit path)
  Clue { entry, exit, bounces: path.size }
}

test "a mirror turns a beam by a right angle, from either face" {
  layout = plain.layout(`... ./. ...`)
  expect scan(3, layout, Gate { edge: :west, line: 1 }).exit == Gate { edge: :north, line: 1 }
  expect scan(3, layout, Gate { edge: :east, line: 1 }).exit == Gate { edge: :south, line: 1 }
  expect scan(3, layout, Gate { edge: :west, line: 0 }).exit == Gate { edge: :east, line: 0 }
}

test "a mirror that's hit on both faces counts twice" {
  entry = Gate { edge: :west, line: 1 }
  expect scan(3, plain.layout(`./\ .// ...`), entry)
    == Clue { entry, exit: Gate { edge: :south, line: 1 }, bounces: 5 }
}

test "scanning agrees with walking, and each gate ends exactly one beam" (side: Side, seed: u64) {
  layout = plain.random_layout(side, seed)
  clues = plain.all_clues(side, layout)
  ends = Set.of(clues.map(clue => clue.entry) + clues.map(clue => clue.exit))
  expect clues.size == 2 * side and ends.size == 4 * side
  for clue in clues {
    expect scan(side, layout, clue.entry) == plain.trace(side, layout, clue.entry)
    expect scan(side, layout, clue.exit) == plain.trace(side, layout, clue.exit)
  }
}
