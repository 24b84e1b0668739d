import ./boards
import ./plain
import ./samples

// Returns one hint's text at each stage.
fn stages(puzzle: Puzzle, number: Int) -> List<List<Text>> {
  Stage.all.map(stage => paragraphs(puzzle, stage)[number - 1].lines())
}

fn sample() -> Puzzle {
  answer = plain.layout(`..\..\/ ./..... .../../ .../.\. ......\ /..\.\. .././/.`)
  hidden = [
    Gate { edge: :north, line: 1 },
    Gate { edge: :east, line: 0 },
    Gate { edge: :east, line: 6 },
  ]
  places =
    hidden.filter_map(gate => plain.all_clues(7, answer).find_where(clue => clue.entry == gate))
  samples.puzzle(7, answer, :hard, places.filter_map(at => boards.Beam.of(at)))
    else panic("this one can be solved")
}

test "a beam with one route" {
  expect stages(sample(), 2) == [
    [" 2. Beam S has only one route."],
    [" 2. Beam S, from the bottom of column g, bounces at g5."],
    [` 2. Put \ in g5. Dot a5, c5, d5, e5, f5, g6, g7.`],
  ]
}

test "a beam whose routes agree about a square" {
  expect stages(sample(), 7) == [
    [" 7. Beam U has 3 routes. What do they agree on?"],
    [
      " 7. Beam U, from the left of row 7, could bounce at:",
      "      (1) c7, c1",
      "      (2) e7, e1",
      "      (3) f7, f1",
    ],
    [" 7. Dot b1."],
  ]
}

test "a beam with routes that would block another" {
  expect stages(sample(), 9) == [
    [" 9. Beam K has 3 routes. Can beam M get past each of them?"],
    [
      " 9. Beam K, from the top of column c, could bounce at:",
      "      (1) c1, f1, f4",
      "      (2) c7, e7, e4",
      "      (3) c7, f7, f4",
      "    Beam M, from the top of column e, could bounce at:",
      "      (1) e4, c4",
      "      (2) e7, c7",
      "    Cross out K's (2) and (3), which would leave M no route.",
    ],
    [` 9. Put \ in c1, f1, f4. Dot f3.`],
  ]
}

test "a beam with no bounces" {
  puzzle = samples.puzzle(1, grid.Layout {}, :beginner) else panic("it's empty")
  expect stages(puzzle, 1)[1] == [" 1. Beam J, from the top of column a, goes straight across."]
}

fn with_and(chosen: u8) -> Text {
  var text = ""
  list_with_and(edit text, chosen)
  text
}

expect with_and(0b10) == "(2)" and with_and(0b1101) == "(1), (3) and (4)"

test "the longest lines that aren't measured by writing them do fit" {
  squares = List.filled(4 * bounces_per_line, u8(0))
  entry = Gate { edge: each(Direction.all), line: 0 }
  routes = Listing { beam: 0, entry, bounces: bounces_per_line, count: each(1, 4), squares }

  // The sample has both kinds of mirror in its first row, so all three sentences are needed.
  settles = 0x7f | ((grid.only(marks_per_line - 7) - 1) << 8)
  hint = Told {
    settles,
    blocked: 0b111,
    routes,
    other: if each(false, true) { routes } else { none },
  }

  stage = each(Stage.all)
  var out = Paragraph.new()
  write_hint(edit out, sample(), stage, 63, hint)
  expect unwrapped_height(stage, hint) == out.height
}
