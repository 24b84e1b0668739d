import ./grid { Layout }
import ./plain
import ./samples

fn puzzle_of(answer: Layout) -> Puzzle {
  samples.puzzle(4, answer, :expert) else panic("this one can be solved")
}

test "a puzzle is refused in any rotation or reflection, or with other beams" {
  answer = plain.layout(`/... ..\. ./.. ....`)
  var pile = Pile {}
  expect pile.add(puzzle_of(answer))
  for image in plain.images(4, answer) { expect not pile.add(puzzle_of(image)) }

  fewer_beams = samples.puzzle(4, answer, :expert, hidden: [0]) else panic("solvable")
  expect not pile.add(fewer_beams)
  expect pile.add(puzzle_of(plain.layout(`\... ..\. ./.. ....`)))
  expect pile.puzzles.size == 2
}

// There are only some thousands of these, so a run of this length meets many twice.
test "a long run of small puzzles has no two alike" {
  set_time_limit(120s)
  collection = gather(Order { request: :even(1000, :beginner, :beginner), seed: 1 })
  expect collection.puzzles.size == 1000
  var seen = Set<Layout>()
  for puzzle in collection.puzzles {
    expect not seen.has(puzzle.answer)
    seen.extend(plain.images(4, puzzle.answer))
  }
}

test "the levels share the count, and scores never fall" {
  set_time_limit(120s)
  all = gather(Order { request: :even(7, :beginner, :expert), seed: 2 }).puzzles
  expect all.map(puzzle => puzzle.level())
    == [:beginner, :beginner, :easy, :easy, :medium, :hard, :expert]
  expect all.map(puzzle => puzzle.score).is_sorted()
  expect gather(Order { request: :even(1, :beginner, :expert), seed: 2 }).puzzles
      .map(puzzle => puzzle.level())
    == [:beginner]
}

test "it gives up when it stops finding new puzzles" {
  // The second run's tries are the first one's, so each finds a puzzle that's already there.
  var pile = Pile {}
  pile.add_level(:beginner, 20, 3, max_fruitless_tries)
  expect pile.add_level(:beginner, 1, 3, 10) fails RanOut { level: :beginner, found: 0 }
}

test "batches and one sort give what trying and inserting one at a time does" {
  set_time_limit(120s)
  count = each(1, min_batch + 1, max_batch + 100)
  var expected = List<Puzzle>(), shapes = Set<Shape>(), tries = 0
  while expected.size < count {
    var rng = random.stream(4, tries * Level.all.size)
    tries += 1
    puzzle = puzzles.try_to_set(:beginner, edit rng) else continue
    if shapes.add(shape_of(puzzle)) {
      expected.insert(expected.partition_point(earlier => earlier.score <= puzzle.score), puzzle)
    }
  }

  expect gather(Order { request: :even(count, :beginner, :beginner), seed: 4 }).puzzles == expected
}
