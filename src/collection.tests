import ./grid { Layout }
import ./mixes { Mix }
import ./orders { Week }
import ./plain
import ./samples

fn puzzle_of(answer: Layout) -> Puzzle {
  samples.puzzle(4, answer, :expert) else panic("this one can be solved")
}

test "a puzzle is refused in any rotation or reflection, or with other beams" {
  answer = plain.layout(`/... ..\. ./.. ....`)
  var pile = Pile {}
  expect pile.add(puzzle_of(answer))
  for image in plain.images(4, answer) { expect not pile.add(puzzle_of(image)) }

  fewer_beams = samples.puzzle(4, answer, :expert, hidden: [0]) else panic("solvable")
  expect not pile.add(fewer_beams)
  expect pile.add(puzzle_of(plain.layout(`\... ..\. ./.. ....`)))
  expect pile.puzzles.size == 2
}

// There are only some thousands of these, so a run of this length meets many twice.
test "a long run of small puzzles has no two alike" {
  set_time_limit(120s)
  collection = gather(Order { request: :even(1000, :beginner, :beginner), seed: 1 })
  expect collection.puzzles.size == 1000
  var seen = Set<Layout>()
  for puzzle in collection.puzzles {
    expect not seen.has(puzzle.answer)
    seen.extend(plain.images(4, puzzle.answer))
  }
}

test "the levels share the count, and scores never fall" {
  set_time_limit(120s)
  all = gather(Order { request: :even(7, :beginner, :expert), seed: 2 }).puzzles
  expect all.map(puzzle => puzzle.level())
    == [:beginner, :beginner, :easy, :easy, :medium, :hard, :expert]
  expect all.map(puzzle => puzzle.score).is_sorted()
  expect gather(Order { request: :even(1, :beginner, :expert), seed: 2 }).puzzles
      .map(puzzle => puzzle.level())
    == [:beginner]
}

test "it gives up when it stops finding new puzzles" {
  // The second run's tries are the first one's, so each finds a puzzle that's already there.
  var pile = Pile {}
  pile.add_level(Quota { level: :beginner, seed: 3, count: 20 })
  expect pile.add_level(Quota { level: :beginner, seed: 3, count: 1 }, patience: 10) fails RanOut {
    level: :beginner,
    found: 0,
  }
}

test "batches and one sort give what trying and inserting one at a time does" {
  set_time_limit(120s)
  count = each(1, min_batch + 1, max_batch + 100)
  var expected = List<Puzzle>(), shapes = Set<Shape>(), tries = 0
  while expected.size < count {
    var rng = random.stream(4, tries * Level.all.size)
    tries += 1
    puzzle = puzzles.try_to_set(:beginner, edit rng) else continue
    if shapes.add(shape_of(puzzle)) {
      expected.insert(expected.partition_point(earlier => earlier.score <= puzzle.score), puzzle)
    }
  }

  expect gather(Order { request: :even(count, :beginner, :beginner), seed: 4 }).puzzles == expected
}

fn weekly(mix: Mix, used: Mix, seed: u64) -> Order {
  Order { request: :weekly(mix, Week { number: 1, used }), seed }
}

// A list's kth puzzle is the one that `-n k` has and `-n k-1` doesn't.
fn start_of_list(level: Level, size: Int, seed: u64) -> List<Puzzle> {
  var list = List<Puzzle>()
  for count in 1..=size {
    for puzzle in gather(Order { request: :even(count, level, level), seed }).puzzles {
      list.push_unique(puzzle)
    }
  }

  list
}

test "a week takes the next puzzles of each list, and ties stay in the list's order" {
  set_time_limit(120s)
  (mix, used) = (Mix { shares: [12, 3, 0, 1, 1] }, Mix { shares: [9, 0, 3, 2, 1] })
  expected = Level.all.flat_map(level => {
    copy start_of_list(level, used.at(level) + mix.at(level), 7)[used.at(level)..]
  })

  expect gather(weekly(mix, used, 7)).puzzles == expected.sorted_by(puzzle => puzzle.score)
}

test "no puzzle comes round again in a year of weeks" {
  set_time_limit(120s)
  var used = Mix {}, seen = Set<Layout>()
  for week in 0..52 {
    order = weekly(Mix { shares: [9 + week % 7, 0, 0, 0, 0] }, used, 1)
    for puzzle in gather(order).puzzles {
      expect not seen.has(puzzle.answer)
      seen.extend(plain.images(4, puzzle.answer))
    }

    used = order.next_week()?.used() else panic("there's a next week")
  }
}

test "a level that nothing is taken from can't run out" {
  order = weekly(Mix { shares: [0, 1, 0, 0, 0] }, Mix { shares: [100_000, 0, 0, 0, 100_000] }, 1)
  expect gather(order).puzzles.size == 1
}

// With no patience, a list ends at its first fruitless try.
fn end_of_list(used: Size, count: Size) -> Size? {
  var pile = Pile {}
  quota = Quota { level: :beginner, seed: 3, used, count }
  pile.add_level(quota, patience: 0) catch e { return e.found }
  none
}

test "a list runs out at the same place, however many of its puzzles are used" {
  size = end_of_list(0, 1000) else panic("some try is fruitless")
  expect end_of_list(size - 1, 1) is none
  expect end_of_list(size - 1, 2) == size and end_of_list(size + 5, 1) == size
}
