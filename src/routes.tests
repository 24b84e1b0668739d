import random
import ./plain
import ./plain_routes
import ./samples { marks_of }

const unlimited = 1 << 40

fn in_order(routes: [(grid.Layout, u64)]) -> List<(u64, u64, u64)> {
  routes.map(((layout, settled)) => (layout.rising, layout.falling, settled)).sorted()
}

test "it finds the routes that trying each square in turn does" (
  side: Side,
  seed: u64,
  known: u64,
) {
  set_time_limit(120s)
  answer = plain.random_layout(side, seed)
  settled = known.rotate_left(Int(seed % 64)) & grid.all_squares(side)
  marks = marks_of(answer, settled)

  // The plain version takes ten times as long for each bounce, so large grids get short beams.
  max_bounces = if side <= 3 { 18 } else if side <= 5 { 5 } else { 3 }
  for clue in plain.all_clues(side, answer).filter(clue => clue.bounces <= max_bounces) {
    routes = find(side, clue, marks, unlimited) else panic("there's no limit")
    expect in_order(routes.all.map(route => (route.layout, route.settled)))
      == in_order(plain.completions(side, clue, marks.layout, settled))
  }
}

test "a list that would take too much work isn't given in part" {
  // This beam steps down a row, which it can do in any of the four columns.
  clue = Clue {
    entry: Gate { edge: :west, line: 0 },
    exit: Gate { edge: :east, line: 1 },
    bounces: 2,
  }

  routes = find(4, clue, Marks {}, 8) else panic("eight trials are enough")
  expect routes.all.size == 4 and routes.trials == 8
  expect find(4, clue, Marks {}, 7) is none
}

test "the work is counted from the easier end" (side: Side, seed: u64, known: u64) {
  answer = plain.random_layout(side, seed)
  marks = marks_of(answer, known & grid.all_squares(side))
  for clue in plain.all_clues(side, answer) {
    reversed = Clue { ..clue, entry: clue.exit, exit: clue.entry }
    expect find(side, clue, marks, 30)?.trials == find(side, reversed, marks, 30)?.trials
  }
}

test "the routes, their order and the trials are the plain version's, even for a wrong clue" (
  side: Side,
  seed: u64,
  known: u64,
  extra_bounces: Bool,
  max_trials: u8,
) {
  answer = plain.random_layout(side, seed)
  settled = known.rotate_left(Int(seed % 64)) & grid.all_squares(side)
  marks = marks_of(answer, settled)
  for right in plain.all_clues(side, answer) {
    clue = Clue { ..right, bounces: right.bounces + Int(extra_bounces) }
    expect find(side, clue, marks, max_trials) == plain_routes.find(side, clue, marks, max_trials)
  }
}

// solving.stet counts on this, to take hints in any order.
test "settling a square never gives a beam more routes or more trials" (side: Side, seed: u64) {
  answer = plain.random_layout(side, seed)
  var rng = random.new(seed)
  var squares = List.filled_by(side * side, at => plain.bit(at / side, at % side))
  rng.shuffle(edit squares)
  for clue in plain.all_clues(side, answer) {
    var settled: Squares = 0, last = find(side, clue, Marks {}, 100)
    for square in squares {
      settled |= square
      found = find(side, clue, marks_of(answer, settled), 100)
      if last is some(before) {
        expect found is some(now)
          and now.all.size <= before.all.size
          and now.trials <= before.trials
      }

      last = found
    }

    expect last?.all.size == 1 and last?.trials == 0
  }
}
