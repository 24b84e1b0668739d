import random
import ./beams { Clue }
import ./plain
import ./plain_routes
import ./samples { marks_of }

fn survey(clue: Clue, marks: Marks, budget: Budget, edit list: RouteList) -> Tally {
  var walk = Walk.new()
  track = Track {
    entry: boards.end_of(clue.entry),
    exit: boards.end_of(clue.exit),
    bounces: clue.bounces,
  }

  match clue.bounces {
    2 => of_two(track, marks, budget, edit list)
    3 => of_three(track, marks, budget, edit list)
    else => walk.of_many(track, marks, budget, edit list, is_exact: true)
  }
}

// Compares the surveys of one layout's beams with the lists that a pencil would make.
fn compare(side: grid.Side, seed: u64) {
  var rng = random.new(seed), list = [Marks {}; most_routes]
  answer = plain.random_layout(side, seed)
  outside = ~grid.all_squares(side)
  var known = rng.next() & rng.next()
  for _ in 0..rng.below(4) { known |= rng.next() }
  budget = Budget { routes: rng.between(1, most_routes), trials: rng.below(60) }
  for clue in plain.all_clues(side, answer).filter(clue => clue.bounces >= 2) {
    tally = survey(clue, marks_of(answer, known | outside), budget, edit list)
    found = plain_routes.find(side, clue, marks_of(answer, known & ~outside), budget.trials)
    if found is some(listed) and listed.all.size <= budget.routes {
      expect tally.count == listed.all.size and tally.trials == listed.trials
      expect tally.count == 1
        or Set.of(list[..tally.count]) == Set.of(listed.all.map(route => route.with_empty(outside)))
    } else {
      expect not tally.is_within(budget)
    }
  }
}

test "a survey finds the routes and the trials that a pencil does" (side: grid.Side, seed: u64) {
  compare(side, seed)
}

test "so it does on thousands of layouts of the sizes that are printed" {
  set_time_limit(120s)
  for seed in 0..5000 { compare(4 + seed % 5, u64(seed)) }
}
