import ./plain
import ./plain_setter
import ./samples

fn first_set(level: Level, seed: u64) -> Puzzle {
  var rng = random.new(seed)
  for _ in 0..100 {
    if try_to_set(level, edit rng) is some(puzzle) { return puzzle }
  }

  panic("a hundred tries should be plenty")
}

// Finds every answer with the plain version.
fn plain_answers(puzzle: Puzzle) -> List<(Layout, u64)> {
  var cases: List<(Layout, u64)> = [(Layout {}, 0)]
  for clue in puzzle.script.clues().sorted_by(clue => clue.bounces) {
    cases = cases.flat_map(((layout, known)) => plain.completions(puzzle.side, clue, layout, known))
  }

  cases
}

test "a puzzle of each level has one answer, and is as its level describes" {
  set_time_limit(120s)
  level = each(Level.all)
  puzzle = first_set(level, u64(each(0..4)))
  expect puzzle.side == level.side and puzzle.level() == level
  expect level.min_mirrors <= puzzle.answer.mirror_count() <= level.max_mirrors
  var methods = List<hints.Method>()
  for hint in puzzle.script.hints() {
    alone: hints.Method = if hint.routes.count == 1 { :only_route } else { :shared_squares }
    methods.push(if hint.other is none { alone } else { :two_beams })
  }

  expect methods.has(level.limits().hardest)
  expect level.hides_beams() or puzzle.script.clues().size == 2 * level.side

  [(answer, known)] = plain_answers(puzzle) else panic("there should be just one")
  expect answer == puzzle.answer and known.count_ones() == level.side * level.side
}

test "the hardest levels leave beams out" {
  level = each(Level.hard, Level.expert)
  expect first_set(level, 1).script.clues().size < 2 * level.side
}

test "clues that can't be solved make no puzzle" {
  expect samples.puzzle(3, Layout {}, :expert, hidden: [2, 3, 4, 5]) is none
}

fn compare_try(level: Level, seed: u64) {
  var rng = random.new(seed), same_rng = random.new(seed)
  expect try_to_set(level, edit rng).map(puzzle => (puzzle.answer, puzzle.script, puzzle.score))
    == plain_setter.try_to_set(level, edit same_rng).map(setting => {
      (setting.answer, Script.new(level.side, setting.clues, setting.hints), setting.score)
    })
}

test "a try gives what the plain way does" (level: Level, seed: u64) {
  set_time_limit(120s)
  compare_try(level, seed)
}

test "so do twenty tries at each level" {
  set_time_limit(120s)
  compare_try(each(Level.all), u64(each(0..20)))
}

// It would be a route of a later hint's first beam for one seed, and of its second for the other.
test "so do tries whose hints would bring back a route that's been crossed out" {
  compare_try(:expert, u64(each(194, 220)))
}
