import ./plain

fn answers_of(fitting: [Layout]) -> Answers {
  match fitting {
    [] => :no_answer
    [only] => :one(only)
    else => :several
  }
}

test "every 3 by 3 layout is called unique just if no other has its clues" {
  set_time_limit(120s)
  var by_clues = Map<List<Clue>, List<Layout>>()
  for layout in plain.every_layout(3) {
    by_clues.get_or_insert(plain.all_clues(3, layout), []).push(layout)
  }

  expect by_clues.any((_, layouts) => layouts.size > 1)
  for clues, layouts in by_clues { expect find_answers(3, clues) == answers_of(layouts) }
}

const small_layouts: List<Layout> = plain.every_layout(3)

test "with clues left out or wrong, it agrees with trying every layout" (
  seed: u64,
  dropped: [u8; 2],
  wrong: u8?,
) {
  set_time_limit(120s)
  var clues = plain.all_clues(3, plain.random_layout(3, seed))
  for at in dropped {
    if at < clues.size { _ = clues.remove(at) }
  }

  if wrong is some(at) { clues[at % clues.size].bounces += 2 }
  fitting = small_layouts.filter(layout => plain.fits(3, layout, clues))
  expect find_answers(3, clues) == answers_of(fitting)
}

test "a square that no beam crosses allows several answers" {
  expect find_answers(1, []) == :several

  // The first two clues of an empty grid are for two of its three columns.
  clues = plain.all_clues(3, Layout {})
  expect find_answers(3, clues[..2]) == :several
  expect find_answers(3, clues[..3]) == :one(Layout {})
}

test "the corners of the largest grid are searched" {
  layout = plain.layout(`/......\ ........ ........ ...\.... ........ ........ ........ /....../`)
  expect find_answers(8, plain.all_clues(8, layout)) == :one(layout)
}
