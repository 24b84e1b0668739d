// The terms and the lemmas behind the claims on work_out.
part of hints

spec fn is_kept(route: Marks, other: Choices?) -> Bool {
  opaque

  other?.has_room_beside(route) else true
}

// Whether the shared marks are right if any route that's kept is.
spec fn is_agreed(all: [Marks], other: Choices?, shared: Marks?) -> Bool {
  marks = shared else return every route in all { not is_kept(route, other) }
  (every squares: Squares {
    marks.are_within(squares) or any route in all { not route.are_within(squares) }
  }) and every route in all { not is_kept(route, other) or implies(route, marks) }
}

spec fn implies(route: Marks, marks: Marks) -> Bool {
  every layout: Layout {
    if route.allows(layout) { marks.allows(layout) }
  }
}

// A layout that fits both clues takes a route of each beam, so its own route isn't crossed out.
proof fn agreement_follows(side: Side, clues: [Clue], hint: Hint) {
  spec other = hint.other else hint.choices

  require hint.choices.are_right(side, clues, hint.before),
    other.are_right(side, clues, hint.before)
  require is_agreed(hint.choices.routes.all, hint.other, hint.after)

  claim hint.follows(side, clues), hint.after.are_within(grid.all_squares(side))

  unfold routes.are_all(side, clues[hint.choices.beam], hint.before, hint.choices.routes.all)
}
