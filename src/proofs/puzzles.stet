// Why hints that follow from the clues still do when they're told with the answer's mirrors.
part of puzzles

proof fn told_hints_are_forced(
  side: Side,
  clues: [Clue],
  steps: [Hint],
  told: [Told],
  answer: Layout,
) {
  require hints.all_follow(side, clues, steps), scripts.tell_all(side, clues, told, steps)
  require hints.marks_after(steps, steps.size).settled == grid.all_squares(side)
  require rules.is_only_answer(side, clues, answer)
  claim hints_are_forced(side, clues, told, answer)

  are_forced_up_to(side, clues, steps, told, answer, steps.size)
}

pub proof fn has_a_hint(puzzle: Puzzle) { claim puzzle.script.told().size > 0 }

// Whether the marks are true of the answer, and are all on these squares.
spec fn are_part_of(marks: Marks, answer: Layout, settled: Squares) -> Bool {
  marks.allows(answer) and marks.settled & ~settled == 0
}

proof fn are_forced_up_to(
  side: Side,
  clues: [Clue],
  steps: [Hint],
  told: [Told],
  answer: Layout,
  count: Int,
) {
  require hints.all_follow(side, clues, steps), scripts.tell_all(side, clues, told, steps)
  require rules.is_answer(side, clues, answer), 0 <= count <= steps.size
  decreases count
  claim are_part_of(hints.marks_after(steps, count), answer, settled_by(told, count))
  claim every at in 0..count {
    is_forced(side, clues, answer, settled_by(told, at), told[at])
  }

  if count > 0 {
    are_forced_up_to(side, clues, steps, told, answer, count - 1)
    one_is_forced(
      side,
      clues,
      steps[count - 1],
      told[count - 1],
      answer,
      settled_by(told, count - 1),
    )
  }
}

proof fn one_is_forced(
  side: Side,
  clues: [Clue],
  hint: Hint,
  told: Told,
  answer: Layout,
  earlier: Squares,
) {
  require hint.follows(side, clues), told.tells(side, clues, hint)
  require rules.is_answer(side, clues, answer), are_part_of(hint.before, answer, earlier)
  claim are_part_of(hint.after, answer, earlier | told.settles)
  claim is_forced(side, clues, answer, earlier, told)

  marks_agree(hint.before, hint.after, answer, earlier)
}

proof fn marks_agree(before: Marks, after: Marks, answer: Layout, earlier: Squares) {
  require are_part_of(before, answer, earlier), after.allows(answer)

  spec settles = after.settled & ~before.settled
  claim are_part_of(after, answer, earlier | settles)
  claim every layout: Layout {
    if agree_on(earlier, layout, answer) { before.allows(layout) }
  }

  claim every layout: Layout {
    if after.allows(layout) { agree_on(settles, layout, answer) }
  }
}
