// The lemmas behind answers_turn_with_clues.
part of symmetry

proof fn image_is_an_arrangement(side: Side, layout: Layout, symmetry: Symmetry) {
  require rules.is_arrangement(side, layout)

  spec turned = image(side, layout, symmetry)
  claim turns_into(side, layout, turned, symmetry)
  claim rules.is_arrangement(side, turned)

  prove every square in 0..64 {
    not (has(turned.rising, square) and has(turned.falling, square))
  } by {
    has_one_slant(side, layout, origin(side, square, symmetry))
  }
}

proof fn has_one_slant(side: Side, layout: Layout, square: Int) {
  require rules.is_arrangement(side, layout)
  claim not (has(layout.rising, square) and has(layout.falling, square))
}

proof fn image_fits(
  side: Side,
  clues: [Clue],
  from: Layout,
  to: Layout,
  image: Clue,
  how: Symmetry,
) {
  spec reversed = Clue { ..image, entry: image.exit, exit: image.entry }

  require rules.is_answer(side, clues, from), turns_into(side, from, to, how)
  require any clue in clues {
    moves_clue(side, clue, image, how) or moves_clue(side, clue, reversed, how)
  }

  claim rules.fits(side, to, image)

  rules.beams_run_both_ways(side, to, image)
  if clues.first_where(clue => moves_clue(side, clue, image, how)) is some(clue) {
    clue_moves(side, from, to, clue, image, how)
  }

  if clues.first_where(clue => moves_clue(side, clue, reversed, how)) is some(clue) {
    clue_moves(side, from, to, clue, reversed, how)
  }
}

proof fn clue_moves(side: Side, from: Layout, to: Layout, clue: Clue, image: Clue, how: Symmetry) {
  require rules.is_arrangement(side, from)
  require turns_into(side, from, to, how), moves_clue(side, clue, image, how)
  require rules.fits(side, from, clue)
  claim rules.fits(side, to, image)

  beam_moves(
    side,
    from,
    to,
    Spot.outside(side, clue.entry),
    clue.bounces,
    clue.exit,
    image.exit,
    how,
  )
}

// The image of a beam crosses the image of each square, and turns where the beam does.
proof fn beam_moves(
  side: Side,
  from: Layout,
  to: Layout,
  spot: Spot,
  bounces: Int,
  exit: Gate,
  moved_exit: Gate,
  how: Symmetry,
) {
  require rules.is_arrangement(side, from)
  require turns_into(side, from, to, how), moves_gate(side, exit, moved_exit, how)
  require rules.leaves(side, from, spot, bounces, exit)
  decreases (max(bounces, 0), max(spot.room(side), 0))
  claim rules.leaves(side, to, moved_spot(side, spot, how), bounces, moved_exit)

  next = spot.next()
  step_moves(side, spot, how)
  unfold rules.leaves(side, to, moved_spot(side, spot, how), bounces, moved_exit)
  if not next.is_inside(side) { return }

  mirror_moves(side, from, to, next, how)
  if rules.mirror_at(from, next.square()) is some(slant) {
    beam_moves(side, from, to, next.turned(slant), bounces - 1, exit, moved_exit, how)
  } else {
    beam_moves(side, from, to, next, bounces, exit, moved_exit, how)
  }
}

proof fn step_moves(side: Side, spot: Spot, how: Symmetry) {
  spec next = moved_spot(side, spot.next(), how)
  claim moved_spot(side, spot, how).next() == next
  claim next.is_inside(side) == spot.next().is_inside(side)
}

spec fn moved_slant(slant: Slant, how: Symmetry) -> Slant {
  if (slant is :rising) == (how.flips_rows == how.flips_columns) { :rising } else { :falling }
}

proof fn mirror_moves(side: Side, from: Layout, to: Layout, spot: Spot, how: Symmetry) {
  require rules.is_arrangement(side, from)
  require turns_into(side, from, to, how), spot.is_inside(side)

  spec there = moved_spot(side, spot, how)
  claim if rules.mirror_at(from, spot.square()) is some(slant) {
    rules.mirror_at(to, there.square()) == moved_slant(slant, how)
  } else {
    rules.mirror_at(to, there.square()) is none
  }

  prove there.square() / 8 == there.row and there.square() % 8 == there.column
}
