// The lemma behind beams_run_both_ways.
part of rules

// The beam that crosses the same line between two squares, the other way.
spec fn Spot.reversed(self) -> Spot {
  match @heading {
    :north => Spot { ..@next(), heading: :south }
    :south => Spot { ..@next(), heading: :north }
    :west => Spot { ..@next(), heading: :east }
    :east => Spot { ..@next(), heading: :west }
  }
}

// Wherever a beam has got to, turning it round would take it back to its entry.
proof fn runs_back(
  side: Side,
  layout: Layout,
  spot: Spot,
  done: Int,
  entry: Gate,
  left: Int,
  exit: Gate,
) {
  require 0 <= spot.room(side) <= side, done >= 0
  require leaves(side, layout, spot.reversed(), done, entry)
  require leaves(side, layout, spot, left, exit)
  decreases (max(left, 0), spot.room(side))
  claim leaves(side, layout, Spot.outside(side, exit), done + left, entry)

  next = spot.next()
  if next.is_inside(side) {
    prove next.reversed().next().square() == next.square()
    if mirror_at(layout, next.square()) is some(slant) {
      prove next.turned(slant).reversed().next().turned(slant) == spot.reversed()
      runs_back(side, layout, next.turned(slant), done + 1, entry, left - 1, exit)
    } else {
      prove next.reversed().next() == spot.reversed()
      runs_back(side, layout, next, done, entry, left, exit)
    }
  }
}
