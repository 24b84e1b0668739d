// The inductions behind the lemmas in rules.stet.
part of rules

// The beam that crosses the same line between two squares, the other way.
spec fn Spot.reversed(self) -> Spot {
  match @heading {
    :north => Spot { ..@next(), heading: :south }
    :south => Spot { ..@next(), heading: :north }
    :west => Spot { ..@next(), heading: :east }
    :east => Spot { ..@next(), heading: :west }
  }
}

// Wherever a beam has got to, turning it round would take it back to its entry.
proof fn runs_back(
  side: Side,
  layout: Layout,
  spot: Spot,
  done: Int,
  entry: Gate,
  left: Int,
  exit: Gate,
) {
  require 0 <= spot.room(side) <= side, done >= 0
  require leaves(side, layout, spot.reversed(), done, entry)
  require leaves(side, layout, spot, left, exit)
  decreases (max(left, 0), spot.room(side))
  claim leaves(side, layout, Spot.outside(side, exit), done + left, entry)

  next = spot.next()
  if next.is_inside(side) {
    if mirror_at(layout, next.square()) is some(slant) {
      runs_back(side, layout, next.turned(slant), done + 1, entry, left - 1, exit)
    } else {
      runs_back(side, layout, next, done, entry, left, exit)
    }
  }
}

proof fn counts_from(side: Side, layout: Layout, spot: Spot, bounces: Int, exit: Gate) {
  require leaves(side, layout, spot, bounces, exit)
  decreases (max(bounces, 0), max(spot.room(side), 0))
  claim next_bounces(side, layout, spot, bounces).size == bounces

  next = spot.next()
  if not next.is_inside(side) { return }
  if mirror_at(layout, next.square()) is some(slant) {
    counts_from(side, layout, next.turned(slant), bounces - 1, exit)
  } else {
    counts_from(side, layout, next, bounces, exit)
  }
}
