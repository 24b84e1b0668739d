// Clues, and the bounces of a beam in a known layout.
import ./grid { Gate, Layout, Ray, Side }
import ./proofs/scans
import ./rules { Spot }

// A beam can be followed from either end. A mirror that it hits twice counts as two bounces.
pub data Clue { entry: Gate, exit: Gate, bounces: Size }

// Adds the square of each bounce to `path` in turn, and returns where the beam leaves. It always
// does leave, since a beam can be run backward and so can't join a loop.
pub inline fn follow(side: Side, layout: Layout, entry: Gate, edit path: List<u8>) -> Gate {
  // Scanning takes a beam along the whole of the path that the rules give it.
  claim every clue: Clue {
    if clue.entry == entry and rules.fits(side, layout, clue) {
      result == clue.exit and path == old path + rules.bounces_of(side, layout, clue)
    }
  }

  squares = grid.all_squares(side)
  var ray = Ray.entering(squares, entry)
  spec var spot = Spot.outside(side, entry)
  spec var done = 0
  proof scans.enters(side, entry)
  loop {
    // The ray is the beam that the rules have at `spot`.
    invariant scans.is_ray_of(side, ray, spot)
    invariant every clue: Clue {
      if clue.entry == entry and rules.fits(side, layout, clue) {
        rules.leaves(side, layout, spot, clue.bounces - done, clue.exit)
          and path + rules.next_bounces(side, layout, spot, clue.bounces - done)
            == old path + rules.bounces_of(side, layout, clue)
      }
    }

    proof scans.finds_next_bounce(side, layout, ray, spot)
    square = ray.first_of(layout.mirrors()) else return ray.exit()
    path.push(u8(square))
    ray = ray.bounced(squares, square, layout.slant_at(square))
    spec spot = scans.spot_at(square, ray.heading)
    spec done += 1
  }
}
