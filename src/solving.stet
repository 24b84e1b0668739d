// Decides whether hints could solve a board whose answer is known, without choosing the hints.
//
// Settling a square never gives a beam more routes or more trials, so a hint that's possible stays
// possible until its squares are settled. Every order of hints therefore ends at the same marks,
// and this takes the order that's least work for a computer.
part planning

import masks
import ./boards { Beam, Beams, Board, most_beams }
import ./grid { Squares, every_square }
import ./hints { Limits, Method, Step, most_routes }
import ./marks { Marks }
import ./surveys { Budget, RouteList, Tally, Walk }

// The routes of the beams that have been listed, which is scratch space between calls.
pub type Solver {
  walk: Walk,
  lists: [RouteList; most_beams],
  counts: [Int; most_beams],
  // A beam has nothing new to give until one of these squares is settled.
  watched: [Squares; most_beams],
}

pub fn Solver.new() -> Solver {
  Solver {
    walk: Walk.new(),
    lists: [[Marks {}; most_routes]; most_beams],
    counts: [0; most_beams],
    watched: [0; most_beams],
  }
}

pub inline fn budget_of(limits: Limits) -> Budget {
  Budget {
    routes: if limits.hardest is :only_route { 1 } else { limits.max_routes },
    trials: limits.max_trials,
  }
}

// Whether hints about these beams, within the limits, can settle every square.
pub simd fn Solver.can_solve(edit self, board: Board, shown: Beams, limits: Limits) -> Bool {
  // A beam with one bounce or none has one route.
  var settled = board.outside() | board.squares_on(shown & board.short)
  if settled == every_square { return true }
  if board.outside() | board.squares_on(shown) != every_square { return false }

  budget = budget_of(limits)
  var unseen = shown, listed: Beams = 0, is_compared = false
  loop {
    before = settled
    unfinished = shown & board.beams_on(~settled)
    due = unfinished & (unseen | masks.bitmask_x16(beam => @watched[beam] & before != 0))
    if due & (listed | board.twice | board.thrice) != 0 {
      unseen &= ~(board.twice | board.thrice)
      was_listed = listed
      boards.for_each(due & board.twice & ~was_listed, beam => {
        tally = surveys.of_two(board.clues[beam], board.marks(settled), budget, edit @lists[beam])
        @note(board, beam, tally, budget, edit settled, edit listed)
      })

      if settled == every_square { return true }
      boards.for_each(due & board.thrice & ~was_listed, beam => {
        tally = surveys.of_three(board.clues[beam], board.marks(settled), budget, edit @lists[beam])
        @note(board, beam, tally, budget, edit settled, edit listed)
      })

      boards.for_each(due & was_listed, beam => { settled |= @agreed(board, beam, settled) })
      is_compared = false
    } else if limits.hardest is :two_beams and not is_compared {
      settled |= @compared(board, listed & unfinished, settled)
      is_compared = settled == before
    } else if due != 0 {
      beam = shortest(board, due)
      unseen &= ~boards.only(beam)
      tally =
        @walk.of_many(board.clues[beam], board.marks(settled), budget, edit @lists[beam], false)
      @note(board, beam, tally, budget, edit settled, edit listed)
      is_compared = not tally.is_within(budget)
    } else {
      return false
    }

    if settled == every_square { return true }
  }
}

inline fn shortest(board: Board, set: Beams) -> Beam {
  var least = Int.max_value()
  boards.for_each(set, beam => {
    least = min(least, board.clues[beam].bounces * most_beams + beam)
  })

  least % most_beams
}

// Settles what a beam's survey shows, and records when the beam will be worth another look.
inline fn Solver.note(
  edit self,
  board: Board,
  beam: Beam,
  tally: Tally,
  budget: Budget,
  edit settled: Squares,
  edit listed: Beams,
) {
  if (tally.count > 1) & tally.is_within(budget) {
    listed |= boards.only(beam)
    @counts[beam] = tally.count
    settled |= @agreed(board, beam, settled)
  } else {
    @watched[beam] = ~settled
    settled |= board.paths[beam] & grid.mask_if(tally.is_within(budget))
  }
}

// Returns the squares that a route has settled, but not as the answer has them.
inline fn mistakes(board: Board, route: Marks) -> Squares {
  route.settled & route.differences(board.marks(every_square))
}

// Returns the squares that a listed beam's remaining routes agree on. One of those is the right
// route, so they're the squares that none gets wrong or leaves out.
inline fn Solver.agreed(edit self, board: Board, beam: Beam, settled: Squares) -> Squares {
  var shared = board.paths[beam], watched: Squares = 0
  for at in 0..most_routes {
    route = @lists[beam][at]
    wrong = mistakes(board, route)
    is_left = grid.mask_if((at < @counts[beam]) & (wrong & settled == 0))
    shared &= (route.settled & ~wrong) | ~is_left
    watched |= wrong & is_left
  }

  @watched[beam] = watched
  shared
}

// Returns what can be settled by comparing two of these listed beams.
inline fn Solver.compared(self, board: Board, listed: Beams, settled: Squares) -> Squares {
  var found: Squares = 0
  boards.for_each(listed, beam => {
    others = listed & @rivals_of(board, beam)
    boards.for_each(others, other => { found |= @agreed_beside(board, beam, other, settled) })
  })

  found
}

// Returns the beams that a listed beam's routes might block. To do that, a route has to clash with
// the other beam's right route, among the rest.
inline fn Solver.rivals_of(self, board: Board, beam: Beam) -> Beams {
  board.beams_on(@watched[beam]) & ~boards.only(beam)
}

// Returns what a beam's remaining routes agree on, apart from those that would block the other.
inline fn Solver.agreed_beside(
  self,
  board: Board,
  beam: Beam,
  other: Beam,
  settled: Squares,
) -> Squares {
  var shared = board.paths[beam]
  for at in 0..@counts[beam] {
    route = @lists[beam][at]
    var has_room = false
    for k in 0..most_routes {
      rival = @lists[other][k]
      has_room |= (k < @counts[other])
        & (mistakes(board, rival) & settled == 0)
        & (not rival.clashes_with(route))
    }

    wrong = mistakes(board, route)
    shared &= (route.settled & ~wrong) | ~grid.mask_if(has_room & (wrong & settled == 0))
  }

  shared
}
