// Decides whether hints could solve a board whose answer is known, without choosing the hints.
//
// Settling a square never gives a beam more routes or more trials, so a hint that's possible stays
// possible until its squares are settled. Every order of hints therefore ends at the same marks,
// and this takes the order that's least work for a computer.
part planning

import ./boards { Beam, Beams, Board, most_beams }
import ./grid { Squares, every_square }
import ./hints { Limits, Method, Step, most_routes }
import ./shortlists { Shortlist }
import ./marks { Marks }
import ./surveys { Budget, RouteList, Tally, Walk }

// This is all scratch space, which is kept between calls to save clearing it.
pub type Solver { walk: Walk, routes: RouteList, shortlists: [Shortlist; most_beams] }

pub fn Solver.new() -> Solver {
  Solver {
    walk: Walk.new(),
    routes: [Marks {}; most_routes],
    shortlists: [Shortlist.new(); most_beams],
  }
}

pub inline fn budget_of(limits: Limits) -> Budget {
  Budget {
    routes: if limits.hardest is :only_route { 1 } else { limits.max_routes },
    trials: limits.max_trials,
  }
}

// How far one solution has got.
data Progress {
  settled: Squares,
  // The beams that were found to have a few routes.
  listed: Beams = 0,
  // The beams that have been surveyed since a square was last settled.
  surveyed: Beams = 0,
  // The shortlists that have changed since they were last compared.
  changed: Beams = 0,
}

inline fn Progress.settle(edit self, squares: Squares) {
  @surveyed &= u16.wrap(grid.mask_if(squares & ~@settled == 0))
  @settled |= squares
}

// Whether hints about these beams, within the limits, can settle every square.
pub simd fn Solver.can_solve(edit self, board: Board, shown: Beams, limits: Limits) -> Bool {
  // A beam with one bounce or none has one route.
  var now = Progress { settled: board.outside() | board.squares_on(shown & board.short) }
  if now.settled == every_square { return true }

  // Hiding a beam often leaves a square that no beam crosses, and so no hint can settle.
  if shown != board.all_beams() and board.outside() | board.squares_on(shown) != every_square {
    return false
  }

  budget = budget_of(limits)
  while now.settled != every_square {
    before = now.settled
    unfinished = shown & board.beams_on(~before)
    unlisted = unfinished & ~now.listed
    boards.for_each(unlisted & board.twice & ~now.surveyed, beam => {
      tally = surveys.of_two(board.tracks[beam], board.marks(now.settled), budget, edit @routes)
      @note(board, beam, tally, budget, edit now)
    })

    if now.settled == every_square { return true }
    boards.for_each(unlisted & board.thrice & ~now.surveyed, beam => {
      tally = surveys.of_three(board.tracks[beam], board.marks(now.settled), budget, edit @routes)
      @note(board, beam, tally, budget, edit now)
    })

    boards.for_each(unfinished & now.listed, beam => {
      if @shortlists[beam].doubts & now.settled == 0 { return }
      now.settle(@shortlists[beam].prune(now.settled))
      now.changed |= boards.only(beam)
    })

    // The dearer ways are only tried when the cheap ones are stuck.
    var long = unlisted & ~(board.twice | board.thrice | now.surveyed)
    while now.settled == before {
      if now.changed != 0 and limits.hardest is :two_beams {
        now.settle(@compared(unfinished & now.listed, now.changed))
        now.changed = 0
      } else if long != 0 {
        beam = shortest(board, long)
        long ^= boards.only(beam)
        tally = @walk.of_many(
          board.tracks[beam],
          board.marks(before),
          budget,
          edit @routes,
          is_exact: false,
        )
        @note(board, beam, tally, budget, edit now)
      } else {
        return false
      }
    }
  }

  true
}

inline fn shortest(board: Board, set: Beams) -> Beam {
  var least = Int.max_value()
  boards.for_each(set, beam => {
    least = min(least, board.tracks[beam].bounces * most_beams + beam)
  })

  least % most_beams
}

// Settles what a beam's survey shows.
inline fn Solver.note(
  edit self,
  board: Board,
  beam: Beam,
  tally: Tally,
  budget: Budget,
  edit now: Progress,
) {
  if tally.is_within(budget) {
    if tally.count == 1 {
      now.settle(board.paths[beam])
    } else {
      now.settle(@shortlists[beam].fill(@routes, tally.count, board.layout, board.paths[beam]))
      now.listed |= boards.only(beam)
      now.changed |= boards.only(beam)
    }
  }

  now.surveyed |= boards.only(beam)
}

// Returns what can be settled by comparing two listed beams, of which at least one has changed.
inline fn Solver.compared(self, listed: Beams, changed: Beams) -> Squares {
  var found: Squares = 0
  boards.for_each(listed, beam => {
    own = @shortlists[beam]
    others = if changed & boards.only(beam) != 0 {
      listed ^ boards.only(beam)
    } else {
      listed & changed
    }

    boards.for_each(others, other => {
      if own.might_block(@shortlists[other]) { found |= own.agreed_beside(@shortlists[other]) }
    })
  })

  found
}
