// Chooses the order of a board's hints, and so its score.
//
// At each step the best hint is the one that takes least effort for each square that it settles.
// Going by effort alone would give long runs of hints that each settle one square. The answer shows
// how good a beam's hint could be at best, so most beams don't have to be surveyed at most steps.
part of solving

// The steps that solve a board, their total effort and the hardest method among them.
pub data Plan { steps: List<Step>, score: Int, hardest: Method }

// Orders hints by effort for each square, and then by beam. Two fractions of at most 64 squares
// that differ do so by at least 1/4096, so rounding makes no false ties.
inline fn rank_of(effort: Int, gain: Squares, beam: Beam) -> Int {
  if gain == 0 { no_rank } else { effort * 4096 / gain.count_ones() * most_beams + beam }
}

const no_rank = Int.max_value()

// A beam's best hint. Until it's final, its rank is only the least that it could be.
data Offer { gain: Squares, effort: Int, method: Method, other: Beam? }

// What's known about the beams at one step.
type Round {
  settled: Squares,
  unfinished: Beams = 0,
  surveyed: Beams = 0,
  final: Beams = 0,
  unlisted: Beams = 0,  // These are over the budget.
  trials: [Int; most_beams] = [0; most_beams],
  ranks: [Int; most_beams] = [0; most_beams],
  offers: [Offer; most_beams] =
    [Offer { gain: 0, effort: 0, method: :only_route, other: none }; most_beams],
}

// Returns the best hint at each step, or none if the limits don't let hints settle every square.
pub simd fn Solver.plan(edit self, board: Board, shown: Beams, limits: Limits) -> Plan? {
  var plan = Plan { steps: [], score: 0, hardest: :only_route }
  plan.steps.reserve(2 * most_beams)
  var round = Round { settled: board.outside() }
  while round.settled != every_square {
    round.begin(board, shown)
    beam = try @best_beam(edit round, board, limits)
    offer = round.offers[beam]
    plan.steps.push(Step {
      beam: place_of(beam, shown),
      other: offer.other.map(other => place_of(other, shown)),
      max_trials: max(offer.effort - offer.method.effort, 1),
    })

    plan.score += offer.effort
    if Int(offer.method) > Int(plan.hardest) { plan.hardest = offer.method }
    round.settled |= offer.gain
  }

  plan
}

// Returns a beam's place among the clues that are shown.
inline fn place_of(beam: Beam, shown: Beams) -> Size {
  (shown & (boards.only(beam) - 1)).count_ones()
}

// No hint can do better than to settle a beam's whole path, with one trial for each new mirror.
inline fn Round.begin(edit self, board: Board, shown: Beams) {
  settled = @settled
  @unfinished = shown & board.beams_on(~settled)
  (@surveyed, @final, @unlisted) = (0, 0, 0)
  @ranks = [no_rank; most_beams]
  boards.for_each(@unfinished, beam => {
    gain = board.paths[beam] & ~settled
    effort = Method.only_route.effort + (gain & board.layout.mirrors()).count_ones()
    @ranks[beam] = rank_of(effort, gain, beam)
  })
}

// Works on whichever beam has the least rank, until that rank is final.
inline fn Solver.best_beam(edit self, edit round: Round, board: Board, limits: Limits) -> Beam? {
  loop {
    var least = no_rank
    for rank in round.ranks { least = min(least, rank) }
    if least == no_rank { return none }
    beam: Beam = least % most_beams
    if round.final & boards.only(beam) != 0 { return beam }
    if round.surveyed & boards.only(beam) == 0 {
      @offer_alone(edit round, board, beam, limits)
      if round.ranks[beam] == least and round.final & boards.only(beam) != 0 { return beam }
    } else {
      @offer_beside_others(edit round, board, beam, limits)
    }
  }
}

// Surveys a beam, and ranks the hint that it gives by itself.
simd fn Solver.offer_alone(edit self, edit round: Round, board: Board, beam: Beam, limits: Limits) {
  (track, marks, budget) = (board.tracks[beam], board.marks(round.settled), budget_of(limits))
  unsettled = board.paths[beam] & ~round.settled
  tally = match track.bounces {
    0 | 1 => Tally { count: 1, trials: (unsettled & board.layout.mirrors()).count_ones() }
    2 => surveys.of_two(track, marks, budget, edit @routes)
    3 => surveys.of_three(track, marks, budget, edit @routes)
    else => @walk.of_many(track, marks, budget, edit @routes, is_exact: true)
  }

  round.surveyed |= boards.only(beam)
  if not tally.is_within(budget) {
    round.unlisted |= boards.only(beam)
    round.ranks[beam] = no_rank
    return
  }

  round.trials[beam] = tally.trials
  if tally.count == 1 {
    _ = @shortlists[beam].fill(@routes, 0, board.layout, unsettled)
    round.offer(beam, unsettled, :only_route, tally.trials, none)
    return
  }

  gain = @shortlists[beam].fill(@routes, tally.count, board.layout, unsettled)
  if gain == 0 and limits.hardest is :two_beams {
    round.ranks[beam] = rank_of(Method.two_beams.effort + tally.trials, unsettled, beam)
  } else {
    round.offer(beam, gain, :shared_squares, tally.trials, none)
  }
}

// Ranks the best hint that compares this beam with another. Of equals, the first is taken.
simd fn Solver.offer_beside_others(
  edit self,
  edit round: Round,
  board: Board,
  beam: Beam,
  limits: Limits,
) {
  round.offer(beam, 0, :two_beams, 0, none)
  others = round.unfinished & board.beams_on(@shortlists[beam].doubts) & ~boards.only(beam)
  boards.for_each(others, other => {
    if round.surveyed & boards.only(other) == 0 { @offer_alone(edit round, board, other, limits) }
    if round.unlisted & boards.only(other) != 0 { return }
    gain = @shortlists[beam].agreed_beside(@shortlists[other])
    trials = round.trials[beam] + round.trials[other]
    if rank_of(Method.two_beams.effort + trials, gain, beam) < round.ranks[beam] {
      round.offer(beam, gain, :two_beams, trials, other)
    }
  })
}

inline fn Round.offer(
  edit self,
  beam: Beam,
  gain: Squares,
  method: Method,
  trials: Int,
  other: Beam?,
) {
  effort = method.effort + trials
  @offers[beam] = Offer { gain, effort, method, other }
  @ranks[beam] = rank_of(effort, gain, beam)
  @final |= boards.only(beam)
}
