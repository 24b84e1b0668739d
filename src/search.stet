// Finds out by exhaustive search whether a set of clues has exactly one answer.
//
// It follows one beam at a time. Each unsettled square that the beam reaches is tried with each
// kind of mirror and with none, and a beam that leaves by the right gate hands its marks on to the
// next beam. So the branches never overlap, and between them they cover every layout.
part proofs/search

import ./beams { Clue }
import ./grid { Layout, Ray, Side, Slant, Square, Squares }
import ./marks { Marks }
import ./proofs/pencil { Partway }
import ./proofs/scans
import ./rules

pub type Answers = no_answer | one(Layout) | several

type Search { squares: Squares, answers: Answers = :no_answer }

pub fn find_answers(side: Side, clues: [Clue]) -> Answers {
  claim if result is :one(answer) { rules.is_only_answer(side, clues, answer) }
  claim if result is :no_answer {
    every layout: Layout { not rules.is_answer(side, clues, layout) }
  }

  // A beam with few bounces has few routes, and the squares that it settles hem in the others.
  order = clues.sorted_by(clue => clue.bounces)
  var search = Search { squares: grid.all_squares(side) }
  proof starts_with_every_answer(side, clues, order)
  search.start_beam(order, Marks {})
  search.answers
}

// Looks for the answers that have these marks and fit these remaining clues.
simd fn Search.start_beam(edit self, clues: [Clue], marks: Marks) {
  proved require marks.are_within(@squares)
  claim @squares == old @squares
  claim every layout: Layout {
    @answers.has_added(old @answers, layout, completes(@squares, clues, marks, layout))
  }

  if @answers is :several { return }
  if clues.first() is some(clue) {
    proof takes_a_clue(@squares, clues, marks)
    return @follow(clues, marks, Ray.entering(@squares, clue.entry), clue.bounces)
  }

  // A square that no beam crosses could hold anything.
  proof ends_with_one_layout(@squares, clues, marks)
  is_only_answer = @answers is :no_answer and marks.settled == @squares
  @answers = if is_only_answer { :one(marks.layout) } else { :several }
}

// Carries on with the first clue's beam, which has to bounce this many more times.
simd fn Search.follow(edit self, clues: [Clue], marks: Marks, ray: Ray, bounces: Size) {
  spec beam = first_beam(old @squares, clues, marks, ray, bounces)
  proved require clues.size > 0, beam.is_valid()
  claim @has_followed(old self, beam, clues[1..])

  if bounces < 2 { return @leave(clues, marks, ray, bounces) }
  mirror = ray.first_of(marks.layout.mirrors())
  reach = if mirror is some(square) { ray.before(square) } else { ray.ahead }
  var open = reach & ~marks.settled
  proof pencil.tries_none(beam)
  while open != 0 {
    invariant @squares == old @squares, open & ~beam.open() == 0
    invariant every layout: Layout {
      is_found = beam.has_tried(open, layout) and fits_all(@squares, clues[1..], layout)
      @answers.has_added(old @answers, layout, is_found)
    }

    square: Square = open.trailing_zeros()
    proof drops_the_lowest(open)
    proof pencil.tries_one(beam, open, square)
    open &= open - 1
    for slant in Slant.all {
      guess = marks.with_empty(ray.before(square)).with_mirror(square, slant)
      @go_on(clues, guess, ray.bounced(@squares, square, slant), bounces - 1)
    }
  }

  proof pencil.tries_all(beam)
  if mirror is some(square) {
    onward = ray.bounced(@squares, square, marks.layout.slant_at(square))
    @go_on(clues, marks.with_empty(reach), onward, bounces - 1)
  }
}

inline fn Search.go_on(edit self, clues: [Clue], marks: Marks, ray: Ray, bounces: Size) {
  spec beam = first_beam(old @squares, clues, marks, ray, bounces)
  proved require clues.size > 0, beam.is_valid()
  claim @has_followed(old self, beam, clues[1..])

  if bounces == 1 {
    @leave(clues, marks, ray, 1)
  } else if @answers is not :several {
    @follow(clues, marks, ray, bounces)
  }
}

// With one bounce left or none, a beam has at most one way to its exit.
inline fn Search.leave(edit self, clues: [Clue], marks: Marks, ray: Ray, bounces: Size) {
  spec beam = first_beam(old @squares, clues, marks, ray, bounces)
  proved require clues.size > 0, beam.is_valid(), bounces < 2
  claim @has_followed(old self, beam, clues[1..])

  exit = clues[0].exit
  mirrors = marks.layout.mirrors()
  if bounces == 0 {
    proof pencil.goes_straight_out(beam)
    if ray.ahead & mirrors == 0 and ray.exit() == exit {
      @start_beam(clues[1..], marks.with_empty(ray.ahead))
    }

    return
  }

  // The last bounce is where the ray crosses the exit's line.
  proof bounces_and_leaves(beam)
  crossing = ray.ahead & grid.line_mask(exit.edge, exit.line)
  if crossing == 0 or ray.heading.is_horizontal() == exit.edge.is_horizontal() { return }
  square: Square = crossing.trailing_zeros()
  slant = Slant.all[Int(grid.reflect(ray.heading, :rising) != exit.edge)]
  crossed = ray.before(square) | ray.bounced(@squares, square, slant).ahead
  guess = marks.with_empty(crossed).with_mirror(square, slant)
  if (crossed & mirrors == 0) & (not guess.clashes_with(marks)) { @start_beam(clues[1..], guess) }
}
