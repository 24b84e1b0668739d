// Why pencilling in a beam's mirrors, one bounce at a time, neither loses a layout nor adds one.
// The search and the route lister both work that way, and each is proved against these lemmas.
import ../beams { Clue }
import ../grid { Gate, Layout, Ray, Side, Slant, Square, Squares }
import ../marks { Marks }
import ../rules { has }
import ./scans

// A beam that has been pencilled in as far as `ray`, and has this many bounces left.
pub spec data Partway { squares: Squares, marks: Marks, ray: Ray, bounces: Int, exit: Gate }

pub spec fn Partway.entering(squares: Squares, marks: Marks, clue: Clue) -> Partway {
  ray = Ray.entering(squares, clue.entry)
  Partway { squares, marks, ray, bounces: clue.bounces, exit: clue.exit }
}

// Whether a layout has the marks, and takes the beam the rest of the way.
pub spec fn Partway.allows(self, layout: Layout) -> Bool {
  opaque

  is_within(@squares, layout)
    and @marks.allows(layout)
    and scans.lead_to(@squares, layout, @ray, @bounces, @exit)
}

pub spec fn Partway.is_valid(self) -> Bool {
  opaque

  @marks.are_within(@squares)
    and @ray.ahead & ~(@squares & grid.line_mask(@ray.heading, @ray.line)) == 0
}

// This is rules.is_arrangement, by masks.
pub spec fn is_within(squares: Squares, layout: Layout) -> Bool {
  opaque

  layout.rising & layout.falling == 0 and (layout.rising | layout.falling) & ~squares == 0
}

pub proof fn arrangements_are_within(side: Side) {
  claim every layout: Layout {
    rules.is_arrangement(side, layout) == is_within(grid.all_squares(side), layout)
  }
}

pub proof fn starts(squares: Squares, marks: Marks, clue: Clue) {
  require marks.are_within(squares)
  claim Partway.entering(squares, marks, clue).is_valid()
}

// The beam after its next bounce, if that's on this square.
pub spec fn Partway.bounced(self, square: Square, slant: Slant) -> Partway {
  marks = @marks.with_empty(@ray.before(square)).with_mirror(square, slant)
  Partway { ..self, marks, ray: @ray.bounced(@squares, square, slant), bounces: @bounces - 1 }
}

pub spec fn Partway.can_bounce(self, square: Square, slant: Slant) -> Bool {
  has(@ray.ahead, square)
    and @ray.before(square) & @marks.layout.mirrors() == 0
    and not @bounced(square, slant).marks.clashes_with(@marks)
}

spec fn hits(ray: Ray, layout: Layout, square: Square, slant: Slant) -> Bool {
  ray.first_of(layout.mirrors()) == square and layout.slant_at(square) == slant
}

// Pencilling in a bounce keeps just the layouts in which the beam does bounce there next.
proof fn pencils_a_bounce(beam: Partway, square: Square, slant: Slant, layout: Layout) {
  require beam.is_valid(), beam.bounces > 0

  spec next = beam.bounced(square, slant)
  claim (beam.allows(layout) and hits(beam.ray, layout, square, slant))
    == (beam.can_bounce(square, slant) and next.allows(layout))

  (passed, here) = (beam.ray.before(square), grid.only(square))
  bounces_by_masks(beam, square, slant)
  hits_by_masks(beam.ray, layout, square, slant)
  marked_allows(beam.squares, beam.marks, passed, here, slant, layout)
}

proof fn stays_valid(beam: Partway, square: Square, slant: Slant) {
  require beam.is_valid()
  claim if beam.can_bounce(square, slant) { beam.bounced(square, slant).is_valid() }

  bounces_by_masks(beam, square, slant)
  marked_is_within(beam.squares, beam.marks, beam.ray.before(square), grid.only(square), slant)
}

// The marks after a beam has crossed the `passed` squares and bounced `here`. The lemmas on them
// hold for any masks, which spares the prover from trying each square.
spec fn marked(marks: Marks, passed: Squares, here: Squares, slant: Slant) -> Marks {
  opaque

  layout = match slant {
    :rising => Layout { ..marks.layout, rising: marks.layout.rising | here }
    :falling => Layout { ..marks.layout, falling: marks.layout.falling | here }
  }

  Marks { layout, settled: marks.settled | passed | here }
}

spec fn has_bounce(layout: Layout, passed: Squares, here: Squares, slant: Slant) -> Bool {
  opaque

  mirrors = if slant is :rising { layout.rising } else { layout.falling & ~layout.rising }
  passed & layout.mirrors() == 0 and here & ~mirrors == 0
}

spec fn has_room(marks: Marks, passed: Squares, here: Squares, slant: Slant) -> Bool {
  opaque

  passed & marks.layout.mirrors() == 0
    and not marked(marks, passed, here, slant).clashes_with(marks)
}

proof fn bounces_by_masks(beam: Partway, square: Square, slant: Slant) {
  require beam.is_valid()

  spec passed = beam.ray.before(square)
  spec here = grid.only(square)
  claim beam.marks.are_within(beam.squares), passed & here == 0
  claim if has(beam.ray.ahead, square) { (passed | here) & ~beam.squares == 0 }
  claim beam.bounced(square, slant).marks == marked(beam.marks, passed, here, slant)
  claim beam.can_bounce(square, slant)
    == (has(beam.ray.ahead, square) and has_room(beam.marks, passed, here, slant))
}

proof fn hits_by_masks(ray: Ray, layout: Layout, square: Square, slant: Slant) {
  claim hits(ray, layout, square, slant)
    == (has(ray.ahead, square) and has_bounce(layout, ray.before(square), grid.only(square), slant))

  nothing_is_before_the_first(ray, layout.mirrors(), square)
}

pub proof fn nothing_is_before_the_first(ray: Ray, squares: Squares, square: Square) {
  claim (ray.first_of(squares) == square)
    == (has(ray.ahead, square)
      and has(squares, square)
      and ray.before(square) & squares == 0) by bits
}

proof fn marked_allows(
  squares: Squares,
  marks: Marks,
  passed: Squares,
  here: Squares,
  slant: Slant,
  layout: Layout,
) {
  require marks.are_within(squares), passed & here == 0
  claim if is_within(squares, layout) {
    (marks.allows(layout) and has_bounce(layout, passed, here, slant))
      == (has_room(marks, passed, here, slant)
        and marked(marks, passed, here, slant).allows(layout))
  } by bits
}

proof fn marked_is_within(
  squares: Squares,
  marks: Marks,
  passed: Squares,
  here: Squares,
  slant: Slant,
) {
  require marks.are_within(squares)
  claim if (passed | here) & ~squares == 0 and has_room(marks, passed, here, slant) {
    marked(marks, passed, here, slant).are_within(squares)
  } by bits

  claim if has_bounce(marks.layout, passed, here, slant) {
    has_room(marks, passed, here, slant)
      and marked(marks, passed, here, slant) == marks.with_empty(passed)
  } by bits

  claim if passed & marks.layout.mirrors() == 0 and here & marks.settled == 0 {
    has_room(marks, passed, here, slant)
  } by bits
}

proof fn can_bounce_if_open(beam: Partway, square: Square, slant: Slant) {
  require beam.is_valid(), has(beam.open(), square)
  claim beam.can_bounce(square, slant), beam.bounced(square, slant).is_valid()

  reaches(beam.ray, beam.marks.layout.mirrors(), square)
  bounces_by_masks(beam, square, slant)
  marked_is_within(beam.squares, beam.marks, beam.ray.before(square), grid.only(square), slant)
  stays_valid(beam, square, slant)
}

spec fn reach(ray: Ray, mirrors: Squares) -> Squares {
  opaque

  if ray.first_of(mirrors) is some(square) { ray.before(square) } else { ray.ahead }
}

proof fn reaches(ray: Ray, mirrors: Squares, square: Square) {
  claim has(reach(ray, mirrors), square)
    == (has(ray.ahead, square)
      and not has(mirrors, square)
      and ray.before(square) & mirrors == 0) by bits
}

// The unsettled squares that the beam comes to before any mirror that's marked.
pub spec fn Partway.open(self) -> Squares { reach(@ray, @marks.layout.mirrors()) & ~@marks.settled }

// Whether the beam allows a layout in which it bounces next on an open square, other than those
// that are `left` to try.
pub spec fn Partway.has_tried(self, left: Squares, layout: Layout) -> Bool {
  opaque

  @allows(layout)
    and @ray.first_of(layout.mirrors()) is some(square)
    and has(@open() & ~left, square)
}

pub proof fn tries_none(beam: Partway) {
  claim every layout: Layout { not beam.has_tried(beam.open(), layout) }
}

pub proof fn tries_one(beam: Partway, left: Squares, square: Square) {
  require beam.is_valid(), beam.bounces > 0, left & ~beam.open() == 0, has(left, square)

  spec rising = beam.bounced(square, :rising)
  spec falling = beam.bounced(square, :falling)
  spec rest = left ^ grid.only(square)
  claim rising.is_valid(), falling.is_valid(), rest & ~beam.open() == 0
  claim every layout: Layout {
    beam.has_tried(rest, layout)
      == (beam.has_tried(left, layout) or rising.allows(layout) or falling.allows(layout))
  }

  crosses_off(beam.open(), left, square)
  can_bounce_if_open(beam, square, :rising)
  can_bounce_if_open(beam, square, :falling)
  prove every layout: Layout {
    beam.has_tried(rest, layout)
      == (beam.has_tried(left, layout) or rising.allows(layout) or falling.allows(layout))
  } by {
    pencils_a_bounce(beam, square, :rising, layout)
    pencils_a_bounce(beam, square, :falling, layout)
  }
}

proof fn crosses_off(open: Squares, left: Squares, square: Square) {
  require left & ~open == 0, has(left, square)

  spec rest = left ^ grid.only(square)
  claim rest & ~open == 0 and has(open, square) by bits
  claim every other in 0..64 {
    has(open & ~rest, other) == (has(open & ~left, other) or other == square)
  } by bits
}

// If a beam doesn't bounce next on an open square, it does on the first mirror that's marked.
pub proof fn tries_all(beam: Partway) {
  require beam.is_valid(), beam.bounces > 0
  claim if beam.ray.first_of(beam.marks.layout.mirrors()) is some(square) {
    next = beam.bounced(square, beam.marks.layout.slant_at(square))
    next.is_valid()
      and next.marks == beam.marks.with_empty(beam.ray.before(square))
      and every layout: Layout {
        beam.allows(layout) == (beam.has_tried(0, layout) or next.allows(layout))
      }
  } else {
    every layout: Layout { beam.allows(layout) == beam.has_tried(0, layout) }
  }

  if beam.ray.first_of(beam.marks.layout.mirrors()) is some(square) {
    slant = beam.marks.layout.slant_at(square)
    next = beam.bounced(square, slant)
    meets_a_mark(beam, square)
    stays_valid(beam, square, slant)
    prove every layout: Layout {
      beam.allows(layout) == (beam.has_tried(0, layout) or next.allows(layout))
    } by {
      passes_the_open_squares(beam, layout)
      pencils_a_bounce(beam, square, slant, layout)
    }
  } else {
    prove every layout: Layout { beam.allows(layout) == beam.has_tried(0, layout) }
  }
}

proof fn meets_a_mark(beam: Partway, square: Square) {
  require beam.is_valid(), beam.ray.first_of(beam.marks.layout.mirrors()) == square

  spec slant = beam.marks.layout.slant_at(square)
  claim beam.can_bounce(square, slant)
  claim beam.bounced(square, slant).marks == beam.marks.with_empty(beam.ray.before(square))

  bounces_by_masks(beam, square, slant)
  hits_by_masks(beam.ray, beam.marks.layout, square, slant)
  marked_is_within(beam.squares, beam.marks, beam.ray.before(square), grid.only(square), slant)
}

proof fn passes_the_open_squares(beam: Partway, layout: Layout) {
  require beam.is_valid(), beam.bounces > 0
  claim if beam.has_tried(0, layout) { beam.allows(layout) }
  claim if beam.allows(layout) and not beam.has_tried(0, layout) {
    beam.ray.first_of(beam.marks.layout.mirrors()) is some(square)
      and hits(beam.ray, layout, square, beam.marks.layout.slant_at(square))
  }

  if beam.allows(layout) and beam.ray.first_of(layout.mirrors()) is some(square) {
    prove has(beam.open() & ~u64(0), square)
      or hits(beam.ray, beam.marks.layout, square, layout.slant_at(square)) by bits
  }
}

// With no bounces left, a beam has to be heading for its exit with nothing in its way.
pub proof fn goes_straight_out(beam: Partway) {
  require beam.is_valid(), beam.bounces == 0

  spec route = beam.marks.with_empty(beam.ray.ahead)
  spec is_clear = beam.ray.ahead & beam.marks.layout.mirrors() == 0
  claim route.are_within(beam.squares) by bits
  claim every layout: Layout {
    beam.allows(layout)
      == (is_clear
        and beam.ray.exit() == beam.exit
        and is_within(beam.squares, layout)
        and route.allows(layout))
  } by {
    prove (beam.marks.allows(layout) and beam.ray.ahead & layout.mirrors() == 0)
      == (is_clear and route.allows(layout)) by bits
  }
}

// The squares where the ray meets the exit's row or column.
pub spec fn Partway.crossing(self) -> Squares {
  @ray.ahead & grid.line_mask(@exit.edge, @exit.line)
}

// Whether this is the one bounce that could send the beam straight to its exit.
pub spec fn Partway.turns_out_at(self, square: Square, slant: Slant) -> Bool {
  opaque

  @can_bounce(square, slant) and @bounced(square, slant).ray.exit() == @exit
}

// The shortcut for a last bounce, which can only be where the ray crosses the exit's line.
pub proof fn has_one_way_out(beam: Partway, square: Square, slant: Slant) {
  require beam.is_valid(), beam.turns_out_at(square, slant)

  spec exit_line = grid.line_mask(beam.exit.edge, beam.exit.line)
  claim beam.last_bounce() == (square, slant)
  claim beam.ray.first_of(exit_line | beam.marks.layout.mirrors()) == square
  claim beam.ray.heading.is_horizontal() != beam.exit.edge.is_horizontal()

  exits_by(beam.squares, beam.ray, square, slant, beam.exit)
  lines_cross_once(beam.ray, beam.exit, square)
}

pub proof fn exits_by(squares: Squares, ray: Ray, square: Square, slant: Slant, exit: Gate) {
  claim (ray.bounced(squares, square, slant).exit() == exit)
    == (has(grid.line_mask(exit.edge, exit.line), square)
      and ray.heading.is_horizontal() != exit.edge.is_horizontal()
      and (slant is :rising) == (grid.reflect(ray.heading, :rising) == exit.edge)) by bits
}

proof fn lines_cross_once(ray: Ray, exit: Gate, square: Square) {
  spec exit_line = grid.line_mask(exit.edge, exit.line)

  require ray.ahead & ~grid.line_mask(ray.heading, ray.line) == 0
  require ray.heading.is_horizontal() != exit.edge.is_horizontal()
  require has(ray.ahead, square), has(exit_line, square)

  claim ray.ahead & exit_line != 0, (ray.ahead & exit_line).trailing_zeros() == square
  claim ray.before(square) & exit_line == 0

  prove ray.ahead & exit_line == grid.only(square)
}

// The beam after the one bounce that sends it straight to its exit, if there is one.
pub spec fn Partway.last_bounce(self) -> (Square, Slant)? {
  if @crossing() == 0 { return none }
  square: Square = @crossing().trailing_zeros()
  slant: Slant = if grid.reflect(@ray.heading, :rising) == @exit.edge { :rising } else { :falling }
  if @turns_out_at(square, slant) { (square, slant) } else { none }
}

pub proof fn takes_the_last_bounce(beam: Partway) {
  require beam.is_valid(), beam.bounces == 1
  claim every layout: Layout {
    beam.allows(layout)
      == (beam.last_bounce() is some((square, slant))
        and beam.bounced(square, slant).allows(layout))
  } by {
    if beam.last_bounce() is some((square, slant)) { pencils_a_bounce(beam, square, slant, layout) }
    if beam.allows(layout) { turns_out(beam, layout) }
  }

  claim if beam.last_bounce() is some((square, slant)) {
    beam.bounced(square, slant).is_valid()
      and beam.ray.heading.is_horizontal() != beam.exit.edge.is_horizontal()
      and beam.ray.first_of(
        grid.line_mask(beam.exit.edge, beam.exit.line) | beam.marks.layout.mirrors()
      ) == square
  }

  if beam.last_bounce() is some((square, slant)) {
    stays_valid(beam, square, slant)
    has_one_way_out(beam, square, slant)
  }
}

proof fn turns_out(beam: Partway, layout: Layout) {
  require beam.is_valid(), beam.bounces == 1, beam.allows(layout)
  claim beam.last_bounce() is some((square, slant)) and hits(beam.ray, layout, square, slant)

  if beam.ray.first_of(layout.mirrors()) is some(square) {
    slant = layout.slant_at(square)
    pencils_a_bounce(beam, square, slant, layout)
    unfold scans.lead_to(beam.squares, layout, beam.bounced(square, slant).ray, 0, beam.exit)
    has_one_way_out(beam, square, slant)
  }
}
