// Puts a hint into words, in three stages that each give away more.
import ./drawing { beam_name, square_name }
import ./grid { Direction, Gate, Layout, Squares }
import ./pages { Paragraph, Words, adds_words }
import ./paper { is_plain }
import ./puzzles { Puzzle }
import ./scripts { Listing, Told }

pub table Stage | title: Str {
  beam          | "FIRST HINTS: WHICH BEAM TO TRY"
  routes        | "SECOND HINTS: WHERE IT CAN GO"
  marks         | "THIRD HINTS: WHAT TO WRITE IN"
}

// Visits a paragraph for each of the puzzle's hints, with the hint's place among them. A hint has
// the same number at every stage. `out` is scratch space.
pub inline fn for_each_hint(
  puzzle: Puzzle,
  stage: Stage,
  edit out: Paragraph,
  visit: fn(Size, Paragraph),
) {
  var at = 0
  for hint in puzzle.script.hints() {
    write_hint(edit out, puzzle, stage, at, hint)
    visit(at, out)
    at += 1
  }
}

// Visits the heights of the same paragraphs. It only writes those in which a line might wrap.
pub inline fn for_each_height(
  puzzle: Puzzle,
  stage: Stage,
  edit out: Paragraph,
  visit: fn(Size, Size),
) {
  var at = 0
  for hint in puzzle.script.hints() {
    visit(at, measure_hint(edit out, puzzle, stage, at, hint))
    at += 1
  }
}

inline fn measure_hint(
  edit out: Paragraph,
  puzzle: Puzzle,
  stage: Stage,
  at: Size,
  hint: Told,
) -> Size {
  if unwrapped_height(stage, hint) is some(height) { return height }
  write_hint(edit out, puzzle, stage, at, hint)
  out.height
}

// A line has room for this many squares after the longest words that can come with them.
const bounces_per_line = 5
const marks_per_line = 11

inline fn unwrapped_height(stage: Stage, hint: Told) -> Size? {
  match stage {
    :beam => 1
    :routes => {
      own = try listing_height(hint.routes)
      if hint.other is some(other) { own + (try listing_height(other)) + 1 } else { own }
    }
    :marks => if hint.settles.count_ones() <= marks_per_line { 1 } else { none }
  }
}

inline fn listing_height(routes: Listing) -> Size? {
  if routes.bounces > bounces_per_line { return none }
  routes.count + Int(routes.count > 1)
}

inline fn write_hint(edit out: Paragraph, puzzle: Puzzle, stage: Stage, at: Size, hint: Told) {
  out.clear()
  lead = numbers[at]
  match stage {
    :beam => add_step(edit out, lead, (edit text) => which_beam(edit text, hint))
    :routes => where_it_can_go(edit out, hint, lead)
    :marks =>
      add_step(edit out, lead, (edit text) => what_to_write(edit text, hint.settles, puzzle.answer))
  }
}

pub fn paragraphs(puzzle: Puzzle, stage: Stage) -> List<Paragraph> {
  var all = List<Paragraph>(), scratch = Paragraph.new()
  for_each_hint(puzzle, stage, edit scratch, (_, paragraph) => all.push(paragraph))
  all
}

const indent: Words = "    "

// Each hint settles a square, so there are no more hints than squares.
const numbers: List<Words> = List.filled_by(64, at => "{at + 1}. ".pad_start(indent.size))

inline fn add_step(edit out: Paragraph, lead: Words, write: fn(edit Text)) {
  out.add_wrapped(indent.size, (edit text) => {
    text.add(lead[..indent.size])
    write(edit text)
  })
}

inline fn which_beam(edit text: Text, hint: Told) {
  claim adds_words(old text, text)

  count = hint.routes.count
  text.add("Beam {beam_name(hint.routes.beam)} has ")
  if hint.other is some(other) {
    text.add("{count} routes. Can beam {beam_name(other.beam)} get past each of them?")
  } else if count == 1 {
    text.add("only one route.")
  } else {
    text.add("{count} routes. What do they agree on?")
  }
}

inline fn where_it_can_go(edit out: Paragraph, hint: Told, lead: Words) {
  list_routes(edit out, hint.routes, lead)
  other = hint.other else return
  list_routes(edit out, other, indent)
  add_step(edit out, indent, (edit text) => {
    text.add("Cross out {beam_name(hint.routes.beam)}'s ")
    list_with_and(edit text, hint.blocked)
    text.add(", which would leave {beam_name(other.beam)} no route.")
  })
}

// Lists some routes' numbers, given a bit for each.
fn list_with_and(edit text: Text, chosen: u64) {
  claim adds_words(old text, text)

  var left = chosen
  while left != 0 {
    text.add("({left.trailing_zeros() + 1})")
    left &= left - 1
    if left != 0 {
      text.add(if left.is_power_of_two() { " and " } else { ", " })
    }
  }
}

fn list_routes(edit out: Paragraph, routes: Listing, lead: Words) {
  add_step(edit out, lead, (edit text) => {
    text.add("Beam {beam_name(routes.beam)}, from {gate_name(routes.entry)}, ")
    if routes.bounces == 0 {
      text.add("goes straight across.")
    } else if routes.count == 1 {
      text.add("bounces at ")
      list_bounces(edit text, routes.route(0))
      text.push('.')
    } else {
      text.add("could bounce at:")
    }
  })

  if routes.count == 1 { return }
  for at in 0..routes.count {
    out.add_wrapped("{indent}  (1) ".size, (edit text) => {
      text.add("{indent}  ({at + 1}) ")
      list_bounces(edit text, routes.route(at))
    })
  }
}

inline fn list_bounces(edit text: Text, squares: [u8]) {
  claim adds_words(old text, text)

  text.add(square_name(squares[0]))
  for square in squares[1..] { text.add(", {square_name(square)}") }
}

inline fn gate_name(gate: Gate) -> Str { gate_names[Int(gate.edge)][gate.line] }

const gate_names: List<List<Words>> = Direction.all.map(
  edge => List.filled_by(grid.max_side, line => match edge {
    :north => "the top of column {drawing.column_name(line)}"
    :south => "the bottom of column {drawing.column_name(line)}"
    :west => "the left of row {line + 1}"
    :east => "the right of row {line + 1}"
  })
)

fn what_to_write(edit text: Text, fresh: Squares, layout: Layout) {
  claim adds_words(old text, text) or text.bytes == (old text).bytes[..max(old text.size - 1, 0)]

  add_order(edit text, "Put / in", fresh & layout.rising)
  add_order(edit text, `Put \ in`, fresh & layout.falling)
  add_order(edit text, "Dot", fresh & ~layout.mirrors())
  text.truncate(text.size - " ".size)
}

// Adds a sentence and a space, unless there are no squares.
inline fn add_order(edit text: Text, order: Str, squares: Squares) {
  proved require is_plain(order) and order.size > 0
  claim adds_words(old text, text)

  if squares == 0 { return }
  text.add(order)
  var left = squares
  while left != 0 {
    invariant adds_words(old text, text) and text.size >= old text.size + order.size

    text.add(" {square_name(left.trailing_zeros())},")
    left &= left - 1
  }

  text.truncate(text.size - ",".size)
  text.add(". ")
}
