// Puts a hint into words, in three stages that each give away more.
part proofs/wording

import ./drawing { beam_name, square_name }
import ./grid { Direction, Gate, Layout, Squares }
import ./pages { Paragraph, Words, adds_words }
import ./paper { is_plain }
import ./puzzles { Puzzle }
import ./proofs/pencil
import ./rules
import ./scripts { Listing, Told }

pub table Stage | title: Str {
  beam          | "FIRST HINTS: WHICH BEAM TO TRY"
  routes        | "SECOND HINTS: WHERE IT CAN GO"
  marks         | "THIRD HINTS: WHAT TO WRITE IN"
}

// Returns the height that write_hint gives. It only writes the hint, in `out`, if a line might
// wrap.
pub inline fn measure_hint(
  edit out: Paragraph,
  puzzle: Puzzle,
  stage: Stage,
  at: Size,
  hint: Told,
) -> Size {
  claim result == height_of(puzzle, stage, at, hint)

  if unwrapped_height(stage, hint) is some(height) { return height }
  write_hint(edit out, puzzle, stage, at, hint)
  out.height
}

// A line has room for this many squares after the longest words that can come with them.
const bounces_per_line = 5
const marks_per_line = 11

// It has room for the numbers of the first four routes, if they're all crossed out.
const most_blocked = 0b1111

inline fn unwrapped_height(stage: Stage, hint: Told) -> Size? {
  match stage {
    :beam => 1
    :routes => {
      if hint.blocked > most_blocked { return none }
      own = try listing_height(hint.routes)
      if hint.other is some(other) { own + (try listing_height(other)) + 1 } else { own }
    }
    :marks => if hint.settles.count_ones() <= marks_per_line { 1 } else { none }
  }
}

inline fn listing_height(routes: Listing) -> Size? {
  if routes.bounces > bounces_per_line { return none }
  routes.count + Int(routes.count != 1)
}

// Puts the puzzle's hint with this place among them in `out`. It has the same number at every
// stage.
pub inline fn write_hint(edit out: Paragraph, puzzle: Puzzle, stage: Stage, at: Size, hint: Told) {
  claim out.height == height_of(puzzle, stage, at, hint)

  out.clear()
  add_hint(edit out, puzzle, stage, at, hint)
}

// The lines that a hint takes. Measuring it and writing it both claim to give this.
pub spec fn height_of(puzzle: Puzzle, stage: Stage, at: Int, hint: Told) -> Int {
  opaque

  claim result >= 0

  number = Size.of(at) else return 0
  unwrapped_height(stage, hint) else written_height(puzzle, stage, number, hint) else 0
}

pub spec fn heights(puzzle: Puzzle, stage: Stage) -> [Int] {
  opaque

  spec told = puzzle.script.told()
  claim result.size == told.size
  claim every at, height in result { height == height_of(puzzle, stage, at, told[at]) }

  all = puzzle.script.told()
  range_list(0, all.size).map(at => height_of(puzzle, stage, at, all[at]))
}

// Only proofs call this, and to them it's none if writing the hint panics.
fn written_height(puzzle: Puzzle, stage: Stage, at: Size, hint: Told) -> Size? {
  var out = Paragraph.new()
  add_hint(edit out, puzzle, stage, at, hint)
  out.height
}

inline fn add_hint(edit out: Paragraph, puzzle: Puzzle, stage: Stage, at: Size, hint: Told) {
  claim if unwrapped_height(stage, hint) is some(lines) { out.height == old out.height + lines }

  proof has_one_slant_on_a_square(puzzle)
  lead = numbers[at]
  match stage {
    :beam => add_step(edit out, lead, (edit text) => which_beam(edit text, hint))
    :routes => where_it_can_go(edit out, hint, lead)
    :marks =>
      add_step(edit out, lead, (edit text) => what_to_write(edit text, hint.settles, puzzle.answer))
  }
}

pub fn paragraphs(puzzle: Puzzle, stage: Stage) -> List<Paragraph> {
  var all = List<Paragraph>(), scratch = Paragraph.new()
  for hint in puzzle.script.hints() {
    write_hint(edit scratch, puzzle, stage, all.size, hint)
    all.push(scratch)
  }

  all
}

const indent: Words = "    "

// Each hint settles a square, so there are no more hints than squares.
const numbers: List<Words> = List.filled_by(64, at => "{at + 1}. ".pad_start(indent.size))

inline fn add_step(edit out: Paragraph, lead: Words, write: fn(edit Text)) {
  out.add_wrapped(indent.size, (edit text) => {
    text.add(lead[..indent.size])
    write(edit text)
  })
}

inline fn which_beam(edit text: Text, hint: Told) {
  claim adds_words(old text, text)
  claim text.size <= old text.size + pages.width - indent.size

  count = hint.routes.count
  text.add("Beam {beam_name(hint.routes.beam)} has ")
  if hint.other is some(other) {
    text.add("{count} routes. Can beam {beam_name(other.beam)} get past each of them?")
  } else if count == 1 {
    text.add("only one route.")
  } else {
    text.add("{count} routes. What do they agree on?")
  }
}

inline fn where_it_can_go(edit out: Paragraph, hint: Told, lead: Words) {
  claim if unwrapped_height(:routes, hint) is some(lines) { out.height == old out.height + lines }

  list_routes(edit out, hint.routes, lead)
  other = hint.other else return
  list_routes(edit out, other, indent)
  add_step(edit out, indent, (edit text) => {
    text.add("Cross out {beam_name(hint.routes.beam)}'s ")
    list_with_and(edit text, hint.blocked)
    text.add(", which would leave {beam_name(other.beam)} no route.")
  })
}

// Lists some routes' numbers, given a bit for each.
fn list_with_and(edit text: Text, chosen: u8) {
  claim adds_words(old text, text)
  claim text.size <= old text.size + 5 * chosen.count_ones() + 1

  var left = chosen
  while left != 0 {
    invariant text.size + 5 * left.count_ones()
      <= old text.size + 5 * chosen.count_ones() + match left.count_ones() {
        0 => 1
        1 => 3
        else => 0
      }

    text.add("({left.trailing_zeros() + 1})")
    left &= left - 1
    if left != 0 {
      text.add(if left.is_power_of_two() { " and " } else { ", " })
    }
  }
}

fn list_routes(edit out: Paragraph, routes: Listing, lead: Words) {
  claim if listing_height(routes) is some(lines) { out.height == old out.height + lines }

  add_step(edit out, lead, (edit text) => {
    text.add("Beam {beam_name(routes.beam)}, from {gate_name(routes.entry)}, ")
    if routes.bounces == 0 {
      text.add("goes straight across.")
    } else if routes.count == 1 {
      text.add("bounces at ")
      list_bounces(edit text, routes.route(0))
      text.push('.')
    } else {
      text.add("could bounce at:")
    }
  })

  if routes.count == 1 { return }
  for at in 0..routes.count {
    invariant if routes.bounces <= bounces_per_line { out.height == old out.height + 1 + at }

    out.add_wrapped("{indent}  (1) ".size, (edit text) => {
      text.add("{indent}  ({at + 1}) ")
      list_bounces(edit text, routes.route(at))
    })
  }
}

inline fn list_bounces(edit text: Text, squares: [u8]) {
  claim adds_words(old text, text)
  claim text.size == old text.size + 4 * squares.size - 2

  text.add(square_name(squares[0]))
  for square in squares[1..] { text.add(", {square_name(square)}") }
}

inline fn gate_name(gate: Gate) -> Str { gate_names[Int(gate.edge)][gate.line] }

type GateName = Words where it.size <= "the bottom of column a".size

const gate_names: List<List<GateName>> = Direction.all.map(
  edge => List.filled_by(grid.max_side, line => match edge {
    :north => "the top of column {drawing.column_name(line)}"
    :south => "the bottom of column {drawing.column_name(line)}"
    :west => "the left of row {line + 1}"
    :east => "the right of row {line + 1}"
  })
)

fn what_to_write(edit text: Text, fresh: Squares, layout: Layout) {
  claim adds_words(old text, text) or text.bytes == (old text).bytes[..max(old text.size - 1, 0)]
  claim if layout.rising & layout.falling == 0 {
    text.size <= old text.size + `Put / in Put \ in Dot`.size + 4 * fresh.count_ones()
  }

  add_instruction(edit text, "Put / in", fresh & layout.rising)
  add_instruction(edit text, `Put \ in`, fresh & layout.falling)
  add_instruction(edit text, "Dot", fresh & ~layout.mirrors())
  text.truncate(text.size - " ".size)
}

// Adds a sentence and a space, unless there are no squares.
inline fn add_instruction(edit text: Text, opening: Str, squares: Squares) {
  proved require is_plain(opening) and opening.size > 0
  claim adds_words(old text, text)
  claim text.size <= old text.size + opening.size + 4 * squares.count_ones() + 1

  if squares == 0 { return }
  text.add(opening)
  var left = squares
  while left != 0 {
    invariant adds_words(old text, text) and text.size >= old text.size + opening.size
    invariant text.size + 4 * left.count_ones()
      == old text.size + opening.size + 4 * squares.count_ones()

    text.add(" {square_name(left.trailing_zeros())},")
    left &= left - 1
  }

  text.truncate(text.size - ",".size)
  text.add(". ")
}
