// Draws grids in plain ASCII, which any printer has and a photocopier keeps legible.
import ./beams { Clue }
import ./grid { Direction, Gate, Layout, Line, Side, Square }
import ./pages { Paragraph, Words, adds_words }
import ./paper { is_plain }

// Beams take their letters from the other end of the alphabet, so that a label can't be mistaken
// for a square's name. O is left out because it looks like a zero.
const beam_letters: Words = "JKLMNPQRSTUVWXYZ"
const column_letters: Words = "abcdefgh"

pub inline fn beam_name(beam: Size) -> Str {
  claim is_plain(result) and result.size == 1

  beam_letters[beam..beam + 1]
}

pub inline fn column_name(column: Line) -> Str {
  claim is_plain(result)

  column_letters[column..column + 1]
}

const square_names: List<Words> =
  List.filled_by(64, square => "{column_name(grid.column_of(square))}{grid.row_of(square) + 1}")

pub inline fn square_name(square: Square) -> Str {
  claim is_plain(result) and result.size == 2

  square_names[square][..2]
}

const margin = "        "
const borders: Words = "{margin}{"+---".repeat(grid.max_side)}+"
const empty_cells: Words = "|   ".repeat(grid.max_side)

inline fn border(side: Side) -> Str { borders[..margin.size + 4 * side + 1] }

// The lines that add_grid and add_answer draw.
pub fn grid_height(side: Side) -> Size { 2 * side + 4 }
pub fn answer_height(side: Side) -> Size { side + 1 }

// Draws a grid that's large enough to write in, with each beam's label at both of its ends.
pub fn add_grid(edit out: Paragraph, side: Side, clues: [Clue], shown: Layout = Layout {}) {
  claim out.height == old out.height + grid_height(side)

  labels = Labels.of(clues)
  out.add_line((edit text) => {
    text.add("       ")
    for column in 0..side { text.add("   {column_name(column)}") }
  })

  out.add_line((edit text) => labels.add_across(edit text, :north))
  out.add_line((edit text) => text.add(border(side)))
  for row in 0..side {
    out.add_line((edit text) => {
      text.add("  {row + 1} ")
      labels.add(edit text, Gate { edge: :west, line: row }, 3)
      text.push(' ')
      if shown.mirrors() == 0 {
        text.add(empty_cells[..4 * side])
      } else {
        for column in 0..side {
          text.add("| {symbol(shown, grid.square_at(row, column), ` /\`)} ")
        }
      }

      text.push('|')
      right = Gate { edge: :east, line: row }
      if labels.size_at(right) > 0 { labels.add(edit text, right, labels.size_at(right) + 1) }
    })

    out.add_line((edit text) => text.add(border(side)))
  }

  out.add_line((edit text) => labels.add_across(edit text, :south))
}

// Draws an answer small, to save paper.
pub fn add_answer(edit out: Paragraph, side: Side, layout: Layout) {
  claim out.height == old out.height + answer_height(side)

  out.add_line((edit text) => {
    text.add("    ")
    for column in 0..side { text.add(" {column_name(column)}") }
  })

  for row in 0..side {
    out.add_line((edit text) => {
      text.add("  {row + 1} ")
      for column in 0..side {
        text.add(" {symbol(layout, grid.square_at(row, column), `./\`)}")
      }
    })
  }
}

// The clue at each gate, by its place among the clues.
type Labels { clues: [Clue], places: [[u8?; grid.max_side]; 4] }

fn Labels.of(clues: [Clue]) -> Labels {
  var labels = Labels { clues, places: [[none; grid.max_side]; 4] }
  for beam, clue in clues {
    for gate in [clue.entry, clue.exit] { labels.places[Int(gate.edge)][gate.line] = u8(beam) }
  }

  labels
}

// A label has the beam's letter and its bounces. It's empty if the beam isn't shown.
inline fn Labels.size_at(self, gate: Gate) -> Size {
  beam = @places[Int(gate.edge)][gate.line] else return 0
  bounces = @clues[beam].bounces
  2 + Int(bounces >= 10) + Int(bounces >= 100)
}

// Writes a label at the right of a space of this width.
inline fn Labels.add(self, edit text: Text, gate: Gate, room: Size) {
  claim adds_words(old text, text)

  for _ in @size_at(gate)..room { text.push(' ') }
  beam = @places[Int(gate.edge)][gate.line] else return
  text.add("{beam_name(beam)}{@clues[beam].bounces}")
}

// Writes the labels along the top or the bottom, with no spaces after the last.
fn Labels.add_across(self, edit text: Text, edge: Direction) {
  claim adds_words(old text, text)

  last = @places[Int(edge)].find_last_where(place => place is not none) else return
  text.add(margin)
  for line in 0..=last { @add(edit text, Gate { edge, line }, 4) }
}

// `symbols` has those for an empty square, a rising mirror and a falling one.
inline fn symbol(layout: Layout, square: Square, symbols: Str) -> Str {
  claim if is_plain(symbols) { is_plain(result) }

  at = Int(grid.has(layout.rising, square)) + 2 * Int(grid.has(layout.falling, square))
  symbols[at..at + 1]
}
