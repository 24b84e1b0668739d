// Draws grids in plain ASCII, which any printer has and a photocopier keeps legible.
import ./beams { Clue }
import ./grid { Gate, Layout, Line, Side, Square }

// Beams take their letters from the other end of the alphabet, so that a label can't be mistaken
// for a square's name. O is left out because it looks like a zero.
const beam_letters = "JKLMNPQRSTUVWXYZ"
const column_letters = "abcdefgh"

pub fn beam_name(beam: Size) -> Str { beam_letters[beam..beam + 1] }
pub fn column_name(column: Line) -> Str { column_letters[column..column + 1] }

pub fn square_name(square: Square) -> Text {
  "{column_name(grid.column_of(square))}{grid.row_of(square) + 1}"
}

// Draws a grid that's large enough to write in, with each beam's label at both of its ends.
pub fn with_clues(side: Side, clues: [Clue], shown: Layout = Layout {}) -> List<Text> {
  margin = " ".repeat(8)
  border = "{margin}{"+---".repeat(side)}+"
  var lines: List<Text> = [
    margin + across(side, column => "  {column_name(column)} "),
    margin + across(side, column => label(clues, Gate { edge: :north, line: column }).pad_start(4)),
    border,
  ]

  for row in 0..side {
    left = label(clues, Gate { edge: :west, line: row })
    right = label(clues, Gate { edge: :east, line: row })
    cells = across(side, column => "| {symbol(shown, grid.square_at(row, column), " ")} ")
    lines.push("  {row + 1} {left.pad_start(3)} {cells}| {right}")
    lines.push(border)
  }

  lines.push(
    margin + across(side, column => label(clues, Gate { edge: :south, line: column }).pad_start(4))
  )
  lines.map(line => line.trim_end())
}

// Draws an answer small, to save paper.
pub fn answer(side: Side, layout: Layout) -> List<Text> {
  var lines: List<Text> = ["    " + across(side, column => " {column_name(column)}")]
  for row in 0..side {
    cells = across(side, column => " {symbol(layout, grid.square_at(row, column), ".")}")
    lines.push("  {row + 1} {cells}")
  }

  lines
}

inline fn across(side: Side, cell: fn(Line) -> Text) -> Text {
  var text = ""
  for column in 0..side { text.add(cell(column)) }
  text
}

// Returns the letter and the bounces of the beam at this gate, or "" if it isn't shown.
fn label(clues: [Clue], gate: Gate) -> Text {
  beam = clues.find_where(clue => clue.entry == gate or clue.exit == gate) else return ""
  "{beam_name(beam)}{clues[beam].bounces}"
}

fn symbol(layout: Layout, square: Square, empty: Str) -> Text {
  if grid.has(layout.rising, square) { return "/" }
  if grid.has(layout.falling, square) { `\` } else { empty }
}
