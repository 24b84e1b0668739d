// Puts a hint into words, in three stages that each give away more.
import ./beams
import ./drawing { beam_name, square_name }
import ./grid { Gate, Squares }
import ./hints { Choices, Hint }
import ./marks { Marks }
import ./pages { Paragraph }
import ./puzzles { Puzzle }

pub table Stage | title: Str {
  beam          | "FIRST HINTS: WHICH BEAM TO TRY"
  routes        | "SECOND HINTS: WHERE IT CAN GO"
  marks         | "THIRD HINTS: WHAT TO WRITE IN"
}

// Returns a paragraph for each of the puzzle's hints. A hint has the same number at every stage.
pub fn paragraphs(puzzle: Puzzle, stage: Stage) -> List<Paragraph> {
  List.filled_by(puzzle.hints.size, at => {
    hint = puzzle.hints[at]
    number = "{at + 1}. ".pad_start(indent.size)
    match stage {
      :beam => pages.wrap(number, which_beam(hint))
      :routes => where_it_can_go(puzzle, hint, number)
      :marks => pages.wrap(number, what_to_write(hint))
    }
  })
}

const indent = "    "

fn which_beam(hint: Hint) -> Text {
  name = beam_name(hint.choices.beam)
  count = hint.choices.routes.all.size
  if hint.other is some(other) {
    return "Beam {name} has {count} routes. Can beam {beam_name(other.beam)} get past each of them?"
  }

  if count == 1 {
    "Beam {name} has only one route."
  } else {
    "Beam {name} has {count} routes. What do they agree on?"
  }
}

fn where_it_can_go(puzzle: Puzzle, hint: Hint, number: Str) -> Paragraph {
  lines = list_routes(puzzle, hint.choices, number)
  other = hint.other else return lines
  var blocked = List<Text>()
  for at, route in hint.choices.routes.all {
    if not other.has_room_beside(route) { blocked.push("({at + 1})") }
  }

  name = beam_name(hint.choices.beam)
  verdict =
    "Cross out {name}'s {with_and(blocked)}, which would leave {beam_name(other.beam)} no route."
  lines + list_routes(puzzle, other, indent) + pages.wrap(indent, verdict)
}

fn with_and(items: [Text]) -> Text {
  if items.size < 2 { return items.join("") }
  "{items[..items.size - 1].join(", ")} and {items[items.size - 1]}"
}

fn list_routes(puzzle: Puzzle, choices: Choices, lead: Str) -> Paragraph {
  clue = puzzle.clues[choices.beam]
  subject = "Beam {beam_name(choices.beam)}, from {gate_name(clue.entry)},"
  if clue.bounces == 0 { return pages.wrap(lead, "{subject} goes straight across.") }
  if choices.routes.all is [route] {
    return pages.wrap(lead, "{subject} bounces at {bounces(puzzle, clue.entry, route)}.")
  }

  var lines = pages.wrap(lead, "{subject} could bounce at:")
  for at, route in choices.routes.all {
    lines.append(pages.wrap("{indent}  ({at + 1}) ", bounces(puzzle, clue.entry, route)))
  }

  lines
}

fn bounces(puzzle: Puzzle, entry: Gate, route: Marks) -> Text {
  var names = List<Text>()
  _ = beams.follow(puzzle.side, route.layout, entry, square => names.push(square_name(square)))
  names.join(", ")
}

fn gate_name(gate: Gate) -> Text {
  match gate.edge {
    :north => "the top of column {drawing.column_name(gate.line)}"
    :south => "the bottom of column {drawing.column_name(gate.line)}"
    :west => "the left of row {gate.line + 1}"
    :east => "the right of row {gate.line + 1}"
  }
}

fn what_to_write(hint: Hint) -> Text {
  fresh = hint.after.settled & ~hint.before.settled
  layout = hint.after.layout
  orders = [
    ("Put / in", fresh & layout.rising),
    (`Put \ in`, fresh & layout.falling),
    ("Dot", fresh & ~layout.mirrors()),
  ]

  var sentences = List<Text>()
  for (order, squares) in orders {
    if squares != 0 { sentences.push("{order} {names_of(squares)}.") }
  }

  sentences.join(" ")
}

fn names_of(squares: Squares) -> Text {
  var names = List<Text>()
  for square in 0..64 {
    if grid.has(squares, square) { names.push(square_name(square)) }
  }

  names.join(", ")
}
