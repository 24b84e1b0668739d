// The pages that explain the puzzles. They're all the help that a solver has, so they use short
// sentences and everyday words.
import ./boards { Board }
import ./commands { command_for }
import ./drawing
import ./grid { Layout }
import ./levels { Level }
import ./orders { Order }
import ./pages { Entry, Paragraph, Rule, Printout }
import ./puzzles { Puzzle }
import ./wording

pub fn whole(order: Order, rule: Rule) -> Printout {
  claim result.fills(1)

  [first, second] = sections(order, rule)
  first.followed_by(second)
}

fn sections(order: Order, rule: Rule) -> [Printout; 2] {
  claim result[0].fills(1) and result[1].fills(1 + result[0].page_count)

  first = Printout.new("MIRROR PUZZLES", rule, 1, [rules(), example()])
  help = [advice(), about_hints(), about_grades()] + about_copies(order)
  [first, Printout.new("IF YOU GET STUCK", rule, 1 + first.page_count, help)]
}

fn rules() -> Entry {
  points(
    "THE RULES",
    """
      Some squares of the grid hide a mirror, which leans one way (/) or the other (\\). The
      rest are empty. Find every mirror.

      Beams of light shine in from the edge. A beam goes straight on until it hits a mirror.
      Then it bounces, and makes a quarter turn. Both sides of a mirror work. Beams can cross.

      The two ends of a beam have the same label, such as K2. The number says how many times it
      bounces. If it hits the same mirror twice, that counts as two bounces.

      In harder puzzles some beams have no label. You do not need them.

      Each puzzle has just one answer, and you never have to guess.
      """,
  )
}

// Its grid is smaller than any level's, so it can't give away one of the booklet's puzzles.
fn example_puzzle() -> Puzzle {
  answer = Layout { falling: grid.only(grid.square_at(0, 1)) | grid.only(grid.square_at(2, 1)) }
  board = Board.new(3, answer)
  Puzzle.of(board, board.all_beams(), Level.beginner.limits())
    else panic("the example can be solved")
}

fn example() -> Entry {
  puzzle = example_puzzle()
  blank = picture(puzzle, Layout {})
  solved = picture(puzzle, puzzle.answer)
  pictures = List.filled_by(blank.size, at => blank[at].pad_end(pages.width / 2) + solved[at])
  caption = pages.wrap(
    "",
    "Here is a puzzle, with its answer on the right. Squares are named by "
      + "column and row, so b1 is the middle of the top row. Mark a square with a dot once you know "
      + "that it is empty.",
  )
  reasons = wording.paragraphs(puzzle, :routes)
  instructions = wording.paragraphs(puzzle, :marks)
  steps = List.filled_by(reasons.size, at => {
    Paragraph.of(reasons[at].lines() + instructions[at].lines().map(line => "    {line[4..]}"))
  })

  opening = Paragraph.of(caption.lines() + [""] + pictures + [""])
  Entry { heading: "AN EXAMPLE", paragraphs: [opening] + steps }
}

fn picture(puzzle: Puzzle, shown: Layout) -> List<Text> {
  var drawn = Paragraph.new()
  drawing.add_grid(edit drawn, puzzle.side, puzzle.script.clues(), shown)
  drawn.lines()
}

fn advice() -> Entry {
  points(
    "THINGS TO TRY",
    """
      Start with the beams that bounce least. A beam marked 0 goes straight across, so dot all
      of its squares. A beam marked 1 can only bounce where the lines from its two ends cross.

      A route is a way for a beam to get from one end to the other with the right number of
      bounces. It cannot bounce on a dot, and it must bounce at each mirror that it meets. Work
      from both ends.

      If a beam has only one route, draw its mirrors. Dot the other squares that it crosses.

      If it has a few routes, see what they agree on. A square that all of them pass straight
      through is empty. A mirror that all of them use, leaning the same way, must be there.

      If one of its routes would leave another beam with no route, cross that route out. Then
      see what the rest agree on.
      """,
  )
}

fn about_hints() -> Entry {
  points(
    "THE HINTS",
    """
      Each puzzle gives three page numbers for its hints. The first page says which beam to try.
      The second says where that beam can go. The third says what to write in. A step has the
      same number on all three.

      Cover the page with a sheet of paper, and slide it down one step at a time. Each step
      counts on the mirrors and dots from the steps before it, so take them in order.
      """,
  )
}

fn about_grades() -> Entry {
  points(
    "THE GRADES",
    """
      The puzzles get harder as you go. The difficulty number counts the work that it takes to
      follow the hints.

      Beginner and Easy puzzles always have a beam with only one route. In Medium ones you also
      look for what routes agree on. In Hard and Expert ones you also compare two beams.
      """,
  )
}

fn about_copies(order: Order) -> List<Entry> {
  again = Entry { heading: "TO PRINT THIS BOOKLET AGAIN", paragraphs: [command_for(order)] }
  next = order.next_week() else return [again]
  note = pages.wrap("  ", "You may change the numbers after --mix. Keep the rest.")
  [again, Entry { heading: "TO PRINT NEXT WEEK'S BOOKLET", paragraphs: [command_for(next), note] }]
}

// Makes a point of each paragraph in the text, and wraps it to the page.
fn points(heading: Str, text: Str) -> Entry {
  paragraphs = text.split_text("\n\n").map(point => pages.wrap("- ", point.replace("\n", " ")))
  Entry { heading, paragraphs }
}
