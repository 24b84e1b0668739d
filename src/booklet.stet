// Puts a booklet together.
//
// The puzzles refer to pages at the back, so every section is measured before any is printed. After
// that, the booklet's pieces can be printed separately, and none has to be kept.
import parallel
import ./collection { Collection }
import ./drawing
import ./introduction
import ./pages { Paragraph, Place, Printer }
import ./puzzles { Puzzle }
import ./wording { Stage }

// The sections that follow the introduction, each of which has an entry for every puzzle.
type Part = puzzles | hints(Stage) | answers

const parts: List<Part> =
  [Part.puzzles] + Stage.all.map(stage => Part.hints(stage)) + [Part.answers]

fn Part.title(self) -> Str {
  match self {
    :puzzles => "PUZZLES"
    :hints(stage) => stage.title
    :answers => "ANSWERS"
  }
}

// A piece has this many puzzles' entries in one section.
const piece_size = 32

// `starts` has the page on which each entry begins, counted from the section's first. `places` has
// where each piece begins, and then where the last one ends.
data Measures { starts: List<u32>, places: List<Place> }

fn Measures.page_count(self) -> Size { @places[@places.size - 1].page + 1 }

// `first_pages` and `measures` have an item for each part.
pub type Booklet {
  collection: Collection,
  opening: Text,
  first_pages: List<Size>,
  measures: List<Measures>,
}

// `recipe` is the command that prints the same booklet again.
pub fn Booklet.new(take collection: Collection, recipe: Str) -> Booklet {
  var opening = "", page = 1, first_pages = List<Size>()
  for section in introduction.sections(recipe) {
    opening.add(section.text)
    page += section.page_count
  }

  measures = parallel.map(parts, part => measure(part, collection.puzzles))
  for measured in measures {
    first_pages.push(page)
    page += measured.page_count()
  }

  Booklet { collection, opening, first_pages, measures }
}

// A puzzle's grid comes after its grade, its page references and a blank line.
const lines_above_grid = 3

fn measure(part: Part, all: [Puzzle]) -> Measures {
  var measures = Measures { starts: [], places: [] }, place = Place {}, scratch = Paragraph.new()
  measures.starts.reserve(all.size)
  for at, puzzle in all {
    if at % piece_size == 0 { measures.places.push(place) }
    match part {
      :puzzles => place.pass(lines_above_grid + drawing.grid_height(puzzle.side), true)
      :answers => place.pass(drawing.answer_height(puzzle.side), true)
      :hints(stage) => wording.for_each_hint(puzzle, stage, edit scratch, (step, paragraph) => {
        place.pass(paragraph.height, step == 0)
        if step == 0 { measures.starts.push(u32(place.page)) }
      })
    }

    if part is not :hints(_) { measures.starts.push(u32(place.page)) }
  }

  measures.places.push(place)
  measures
}

fn Booklet.pieces_per_part(self) -> Size { @collection.puzzles.size.ceil_div(piece_size) }

pub fn Booklet.piece_count(self) -> Size { 1 + parts.size * @pieces_per_part() }

// The booklet's text is that of its pieces, in order.
pub fn Booklet.piece(self, number: Size) -> Text {
  require number < @piece_count()

  if number == 0 { return @opening }
  (index, piece) = ((number - 1) / @pieces_per_part(), (number - 1) % @pieces_per_part())
  (part, places) = (parts[index], @measures[index].places)

  // Lines average about half of the page's width.
  room = (places[piece + 1].page - places[piece].page + 1) * pages.height * pages.width / 2
  var printer = Printer.new(part.title(), @first_pages[index], places[piece], room)
  var out = Paragraph.new(), heading = ""
  all = @collection.puzzles
  for at in piece * piece_size..min((piece + 1) * piece_size, all.size) {
    heading.clear()
    heading.add("PUZZLE {at + 1}")
    if part is :hints(stage) {
      wording.for_each_hint(all[at], stage, edit out, (step, paragraph) => {
        printer.add(heading, paragraph, step == 0)
      })
    } else {
      out.clear()
      if part is :puzzles {
        @add_puzzle(edit out, at)
      } else {
        drawing.add_answer(edit out, all[at].side, all[at].answer)
      }

      printer.add(heading, out, true)
    }
  }

  if printer.place != places[piece + 1] { panic("a piece doesn't end where it was measured to") }
  printer.finish()
}

fn Booklet.add_puzzle(self, edit out: Paragraph, at: Size) {
  puzzle = @collection.puzzles[at]
  mirrors = puzzle.answer.mirror_count()
  out.add_line((edit text) => {
    text.add("{puzzle.level().title}, difficulty {puzzle.score}. Find {mirrors} mirrors.")
  })

  out.add_line((edit text) => {
    text.add("Hints: pages {@page_of(1, at)}, {@page_of(2, at)}, {@page_of(3, at)}. ")
    text.add("Answer: page {@page_of(4, at)}.")
  })

  out.add_line(_ => {})
  drawing.add_grid(edit out, puzzle.side, puzzle.script.clues())
}

// Returns the page on which a puzzle's entry begins, in the part with this index.
fn Booklet.page_of(self, index: Size, puzzle: Size) -> Int {
  @first_pages[index] + @measures[index].starts[puzzle]
}
