// Puts a booklet together.
//
// The puzzles refer to pages at the back, so every section is measured before any is printed. After
// that, the booklet's pieces can be printed separately, and none has to be kept.
import parallel
import ./collection { Collection }
import ./drawing
import ./introduction
import ./pages { PageNumber, Paragraph, Place, Printer }
import ./puzzles { Puzzle }
import ./wording { Stage }

// The sections that follow the introduction, each of which has an entry for every puzzle.
type Part = puzzles | hints(Stage) | answers

const parts: List<Part> =
  [Part.puzzles] + Stage.all.map(stage => Part.hints(stage)) + [Part.answers]

fn Part.title(self) -> Str {
  match self {
    :puzzles => "PUZZLES"
    :hints(stage) => stage.title
    :answers => "ANSWERS"
  }
}

// A piece ends with the first entry that takes it this many pages on. Pieces of one small size
// reuse each other's memory, and are still large enough to be worth a write.
const piece_pages = 16

// A run of entries in the part with this index, and the places where it begins and ends.
data Piece { part: Size, first: Size, end: Size, from: Place, to: Place }

// `starts` has the page on which each entry begins, counted from the section's first.
data Measures { starts: List<u32>, pieces: List<Piece>, page_count: Size }

// `first_pages` and `starts` have an item for each part.
pub type Booklet {
  collection: Collection,
  opening: Text,
  first_pages: List<PageNumber> = [],
  starts: List<List<u32>> = [],
  pieces: List<Piece> = [],
}

// `recipe` is the command that prints the same booklet again.
pub fn Booklet.new(take collection: Collection, recipe: Str) -> Booklet {
  sections = introduction.sections(recipe)
  var book = Booklet { collection, opening: sections.map(section => section.text).join("") }
  var page = 1 + sections.sum(section => section.page_count)
  for measures in take parallel.filled_by(
    parts.size,
    index => measure(index, book.collection.puzzles),
  ) {
    book.first_pages.push(page)
    page += measures.page_count
    book.pieces.extend(measures.pieces)
    book.starts.push(take measures.starts)
  }

  book
}

// A puzzle's grid comes after its grade, its page references and a blank line.
const lines_above_grid = 3

fn measure(index: Size, all: [Puzzle]) -> Measures {
  var starts = List.filled(all.size, u32(0)), pieces = List<Piece>(), scratch = Paragraph.new()
  var place = Place {}, first = 0, from = Place {}
  for at, puzzle in all {
    match parts[index] {
      :puzzles => place.pass(lines_above_grid + drawing.grid_height(puzzle.side), true)
      :answers => place.pass(drawing.answer_height(puzzle.side), true)
      :hints(stage) => wording.for_each_height(puzzle, stage, edit scratch, (step, height) => {
        place.pass(height, step == 0)
        if step == 0 { starts[at] = u32(place.page) }
      })
    }

    if parts[index] is not :hints(_) { starts[at] = u32(place.page) }
    if place.page - from.page >= piece_pages or at == all.size - 1 {
      pieces.push(Piece { part: index, first, end: at + 1, from, to: place })
      (first, from) = (at + 1, place)
    }
  }

  Measures { starts, pieces, page_count: place.page + 1 }
}

pub fn Booklet.piece_count(self) -> Size { 1 + @pieces.size }

// Lines average little more than half of the page's width, so a piece seldom outgrows this.
const piece_bytes = piece_pages * pages.height * pages.width * 3 / 4

// The booklet's text is that of its pieces, in order. Only the memory of `buffer` is used.
pub fn Booklet.piece(self, number: Size, take buffer: Text = "") -> Text {
  require number < @piece_count()

  if number == 0 { return @opening }
  piece = @pieces[number - 1]
  part = parts[piece.part]
  buffer.clear()
  buffer.reserve(piece_bytes)
  var printer = Printer.new(part.title(), @first_pages[piece.part], piece.from, buffer)
  var out = Paragraph.new(), heading = ""
  all = @collection.puzzles
  for at in piece.first..piece.end {
    heading.clear()
    heading.add("PUZZLE {at + 1}")
    if part is :hints(stage) {
      wording.for_each_hint(all[at], stage, edit out, (step, paragraph) => {
        printer.add(heading, paragraph, step == 0)
      })
    } else {
      out.clear()
      if part is :puzzles {
        @add_puzzle(edit out, at)
      } else {
        drawing.add_answer(edit out, all[at].side, all[at].answer)
      }

      printer.add(heading, out, true)
    }
  }

  if printer.place != piece.to { panic("a piece doesn't end where it was measured to") }
  printer.finish()
}

fn Booklet.add_puzzle(self, edit out: Paragraph, at: Size) {
  puzzle = @collection.puzzles[at]
  mirrors = puzzle.answer.mirror_count()
  out.add_line((edit text) => {
    text.add("{puzzle.level().title}, difficulty {puzzle.score}. Find {mirrors} mirrors.")
  })

  out.add_line((edit text) => {
    text.add("Hints: pages {@page_of(1, at)}, {@page_of(2, at)}, {@page_of(3, at)}. ")
    text.add("Answer: page {@page_of(4, at)}.")
  })

  out.add_line(_ => {})
  drawing.add_grid(edit out, puzzle.side, puzzle.script.clues())
}

// Returns the page on which a puzzle's entry begins, in the part with this index.
fn Booklet.page_of(self, index: Size, puzzle: Size) -> Int {
  @first_pages[index] + @starts[index][puzzle]
}
