// Puts a booklet together.
//
// The puzzles refer to pages at the back, so every section is measured before any is printed. After
// that, the booklet's pieces can be printed separately, and none has to be kept.
part proofs/booklet

import parallel
import ./collection { Collection }
import ./drawing
import ./introduction
import ./orders { Order }
import ./pages { PageNumber, Paragraph, Place, Printer, Rule, Printout }
import ./paper { Cursor }
import ./parts { Part }
import ./puzzles { Puzzle }
import ./wording { Stage }

// The sections that follow the introduction, each of which has an entry for every puzzle.
type Section = puzzles | hints(Stage) | answers

const sections: List<Section> =
  [Section.puzzles] + Stage.all.map(stage => Section.hints(stage)) + [Section.answers]

fn Section.index(self) -> Size {
  claim sections.get(result) == self

  match self {
    :puzzles => 0
    :hints(stage) => 1 + Int(stage)
    :answers => 1 + Stage.all.size
  }
}

fn Section.title(self) -> Str {
  match self {
    :puzzles => "PUZZLES"
    :hints(stage) => stage.title
    :answers => "ANSWERS"
  }
}

fn Section.part(self) -> Part {
  match self {
    :puzzles => :puzzles
    :hints(_) => :hints
    :answers => :answers
  }
}

// A piece ends with the first entry that takes it this many pages on. Pieces of one small size
// reuse each other's memory, and are still large enough to be worth a write.
const piece_pages = 16

// A run of entries in the section with this index, and the places where it begins and ends.
data Piece { section: Size, first: Size, end: Size, from: Place, to: Place }

// `starts` has the page on which each entry begins, counted from the section's first.
data Measures { starts: List<u32>, pieces: List<Piece>, page_count: Size }

// `first_pages` and `starts` have an item for each section.
pub type Booklet {
  collection: Collection,
  rule: Rule,
  opening: Printout,
  first_pages: List<PageNumber>,
  starts: List<List<u32>>,
  pieces: List<Piece>,
}
  claim @opening.fills(1)
  // Each section begins on the page after the last one's ends.
  claim are_first_pages(@first_pages, sections.size, @opening.page_count, @collection.puzzles)
  claim @starts.size == sections.size
    and every index, own in @starts { are_starts(own, index, @collection.puzzles) }
  // The pieces have each puzzle's entry in each section, once and in order.
  claim cover(@pieces, sections.size, @collection.puzzles)

pub fn Booklet.new(take collection: Collection, order: Order) -> Booklet {
  rule = pages.rule_with(order.label(), order.title)
  opening = introduction.whole(order, rule)
  all = collection.puzzles
  var first_pages = List<PageNumber>(), starts = List<List<u32>>(), pieces = List<Piece>()
  var page = 1 + opening.page_count
  measured = parallel.filled_by(sections.size, index => measure(index, all))
  prove every index, measures in measured { measures.are_right(index, all) }
  for index, measures in measured {
    invariant page == 1 + opening.page_count + pages_before(index, all)
    invariant cover(pieces, index, all)

    first_pages.push(page)
    page += measures.page_count
    pieces.extend(measures.pieces)
    starts.push(measures.starts)
  }

  Booklet { collection, rule, opening, first_pages, starts, pieces }
}

// A puzzle's grid comes after its grade, its page references and a blank line.
const lines_above_grid = 3

fn measure(index: Size, all: [Puzzle]) -> Measures {
  require index < sections.size
  claim result.are_right(index, all)

  var starts = List.filled(all.size, u32(0)), pieces = List<Piece>(), scratch = Paragraph.new()
  var place = Place {}, first = 0, from = Place {}
  for at, puzzle in all {
    invariant place == place_before(index, all, at) and from == place_before(index, all, first)
    invariant starts.size == all.size
      and every done in 0..at { starts[done] == start_of(index, all, done) }
    invariant 0 <= first <= at and (at < all.size or first == at)
    invariant first == 0 or first == all.size or from.used > 0

    // The pieces so far have each entry before `first`.
    invariant reach(pieces, index, all, first)

    starts[at] = u32(sections[index].pass(edit place, puzzle, edit scratch))
    if place.page - from.page >= piece_pages or at == all.size - 1 {
      piece = Piece { section: index, first, end: at + 1, from, to: place }
      proof reaches_further(pieces, piece, all)
      pieces.push(piece)
      (first, from) = (at + 1, place)
    }
  }

  Measures { starts, pieces, page_count: place.page + 1 }
}

// Moves past a puzzle's entry without printing it, and returns the page on which that begins.
inline fn Section.pass(self, edit place: Place, puzzle: Puzzle, edit scratch: Paragraph) -> Size {
  spec heights = @heights(puzzle)
  claim place == passed(old place, heights, heights.size)
  claim result == passed(old place, heights, 1).page

  match self {
    :puzzles => place.pass(lines_above_grid + drawing.grid_height(puzzle.side), true)
    :answers => place.pass(drawing.answer_height(puzzle.side), true)
    :hints(stage) => return pass_hints(edit place, puzzle, stage, edit scratch)
  }

  place.page
}

inline fn pass_hints(
  edit place: Place,
  puzzle: Puzzle,
  stage: Stage,
  edit scratch: Paragraph,
) -> Size {
  spec heights = wording.heights(puzzle, stage)
  claim place == passed(old place, heights, heights.size)
  claim result == passed(old place, heights, 1).page

  proof puzzles.has_a_hint(puzzle)
  var step = 0, start = 0
  for hint in puzzle.script.hints() {
    invariant 0 <= step <= heights.size and _rest.remaining() == puzzle.script.told()[step..]
    invariant place == passed(old place, heights, step)
    invariant step == 0 or start == passed(old place, heights, 1).page

    place.pass(wording.measure_hint(edit scratch, puzzle, stage, step, hint), step == 0)
    if step == 0 { start = place.page }
    step += 1
  }

  start
}

pub fn Booklet.piece_count(self) -> Size { 1 + @pieces.size }

fn Booklet.part_of(self, number: Size) -> Part {
  if number == 0 { :rules } else { sections[@pieces[number - 1].section].part() }
}

// The numbers of the pieces that make up these parts, in the booklet's order.
pub fn Booklet.pieces_in(self, wanted: [Part]) -> List<Int> {
  claim every number in 0..@piece_count() { result.has(number) == wanted.has(@part_of(number)) }
  claim every at in 1..result.size { result[at - 1] < result[at] }

  List.filled_by(@piece_count(), number => number).filter(number => wanted.has(@part_of(number)))
}

// Lines average little more than half of the page's width, so a piece seldom outgrows this.
const piece_bytes = piece_pages * pages.height * pages.width * 3 / 4

// Where the paper has got to after this many pieces. No page is spoiled there.
spec fn Booklet.cursor_after(self, count: Int) -> Cursor {
  require 0 <= count <= 1 + @pieces.size
  claim not result.is_spoiled

  top = Cursor { page: 1 }
  if count == 0 { return top }
  if count == 1 { return top.after(@opening.text) }
  piece = @pieces[count - 2]
  piece.to.cursor(@first_pages.get(piece.section) else 0)
}

spec fn heading_of(at: Int) -> [u8] { "PUZZLE ".bytes + signed_decimal(at + 1) }

// The booklet's text is that of its pieces, in order. Only the memory of `buffer` is used.
pub fn Booklet.piece(self, number: Size, take buffer: Text = "") -> Text {
  require number < @piece_count()

  // Each piece carries on from the last and ends where it was measured to, with nothing off a page.
  claim @cursor_after(number).after(result) == @cursor_after(number + 1)

  // Each entry's heading is on the page that its puzzle refers to.
  claim if number > 0 {
    piece = @pieces[number - 1]
    every at in piece.first..piece.end {
      @cursor_after(number).finds(result, heading_of(at), @reference(piece.section, at))
    }
  }

  if number == 0 { return @opening.text }
  piece = @pieces[number - 1]
  proof follows_the_last_piece(self, number)
  buffer.clear()
  buffer.reserve(piece_bytes)
  var printer = Printer.new(
    sections[piece.section].title(),
    @rule,
    @first_pages[piece.section],
    piece.from,
    buffer,
  )
  var out = Paragraph.new(), heading = ""
  for at in piece.first..piece.end {
    invariant printer.place == place_before(piece.section, @collection.puzzles, at)
    invariant every done in piece.first..at {
      printer.shows(heading_of(done), @reference(piece.section, done))
    }

    heading.clear()
    heading.add("PUZZLE {at + 1}")
    spec earlier = printer
    @add_entry(edit printer, heading, sections[piece.section], at, edit out)
    prove every done in piece.first..at {
      printer.shows(heading_of(done), @reference(piece.section, done))
    } by {
      pages.still_shows(earlier, printer, heading_of(done), @reference(piece.section, done))
    }
  }

  printer.finish()
}

// Prints a puzzle's entry in one section. `out` is scratch space.
inline fn Booklet.add_entry(
  self,
  edit printer: Printer,
  heading: Str,
  section: Section,
  at: Size,
  edit out: Paragraph,
) {
  require at < @collection.puzzles.size
  proved require pages.is_heading(heading)
  claim has_entry(old printer, printer, heading, section.heights(@collection.puzzles[at]))

  puzzle = @collection.puzzles[at]
  out.clear()
  match section {
    :puzzles => @add_puzzle(edit out, at)
    :answers => drawing.add_answer(edit out, puzzle.side, puzzle.answer)
    :hints(stage) => return add_hints(edit printer, heading, puzzle, stage, edit out)
  }

  printer.add(heading, out, true)
}

inline fn add_hints(
  edit printer: Printer,
  heading: Str,
  puzzle: Puzzle,
  stage: Stage,
  edit out: Paragraph,
) {
  spec heights = wording.heights(puzzle, stage)
  proved require pages.is_heading(heading)
  claim has_entry(old printer, printer, heading, heights)

  proof puzzles.has_a_hint(puzzle)
  var step = 0
  for hint in puzzle.script.hints() {
    invariant 0 <= step <= heights.size and _rest.remaining() == puzzle.script.told()[step..]
    invariant printer.carries_on(old printer)
      and printer.place == passed(old printer.place, heights, step)
    invariant step == 0
      or printer.shows(heading, printer.first_page + passed(old printer.place, heights, 1).page)

    wording.write_hint(edit out, puzzle, stage, step, hint)
    spec earlier = printer
    printer.add(heading, out, step == 0)
    proof pages.still_shows(
      earlier,
      printer,
      heading,
      printer.first_page + passed(old printer.place, heights, 1).page,
    )
    step += 1
  }
}

fn Booklet.add_puzzle(self, edit out: Paragraph, at: Size) {
  require at < @collection.puzzles.size
  claim out.height
    == old out.height + lines_above_grid + drawing.grid_height(@collection.puzzles[at].side)

  puzzle = @collection.puzzles[at]
  mirrors = puzzle.answer.mirror_count()
  out.add_line((edit text) => {
    text.add("{puzzle.level().title}, difficulty {puzzle.score}. Find {mirrors} mirrors.")
  })

  out.add_line((edit text) => {
    first = @page_of(:hints(:beam), at)
    second = @page_of(:hints(:routes), at)
    third = @page_of(:hints(:marks), at)
    text.add("Hints: pages {first}, {second}, {third}. Answer: page {@page_of(:answers, at)}.")
  })

  out.add_line(_ => {})
  drawing.add_grid(edit out, puzzle.side, puzzle.script.clues())
}

// Returns the page on which a puzzle's entry in this section begins.
fn Booklet.page_of(self, section: Section, puzzle: Size) -> Int {
  claim result == @reference(section.index(), puzzle)

  index = section.index()
  @first_pages[index] + @starts[index][puzzle]
}

spec fn Booklet.reference(self, index: Int, puzzle: Int) -> Int {
  all = @collection.puzzles
  1 + @opening.page_count + pages_before(index, all) + start_of(index, all, puzzle)
}
