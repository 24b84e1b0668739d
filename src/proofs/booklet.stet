// Where each entry of a booklet belongs. Measuring and printing are both proved to agree with this.
part of booklet

// The heights of the paragraphs in a puzzle's entry.
spec fn Section.heights(self, puzzle: Puzzle) -> [Int] {
  match self {
    :puzzles => [lines_above_grid + drawing.grid_height(puzzle.side)]
    :answers => [drawing.answer_height(puzzle.side)]
    :hints(stage) => wording.heights(puzzle, stage)
  }
}

// The place after the first `count` paragraphs of an entry.
spec fn passed(from: Place, heights: [Int], count: Int) -> Place {
  if not (0 < count <= heights.size) { return from }
  passed(from, heights, count - 1).after(heights[count - 1], count == 1)
}

// Whether the printer has added an entry with paragraphs of these heights.
spec fn has_entry(earlier: Printer, printer: Printer, heading: [u8], heights: [Int]) -> Bool {
  printer.carries_on(earlier)
    and printer.place == passed(earlier.place, heights, heights.size)
    and printer.shows(heading, printer.first_page + passed(earlier.place, heights, 1).page)
}

spec fn heights_of(index: Int, all: [Puzzle], at: Int) -> [Int] {
  if 0 <= index < sections.size and 0 <= at < all.size {
    sections[index].heights(all[at])
  } else {
    []
  }
}

spec fn place_before(index: Int, all: [Puzzle], at: Int) -> Place {
  if at <= 0 { return Place {} }
  heights = heights_of(index, all, at - 1)
  passed(place_before(index, all, at - 1), heights, heights.size)
}

// The page on which an entry begins, counted from its section's first.
spec fn start_of(index: Int, all: [Puzzle], at: Int) -> Int {
  passed(place_before(index, all, at), heights_of(index, all, at), 1).page
}

spec fn pages_before(index: Int, all: [Puzzle]) -> Int {
  claim result >= 0

  if index <= 0 { return 0 }
  pages_before(index - 1, all) + place_before(index - 1, all, all.size).page + 1
}

spec fn are_first_pages(numbers: [PageNumber], count: Int, opening: Int, all: [Puzzle]) -> Bool {
  numbers.size == count
    and every index, page in numbers { page == 1 + opening + pages_before(index, all) }
}

spec fn are_starts(starts: [u32], index: Int, all: [Puzzle]) -> Bool {
  opaque

  starts.size == all.size and every at, page in starts { page == start_of(index, all, at) }
}

spec fn Measures.are_right(self, index: Int, all: [Puzzle]) -> Bool {
  are_starts(@starts, index, all)
    and reach(@pieces, index, all, all.size)
    and @page_count == place_before(index, all, all.size).page + 1
}

spec fn Piece.is_right(self, all: [Puzzle]) -> Bool {
  opaque

  @section < sections.size
    and @first < @end <= all.size
    and (@first == 0 or @from.used > 0)
    and @from == place_before(@section, all, @first)
    and @to == place_before(@section, all, @end)
}

spec fn Piece.comes_after(self, last: Piece, all: [Puzzle]) -> Bool {
  if last.end == all.size {
    @section == last.section + 1 and @first == 0
  } else {
    @section == last.section and @first == last.end
  }
}

spec fn are_in_turn(pieces: [Piece], all: [Puzzle]) -> Bool {
  every at, piece in pieces {
    piece.is_right(all) and (at == 0 or piece.comes_after(pieces[at - 1], all))
  }
}

// Whether the pieces run from the start of one section to the entry `end` of another.
spec fn span(
  pieces: [Piece],
  first_section: Int,
  last_section: Int,
  all: [Puzzle],
  end: Int,
) -> Bool {
  last = pieces.last() else return end == 0
  are_in_turn(pieces, all)
    and pieces[0].section == first_section
    and pieces[0].first == 0
    and last.section == last_section
    and last.end == end
    and end > 0
}

// Whether the pieces have the entries of one section, as far as `end`.
spec fn reach(pieces: [Piece], index: Int, all: [Puzzle], end: Int) -> Bool {
  opaque

  span(pieces, index, index, all, end)
}

// Whether the pieces have all the entries of the first `count` sections.
spec fn cover(pieces: [Piece], count: Int, all: [Puzzle]) -> Bool {
  opaque

  if count == 0 { pieces.size == 0 } else { span(pieces, 0, count - 1, all, all.size) }
}

proof fn reaches_further(pieces: [Piece], piece: Piece, all: [Puzzle]) {
  require reach(pieces, piece.section, all, piece.first), piece.is_right(all)
  claim reach(pieces + [piece], piece.section, all, piece.end)
}

proof fn follows_the_last_piece(book: Booklet, number: Int) {
  require 0 < number <= book.pieces.size

  spec piece = book.pieces[number - 1]
  spec all = book.collection.puzzles
  claim piece.section < sections.size and piece.first < piece.end <= all.size
  claim piece.from == place_before(piece.section, all, piece.first)
  claim piece.to == place_before(piece.section, all, piece.end)
  claim piece.from.is_next(book.first_pages[piece.section], book.cursor_after(number))

  unfold cover(book.pieces, sections.size, all)
  prove piece.is_right(all)
}
