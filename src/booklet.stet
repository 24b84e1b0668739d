// Puts a booklet together.
import ./collection { Collection }
import ./drawing
import ./pages { Entry, Section }
import ./puzzles { Puzzle }

pub fn print(collection: Collection) -> Text {
  all = collection.puzzles
  answers = Section.new("ANSWERS", entries(all, (_, puzzle) => [
    drawing.answer(puzzle.side, puzzle.answer),
  ]))

  // The front refers to pages at the back, whose numbers depend on how long the front is. Its
  // length doesn't depend on those numbers, so a draft with the wrong ones measures it.
  draft = puzzle_section(all, Placed { first_page: 1, section: answers })
  front = puzzle_section(all, Placed { first_page: 1 + draft.page_count(), section: answers })
  pages.print([front, answers])
}

type Placed { first_page: Int, section: Section }

fn Placed.page_of(self, puzzle: Size) -> Int { @first_page + @section.starts[puzzle] }

fn puzzle_section(all: [Puzzle], answers: Placed) -> Section {
  Section.new("PUZZLES", entries(all, (at, puzzle) => {
    about = "{puzzle.level().title}, difficulty {puzzle.score}. Find {puzzle.answer.mirror_count()} mirrors."
    help = "Answer: page {answers.page_of(at)}."
    [[about, help, ""] + drawing.with_clues(puzzle.side, puzzle.clues)]
  }))
}

fn entries(all: [Puzzle], paragraphs: fn(Size, Puzzle) -> List<pages.Paragraph>) -> List<Entry> {
  List.filled_by(all.size, at => Entry {
    heading: "PUZZLE {at + 1}",
    paragraphs: paragraphs(at, all[at]),
  })
}
