// Puts a booklet together.
import ./collection { Collection }
import ./drawing
import ./introduction
import ./pages { Entry, Section }
import ./puzzles { Puzzle }
import ./wording { Stage }

// The sections that follow the puzzles.
type Back { hints: List<Section>, answers: Section }

// `recipe` is the command that prints the same booklet again.
pub fn print(collection: Collection, recipe: Str) -> Text {
  all = collection.puzzles
  back = Back {
    hints: Stage.all.map(stage => hint_section(all, stage)),
    answers: answer_section(all),
  }

  // The front refers to pages at the back, whose numbers depend on how long the front is. Its
  // length doesn't depend on those numbers, so a draft with the wrong ones measures it.
  opening = introduction.sections(recipe)
  front_pages =
    opening.sum(section => section.page_count()) + puzzle_section(all, back, 1).page_count()
  pages.print(opening + [puzzle_section(all, back, front_pages + 1)] + back.hints + [back.answers])
}

// Says where a puzzle's hints and answer are, if the back begins on this page.
fn Back.references(self, puzzle: Size, first_page: Int) -> Text {
  var numbers = List<Text>(), page = first_page
  for section in @hints {
    numbers.push("{page + section.starts[puzzle]}")
    page += section.page_count()
  }

  "Hints: pages {numbers.join(", ")}. Answer: page {page + @answers.starts[puzzle]}."
}

fn puzzle_section(all: [Puzzle], back: Back, back_page: Int) -> Section {
  Section.new("PUZZLES", entries(all, (at, puzzle) => {
    mirrors = puzzle.answer.mirror_count()
    about = "{puzzle.level().title}, difficulty {puzzle.score}. Find {mirrors} mirrors."
    [[about, back.references(at, back_page), ""] + drawing.with_clues(puzzle.side, puzzle.clues)]
  }))
}

fn hint_section(all: [Puzzle], stage: Stage) -> Section {
  Section.new(stage.title, entries(all, (_, puzzle) => wording.paragraphs(puzzle, stage)))
}

fn answer_section(all: [Puzzle]) -> Section {
  Section.new("ANSWERS", entries(all, (_, puzzle) => [drawing.answer(puzzle.side, puzzle.answer)]))
}

fn entries(all: [Puzzle], paragraphs: fn(Size, Puzzle) -> List<pages.Paragraph>) -> List<Entry> {
  List.filled_by(all.size, at => Entry {
    heading: "PUZZLE {at + 1}",
    paragraphs: paragraphs(at, all[at]),
  })
}
