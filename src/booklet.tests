// These tests read a printed booklet as a solver would, and check it with the plain rules alone.
import ./beams { Clue }
import ./grid { Direction, Gate, Layout, Side }
import ./levels { Level }
import ./plain

// A layout, and the squares of it that are known.
type Case = (Layout, u64)

type Printed { side: Side, clues: Map<Text, Clue> }

fn first_word(page: [Text]) -> Text { "{page[0].cut(' ').0}" }

// Returns the lines under a puzzle's heading on this page, and on those that it runs on to.
fn entry_on(all_pages: [List<Text>], page_number: Int, number: Int) -> List<Text> {
  var lines = List<Text>(), heading = "PUZZLE {number}"
  expect all_pages[page_number - 1].has(heading)
  for page in all_pages[page_number - 1..] {
    at = page.find(heading) else break
    below = page[at + 1..]
    lines.extend(below[..below.find_where(line => line.starts_with("PUZZLE ")) else below.size])
    heading = "PUZZLE {number} (continued)"
  }

  lines.filter(line => not line.is_empty())
}

fn numbers_in(line: Str) -> List<Int> {
  line.words().filter_map(word => word.trim_chars(ascii_set(".,")).to_int())
}

fn read_grid(lines: [Text]) -> Printed {
  side = Side.of(lines[0].words().count()) else panic("the first line names the columns")
  var ends = Map<Text, List<Gate>>()
  for line in 0..side {
    row = lines[3 + 2 * line]
    places: List<(Direction, Text)> = [
      (:north, lines[1].pad_end(72)[8 + 4 * line..12 + 4 * line]),
      (:south, (lines.get(3 + 2 * side) else "").pad_end(72)[8 + 4 * line..12 + 4 * line]),
      (:west, row[4..8]),
      (:east, row[9 + 4 * side..]),
    ]

    for (edge, label) in places {
      if not label.is_blank() {
        ends.get_or_insert(label.trim(), []).push(Gate { edge, line })
      }
    }
  }

  var clues = Map<Text, Clue>()
  for label, gates in ends {
    expect gates.size == 2 and not clues.has(label[..1])
    clues[label[..1]] = Clue { entry: gates[0], exit: gates[1], bounces: numbers_in(label[1..])[0] }
  }

  Printed { side, clues }
}

// Splits a list of hints at their numbers, and joins up each one's lines.
fn read_steps(lines: [Text]) -> List<Text> {
  var steps = List<Text>()
  for line in lines {
    if not line.starts_with("    ") {
      expect numbers_in(line[..4]) == [steps.size + 1]
      steps.push("")
    }

    steps[steps.size - 1].add("{line[4..].trim()} ")
  }

  steps
}

fn square_named(word: Str) -> u64? {
  if word.size < 2 or word[0] is not 'a'..='h' or word[1] is not '1'..='8' { return none }
  plain.bit(Int(word[1] - '1'), Int(word[0] - 'a'))
}

// Does what a third hint says.
fn write_in(edit pencilled: Case, step: Str) {
  var symbol = ""
  for word in step.words() {
    if word == "/" or word == `\` or word == "Dot" { symbol = word }
    square = square_named(word) else continue
    expect pencilled.1 & square == 0
    pencilled.1 |= square
    if symbol == "/" { pencilled.0.rising |= square }
    if symbol == `\` { pencilled.0.falling |= square }
  }
}

fn Printed.cases(self, beam: Str, before: Case) -> List<Case> {
  clue = @clues.get(beam) else panic("a hint names a beam that isn't shown")
  plain.completions(@side, clue, before.0, before.1)
}

// Checks one step, given its three hints, and pencils it in.
fn Printed.take_step(self, edit pencilled: Case, first: Str, second: Str, third: Str) {
  words = first.words().list()
  var cases = @cases(words[1], pencilled)
  expect cases.size == if first.contains("only one route") { 1 } else { numbers_in(first)[0] }
  expect second.starts_with("Beam {words[1]},")
  if words.find("Can") is some(at) {
    other = words[at + 2]
    open = cases.filter(case => not @cases(other, case).is_empty())
    crossed_out = second.cut_text("Cross out").1 else panic("the second hint should say which")
    expect crossed_out.count("(") == cases.size - open.size
    cases = open
  }

  write_in(edit pencilled, third)
  (written, known) = pencilled
  expect not cases.is_empty()
  for (layout, seen) in cases {
    expect seen & known == known
    expect Layout { rising: layout.rising & known, falling: layout.falling & known } == written
  }
}

// Solves one puzzle from its hints, and returns its side, its answer and its difficulty.
fn check_puzzle(all_pages: [List<Text>], number: Int) -> (Side, Layout, Int) {
  page = all_pages.find_where(lines => lines.has("PUZZLE {number}")) else panic("it's missing")
  expect first_word(all_pages[page]) == "PUZZLES"
  lines = entry_on(all_pages, page + 1, number)
  [difficulty, mirror_count] = numbers_in(lines[0]) else panic("expected two numbers")
  references = numbers_in(lines[1])
  expect references.map(n => first_word(all_pages[n - 1]))
    == ["FIRST", "SECOND", "THIRD", "ANSWERS"]

  puzzle = read_grid(lines[2..])
  stages = references[..3].map(n => read_steps(entry_on(all_pages, n, number)))
  expect stages.all(steps => steps.size == stages[0].size)
  var pencilled: Case = (Layout {}, 0)
  for at, first in stages[0] {
    puzzle.take_step(edit pencilled, first, stages[1][at], stages[2][at])
  }

  // Every step was forced and no square is left, so there can be no other answer.
  rows = entry_on(all_pages, references[3], number)[1..].map(row => row[4..].replace(" ", ""))
  answer = plain.layout(rows.join(" "))
  expect pencilled.0 == answer and pencilled.1.count_ones() == puzzle.side * puzzle.side
  expect plain.fits(puzzle.side, answer, puzzle.clues.values())
  expect (answer.rising | answer.falling).count_ones() == mirror_count
  (puzzle.side, answer, difficulty)
}

fn check_booklet(count: collection.Count, wanted: [Level], seed: u64) {
  book = Booklet(collection.gather(count, wanted, seed), "mirrors")
  text = List.filled_by(book.piece_count(), number => book.piece(number)).join("")
  expect text.bytes.all(byte => byte is ' '..='~' | '\n' | '\x0c')
  all_pages = text.split('\x0c').map(page => page.lines().map(line => "{line}"))
  for at, page in all_pages {
    expect page.size <= 60 and page.all(line => line.size <= 72)
    expect page[0].ends_with(" Page {at + 1}")
  }

  var seen = Set<(Side, Layout)>(), difficulties = List<Int>()
  for number in 1..=count {
    (side, answer, difficulty) = check_puzzle(all_pages, number)
    expect not seen.has((side, answer))
    seen.extend(plain.images(side, answer).map(image => (side, image)))
    difficulties.push(difficulty)
  }

  expect difficulties.is_sorted() and not text.contains("PUZZLE {count + 1}")
}

test "a booklet of every level keeps all of the rules" {
  set_time_limit(120s)
  check_booklet(15, Level.all, u64(each(0..4)))
}

test "so does one with a single puzzle" { check_booklet(1, [:beginner], 0) }

test "so does one whose hints run over many pages" {
  set_time_limit(120s)
  check_booklet(20, [:expert], 5)
}

test "so does one whose sections are printed in several pieces" {
  set_time_limit(120s)
  expect Booklet(collection.gather(67, [:easy, :medium], 6), "").piece_count() > 6
  check_booklet(each(32, 33, 67), [:easy, :medium], 6)
}
