// These tests read a printed booklet as a solver would, and check it with the plain rules alone.
import ./beams { Clue }
import ./grid { Direction, Gate, Layout, Side }
import ./levels { Level }
import ./marks { Marks }
import ./mixes { Mix }
import ./orders { Request, Week }
import ./plain
import ./plain_routes

// A layout, and the squares of it that are known.
type Case = (Layout, u64)

// `crossed_out` has the routes that hints have ruled out so far, by their beams and bounces.
type Printed { side: Side, clues: Map<Text, Clue>, crossed_out: List<(Clue, List<u8>)> = [] }

// What README.md and NOTES.md promise of each grade. `hardest` is the cost of its hardest method.
table Grade | side: Int | hardest: Int {
  beginner  | 4         | 1
  easy      | 5         | 1
  medium    | 6         | 5
  hard      | 7         | 15
  expert    | 8         | 15
}

// What a step adds to the difficulty.
data Cost { method: Int, trials: Int }

fn first_word(page: [Text]) -> Text { "{page[0].cut(' ').0}" }

// Returns the lines under a puzzle's heading on this page, and on those that it runs on to.
fn entry_on(all_pages: [List<Text>], page_number: Int, number: Int) -> List<Text> {
  var lines = List<Text>(), heading = "PUZZLE {number}"
  expect all_pages[page_number - 1].has(heading)
  for page in all_pages[page_number - 1..] {
    at = page.find(heading) else break
    below = page[at + 1..]
    lines.extend(below[..below.find_where(line => line.starts_with("PUZZLE ")) else below.size])
    heading = "PUZZLE {number} (continued)"
  }

  lines.filter(line => not line.is_empty())
}

fn numbers_in(line: Str) -> List<Int> {
  line.words().filter_map(word => word.trim_chars(ascii_set(".,")).to_int())
}

fn read_grid(lines: [Text]) -> Printed {
  side = Side.of(lines[0].words().count()) else panic("the first line names the columns")
  var ends = Map<Text, List<Gate>>()
  for line in 0..side {
    row = lines[3 + 2 * line]
    places: List<(Direction, Text)> = [
      (:north, lines[1].pad_end(72)[8 + 4 * line..12 + 4 * line]),
      (:south, (lines.get(3 + 2 * side) else "").pad_end(72)[8 + 4 * line..12 + 4 * line]),
      (:west, row[4..8]),
      (:east, row[9 + 4 * side..]),
    ]

    for (edge, label) in places {
      if not label.is_blank() {
        ends.get_or_insert(label.trim(), []).push(Gate { edge, line })
      }
    }
  }

  var clues = Map<Text, Clue>()
  for label, gates in ends {
    expect gates.size == 2 and not clues.has(label[..1])
    clues[label[..1]] = Clue { entry: gates[0], exit: gates[1], bounces: numbers_in(label[1..])[0] }
  }

  Printed { side, clues }
}

// Splits a list of hints at their numbers, and joins up each one's lines.
fn read_steps(lines: [Text]) -> List<Text> {
  var steps = List<Text>()
  for line in lines {
    if not line.starts_with("    ") {
      expect numbers_in(line[..4]) == [steps.size + 1]
      steps.push("")
    }

    steps[steps.size - 1].add("{line[4..].trim()} ")
  }

  steps
}

fn square_named(word: Str) -> u64? {
  if word.size < 2 or word[0] is not 'a'..='h' or word[1] is not '1'..='8' { return none }
  plain.bit(Int(word[1] - '1'), Int(word[0] - 'a'))
}

// Does what a third hint says.
fn write_in(edit pencilled: Case, step: Str) {
  var symbol = ""
  for word in step.words() {
    if word == "/" or word == `\` or word == "Dot" { symbol = word }
    square = square_named(word) else continue
    expect pencilled.1 & square == 0
    pencilled.1 |= square
    if symbol == "/" { pencilled.0.rising |= square }
    if symbol == `\` { pencilled.0.falling |= square }
  }
}

fn Printed.route_in(self, case: Case, clue: Clue) -> (Clue, List<u8>) {
  (clue, plain.bounce_squares(@side, case.0, clue.entry))
}

fn Printed.cases(self, beam: Str, before: Case) -> List<Case> {
  clue = @clues.get(beam) else panic("a hint names a beam that isn't shown")
  all = plain.completions(@side, clue, before.0, before.1)
  all.filter(case => not @crossed_out.has(@route_in(case, clue)))
}

// Checks that a beam's routes can be listed by hand, and returns the mirrors that are pencilled in.
fn Printed.trials(self, beam: Str, before: Case) -> Int {
  marks = Marks { layout: before.0, settled: before.1 }
  found = plain_routes.find(@side, @clues[beam], marks, 30) else panic("that's too much work")
  expect found.all.size <= 4
  found.trials
}

// Reads words such as "the top of column c".
fn gate_named(name: Str) -> Gate {
  match name.words().list() {
    ["the", "top", "of", "column", letter] => Gate { edge: :north, line: letter[0] - 'a' }
    ["the", "bottom", "of", "column", letter] => Gate { edge: :south, line: letter[0] - 'a' }
    ["the", "left", "of", "row", digit] => Gate { edge: :west, line: digit[0] - '1' }
    ["the", "right", "of", "row", digit] => Gate { edge: :east, line: digit[0] - '1' }
    else => panic("that isn't a place on the border")
  }
}

// Checks that a second hint's words on one beam give each of its routes once, from the end that
// they name. Returns the routes in the order that they're printed.
fn Printed.listed(self, beam: Str, before: Case, listing: Str) -> List<Case> {
  rest = listing.strip_prefix("{beam}, from ") else panic("it's about another beam")
  (name, some(list)) = rest.cut(',') else panic("it doesn't say where the beam goes")
  start = gate_named(name)
  expect start == @clues[beam].entry or start == @clues[beam].exit

  cases = @cases(beam, before)
  items = list.split('(').list()[Int(cases.size > 1)..]
  var found = List<Case>()
  for at, item in items {
    expect cases.size == 1 or item.starts_with("{at + 1}) ")
    path = item.words().filter_map(square_named).map(square => u8(square.trailing_zeros()))
    expect path.is_empty() == item.contains("goes straight across")
    route = cases.first_where(case => plain.bounce_squares(@side, case.0, start) == path)
      else panic("a route is listed that the beam can't take")
    expect not found.has(route)
    found.push(route)
  }

  expect found.size == cases.size
  found
}

// Checks one step, given its three hints, and pencils it in.
fn Printed.take_step(edit self, edit pencilled: Case, first: Str, second: Str, third: Str) -> Cost {
  words = first.words().list()
  (lists, crossing_out) = second.cut_text("Cross out ")
  listings = lists.split_text("Beam ").list()
  expect listings[0] == "" and listings.size == 2 + Int(words.has("Can"))
  expect (crossing_out is not none) == words.has("Can")

  var cases = @listed(words[1], pencilled, listings[1])
  expect cases.size == if first.contains("only one route") { 1 } else { numbers_in(first)[0] }
  var cost = Cost {
    method: if cases.size == 1 { 1 } else { 5 },
    trials: @trials(words[1], pencilled),
  }

  if words.find("Can") is some(at) and crossing_out is some(sentence) {
    other = words[at + 2]
    _ = @listed(other, pencilled, listings[2])
    cost = Cost { method: 15, trials: cost.trials + @trials(other, pencilled) }
    expect sentence.starts_with("{words[1]}'s (") and sentence.contains(" leave {other} no route.")
    open = cases.filter(case => not @cases(other, case).is_empty())
    expect sentence.count("(") == cases.size - open.size
    for place, case in cases {
      expect sentence.contains("({place + 1})") != open.has(case)
      if not open.has(case) { @crossed_out.push(@route_in(case, @clues[words[1]])) }
    }

    cases = open
  }

  write_in(edit pencilled, third)
  (written, known) = pencilled
  expect not cases.is_empty()
  var agreed = ~u64(0)
  for (layout, seen) in cases {
    agreed &= seen & ~(layout.rising ^ cases[0].0.rising) & ~(layout.falling ^ cases[0].0.falling)
    expect Layout { rising: layout.rising & known, falling: layout.falling & known } == written
  }

  // Someone who stops at the second hint ends up with the same marks as someone who reads the
  // third.
  expect known == agreed
  cost
}

// Solves one puzzle from its hints, and returns its side, its answer and its difficulty.
fn check_puzzle(all_pages: [List<Text>], number: Int) -> (Side, Layout, Int) {
  page = all_pages.find_where(lines => lines.has("PUZZLE {number}")) else panic("it's missing")
  expect first_word(all_pages[page]) == "PUZZLES"
  lines = entry_on(all_pages, page + 1, number)
  [difficulty, mirror_count] = numbers_in(lines[0]) else panic("expected two numbers")
  references = numbers_in(lines[1])
  expect references.map(n => first_word(all_pages[n - 1]))
    == ["FIRST", "SECOND", "THIRD", "ANSWERS"]

  // Nothing is given away beside the puzzle, or by a first hint.
  var puzzle = read_grid(lines[2..])
  expect lines.size <= 2 * puzzle.side + 6
  expect not lines.any(line => line.contains("/") or line.contains(`\`))
  stages = references[..3].map(n => read_steps(entry_on(all_pages, n, number)))
  expect stages.all(steps => steps.size == stages[0].size)
  var pencilled: Case = (Layout {}, 0), costs = List<Cost>()
  for at, first in stages[0] {
    expect first.words().filter_map(square_named).is_empty()
    costs.push(puzzle.take_step(edit pencilled, first, stages[1][at], stages[2][at]))
  }

  grade = Grade.from_name(lines[0].cut(',').0.lower_ascii()) else panic("that isn't a grade")
  expect puzzle.side == grade.side and costs.map(cost => cost.method).max() == grade.hardest
  expect difficulty == costs.sum(cost => cost.method + cost.trials)

  // Every step was forced and no square is left, so there can be no other answer.
  rows = entry_on(all_pages, references[3], number)[1..].map(row => row[4..].replace(" ", ""))
  answer = plain.layout(rows.join(" "))
  expect pencilled.0 == answer and pencilled.1.count_ones() == puzzle.side * puzzle.side
  expect plain.fits(puzzle.side, answer, puzzle.clues.values())
  expect (answer.rising | answer.falling).count_ones() == mirror_count
  (puzzle.side, answer, difficulty)
}

fn booklet_for(order: Order) -> Booklet { Booklet(collection.gather(order), order) }

fn pages_of(book: Booklet) -> List<List<Text>> {
  text = List.filled_by(book.piece_count(), number => book.piece(number)).join("")
  expect text.bytes.all(byte => byte is ' '..='~' | '\n' | '\x0c')
  text.split('\x0c').map(page => page.lines().map(line => "{line}"))
}

fn check_booklet(count: mixes.Count, from: Level, to: Level, seed: u64) {
  check_order(Order { request: :even(count, from, to), seed }, count)
}

fn check_order(order: Order, count: Size) {
  all_pages = pages_of(booklet_for(order))
  for at, page in all_pages {
    expect page.size <= 60 and page.all(line => line.size <= 72)
    expect page[0].ends_with(" Page {at + 1}")
  }

  // Each section has a run of pages to itself, with every puzzle once and in order.
  runs = all_pages.chunks_by(page => first_word(page)).list()
  expect runs.map(run => first_word(run[0]))
    == ["MIRROR", "IF", "PUZZLES", "FIRST", "SECOND", "THIRD", "ANSWERS"]
  for run in runs[2..] {
    numbers =
      run.flat_map(page => page.filter_map(line => (try line.strip_prefix("PUZZLE ")).to_int()))
    expect numbers == List.filled_by(count, at => at + 1)
  }

  var seen = Set<(Side, Layout)>(), difficulties = List<Int>()
  for number in 1..=count {
    (side, answer, difficulty) = check_puzzle(all_pages, number)
    expect not seen.has((side, answer))
    seen.extend(plain.images(side, answer).map(image => (side, image)))
    difficulties.push(difficulty)
  }

  expect difficulties.is_sorted()
  expect not all_pages.any(page => page.any(line => line.contains("PUZZLE {count + 1}")))
}

test "a booklet of every level keeps all of the rules" {
  set_time_limit(120s)
  check_booklet(15, :beginner, :expert, u64(each(0..4)))
}

test "so does one with a single puzzle" { check_booklet(1, :beginner, :beginner, 0) }

test "so does one whose hints run over many pages" {
  set_time_limit(120s)
  check_booklet(20, :expert, :expert, 5)
}

test "so does one whose sections are printed in several pieces" {
  set_time_limit(120s)
  expect booklet_for(Order { request: :even(67, :easy, :medium), seed: 6 }).piece_count() > 6
  check_booklet(each(32, 33, 67), :easy, :medium, 6)
}

// The first expert layout that each seed could use has a hint that crosses out a route, and settles
// no square that's in its way.
test "a route that's been crossed out isn't offered again" {
  set_time_limit(120s)
  check_booklet(1, :expert, :expert, u64(each(304, 413)))
}

test "each page of a week names it, and is otherwise as it would be" {
  set_time_limit(120s)
  (mix, seed) = (Mix.even(67, :easy, :medium), u64.max_value())
  usual = pages_of(booklet_for(Order { request: :mixed(mix), seed }))
  week = Week { number: 999, used: Mix {} }
  weekly = pages_of(booklet_for(Order { request: :weekly(mix, week), seed }))
  expect weekly.size == usual.size
  for at, page in weekly {
    expect page[1] == "== Week 999, seed 18446744073709551615 ================================="
    expect usual[at][1] == "=".repeat(72) and page[0] == usual[at][0]
    expect at == 1 or page[2..] == usual[at][2..]
  }
}

test "a later week with an uneven mix keeps all of the rules" {
  set_time_limit(120s)
  week = Week { number: 3, used: Mix { shares: [8, 6, 0, 2, 0] } }
  check_order(Order { request: :weekly(Mix { shares: [4, 3, 0, 1, 0] }, week), seed: 7 }, 8)
}

test "each page has the title, and is otherwise as it would be" {
  set_time_limit(120s)
  mix = Mix { shares: [60, 1, 1, 1, 1] }
  last_week = Request.weekly(mix, Week { number: 999, used: Mix {} })
  (request, title, second_line) = each(
    (
      Request.even(5, :beginner, :expert),
      "C Wing Puzzle Circle",
      "================================================ C Wing Puzzle Circle ==",
    ),
    (
      Request.mixed(mix),
      `== Jo's  "{A}" \ B`,
      `================================================== == Jo's  "{A}" \ B ==`,
    ),
    (last_week, "C", "== Week 999, seed 18446744073709551615 ============================ C =="),
    (
      last_week,
      "Education Wing Puzzle Circle",
      "== Week 999, seed 18446744073709551615 = Education Wing Puzzle Circle ==",
    ),
  )
  order = Order { request, seed: u64.max_value() }
  usual = pages_of(booklet_for(order))
  titled = pages_of(booklet_for(Order { ..order, title }))
  expect titled.size == usual.size
  for at, page in titled {
    end = page.find("TO PRINT THIS BOOKLET AGAIN") else page.size
    expect page[0] == usual[at][0] and page[1] == second_line
    expect page[2..end] == usual[at][2..end] and (at == 1 or page.size == usual[at].size)
  }
}
