import ./plain_pages

type Height = Int where 1 <= it < body_height

// Each line says which entry and paragraph it's from.
fn plain_entries(heights: [(Height, List<Height>)]) -> List<plain_pages.Entry> {
  List.filled_by(heights.size, n => {
    (first, rest) = heights[n]
    all = [first] + rest
    paragraphs = List.filled_by(all.size, at => List.filled(all[at], "line {n} {at}"))
    plain_pages.Entry { heading: "Entry {n}.", paragraphs }
  })
}

fn printout_of(entries: [plain_pages.Entry]) -> Printout {
  Printout.new("Title", rule_with(none, none), 1, entries.map(entry => Entry {
    heading: entry.heading,
    paragraphs: entry.paragraphs.map(lines => Paragraph.of(lines)),
  }))
}

test "no line is lost, no paragraph is split and no page overflows" (
  heights: List<(Height, List<Height>)>,
) {
  entries = plain_entries(heights)
  printout = printout_of(entries)
  pages = printout.text.split('\x0c').map(page => page.lines())
  expect pages.size == printout.page_count and pages.all(page => page.size <= 60)
  expect pages.flat_map(page => page.filter(line => line.starts_with("line"))).join("\n")
    == entries.flat_map(entry => entry.paragraphs.flat_map(lines => lines)).join("\n")
  var place = Place {}
  for entry in entries {
    for at, lines in entry.paragraphs {
      place.pass(lines.size, at == 0)
      expect at > 0 or pages[place.page].has(entry.heading)
      expect pages.count(page => page.has(lines[0])) == 1
    }
  }
}

test "the pages are those of the plain version" (heights: List<(Height, List<Height>)>) {
  entries = plain_entries(heights)
  expect printout_of(entries).text == plain_pages.print([plain_pages.Section.new("Title", entries)])
}

test "an entry that runs on has its heading again" {
  text = printout_of(plain_entries([(body_height - 1, [1])])).text
  expect text.ends_with("Page 2\n{"=".repeat(72)}\n\nEntry 0. (continued)\nline 0 1\n")
}

test "each section starts a page, and the numbers run on" {
  text = Printout.new("One", rule_with(none, none), 1, []).text
    + Printout.new("Two", rule_with(none, none), 2, []).text
  expect text.split('\x0c').map(page => page.lines()[0].words().list().join(" "))
    == ["One Page 1", "Two Page 2"]
}

test "wrapped lines fill the width and no more" {
  expect wrap("1. ", "{"a".repeat(67)} b c") == Paragraph.of(["1. {"a".repeat(67)} b", "   c"])
}

type Indent = Int where 0 <= it <= 10
type WordSize = Int where 1 <= it <= width - 10

test "lines are wrapped as the plain version does" (
  indent: Indent,
  first: WordSize,
  rest: List<WordSize>,
) {
  words = ([first] + rest).map(size => "w".repeat(size)).join(" ")
  lead = " ".repeat(indent)
  expect wrap(lead, words) == Paragraph.of(plain_pages.wrap(lead, words))
}
