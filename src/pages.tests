type Height = Int where 1 <= it < body_height

// Each line says which entry and paragraph it's from.
fn entries_of(heights: [(Height, List<Height>)]) -> List<Entry> {
  List.filled_by(heights.size, n => {
    (first, rest) = heights[n]
    all = [first] + rest
    paragraphs = List.filled_by(all.size, at => List.filled(all[at], "line {n} {at}"))
    Entry { heading: "Entry {n}.", paragraphs }
  })
}

test "no line is lost, no paragraph is split and no page overflows" (
  heights: List<(Height, List<Height>)>,
) {
  entries = entries_of(heights)
  section = Section.new("Title", entries)
  text = print([section])
  pages = text.split('\x0c').map(page => page.lines())
  expect pages.size == section.page_count() and pages.all(page => page.size <= 60)
  expect pages.flat_map(page => page.filter(line => line.starts_with("line"))).join("\n")
    == entries.flat_map(entry => entry.paragraphs.flat_map(lines => lines)).join("\n")
  for n, entry in entries {
    expect pages[section.starts[n]].has(entry.heading)
    for lines in entry.paragraphs { expect pages.count(page => page.has(lines[0])) == 1 }
  }
}

test "an entry that runs on has its heading again" {
  text = print([Section.new("Title", entries_of([(body_height - 1, [1])]))])
  expect text.ends_with("Page 2\n{"=".repeat(72)}\n\nEntry 0. (continued)\nline 0 1\n")
}

test "each section starts a page, and the numbers run on" {
  text = print([Section.new("One", []), Section.new("Two", [])])
  expect text.split('\x0c').map(page => page.lines()[0].words().list().join(" "))
    == ["One Page 1", "Two Page 2"]
}

test "wrapped lines fill the width and no more" {
  expect wrap("1. ", "{"a".repeat(67)} b c") == ["1. {"a".repeat(67)} b", "   c"]
}
