// Breaks text into numbered pages. At 10 characters and 6 lines to the inch, they fit A4 and
// Letter.

pub const width = 72
pub const height = 60

// Each page begins with its section's title, a rule and a blank line.
const body_height = height - 3

const spaces: Text = " ".repeat(width)
const rule: Text = "=".repeat(width)

// Lines that have to stay on one page. Each ends with a line feed, and none is too wide.
pub type Paragraph { pub readonly text: Text = "", pub readonly height: Size = 0 }

pub fn Paragraph.new() -> Paragraph { Paragraph {} }

pub fn Paragraph.of(lines: [Text]) -> Paragraph {
  var paragraph = Paragraph {}
  for line in lines { paragraph.add_line((edit text) => text.add(line)) }
  paragraph
}

pub inline fn Paragraph.clear(edit self) {
  @text.clear()
  @height = 0
}

// `write` appends one line, without its line feed.
pub inline fn Paragraph.add_line(edit self, write: fn(edit Text)) {
  start = @text.size
  write(edit @text)
  if @text.size - start > width { panic("a line is wider than the page") }
  @text.push('\n')
  @height += 1
}

// The same, but a long line is broken at its spaces, and the later parts are indented this far.
pub inline fn Paragraph.add_wrapped(edit self, indent: Size, write: fn(edit Text)) {
  start = @text.size
  write(edit @text)
  if @text.size - start > width { @wrap_from(start, indent) }
  @text.push('\n')
  @height += 1
}

fn Paragraph.wrap_from(edit self, first: Size, indent: Size) {
  var start = first
  while @text.size - start > width {
    space = @text.bytes[start + indent..start + width + 1].find_last(' ')
      else panic("a word is wider than the page")
    at = start + indent + space
    @text.replace_range(at, at + 1, "\n{spaces[..indent]}")
    start = at + 1
    @height += 1
  }
}

// Breaks text at its spaces. The first line begins with `lead`, and the others are indented to
// match.
pub fn wrap(lead: Str, words: Str) -> Paragraph {
  var paragraph = Paragraph {}
  paragraph.add_wrapped(lead.size, (edit text) => text.add("{lead}{words}"))
  paragraph
}

// How far a section has got: its page, counted from 0, and the lines of that page that are used.
// A section is made of entries, each of which has a heading and some paragraphs.
pub data Place { page: Size = 0, used: Size = 0 }

// Moves past a paragraph. An entry can run on to the next page between its paragraphs, and its
// heading is then repeated. A heading stays with the paragraph below it, and has a blank line above
// it unless it's at the top.
pub inline fn Place.pass(edit self, lines: Size, begins_entry: Bool) {
  require lines < body_height

  needed = lines + Int(begins_entry) + Int(begins_entry and @used > 0)
  if @used + needed <= body_height {
    @used += needed
  } else {
    self = Place { page: @page + 1, used: lines + 1 }
  }
}

// Prints a section, or a run of its entries. Pages are numbered from 1, with a form feed between
// them.
pub type Printer { title: Str, first_page: Size, pub readonly place: Place, text: Text }

// Carries on from this place, in a section that begins on this page of the booklet. What it
// prints is added to `text`.
pub fn Printer.new(
  title: Str,
  first_page: Size,
  place: Place = Place {},
  take text: Text = "",
) -> Printer {
  var printer = Printer { title, first_page, place, text }
  if place.used == 0 { printer.begin_page() }
  printer
}

pub inline fn Printer.add(edit self, heading: Str, paragraph: Paragraph, begins_entry: Bool) {
  before = @place
  @place.pass(paragraph.height, begins_entry)
  if @place.page != before.page {
    @begin_page()
    @text.add(heading)
    @text.add(if begins_entry { "\n" } else { " (continued)\n" })
  } else if begins_entry {
    if before.used > 0 { @text.push('\n') }
    @text.add("{heading}\n")
  }

  @text.add(paragraph.text)
}

fn Printer.begin_page(edit self) {
  number = @first_page + @place.page
  if number > 1 { @text.push('\x0c') }
  gap = width - @title.size - "Page ".size - (u64(number).ilog10() + 1)
  @text.add("{@title}{spaces[..gap]}Page {number}\n{rule}\n\n")
}

pub fn Printer.finish(take self) -> Text { take @text }

pub data Entry { heading: Text, paragraphs: List<Paragraph> }

// A section that's short enough to print all at once.
pub data Section { text: Text, page_count: Size }

pub fn Section.new(title: Str, first_page: Size, entries: [Entry]) -> Section {
  var printer = Printer.new(title, first_page)
  for entry in entries {
    for at, paragraph in entry.paragraphs { printer.add(entry.heading, paragraph, at == 0) }
  }

  Section { page_count: printer.place.page + 1, text: printer.finish() }
}
