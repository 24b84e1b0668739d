// Breaks text into numbered pages. At 10 characters and 6 lines to the inch, they fit A4 and
// Letter.
part proofs/pages

import ./paper { Cursor, is_lines, is_plain }

pub const width = 72
pub const height = 60

// Each page begins with its section's title, a rule and a blank line.
const body_height = height - 3

const spaces: Words = " ".repeat(width)
const rule: Words = "=".repeat(width)

// Text that stays on one line, and takes a column for each byte.
pub type Words = Text where it.bytes.all(byte => ' ' <= byte <= '~')

// Lines that have to stay on one page.
pub type Paragraph { pub readonly text: Text = "", pub readonly height: Size = 0 }
  // It's as tall as it says, and no line is too wide.
  claim is_lines(@text, @height)

pub fn Paragraph.new() -> Paragraph {
  proof paper.nothing_is_no_lines()
  Paragraph {}
}

pub fn Paragraph.of(lines: [Text]) -> Paragraph {
  var paragraph = Paragraph.new()
  for line in lines {
    words: Words = line
    paragraph.add_line((edit text) => text.add(words))
  }

  paragraph
}

pub inline fn Paragraph.clear(edit self) {
  proof paper.nothing_is_no_lines()
  @text.clear()
  @height = 0
}

// Whether the text is an earlier one, and then some plain words.
pub spec fn adds_words(earlier: [u8], text: [u8]) -> Bool {
  earlier.size <= text.size and every at, byte in text {
    if at < earlier.size { byte == earlier[at] } else { ' ' <= byte <= '~' }
  }
}

// `write` appends one line, without its line feed.
pub inline fn Paragraph.add_line(edit self, write: fn(edit Text)) {
  spec earlier = @text
  start = @text.size
  write(edit @text)
  if @text.size - start > width { panic("a line is wider than the page") }
  proof opens_a_line(earlier, @text, @height)
  proof ends_a_line(@text, start, @height)
  @text.push('\n')
  @height += 1
}

// The same, but a long line is broken at its spaces, and the later parts are indented this far.
pub inline fn Paragraph.add_wrapped(edit self, indent: Size, write: fn(edit Text)) {
  spec earlier = @text
  start = @text.size
  write(edit @text)
  proof opens_a_line(earlier, @text, @height)
  proof ends_a_line(@text, start, @height)
  if @text.size - start > width { wrap_from(edit @text, edit @height, start, indent) }
  @text.push('\n')
  @height += 1
}

fn wrap_from(edit text: Text, edit lines: Size, first: Size, indent: Size) {
  proved require has_open_line(text, first, lines)
  claim is_lines(text.bytes + ['\n'], lines + 1)

  var start = first
  while text.size - start > width {
    invariant has_open_line(text, start, lines)

    space = text.bytes[start + indent..start + width + 1].find_last(' ')
      else panic("a word is wider than the page")
    at = start + indent + space
    margin = spaces[..indent]
    proof breaks_a_line(text, start, lines, at, margin)
    text.replace_range(at, at + 1, "\n{margin}")
    start = at + 1
    lines += 1
  }

  proof ends_a_line(text, start, lines)
}

// Breaks text at its spaces. The first line begins with `lead`, and the others are indented to
// match.
pub fn wrap(lead: Str, words: Str) -> Paragraph {
  var paragraph = Paragraph.new()
  line: Words = "{lead}{words}"
  paragraph.add_wrapped(lead.size, (edit text) => text.add(line))
  paragraph
}

// How far a section has got: its page, counted from 0, and the lines of that page that are used.
// A section is made of entries, each of which has a heading and some paragraphs.
pub data Place { page: Size = 0, used: Size = 0 }

// Moves past a paragraph. An entry can run on to the next page between its paragraphs, and its
// heading is then repeated. A heading stays with the paragraph below it, and has a blank line above
// it unless it's at the top.
pub inline fn Place.pass(edit self, lines: Size, begins_entry: Bool) {
  require lines < body_height

  needed = lines + Int(begins_entry) + Int(begins_entry and @used > 0)
  if @used + needed <= body_height {
    @used += needed
  } else {
    self = Place { page: @page + 1, used: lines + 1 }
  }
}

// Prints a section, or a run of its entries. Pages are numbered from 1, with a form feed between
// them.
pub type Printer { title: Str, first_page: Size, pub readonly place: Place, text: Text }

// Carries on from this place, in a section that begins on this page of the booklet. What it
// prints is added to `text`.
pub fn Printer.new(
  title: Str,
  first_page: Size,
  place: Place = Place {},
  take text: Text = "",
) -> Printer {
  var printer = Printer { title, first_page, place, text }
  if place.used == 0 { printer.begin_page() }
  printer
}

pub inline fn Printer.add(edit self, heading: Str, paragraph: Paragraph, begins_entry: Bool) {
  before = @place
  @place.pass(paragraph.height, begins_entry)
  if @place.page != before.page {
    @begin_page()
    @text.add(heading)
    @text.add(if begins_entry { "\n" } else { " (continued)\n" })
  } else if begins_entry {
    if before.used > 0 { @text.push('\n') }
    @text.add("{heading}\n")
  }

  @text.add(paragraph.text)
}

fn Printer.begin_page(edit self) {
  number = @first_page + @place.page
  if number > 1 { @text.push('\x0c') }
  gap = width - @title.size - "Page ".size - (u64(number).ilog10() + 1)
  @text.add("{@title}{spaces[..gap]}Page {number}\n{rule}\n\n")
}

pub fn Printer.finish(take self) -> Text { take @text }

pub data Entry { heading: Text, paragraphs: List<Paragraph> }

// A section that's short enough to print all at once.
pub data Section { text: Text, page_count: Size }

pub fn Section.new(title: Str, first_page: Size, entries: [Entry]) -> Section {
  var printer = Printer.new(title, first_page)
  for entry in entries {
    for at, paragraph in entry.paragraphs { printer.add(entry.heading, paragraph, at == 0) }
  }

  Section { page_count: printer.place.page + 1, text: printer.finish() }
}
