// Breaks text into numbered pages. At 10 characters and 6 lines to the inch, they fit A4 and
// Letter.
part proofs/pages

import ./paper { Cursor, is_lines, is_plain }

pub const width = 72
pub const height = 60

// Each page begins with its section's title, a rule and a blank line.
const body_height = height - 3

const spaces: Words = " ".repeat(width)

// Text that stays on one line, and takes a column for each byte.
pub type Words = Text where it.bytes.all(byte => ' ' <= byte <= '~')

// The second line of a page.
pub type Rule = Words where it.size == width

pub fn rule_with(label: Str?, title: Str?) -> Rule {
  // Neither is cut short or written over to make room for the other.
  claim if label is some(words) {
    result.bytes.starts_with("== ".bytes + words.bytes + " =".bytes)
  }

  claim if title is some(words) {
    result.bytes.ends_with(" ".bytes + words.bytes + " ==".bytes)
  }

  start = if label is some(words) { "== {words} =" } else { "" }
  end = if title is some(words) { " {words} ==" } else { "" }
  start.pad_end(width - end.size, '=') + end
}

// Lines that have to stay on one page.
pub type Paragraph { pub readonly text: Text = "", pub readonly height: Size = 0 }
  // It's as tall as it says, and no line is too wide.
  claim is_lines(@text, @height)

pub fn Paragraph.new() -> Paragraph { Paragraph {} }

pub fn Paragraph.of(lines: [Text]) -> Paragraph {
  var paragraph = Paragraph.new()
  for line in lines {
    words: Words = line
    paragraph.add_line((edit text) => text.add(words))
  }

  paragraph
}

pub fn Paragraph.lines(self) -> List<Text> { @text.lines().map(line => "{line}") }

pub inline fn Paragraph.clear(edit self) {
  proof paper.nothing_is_no_lines()
  @text.clear()
  @height = 0
}

// Whether the text is an earlier one, and then some plain words.
pub spec fn adds_words(earlier: [u8], text: [u8]) -> Bool {
  earlier.size <= text.size and every at, byte in text {
    if at < earlier.size { byte == earlier[at] } else { ' ' <= byte <= '~' }
  }
}

// `write` appends one line, without its line feed.
pub inline fn Paragraph.add_line(edit self, write: fn(edit Text)) {
  spec earlier = @text
  start = @text.size
  write(edit @text)
  if @text.size - start > width { panic("a line is wider than the page") }
  proof opens_a_line(earlier, @text, @height)
  proof ends_a_line(@text, start, @height)
  @text.push('\n')
  @height += 1
}

// The same, but a long line is broken at its spaces, and the later parts are indented this far.
pub inline fn Paragraph.add_wrapped(edit self, indent: Size, write: fn(edit Text)) {
  start = @text.size
  write(edit @text)
  proof ends_a_line(@text, start, @height)
  if @text.size - start > width { wrap_from(edit @text, edit @height, start, indent) }
  @text.push('\n')
  @height += 1
}

fn wrap_from(edit text: Text, edit lines: Size, first: Size, indent: Size) {
  proved require has_open_line(text, first, lines)
  claim is_lines(text.bytes + ['\n'], lines + 1)

  var start = first
  while text.size - start > width {
    // All that comes before `start` is whole lines that fit.
    invariant has_open_line(text, start, lines)

    space = text.bytes[start + indent..start + width + 1].find_last(' ')
      else panic("a word is wider than the page")
    at = start + indent + space
    margin = spaces[..indent]
    proof breaks_a_line(text, start, lines, at, margin)
    text.replace_range(at, at + 1, "\n{margin}")
    start = at + 1
    lines += 1
  }

  proof ends_a_line(text, start, lines)
}

// Breaks text at its spaces. The first line begins with `lead`, and the others are indented to
// match.
pub fn wrap(lead: Str, words: Str) -> Paragraph {
  var paragraph = Paragraph.new()
  line: Words = "{lead}{words}"
  paragraph.add_wrapped(lead.size, (edit text) => text.add(line))
  paragraph
}

// How far a section has got: its page, counted from 0, and the lines of that page that are used.
// A section is made of entries, each of which has a heading and some paragraphs.
pub data Place { page: Size = 0, used: Size = 0 }
  where used <= body_height and (page == 0 or used > 0)

// Where this place is on paper, in a section that begins on this page.
pub spec fn Place.cursor(self, first_page: Int) -> Cursor {
  Cursor { page: first_page + @page, line: 3 + @used }
}

// Whether printing can carry on at this place from the cursor. A section begins a new page.
pub spec fn Place.is_next(self, first_page: Int, cursor: Cursor) -> Bool {
  if @used > 0 { return cursor == @cursor(first_page) }
  if first_page <= 1 { return cursor == Cursor { page: first_page } }
  cursor.page == first_page - 1 and not cursor.is_spoiled
}

// Whether the text takes the paper from one place to the other, and spoils no page on the way.
pub spec fn runs(text: [u8], first_page: Int, from: Place, to: Place) -> Bool {
  opaque

  every cursor: Cursor {
    if from.is_next(first_page, cursor) { cursor.after(text) == to.cursor(first_page) }
  }
}

// Moves past a paragraph. An entry can run on to the next page between its paragraphs, and its
// heading is then repeated. A heading stays with the paragraph below it, and has a blank line above
// it unless it's at the top.
pub inline fn Place.pass(edit self, lines: Size, begins_entry: Bool) {
  require lines < body_height
  claim self == (old self).after(lines, begins_entry)

  needed = lines + Int(begins_entry) + Int(begins_entry and @used > 0)
  if @used + needed <= body_height {
    @used += needed
  } else {
    self = Place { page: @page + 1, used: lines + 1 }
  }
}

// Where `pass` goes. If that would panic, this stays put.
pub spec fn Place.after(self, lines: Int, begins_entry: Bool) -> Place {
  opaque

  if not (0 <= lines < body_height) { return self }
  used = @used + lines + if not begins_entry { 0 } else if @used == 0 { 1 } else { 2 }
  if used <= body_height { return Place { page: @page, used } }
  page = Size.of(@page + 1) else return self
  Place { page, used: lines + 1 }
}

pub type PageNumber = Size where it >= 1

// Prints a section, or a run of its entries. Pages are numbered from 1, with a form feed between
// them.
pub type Printer {
  title: Words,
  rule: Rule,
  pub readonly first_page: PageNumber,
  pub readonly from: Place,
  pub readonly place: Place,
  pub readonly text: Text,
}
  claim runs(@text, @first_page, @from, @place)

// Carries on from this place, in a section that begins on this page of the booklet. Only the memory
// of `buffer` is used.
pub fn Printer.new(
  take title: Words,
  take rule: Rule,
  first_page: PageNumber,
  from: Place = Place {},
  take buffer: Text = "",
) -> Printer {
  claim result.first_page == first_page and result.from == from and result.place == from

  buffer.clear()
  if from.used == 0 { begin_page(edit buffer, title, rule, first_page) }
  Printer { title, rule, first_page, from, place: from, text: buffer }
}

const continued = " (continued)"

// Whether a heading fits on its line, even when it's repeated.
pub spec fn is_heading(heading: [u8]) -> Bool {
  is_plain(heading) and heading.size + continued.size <= width
}

pub inline fn Printer.add(edit self, heading: Str, paragraph: Paragraph, begins_entry: Bool) {
  proved require is_heading(heading)
  claim @carries_on(old self)
  claim @place == (old @place).after(paragraph.height, begins_entry)
  claim if begins_entry { @shows(heading, @first_page + @place.page) }

  before = @place
  @place.pass(paragraph.height, begins_entry)
  is_new_page = @place.page != before.page
  if is_new_page {
    begin_page(edit @text, @title, @rule, @first_page + @place.page)
  } else if begins_entry and before.used > 0 {
    add_line(edit @text, "", "")
  }

  if begins_entry {
    add_line(edit @text, heading, "")
  } else if is_new_page {
    add_line(edit @text, heading, continued)
  }

  spec headed = @text
  spec top = Place { page: @place.page, used: @place.used - paragraph.height }
  prove runs(headed, @first_page, @from, top)

  @text.add(paragraph.text)
}

// Whether this is the earlier printer, with only more text added.
pub spec fn Printer.carries_on(self, earlier: Printer) -> Bool {
  @first_page == earlier.first_page
    and @from == earlier.from
    and earlier.text.bytes.is_prefix_of(@text)
}

// Whether the text that's been printed has this line on this page.
pub spec fn Printer.shows(self, line: [u8], page: Int) -> Bool {
  shows(@text, @first_page, @from, line, page)
}

pub spec fn shows(text: [u8], first_page: Int, from: Place, line: [u8], page: Int) -> Bool {
  opaque

  every cursor: Cursor {
    if from.is_next(first_page, cursor) { cursor.finds(text, line, page) }
  }
}

inline fn add_line(edit text: Text, words: Str, more: Str) {
  proved require is_plain(words), is_plain(more), words.size + more.size <= width
  claim text.bytes == (old text).bytes + (words.bytes + more.bytes) + ['\n']
  claim moves_down(old text, text, 1)

  proof line_moves_down(text, words.bytes + more.bytes)
  text.add(words)
  text.add(more)
  text.push('\n')
}

fn begin_page(edit text: Text, title: Words, rule: Rule, number: Int) {
  claim (old text).bytes.is_prefix_of(text)
  claim turns_the_page(old text, text, number)

  proof paper.feeds_a_page(text)
  if number > 1 { text.push('\x0c') }
  corner = "Page {number}"
  add_line(edit text, "{title}{spaces[..width - title.size - corner.size]}", corner)
  add_line(edit text, rule, "")
  add_line(edit text, "", "")
}

pub fn Printer.finish(take self) -> Text { take @text }

pub type Heading = Words where it.size + continued.size <= width

pub data Entry { heading: Heading, paragraphs: List<Paragraph> }

// The printed pages of one or more sections that are short enough to make all at once.
pub data Printout { text: Text, page_count: Size }

// Whether the printout fills its pages from this one on, and spoils none of them.
pub spec fn Printout.fills(self, first_page: Int) -> Bool {
  @page_count > 0 and every cursor: Cursor {
    end = cursor.after(@text)
    if Place {}.is_next(first_page, cursor) {
      end.page == first_page + @page_count - 1 and not end.is_spoiled
    }
  }
}

pub fn Printout.new(title: Str, rule: Rule, first_page: PageNumber, entries: [Entry]) -> Printout {
  claim result.fills(first_page)

  var printer = Printer.new(title, rule, first_page)
  for entry in entries {
    for at, paragraph in entry.paragraphs { printer.add(entry.heading, paragraph, at == 0) }
  }

  Printout { page_count: printer.place.page + 1, text: printer.finish() }
}

pub fn Printout.followed_by(self, next: Printout) -> Printout {
  claim every page: PageNumber {
    if @fills(page) and next.fills(page + @page_count) { result.fills(page) }
  }

  Printout { text: @text + next.text, page_count: @page_count + next.page_count }
}
