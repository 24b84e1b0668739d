// The plain way to make pages, which the fast one has to match. It holds every line of every page.
import unicode/wrapping

const width = 72
const height = 60

// Each page begins with its section's title, a rule and a blank line.
const body_height = height - 3

// Lines that have to stay on one page.
pub type Paragraph = List<Text>

// An entry can run on to the next page between its paragraphs, and its heading is then repeated.
pub data Entry { heading: Text, paragraphs: List<Paragraph> }

// A part of the booklet that has pages of its own. `starts` has the page on which each entry
// begins, counted from 0.
pub type Section { title: Text, pages: List<List<Text>>, pub readonly starts: List<Size> }

pub fn Section.new(take title: Text, entries: [Entry]) -> Section {
  var section = Section { title, pages: [[]], starts: [] }
  for entry in entries {
    for at, paragraph in entry.paragraphs {
      if at == 0 {
        section.begin_entry(entry.heading, paragraph)
        section.starts.push(section.pages.size - 1)
      } else if paragraph.size <= section.room() {
        section.write(paragraph)
      } else {
        section.pages.push([])
        section.begin_entry("{entry.heading} (continued)", paragraph)
      }
    }
  }

  section
}

pub fn Section.page_count(self) -> Size { @pages.size }

fn Section.room(self) -> Int { body_height - @pages[@pages.size - 1].size }

// Keeps a heading on the same page as the paragraph below it.
fn Section.begin_entry(edit self, heading: Str, paragraph: [Text]) {
  if @room() < body_height {
    if paragraph.size + 2 <= @room() { @write([""]) } else { @pages.push([]) }
  }

  @write([heading])
  @write(paragraph)
}

fn Section.write(edit self, lines: [Text]) {
  require lines.size <= @room(), lines.all(line => line.size <= width)

  @pages[@pages.size - 1].extend(lines)
}

// Numbers the pages from 1, and puts a form feed between them.
pub fn print(sections: [Section]) -> Text {
  var text = "", number = 0
  for section in sections {
    for page in section.pages {
      number += 1
      if number > 1 { text.push('\x0c') }
      corner = "Page {number}"
      text.add("{section.title.pad_end(width - corner.size)}{corner}\n{"=".repeat(width)}\n\n")
      for line in page { text.add("{line}\n") }
    }
  }

  text
}

// Breaks text at its spaces. The first line begins with `lead`, and the others are indented to
// match.
pub fn wrap(lead: Str, text: Str) -> Paragraph {
  var lines = Paragraph()
  for row in wrapping.at_spaces(text, F64(width - lead.size), word => F64(word.size)) {
    lines.push(if lines.is_empty() { "{lead}{row}" } else { "{" ".repeat(lead.size)}{row}" })
  }

  lines
}
