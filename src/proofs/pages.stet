// The lemmas behind the claims on Paragraph and Printer.
part of pages

// Whether the text is this many whole lines, and then one from `start` that hasn't been ended.
spec fn has_open_line(text: [u8], start: Int, lines: Int) -> Bool {
  0 <= start <= text.size and is_lines(text[..start], lines) and is_plain(text[start..])
}

proof fn opens_a_line(earlier: [u8], text: [u8], lines: Int) {
  require is_lines(earlier, lines), adds_words(earlier, text)
  claim has_open_line(text, earlier.size, lines)
}

proof fn ends_a_line(text: [u8], start: Int, lines: Int) {
  require has_open_line(text, start, lines)
  claim if text.size - start <= width { is_lines(text + ['\n'], lines + 1) } by {
    paper.adds_a_line(text[..start], lines, text[start..])
  }
}

proof fn breaks_a_line(text: [u8], start: Int, lines: Int, at: Int, margin: [u8]) {
  require has_open_line(text, start, lines), is_plain(margin)
  require start <= at < text.size, at <= start + width

  spec broken = text[..at] + (['\n'] + margin) + text[at + 1..]
  claim has_open_line(broken, at + 1, lines + 1)

  paper.adds_a_line(text[..start], lines, text[start..at])
}

// Whether what's been added to the earlier text is this many whole lines.
spec fn moves_down(earlier: [u8], text: [u8], lines: Int) -> Bool {
  every cursor: Cursor {
    before = cursor.after(earlier)
    if before.column == 0 and before.line + lines <= height {
      cursor.after(text) == Cursor { ..before, line: before.line + lines }
    }
  }
}

// Whether what's been added is the top of the page with this number.
spec fn turns_the_page(earlier: [u8], text: [u8], number: Int) -> Bool {
  every cursor: Cursor {
    before = cursor.after(earlier)
    top = if number > 1 {
      Cursor { page: before.page + 1, is_spoiled: before.is_spoiled }
    } else {
      before
    }

    if top.column == 0 and top.line == 0 { cursor.after(text) == Cursor { ..top, line: 3 } }
  }
}

proof fn line_moves_down(text: [u8], words: [u8]) {
  require is_plain(words), words.size <= width
  claim moves_down(text, text + words + ['\n'], 1)

  paper.adds_a_line([], 0, words)
}

pub proof fn still_shows(earlier: Printer, printer: Printer, line: [u8], page: Int) {
  require printer.carries_on(earlier)
  claim if earlier.shows(line, page) { printer.shows(line, page) }
}
