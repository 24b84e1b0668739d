// The lemmas behind the claims on Paragraph and Printer.
part of pages

// Whether the text is this many whole lines, and then one from `start` that hasn't been ended.
spec fn has_open_line(text: [u8], start: Int, lines: Int) -> Bool {
  0 <= start <= text.size and is_lines(text[..start], lines) and is_plain(text[start..])
}

proof fn opens_a_line(earlier: [u8], text: [u8], lines: Int) {
  require is_lines(earlier, lines), adds_words(earlier, text)
  claim has_open_line(text, earlier.size, lines)

  prove text[..earlier.size] == earlier
}

proof fn ends_a_line(text: [u8], start: Int, lines: Int) {
  require has_open_line(text, start, lines)
  claim if text.size - start <= width { is_lines(text + ['\n'], lines + 1) } by {
    paper.adds_a_line(text[..start], lines, text[start..])
    prove text[..start] + text[start..] == text
  }
}

proof fn breaks_a_line(text: [u8], start: Int, lines: Int, at: Int, margin: [u8]) {
  require has_open_line(text, start, lines), is_plain(margin)
  require start <= at < text.size, at <= start + width

  spec broken = text[..at] + (['\n'] + margin) + text[at + 1..]
  claim has_open_line(broken, at + 1, lines + 1)

  paper.adds_a_line(text[..start], lines, text[start..at])
  prove broken[..at + 1] == text[..start] + text[start..at] + ['\n']
  prove broken[at + 1..] == margin + text[at + 1..]
}

// Whether what's been added to the earlier text is this many whole lines.
spec fn moves_down(earlier: [u8], text: [u8], lines: Int) -> Bool {
  every cursor: Cursor {
    before = cursor.after(earlier)
    if before.column == 0 and before.line + lines <= height {
      cursor.after(text) == Cursor { ..before, line: before.line + lines }
    }
  }
}

// Whether what's been added is the top of the page with this number.
spec fn turns_the_page(earlier: [u8], text: [u8], number: Int) -> Bool {
  every cursor: Cursor {
    before = cursor.after(earlier)
    top = if number > 1 {
      Cursor { page: before.page + 1, is_spoiled: before.is_spoiled }
    } else {
      before
    }

    if top.column == 0 and top.line == 0 { cursor.after(text) == Cursor { ..top, line: 3 } }
  }
}

proof fn lines_move_down(text: [u8], added: [u8], lines: Int) {
  require is_lines(added, lines)
  claim moves_down(text, text + added, lines)

  print_in_turn(text, added)
}

proof fn print_in_turn(text: [u8], added: [u8]) {
  claim every cursor: Cursor {
    cursor.after(text + added) == cursor.after(text).after(added)
  } by {
    paper.prints_in_turn(cursor, text, added)
  }
}

proof fn line_moves_down(text: [u8], words: [u8]) {
  require is_plain(words), words.size <= width
  claim moves_down(text, text + words + ['\n'], 1)

  paper.nothing_is_no_lines()
  paper.adds_a_line([], 0, words)
  lines_move_down(text, words + ['\n'], 1)
  prove text + (words + ['\n']) == text + words + ['\n']
}

proof fn starts_a_run(text: [u8], first_page: Int, from: Place) {
  require if from.used == 0 { turns_the_page([], text, first_page) } else { text.size == 0 }
  claim runs(text, first_page, from, from)

  prove every cursor: Cursor { cursor.after([]) == cursor }
}

proof fn runs_on(
  text: [u8],
  paragraph: Paragraph,
  first_page: Int,
  from: Place,
  top: Place,
  to: Place,
) {
  require runs(text, first_page, from, top),
    to.page == top.page,
    to.used == top.used + paragraph.height
  claim runs(text + paragraph.text.bytes, first_page, from, to)

  lines_move_down(text, paragraph.text, paragraph.height)
}

proof fn shows_its_last_line(
  headed: [u8],
  text: [u8],
  first_page: Int,
  from: Place,
  to: Place,
  line: [u8],
) {
  require runs(headed, first_page, from, to), headed.is_prefix_of(text)
  require headed.size > line.size, headed[headed.size - line.size - 1..] == line + ['\n']
  claim shows(text, first_page, from, line, first_page + to.page)

  prove every cursor: Cursor { cursor.finds(text, line, cursor.after(headed).page) } by {
    paper.finds_the_last_line(cursor, headed, line)
    paper.still_finds(cursor, headed, text, line, cursor.after(headed).page)
  }
}

pub proof fn still_shows(earlier: Printer, printer: Printer, line: [u8], page: Int) {
  require printer.carries_on(earlier)
  claim if earlier.shows(line, page) { printer.shows(line, page) } by {
    prove every cursor: Cursor {
      if cursor.finds(earlier.text, line, page) { cursor.finds(printer.text, line, page) }
    } by {
      paper.still_finds(cursor, earlier.text, printer.text, line, page)
    }
  }
}
