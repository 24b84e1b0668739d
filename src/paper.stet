// Where text lands on paper, a byte at a time, for claims about pages to be stated in. The size of
// a page is written out here, so that the claims don't take it from the code that they judge.

// `line` and `column` count what's been printed so far on the page and on the line. A sheet is
// spoiled if anything has run off it, or isn't plain ASCII.
pub spec data Cursor { page: Int, line: Int = 0, column: Int = 0, is_spoiled: Bool = false }

pub spec fn Cursor.after(self, text: [u8]) -> Cursor {
  opaque

  last = text.last() else return self
  @after(text[..text.size - 1]).after_byte(last)
}

spec fn Cursor.after_byte(self, byte: u8) -> Cursor {
  if byte == '\x0c' { return Cursor { page: @page + 1, is_spoiled: @is_spoiled } }
  is_spoiled = @is_spoiled or @line >= 60
  if byte == '\n' { return Cursor { page: @page, line: @line + 1, is_spoiled } }
  is_lost = @column >= 72 or byte is not ' '..='~'
  Cursor { ..self, column: @column + 1, is_spoiled: is_spoiled or is_lost }
}

// Whether printing the text from here ends a line with these words on this page.
pub spec fn Cursor.finds(self, text: [u8], words: [u8], page: Int) -> Bool {
  opaque

  any end in 0..=text.size { @ends_with(text[..end], words, page) }
}

spec fn Cursor.ends_with(self, text: [u8], words: [u8], page: Int) -> Bool {
  opaque

  start = text.size - words.size - 1
  start >= 0 and text[start..] == words + ['\n'] and @after(text).page == page
}

// Whether each byte takes up one column.
pub spec fn is_plain(text: [u8]) -> Bool {
  every byte in text { ' ' <= byte <= '~' }
}

// Whether the text is this many whole lines, which spoil no page that has room for them.
pub spec fn is_lines(text: [u8], count: Int) -> Bool {
  opaque

  count >= 0 and every cursor: Cursor {
    if cursor.column == 0 and cursor.line + count <= 60 {
      cursor.after(text) == Cursor { ..cursor, line: cursor.line + count }
    }
  }
}

// A text lands in the same place whether it is printed whole or in pieces.
pub proof fn prints_in_turn(cursor: Cursor, first: [u8], second: [u8]) {
  decreases second.size
  claim cursor.after(first + second) == cursor.after(first).after(second)

  if second.size > 0 { prints_in_turn(cursor, first, second[..second.size - 1]) }
}

proof fn moves_along(cursor: Cursor, words: [u8]) {
  require is_plain(words), cursor.line < 60, cursor.column + words.size <= 72
  decreases words.size
  claim cursor.after(words) == Cursor { ..cursor, column: cursor.column + words.size }

  if words.size > 0 { moves_along(cursor, words[..words.size - 1]) }
}

pub proof fn nothing_is_no_lines() { claim is_lines([], 0) }

pub proof fn adds_a_line(text: [u8], count: Int, words: [u8]) {
  require is_lines(text, count), is_plain(words), words.size <= 72
  claim is_lines(text + words + ['\n'], count + 1)

  unfold is_lines(text, count)
  prove every cursor: Cursor {
    if cursor.column == 0 and cursor.line + count + 1 <= 60 {
      cursor.after(text + words + ['\n']) == Cursor { ..cursor, line: cursor.line + count + 1 }
    }
  } by {
    moves_along(cursor.after(text), words)
  }
}

pub proof fn feeds_a_page(text: [u8]) {
  claim every cursor: Cursor {
    before = cursor.after(text)
    cursor.after(text + ['\x0c']) == Cursor { page: before.page + 1, is_spoiled: before.is_spoiled }
  }
}
