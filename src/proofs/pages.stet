// The lemmas behind the claims on Paragraph and Printer.
part of pages

// Whether the text is this many whole lines, and then one from `start` that hasn't been ended.
spec fn has_open_line(text: [u8], start: Int, lines: Int) -> Bool {
  0 <= start <= text.size and is_lines(text[..start], lines) and is_plain(text[start..])
}

proof fn opens_a_line(earlier: [u8], text: [u8], lines: Int) {
  require is_lines(earlier, lines), adds_words(earlier, text)
  claim has_open_line(text, earlier.size, lines)

  prove text[..earlier.size] == earlier
}

proof fn ends_a_line(text: [u8], start: Int, lines: Int) {
  require has_open_line(text, start, lines)
  claim if text.size - start <= width { is_lines(text + ['\n'], lines + 1) } by {
    paper.adds_a_line(text[..start], lines, text[start..])
    prove text[..start] + text[start..] == text
  }
}

proof fn breaks_a_line(text: [u8], start: Int, lines: Int, at: Int, margin: [u8]) {
  require has_open_line(text, start, lines), is_plain(margin)
  require start <= at < text.size, at <= start + width

  spec broken = text[..at] + (['\n'] + margin) + text[at + 1..]
  claim has_open_line(broken, at + 1, lines + 1)

  paper.adds_a_line(text[..start], lines, text[start..at])
  prove broken[..at + 1] == text[..start] + text[start..at] + ['\n']
  prove broken[at + 1..] == margin + text[at + 1..]
}
