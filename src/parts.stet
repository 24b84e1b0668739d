// What --part chooses to print apart from the rest of a booklet.

pub type Part = rules | puzzles | hints | answers

// It's written as rules,puzzles.
pub data PartList { parts: List<Part> }

PartList is Shown {
  fn text(self) -> Text { @parts.map(part => part.name).join(",") }
}

pub PartList is FromText {
  misfit = "must be one or more of rules, puzzles, hints and answers, with commas and none twice"

  fn read(text: Str) -> PartList? {
    var parts = List<Part>()
    for name in text.split(',') {
      part = try Part.from_name(name)
      if parts.has(part) { return none }
      parts.push(part)
    }

    PartList { parts }
  }
}
