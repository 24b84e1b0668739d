// What can be printed apart from the rest of a booklet.

pub type Portion = rules | puzzles | hints | answers

// It's written as rules,puzzles.
pub data Selection { portions: List<Portion> }

Selection is Shown {
  fn text(self) -> Text { @portions.map(portion => portion.name).join(",") }
}

pub Selection is FromText {
  misfit = "must be one or more of rules, puzzles, hints and answers, with commas and none twice"

  fn read(text: Str) -> Selection? {
    var portions = List<Portion>()
    for name in text.split(',') {
      portion = try Portion.from_name(name)
      if portions.has(portion) { return none }
      portions.push(portion)
    }

    Selection { portions }
  }
}
