import server/scenarios { run_command }
import ./commands { commands_in }
import ./levels { Level }
import ./mixes { Mix }
import ./orders { Order, WeekNumber }

// Lets a test call run_command.
pub fn with_tool(scene: fn()) { scenarios.run(main, autostart: false, scene) }

test "pieces come out whole and in order, with nothing left over from a spare buffer"
    with scenarios {
  set_time_limit(120s)
  recipe = "mirrors -n 40 --from beginner --to beginner --seed 1"
  order = Order { request: :even(40, :beginner, :beginner), seed: 1 }
  book = Booklet(collection.gather(order), order)
  expected = List.filled_by(book.piece_count(), number => book.piece(number)).join("")
  expect book.piece(1, "what was left in a spare buffer") == book.piece(1)
  with_tool(() => expect run_command(recipe.trim_prefix("mirrors ")).stdout == expected)
}

test "week 1's command with only the week changed warns that its puzzles come again"
    with scenarios {
  with_tool(() => {
    first = run_command("--mix 4,3,0,1,0 --seed 7 --week 1 --used 0,0,0,0,0 --part answers")
    second = run_command("--mix 4,3,0,1,0 --seed 7 --week 2 --used 0,0,0,0,0 --part answers")
    expect first.exit_code == 0 and first.stderr == ""
    expect second.exit_code == 0 and second.stdout == first.stdout.replace("Week 1,", "Week 2,")
    for words in ["--used", "start again from week 1's", "next week on last week's page 2"] {
      expect second.stderr.contains(words)
    }
  })
}

fn one_puzzle_of(level: Level) -> Mix {
  var mix = Mix {}
  mix.shares[Int(level)] = 1
  mix
}

test "a later week that counts nothing as used warns in one line, and no other booklet does" (
  drawn_week: WeekNumber,
  seed: u64,
  used_level: Level,
  part: Part?,
  is_mixed: Bool,
  is_titled: Bool,
) with scenarios {
  set_time_limit(120s)
  var arguments = "--seed {seed} " + if is_mixed { "--mix 0,1,0,0,0" } else { "-n 1" }
  if part is some(only) { arguments += " --part {only.name}" }
  if is_titled { arguments += " --title Maths" }
  with_tool(() => {
    for rest in ["", "--week 1"] {
      result = run_command("{arguments} {rest}")
      expect result.exit_code == 0 and result.stderr == ""
    }

    for week in [1, drawn_week] {
      for used in [Mix {}, one_puzzle_of(used_level)] {
        result = run_command("{arguments} --week {week} --used {used}")
        expect result.exit_code == 0 and not result.stdout.contains("mirrors:")
        if week > 1 and "{used}" == "0,0,0,0,0" {
          expect result.stderr.lines().size == 1 and result.stderr.contains("--used")
        } else {
          expect result.stderr == ""
        }
      }
    }
  })
}

table part_named_by(first_word: Str) -> Str {
  "MIRROR" or "IF" => "rules"
  "PUZZLES"        => "puzzles"
  "ANSWERS"        => "answers"
  else             => "hints"
}

fn pages_of(booklet: Str, names: [Text]) -> Text {
  booklet.split('\x0c').filter(page => names.has(part_named_by(page.cut(' ').0))).join("\x0c")
}

// Sixty puzzles take two pieces.
test "any choice of parts prints exactly those pages of the whole booklet" with scenarios {
  set_time_limit(120s)
  arguments = "--mix 60,0,0,0,0 --seed 7 --week 2 --used 3,0,0,0,0" + each("", " --title Maths")
  var choices: List<List<Text>> = [[]]
  for name in ["answers", "rules", "hints", "puzzles"] {
    choices += choices.map(names => names + [name])
  }

  with_tool(() => {
    whole = run_command(arguments).stdout
    for names in choices[1..] {
      result = run_command("{arguments} --part {names.join(",")}")
      expect result.exit_code == 0 and result.stdout == pages_of(whole, names)
    }
  })
}

test "page 2's command with --part added prints that booklet's own pages" (
  seed: u64?,
  level: Level,
  part: Part,
  is_mixed: Bool,
  is_titled: Bool,
  week: WeekNumber?,
) with scenarios {
  set_time_limit(120s)
  var arguments = if is_mixed { "--mix {one_puzzle_of(level)}" } else { "-n 2 --to {level.name}" }
  if is_titled { arguments += ` --title "Jo's Puzzle Circle"` }
  if seed is some(given) {
    arguments += " --seed {given}"
    if week is some(number) { arguments += " --week {number} --used 2,1,1,0,0" }
  } else if week is not none {
    arguments += " --week 1"
  }

  with_tool(() => {
    whole = run_command(arguments).stdout
    result = run_command("{commands_in(whole).again} --part {part.name}")
    expect result.exit_code == 0 and result.stdout == pages_of(whole, [part.name])
  })
}
