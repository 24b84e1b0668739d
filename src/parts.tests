import server/scenarios { run_command }
import ./commands { commands_in }
import ./levels { Level }
import ./main { with_tool }
import ./orders { WeekNumber }
import ./samples { one_puzzle_of }

table part_named_by(first_word: Str) -> Str {
  "MIRROR" or "IF" => "rules"
  "PUZZLES"        => "puzzles"
  "ANSWERS"        => "answers"
  else             => "hints"
}

fn only_parts(booklet: Str, names: [Text]) -> Text {
  booklet.split('\x0c').filter(page => names.has(part_named_by(page.cut(' ').0))).join("\x0c")
}

// Sixty puzzles take two pieces.
test "any choice of parts prints exactly those pages of the whole booklet" with scenarios {
  set_time_limit(120s)
  arguments = "--mix 60,0,0,0,0 --seed 7 --week 2 --used 3,0,0,0,0" + each("", " --title Maths")
  var choices: List<List<Text>> = [[]]
  for name in ["answers", "rules", "hints", "puzzles"] {
    choices += choices.map(names => names + [name])
  }

  with_tool(() => {
    whole = run_command(arguments).stdout
    for names in choices[1..] {
      result = run_command("{arguments} --part {names.join(",")}")
      expect result.exit_code == 0 and result.stdout == only_parts(whole, names)
    }
  })
}

test "page 2's command with --part added prints that booklet's own pages" (
  seed: u64?,
  level: Level,
  part: Part,
  is_mixed: Bool,
  is_titled: Bool,
  week: WeekNumber?,
) with scenarios {
  set_time_limit(120s)
  var arguments = if is_mixed { "--mix {one_puzzle_of(level)}" } else { "-n 2 --to {level.name}" }
  if is_titled { arguments += ` --title "Jo's Puzzle Circle"` }
  if seed is some(given) {
    arguments += " --seed {given}"
    if week is some(number) { arguments += " --week {number} --used 2,1,1,0,0" }
  } else if week is not none {
    arguments += " --week 1"
  }

  with_tool(() => {
    whole = run_command(arguments).stdout
    result = run_command("{commands_in(whole).again} --part {part.name}")
    expect result.exit_code == 0 and result.stdout == only_parts(whole, [part.name])
  })
}
