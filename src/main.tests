// What main itself does: it writes the pieces, and it warns. The other tests that run the whole
// command are with their subjects, in options.tests, commands.tests, parts.tests and titles.tests.
import server/scenarios { run_command }
import ./levels { Level }
import ./mixes { Mix }
import ./orders { Order, WeekNumber }
import ./samples { one_puzzle_of }

// Lets a test call run_command.
pub fn with_tool(scene: fn()) { scenarios.run(main, autostart: false, scene) }

test "pieces come out whole and in order, with nothing left over from a spare buffer"
    with scenarios {
  set_time_limit(120s)
  arguments = "-n 40 --from beginner --to beginner --seed 1"
  order = Order { request: :even(40, :beginner, :beginner), seed: 1 }
  book = Booklet(collection.gather(order), order)
  expected = List.filled_by(book.piece_count(), number => book.piece(number)).join("")
  expect book.piece(1, "what was left in a spare buffer") == book.piece(1)
  with_tool(() => expect run_command(arguments).stdout == expected)
}

test "week 1's command with only the week changed warns that its puzzles come again"
    with scenarios {
  with_tool(() => {
    first = run_command("--mix 4,3,0,1,0 --seed 7 --week 1 --used 0,0,0,0,0 --part answers")
    second = run_command("--mix 4,3,0,1,0 --seed 7 --week 2 --used 0,0,0,0,0 --part answers")
    expect first.exit_code == 0 and first.stderr == ""
    expect second.exit_code == 0 and second.stdout == first.stdout.replace("Week 1,", "Week 2,")
    for words in ["--used", "start again from week 1's", "next week on last week's page 2"] {
      expect second.stderr.contains(words)
    }
  })
}

test "a later week that counts nothing as used warns in one line, and no other booklet does" (
  drawn_week: WeekNumber,
  seed: u64,
  used_level: Level,
  part: Part?,
  is_mixed: Bool,
  is_titled: Bool,
) with scenarios {
  set_time_limit(120s)
  var arguments = "--seed {seed} " + if is_mixed { "--mix 0,1,0,0,0" } else { "-n 1" }
  if part is some(only) { arguments += " --part {only.name}" }
  if is_titled { arguments += " --title Maths" }
  with_tool(() => {
    for rest in ["", "--week 1"] {
      result = run_command("{arguments} {rest}")
      expect result.exit_code == 0 and result.stderr == ""
    }

    for week in [1, drawn_week] {
      for used in [Mix {}, one_puzzle_of(used_level)] {
        result = run_command("{arguments} --week {week} --used {used}")
        expect result.exit_code == 0 and not result.stdout.contains("mirrors:")
        if week > 1 and "{used}" == "0,0,0,0,0" {
          expect result.stderr.lines().size == 1 and result.stderr.contains("--used")
        } else {
          expect result.stderr == ""
        }
      }
    }
  })
}
