import server/scenarios { run_command }

fn with_tool(scene: fn()) { scenarios.run(main, autostart: false, scene) }

fn levels_in(booklet: Str) -> List<Text> {
  booklet.lines().filter(line => line.contains(", difficulty ")).map(line => "{line.cut(',').0}")
}

test "the options choose how many puzzles there are, and of which levels" with scenarios {
  with_tool(() => {
    result = run_command("--count 3 --from easy --to medium --seed 1")
    expect result.exit_code == 0 and result.stderr == ""
    expect levels_in(result.stdout) == ["Easy", "Easy", "Medium"]
  })
}

test "a seed gives the same booklet again, and another gives a new one" with scenarios {
  with_tool(() => {
    first = run_command("-n 2 --to easy --seed 1")
    expect run_command("-n 2 --to easy --seed 1") == first
    expect run_command("-n 2 --to easy --seed 2").stdout.cut_text("PUZZLE 1").1
      != first.stdout.cut_text("PUZZLE 1").1
  })
}

test "a wrong option prints no booklet" with scenarios {
  arguments =
    each("-n 0", "-n ten", "--seed -1", "--from nightmare", "--from hard --to easy", "extra")
  with_tool(() => {
    result = run_command(arguments)
    expect result.exit_code == 2 and result.stdout == "" and result.stderr.starts_with("mirrors: ")
  })
}

test "a booklet with a random seed says how to print it again" with scenarios {
  with_tool(() => {
    first = run_command("-n 1 --from easy")
    recipe = first.stdout.lines().filter_map(line => line.strip_prefix("  mirrors "))
    expect recipe.size == 1 and run_command(recipe[0]) == first
  })
}

test "pieces come out whole and in order, with nothing left over from a spare buffer"
    with scenarios {
  set_time_limit(120s)
  recipe = "mirrors -n 40 --from beginner --to beginner --seed 1"
  order = Order { request: :even(40, :beginner, :beginner), seed: 1 }
  book = Booklet(collection.gather(order), order)
  expected = List.filled_by(book.piece_count(), number => book.piece(number)).join("")
  expect book.piece(1, "what was left in a spare buffer") == book.piece(1)
  with_tool(() => expect run_command(recipe.trim_prefix("mirrors ")).stdout == expected)
}

test "a mix says how many puzzles each level has" with scenarios {
  with_tool(() => {
    result = run_command("--seed 7 --mix 2,0,1,0,0")
    expect levels_in(result.stdout) == ["Beginner", "Beginner", "Medium"]
    expect result.stdout.contains("AGAIN\n  mirrors --mix 2,0,1,0,0 --seed 7\n\x0c")
  })
}

const misuses: List<(Text, Text)> = [
  ("--mix 2,2,2,2,2 -n 10 --seed 7", "--mix"),
  ("--mix 2,2,2,2,2 --from beginner", "--from"),
  ("--mix 2,2,2,2,2 --to expert", "--to"),
  ("--mix 1,1,1,1", "--mix"),
  ("--mix -1,1,1,1,1", "--mix"),
  ("--mix 0,0,0,0,0", "--mix"),
  ("--mix 1,0,0,0,100001", "--mix"),
  ("--mix 1,0,0,0,0 --mix=0,1,0,0,0", "--mix"),
]

test "a misused option is named, and no booklet is printed" with scenarios {
  (arguments, name) = each(misuses)
  with_tool(() => {
    result = run_command(arguments)
    expect result.exit_code == 2 and result.stdout == "" and result.stderr.contains(name)
  })
}
