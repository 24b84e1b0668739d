// What the options choose, which command lines are refused, and the help.
import server/scenarios { CommandResult, run_command }
import ./main { with_tool }

fn levels_in(booklet: Str) -> List<Text> {
  booklet.lines().filter(line => line.contains(", difficulty ")).map(line => "{line.cut(',').0}")
}

test "the options choose how many puzzles there are, and of which levels" with scenarios {
  with_tool(() => {
    result = run_command("--count 3 --from easy --to medium --seed 1")
    expect result.exit_code == 0 and result.stderr == ""
    expect levels_in(result.stdout) == ["Easy", "Easy", "Medium"]
  })
}

test "a mix says how many puzzles each level has" with scenarios {
  with_tool(() => {
    result = run_command("--seed 7 --mix 2,0,1,0,0")
    expect levels_in(result.stdout) == ["Beginner", "Beginner", "Medium"]
  })
}

test "a seed gives the same booklet again, and another gives a new one" with scenarios {
  with_tool(() => {
    first = run_command("-n 2 --to easy --seed 1")
    expect run_command("-n 2 --to easy --seed 1") == first
    expect run_command("-n 2 --to easy --seed 2").stdout.cut_text("PUZZLE 1").1
      != first.stdout.cut_text("PUZZLE 1").1
  })
}

test "a repeated -n, --from, --to or --seed takes its last value" with scenarios {
  with_tool(() => {
    expect run_command("-n 5 --from hard --to hard --seed 1 -n 1 --from easy --to easy --seed 7")
      == run_command("-n 1 --from easy --to easy --seed 7")
  })
}

const misuses: List<(Text, Text)> = [
  ("extra", "operands"),
  ("-n 0", "--count"),
  ("-n ten", "--count"),
  ("--seed -1", "--seed"),
  ("--from nightmare", "--from"),
  ("--from hard --to easy", "--from"),
  ("--from hard --to easy --seed 7", "--from"),
  ("--mix 2,2,2,2,2 -n 10 --seed 7", "--mix"),
  ("--mix 2,2,2,2,2 --from beginner", "--from"),
  ("--mix 2,2,2,2,2 --to expert", "--to"),
  ("--mix 1,1,1,1", "--mix"),
  ("--mix -1,1,1,1,1", "--mix"),
  ("--mix 0,0,0,0,0", "--mix"),
  ("--mix 1,0,0,0,100001", "--mix"),
  ("--mix 1,0,0,0,0 --mix=0,1,0,0,0", "--mix"),
  ("--week 0", "--week"),
  ("--week 1000 --seed 7 --used 0,0,0,0,0", "--week"),
  ("--week 1 --week 1", "--week"),
  ("--week 1 --from hard --to easy", "--from"),
  ("--week 1 -n 500001", "--count"),
  ("--seed 7 --week 2", "--used"),
  ("--seed 7 --used 0,0,0,0,0", "--week"),
  ("--week 1 --used 0,0,0,0,0", "--seed"),
  ("--seed 7 --week 2 --used 1,2,3", "--used"),
  ("--seed 7 --week 2 --used 1,0,0,0,0 --used 2,0,0,0,0", "--used"),
  ("--seed 7 --week 2 --used 0,99999,0,0,0", "--used"),
  ("--mix 0,2,0,0,0 --seed 7 --week 2 --used 0,99999,0,0,0", "--used"),
  ("--seed 7 --week 2 --used 0,100001,0,0,0 --mix 1,0,0,0,0", "--used"),
  ("--seed 7 --week 2 --used 9223372036854775807,0,0,0,0 --mix 1,0,0,0,0", "--used"),
  ("--part hints", "--seed"),
  ("--seed 7 --part=", "--part"),
  ("--seed 7 --part clues", "--part"),
  ("--seed 7 --part rules,", "--part"),
  ("--seed 7 --part rules,hints,rules", "--part"),
  ("--seed 7 --part rules --part hints", "--part"),
  ("--seed 7 --title 'Education Wing Puzzle Circles'", "--title"),
  ("--seed 7 --title 'Café Puzzles'", "--title"),
  ("--seed 7 --title ''", "--title"),
  ("--seed 7 --title ' C Wing'", "--title"),
  ("--seed 7 --title 'C Wing '", "--title"),
  ("--seed 7 --title 'C\tWing'", "--title"),
  ("--seed 7 --title 'C\nWing'", "--title"),
  ("--seed 7 --title 'C\x7fWing'", "--title"),
  ("--seed 7 --title", "--title"),
  ("--seed 7 --title 'C Wing' --title 'D Wing'", "--title"),
  ("--seed 7 --title=C --title C", "--title"),
  ("--seed 7 --title --title --title C", "--title"),
  ("--week 1 --title --title --week 1", "--week"),
]

test "a misused option is named, and no booklet is printed" with scenarios {
  (arguments, name) = each(misuses)
  with_tool(() => {
    result = run_command(arguments)
    expect result.exit_code == 2 and result.stdout == ""
    expect result.stderr.starts_with("mirrors: ") and result.stderr.contains(name)
  })
}

// These are in the order that they're looked for, and each command has a later mistake too.
const first_mistakes: List<(Text, Text)> = [
  ("--week 0 --mix 1,0,0,0,0 --mix 1,0,0,0,0", "--week must be 1 to 999"),
  ("--week 2 --week 2 --used 1,0,0,0,0", `"--week" was given twice`),
  ("--used 1,0,0,0,0 --mix 1,0,0,0,0 -n 1", "--used needs both --week and --seed"),
  (
    "--week 2 --mix 1,0,0,0,0 -n 1",
    "after --week 1, both --used and --seed are needed, as on last week's page 2",
  ),
  (
    "--mix 0,0,0,0,0 --from hard --to easy",
    "--mix can't be given with -n (--count), --from or --to",
  ),
  ("--mix 0,0,0,0,0 --seed 7 --week 2 --used 0,100001,0,0,0", "--mix can't be all 0"),
  ("--from hard --to easy -n 500001 --week 1", "--from is a harder level than --to"),
  ("--mix 0,100001,0,0,100001 --part hints", "--mix may come to 100000 easy puzzles at most"),
  (
    "--seed 7 --week 2 --used 0,99999,0,0,0 --title ''",
    "--used and -n (--count) with --week may come to 100000 easy puzzles at most",
  ),
  ("--title '' --part hints", "--part needs --seed, so that the parts belong together"),
]

test "if several options are wrong, it's always the same one that's reported" with scenarios {
  (arguments, message) = each(first_mistakes)
  with_tool(() => {
    expect run_command(arguments)
      == CommandResult { exit_code: 2, stderr: "mirrors: {message} (see --help)\n" }
  })
}

test "the help explains every option" with scenarios {
  with_tool(() => {
    help = run_command("--help").stdout
    for name in ["count", "from", "to", "seed", "mix", "week", "used", "part", "title"] {
      expect help.lines().any(line => line.trim().trim_prefix("-n, ").starts_with("--{name} "))
    }
  })
}

test "the help says when parts belong together" with scenarios {
  with_tool(() => {
    help = run_command("--help").stdout
    expect help.contains("parts belong together only if all the other options are the same")
  })
}
