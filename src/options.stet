// Reads the command line.
import cli
import ./levels { Level }
import ./mixes { Count, Mix }
import ./orders { Request, Week, WeekNumber }
import ./parts { Part, PartList }
import ./titles { Title }

// Prints a booklet of hidden-mirror puzzles, with hints and answers.
pub data Options {
  count: Count?,  // how many puzzles to set; 10 if left out
  from: Level?,   // the easiest level; beginner if left out
  to: Level?,     // the hardest level; expert if left out
  seed: u64?,     // the same seed and options give the same booklet; random if left out
  // how many puzzles of each level, beginner to expert, as in 4,3,0,1,0;
  // in place of -n, --from and --to; at most 100,000 of a level
  mix: Mix?,
  // makes this one of a series of booklets that share a seed and repeat no puzzle;
  // every page names the week, and page 2 has next week's command
  week: WeekNumber?,
  // how many puzzles of each level the earlier weeks took, as in 8,6,0,2,0;
  // needs --week and --seed, and is needed after week 1;
  // a level's used and new puzzles may total 100,000 at most
  used: Mix?,
  // prints only some of rules, puzzles, hints and answers, as in rules,puzzles;
  // pages keep their numbers; needs --seed;
  // parts belong together only if all the other options are the same
  part: PartList?,
  // a name for the top right of every page, as in 'C Wing'; page 2's commands keep it;
  // 1 to 28 characters of plain ASCII, with no space at either end
  title: cli.AnyText?,
}

pub Options is cli.Cli {
  count as "-n --count",
  from as "--from",
  to as "--to",
  mix as "--mix COUNTS",
  used as "--used COUNTS",
  part as "--part NAMES",
  title as "--title TEXT"
}

const most_of_a_level = 100_000

fn misuse(message: LogLine) -> cli.Error { cli.invalid("mirrors", message) }

pub fn Options.read() -> Options {
  options = cli.read<Options>("mirrors")

  // cli can only refuse every repeat, and the other options have always taken their last value.
  for name in ["--mix", "--week", "--used", "--part", "--title"] {
    if times_given(name) > 1 { fail misuse("{name} was given twice") }
  }

  options
}

// A title is the only value that can look like an option, and it isn't counted as one.
fn times_given(name: Str) -> Int {
  var times = 0, is_title = false
  for argument in Env.args() {
    if not is_title and argument.cut('=').0 == name { times += 1 }
    is_title = not is_title and argument == "--title"
  }

  times
}

// Fails if the options don't go together.
pub fn Options.request(self) -> Request {
  week = @chosen_week()
  (count, from, to) = (@count else 10, @from else Level.beginner, @to else Level.expert)
  mix = if @mix is some(given) {
    if @count is not none or @from is not none or @to is not none {
      fail misuse("--mix can't be given with -n (--count), --from or --to")
    }

    if given == Mix {} { fail misuse("--mix can't be all 0") }
    given
  } else {
    if Int(from) > Int(to) { fail misuse("--from is a harder level than --to") }
    if week is none { return :even(count, from, to) }
    Mix.even(count, from, to)
  }

  @check_totals(mix)
  if week is some(this) { :weekly(mix, this) } else { :mixed(mix) }
}

pub fn Options.chosen_parts(self) -> List<Part> {
  given = @part else return copy Part.all
  if @seed is none {
    fail misuse("--part needs --seed, so that the parts belong together")
  }

  given.parts
}

pub fn Options.chosen_title(self) -> Title? {
  given = try @title
  Title.of(given.text())
    else fail misuse("--title must be 1 to 28 plain ASCII characters, with no space at either end")
}

fn Options.chosen_week(self) -> Week? {
  if @used is not none and (@week is none or @seed is none) {
    fail misuse("--used needs both --week and --seed")
  }

  number = try @week
  if number > 1 and @used is none {
    fail misuse("after --week 1, both --used and --seed are needed, as on last week's page 2")
  }

  Week { number, used: @used else Mix {} }
}

fn Options.check_totals(self, mix: Mix) {
  counted_by: LogLine = if @mix is none { "-n (--count) with --week" } else { "--mix" }
  for level in Level.all {
    used = @used?.at(level) else 0
    if mix.at(level) > most_of_a_level - used {
      names: LogLine = if used == 0 { counted_by } else { "--used and {counted_by}" }
      fail misuse("{names} may come to {most_of_a_level} {level.name} puzzles at most")
    }
  }
}
