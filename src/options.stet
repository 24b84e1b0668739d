// Turns the command line into a job.
import cli
import ./levels { Level }
import ./mixes { Count, Mix }
import ./orders { Order, Request, Week, WeekNumber }
import ./parts { Part, PartList }
import ./titles { Title }

// Prints a booklet of hidden-mirror puzzles, with hints and answers.
pub data Options {
  count: Count?,  // how many puzzles to set; 10 if left out
  from: Level?,   // the easiest level; beginner if left out
  to: Level?,     // the hardest level; expert if left out
  seed: u64?,     // the same seed and options give the same booklet; random if left out
  // how many puzzles of each level, beginner to expert, as in 4,3,0,1,0;
  // in place of -n, --from and --to; at most 100,000 of a level
  mix: Mix?,
  // makes this one of a series of booklets that share a seed and repeat no puzzle;
  // every page names the week, and page 2 has next week's command
  week: WeekNumber?,
  // how many puzzles of each level the earlier weeks took, as in 8,6,0,2,0;
  // needs --week and --seed, and is needed after week 1;
  // a level's used and new puzzles may total 100,000 at most
  used: Mix?,
  // prints only some of rules, puzzles, hints and answers, as in rules,puzzles;
  // pages keep their numbers; needs --seed;
  // parts belong together only if all the other options are the same
  part: PartList?,
  // a name for the top right of every page, as in 'C Wing'; page 2's commands keep it;
  // 1 to 28 characters of plain ASCII, with no space at either end
  title: cli.AnyText?,
}

pub Options is cli.Cli {
  count as "-n --count",
  from as "--from",
  to as "--to",
  mix as "--mix COUNTS",
  used as "--used COUNTS",
  part as "--part NAMES",
  title as "--title TEXT"
}

// What a command line asks for: a booklet, and the parts of it to print.
pub data Job { order: Order, parts: List<Part> }

const most_of_a_level = 100_000

fn misuse(message: LogLine) -> cli.Error { cli.invalid("mirrors", message) }

pub fn read_job() -> Job {
  options = cli.read<Options>("mirrors")

  // cli can only refuse every repeat, and the other options have always taken their last value.
  for name in ["--mix", "--week", "--used", "--part", "--title"] {
    if times_given(name) > 1 { fail misuse("{name} was given twice") }
  }

  options.job()
}

// A title is the only value that can look like an option, and it isn't counted as one.
fn times_given(name: Str) -> Int {
  var times = 0, is_title = false
  for argument in Env.args() {
    if not is_title and argument.cut('=').0 == name { times += 1 }
    is_title = not is_title and argument == "--title"
  }

  times
}

// Fails if the options don't go together. Of several mistakes, the first that's found is reported,
// so moving these lines changes the message.
pub fn Options.job(self) -> Job {
  @check_week()
  @check_counts()
  var order = Order { request: @request(), seed: @chosen_seed() }
  @check_limit(order)
  parts = @chosen_parts()
  order.title = @chosen_title()
  Job { order, parts }
}

fn Options.check_week(self) {
  if @used is not none and (@week is none or @seed is none) {
    fail misuse("--used needs both --week and --seed")
  }

  if @week is some(number) and number > 1 and @used is none {
    fail misuse("after --week 1, both --used and --seed are needed, as on last week's page 2")
  }
}

fn Options.check_counts(self) {
  if @mix is some(mix) {
    if @count is not none or @from is not none or @to is not none {
      fail misuse("--mix can't be given with -n (--count), --from or --to")
    }

    if mix == Mix {} { fail misuse("--mix can't be all 0") }
  } else if Int(@easiest()) > Int(@hardest()) {
    fail misuse("--from is a harder level than --to")
  }
}

fn Options.check_limit(self, order: Order) {
  // The limit is only on --mix and --week. A plain -n may be any size, and is never refused: it
  // gets its puzzles, or runs out of them.
  if order.request is :even(_, _, _) { return }

  counted_by: LogLine = if @mix is none { "-n (--count) with --week" } else { "--mix" }
  for level in Level.all {
    used = order.used().at(level)
    if order.mix().at(level) > most_of_a_level - used {
      names: LogLine = if used == 0 { counted_by } else { "--used and {counted_by}" }
      fail misuse("{names} may come to {most_of_a_level} {level.name} puzzles at most")
    }
  }
}

fn Options.request(self) -> Request {
  if @week is some(number) {
    mix = @mix else Mix.even(@chosen_count(), @easiest(), @hardest())
    :weekly(mix, Week { number, used: @used else Mix {} })
  } else if @mix is some(mix) {
    :mixed(mix)
  } else {
    :even(@chosen_count(), @easiest(), @hardest())
  }
}

fn Options.chosen_count(self) -> Count { @count else 10 }
fn Options.easiest(self) -> Level { @from else :beginner }
fn Options.hardest(self) -> Level { @to else :expert }

// A seed that's chosen for the user is short enough to copy from paper.
const random_seeds = 1_000_000_000

fn Options.chosen_seed(self) -> u64 { @seed else u64(Random.below(random_seeds)) }

fn Options.chosen_parts(self) -> List<Part> {
  given = @part else return copy Part.all
  if @seed is none {
    fail misuse("--part needs --seed, so that the parts belong together")
  }

  given.parts
}

fn Options.chosen_title(self) -> Title? {
  given = try @title
  Title.of(given.text())
    else fail misuse("--title must be 1 to 28 plain ASCII characters, with no space at either end")
}
