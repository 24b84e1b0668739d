// Reads the command line.
import cli
import ./levels { Level }
import ./mixes { Count, Mix }
import ./orders { Request }

// Prints a booklet of hidden-mirror puzzles, with hints and answers.
pub data Options {
  count: Count?,  // how many puzzles to set; 10 if left out
  from: Level?,   // the easiest level; beginner if left out
  to: Level?,     // the hardest level; expert if left out
  seed: u64?,     // the same seed and options give the same booklet; random if left out
  // how many puzzles of each level, beginner to expert, as in 4,3,0,1,0;
  // in place of -n, --from and --to; at most 100,000 of a level
  mix: Mix?,
}

pub Options is cli.Cli {
  count as "-n --count", from as "--from", to as "--to", mix as "--mix COUNTS"
}

const most_of_a_level = 100_000

fn misuse(message: LogLine) -> cli.Error { cli.invalid("mirrors", message) }

pub fn Options.read() -> Options {
  options = cli.read<Options>("mirrors")

  // cli can only refuse every repeat, and the other options have always taken their last value.
  for name in ["--mix"] {
    if Env.args().count(argument => argument.cut('=').0 == name) > 1 {
      fail misuse("{name} was given twice")
    }
  }

  options
}

// Fails if the options don't go together.
pub fn Options.request(self) -> Request {
  mix = @mix else {
    (count, from, to) = (@count else 10, @from else Level.beginner, @to else Level.expert)
    if Int(from) > Int(to) { fail misuse("--from is a harder level than --to") }
    return :even(count, from, to)
  }

  if @count is not none or @from is not none or @to is not none {
    fail misuse("--mix can't be given with -n (--count), --from or --to")
  }

  if mix == Mix {} { fail misuse("--mix can't be all 0") }
  for level in Level.all {
    if mix.at(level) > most_of_a_level {
      fail misuse("--mix: more than {most_of_a_level} {level.name} puzzles")
    }
  }

  :mixed(mix)
}
