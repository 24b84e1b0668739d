// mirrors [--count N] [--from LEVEL] [--to LEVEL] [--seed N]
//
// Sets a booklet of mirror puzzles, and prints it on standard output.
import cli
import cores
import io
import ./booklet { Booklet }
import ./collection
import ./levels { Level }
import ./mixes { Count, Mix }

// Prints a booklet of hidden-mirror puzzles, with hints and answers.
data Options {
  count: Count = 10,        // how many puzzles to set
  from: Level = :beginner,  // the easiest level
  to: Level = :expert,      // the hardest level
  seed: u64?,               // the same seed and options give the same booklet; random if left out
} where Int(from) <= Int(to), "--from is a harder level than --to"

Options is cli.Cli { count as "-n --count", from as "--from", to as "--to" }

// A seed that's chosen for the user is short enough to copy from paper.
const random_seeds = 1_000_000_000

fn main() -> u8 {
  options = cli.read<Options>("mirrors") catch e { return cli.report(e) }
  seed = options.seed else u64(Random.below(random_seeds))
  mix = Mix.even(options.count, options.from, options.to)
  puzzles = collection.gather(mix, seed) catch e {
    return io.report(
      1,
      "mirrors: couldn't find more than {e.found} different {e.level.name} puzzles, so ask for fewer or start at a harder level",
    )
  }

  recipe =
    "mirrors -n {options.count} --from {options.from.name} --to {options.to.name} --seed {seed}"
  print(Booklet(puzzles, recipe)) catch e {
    return io.report(3, "mirrors: the booklet is incomplete: {e}")
  }

  0
}

// The buffers of pieces that have been written. Memory that one core frees for another is slow to
// be used again, so handing them back saves a fifth of the program's memory.
type SpareBuffers { buffers: List<Text> = [] }

fn SpareBuffers.borrow(edit self) -> Text { @buffers.pop() else "" }
fn SpareBuffers.give_back(edit self, take buffer: Text) { @buffers.push(buffer) }

locked port Spares = SpareBuffers { borrow, give_back }

// One core writes a piece while the others make the next ones.
fn print(book: Booklet) {
  numbers = List.filled_by(book.piece_count(), number => number)
  with Spares = SpareBuffers {} {
    _ = cores.fold(
      numbers,
      :in_order,
      0,
      number => book.piece(number, Spares.borrow()),
      (_, take text) => {
        io.write_stdout(text)
        Spares.give_back(text)
      },
    )
  }
}
