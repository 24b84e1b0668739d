// mirrors [[--count N] [--from LEVEL] [--to LEVEL] | --mix COUNTS] [--seed N]
//   [--week N [--used COUNTS]] [--part NAMES] [--title TEXT]
//
// Sets a booklet of mirror puzzles, and prints it on standard output.
import cli
import cores
import io
import ./booklet { Booklet }
import ./collection
import ./options { Job }
import ./parts { Part }

fn main() -> u8 {
  Job { order, parts } = options.read_job() catch e { return cli.report(e) }
  puzzles = collection.gather(order) catch e {
    return io.report(
      1,
      "mirrors: couldn't find more than {e.found} different {e.level.name} puzzles, so ask for fewer or start at a harder level",
    )
  }

  // It isn't refused, since a tutor may begin a series at any week.
  if order.starts_again() {
    Log.line(
      "mirrors: warning: --used is all zeros, so the puzzles start again from week 1's; for new ones, run the command for next week on last week's page 2"
    )
  }

  print(Booklet(puzzles, order), parts) catch e {
    return io.report(3, "mirrors: the booklet is incomplete: {e}")
  }

  0
}

// The buffers of pieces that have been written. Memory that one core frees for another is slow to
// be used again, so handing them back saves a fifth of the program's memory.
type SpareBuffers { buffers: List<Text> = [] }

fn SpareBuffers.borrow(edit self) -> Text { @buffers.pop() else "" }
fn SpareBuffers.give_back(edit self, take buffer: Text) { @buffers.push(buffer) }

locked port Spares = SpareBuffers { borrow, give_back }

// One core writes a piece while the others make the next ones.
fn print(book: Booklet, wanted: [Part]) {
  numbers = book.pieces_in(wanted)
  with Spares = SpareBuffers {} {
    _ = cores.fold(
      numbers,
      :in_order,
      true,
      number => book.piece(number, Spares.borrow()),
      (edit is_first, take text) => {
        // Each page after page 1 begins with a form feed, which the first one printed mustn't have.
        io.write_stdout(if is_first { text.trim_prefix("\x0c") } else { text[..] })
        is_first = false
        Spares.give_back(text)
      },
    )
  }
}
