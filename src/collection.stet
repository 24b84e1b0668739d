// Gathers the puzzles of one booklet.
import parallel
import random
import ./levels { Level }
import ./orders { Order }
import ./puzzles { Puzzle }
import ./symmetry { Shape, Symmetry }

// Puzzles that are rotations or reflections of each other have answers that are too, so it's enough
// to keep the answers' shapes apart. That also catches one answer with two choices of beams.
pub type Collection { pub readonly puzzles: List<Puzzle> }
  // No puzzle is graded easier than one before it.
  claim every i in 0..@puzzles.size, j in i..@puzzles.size {
    @puzzles[i].score <= @puzzles[j].score
  }
  claim every i in 0..@puzzles.size, j in 0..i { shape_of(@puzzles[i]) != shape_of(@puzzles[j]) }

// The puzzles so far, in the order that they were found. `shapes` also has those of earlier weeks.
type Pile { puzzles: List<Puzzle> = [], shapes: Set<Shape> = Set() }
  claim every puzzle in @puzzles { @shapes.has(shape_of(puzzle)) }
  claim every i in 0..@puzzles.size, j in 0..i { shape_of(@puzzles[i]) != shape_of(@puzzles[j]) }

// The search gave up after this many puzzles of a level, counting the used ones, as it was only
// finding the same ones again.
pub data RanOut { level: Level, found: Size }

// Tries are made on all cores, a batch at a time. A batch has as many as there are puzzles still to
// find, so that few are wasted, but it's large enough to share and small enough to hold.
const min_batch = 8
const max_batch = 1024

// About half of all tries make a puzzle, so this many without a new one means that few are left.
const max_fruitless_tries = 10_000

// Returns false if the puzzle, or an image of it, is already there.
// A used puzzle isn't kept, but its images are still refused.
fn Pile.add(edit self, take puzzle: Puzzle, is_used: Bool = false) -> Bool {
  claim @puzzles.size == old @puzzles.size + Int(result and not is_used)

  if not @shapes.add(shape_of(puzzle)) { return false }
  if not is_used { @puzzles.push(puzzle) }
  true
}

// Puzzles with the same score stay in the order that they were found.
fn Pile.sorted(take self) -> Collection {
  claim result.puzzles.size == @puzzles.size

  var puzzles = take @puzzles
  puzzles.sort_by_int(puzzle => puzzle.score)
  Collection { puzzles }
}

fn shape_of(puzzle: Puzzle) -> Shape { symmetry.shape_of(puzzle.side, puzzle.answer) }

// No puzzle in a collection is a rotation or a reflection of another, and nor is any answer.
pub proof fn no_two_are_images(collection: Collection, i: Size, j: Size, how: Symmetry) {
  require i < collection.puzzles.size, j < collection.puzzles.size, i != j

  spec a = collection.puzzles[i]
  spec b = collection.puzzles[j]
  claim not (a.side == b.side
    and symmetry.turns_clues_into(a.side, a.script.shown(), b.script.shown(), how))
  claim not (a.side == b.side and symmetry.turns_into(a.side, a.answer, b.answer, how))

  if a.side != b.side { return }
  symmetry.answers_turn_with_clues(
    a.side,
    a.script.shown(),
    a.answer,
    b.script.shown(),
    b.answer,
    how,
  )
  symmetry.images_share_a_shape(a.side, a.answer, b.answer, how)
}

pub fn gather(order: Order) -> Collection {
  claim if succeeds { result.puzzles.size == order.mix().shares.sum() }

  (used, mix) = (order.used(), order.mix())
  var pile = Pile {}
  for level in Level.all {
    pile.add_level(level, used.at(level), mix.at(level), order.seed, max_fruitless_tries)
  }

  pile.sorted()
}

// A seed's list for a level has what its tries find, in order, less any image of an earlier puzzle.
// This passes over the first `used` of that list, and adds the next `count`.
fn Pile.add_level(edit self, level: Level, used: Int, count: Int, seed: u64, patience: Size) {
  require used >= 0, count >= 0
  claim if succeeds { @puzzles.size == old @puzzles.size + count }

  if count == 0 { return }
  end = used + count
  var found = 0, tries = 0, fruitless = 0
  while found < end {
    batch_size = (end - found).clamp(min_batch, max_batch)
    for candidate in take try_batch(level, seed, tries, batch_size) {
      if found == end { break }
      if candidate is some(puzzle) and @add(puzzle, is_used: found < used) {
        found += 1
        fruitless = 0
      } else {
        fruitless += 1
        if fruitless > patience { fail RanOut { level, found } }
      }
    }

    tries += batch_size
  }
}

// Each try has its own stream of random numbers, so the number of cores makes no difference.
fn try_batch(level: Level, seed: u64, first_try: Int, batch_size: Size) -> List<Puzzle?> {
  parallel.filled_by(batch_size, i => {
    var rng = random.stream(seed, (first_try + i) * Level.all.size + Int(level))
    puzzles.try_to_set(level, edit rng)
  })
}
