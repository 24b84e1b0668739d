// Gathers the puzzles of one booklet.
part proofs/collection

import parallel
import random
import ./levels { Level }
import ./mixes { Share }
import ./orders { Order }
import ./puzzles { Puzzle }
import ./symmetry { Shape, Symmetry }

// Puzzles that are rotations or reflections of each other have answers that are too, so it's enough
// to keep the answers' shapes apart. That also catches one answer with two choices of beams.
pub type Collection { pub readonly puzzles: List<Puzzle> }
  // No puzzle is graded easier than one before it.
  claim every i in 0..@puzzles.size, j in i..@puzzles.size {
    @puzzles[i].score <= @puzzles[j].score
  }
  claim every i in 0..@puzzles.size, j in 0..i { shape_of(@puzzles[i]) != shape_of(@puzzles[j]) }

// The puzzles so far, in the order that they were found. `shapes` also has those of earlier weeks.
type Pile { puzzles: List<Puzzle> = [], shapes: Set<Shape> = Set() }
  claim every puzzle in @puzzles { @shapes.has(shape_of(puzzle)) }
  claim every i in 0..@puzzles.size, j in 0..i { shape_of(@puzzles[i]) != shape_of(@puzzles[j]) }

// The search gave up after this many puzzles of a level, counting the used ones, as it was only
// finding the same ones again.
pub data RanOut { level: Level, found: Size }

// Tries are made on all cores, a batch at a time. A batch has as many as there are puzzles still to
// find, so that few are wasted, but it's large enough to share and small enough to hold.
const min_batch = 8
const max_batch = 1024

// About half of all tries make a puzzle, so this many without a new one means that few are left.
const max_fruitless_tries = 10_000

// Returns false if the pile has already met the puzzle, or an image of it.
fn Pile.add(edit self, take puzzle: Puzzle) -> Bool {
  claim @puzzles.size == old @puzzles.size + Int(result)

  if not @note_shape(puzzle) { return false }
  @puzzles.push(puzzle)
  true
}

// Makes the pile refuse the puzzle and its images from now on. Returns false if it already did.
fn Pile.note_shape(edit self, puzzle: Puzzle) -> Bool { @shapes.add(shape_of(puzzle)) }

// Puzzles with the same score stay in the order that they were found.
fn Pile.sorted(take self) -> Collection {
  claim result.puzzles.size == @puzzles.size

  var puzzles = take @puzzles
  puzzles.sort_by_int(puzzle => puzzle.score)
  Collection { puzzles }
}

fn shape_of(puzzle: Puzzle) -> Shape { symmetry.shape_of(puzzle.side, puzzle.answer) }

// Whether this rotation or reflection turns one puzzle's clues, or its answer, into the other's.
spec fn are_images(a: Puzzle, b: Puzzle, how: Symmetry) -> Bool {
  a.side == b.side
    and (symmetry.turns_clues_into(a.side, a.script.shown(), b.script.shown(), how)
      or symmetry.turns_into(a.side, a.answer, b.answer, how))
}

// No puzzle in a collection is a rotation or a reflection of another, and nor is any answer.
pub proof fn no_two_are_images(collection: Collection, i: Size, j: Size, how: Symmetry) {
  require i < collection.puzzles.size, j < collection.puzzles.size, i != j

  spec a = collection.puzzles[i]
  spec b = collection.puzzles[j]
  claim not are_images(a, b, how)

  differ_by_shape(a, b, how)
}

// The shapes in a seed's list for a level, as far as this many tries have found them.
spec fn listed(level: Level, seed: u64, tries: Int) -> [Shape] {
  opaque

  claim every shape in result { shape.side == level.side }
  claim every i in 0..result.size, j in 0..i { result[i] != result[j] }

  if not (0 < tries <= Int.max_value()) { return [] }
  earlier = listed(level, seed, tries - 1)
  puzzle = make_try(level, seed, tries - 1) else return earlier
  if earlier.has(shape_of(puzzle)) { earlier } else { earlier + [shape_of(puzzle)] }
}

// Whether the list has this shape somewhere in `first..end`.
spec fn is_listed_in(level: Level, seed: u64, first: Int, end: Int, shape: Shape) -> Bool {
  opaque

  any tries: Int {
    list = listed(level, seed, tries)
    first < list.size <= end and list.last() == shape
  }
}

// Whether the puzzle is one of those that follow the order's used ones.
spec fn is_due(order: Order, puzzle: Puzzle) -> Bool {
  level = puzzle.level()
  used = order.used().at(level)
  is_listed_in(level, order.seed, used, used + order.mix().at(level), shape_of(puzzle))
}

// If each week is printed by the last week's command, with any mix, then no week's puzzle is a
// rotation or a reflection of an earlier week's, and nor is its answer.
pub proof fn none_comes_twice(
  weeks: [Order],
  i: Size,
  j: Size,
  a: Puzzle,
  b: Puzzle,
  how: Symmetry,
) {
  require orders.is_series(weeks), i < j < weeks.size, is_due(weeks[i], a), is_due(weeks[j], b)
  claim not are_images(a, b, how)

  orders.counts_as_used(weeks, i, j, a.level())
  differ_by_week(weeks[i], weeks[j], a, b)
  differ_by_shape(a, b, how)
}

pub fn gather(order: Order) -> Collection {
  claim if succeeds { result.puzzles.size == order.mix().shares.sum() }
  claim if succeeds {
    every puzzle in result.puzzles { is_due(order, puzzle) }
  }

  (used, mix) = (order.used(), order.mix())
  var pile = Pile {}
  for at, level in Level.all {
    invariant every later: Level {
      if Int(later) >= at { pile.lacks(later) }
    }

    invariant every puzzle in pile.puzzles { is_due(order, puzzle) }

    pile.add_level(Quota { level, seed: order.seed, used: used.at(level), count: mix.at(level) })
  }

  pile.sorted()
}

// A seed's list for a level has what its tries find, in order, less any image of an earlier puzzle.
// A booklet passes over the first `used` of that list, and takes the next `count`.
data Quota { level: Level, seed: u64, used: Share = 0, count: Share }

// Fails after more than `patience` tries in a row that find no new puzzle.
fn Pile.add_level(edit self, quota: Quota, patience: Size = max_fruitless_tries) {
  claim if succeeds { @puzzles.size == old @puzzles.size + quota.count }
  spec is_new_level = (old self).lacks(quota.level)
  claim if is_new_level {
    @has_grown_from(old self, quota.level, quota.seed, quota.used, quota.used + quota.count)
  }

  Quota { level, seed, used, count } = quota
  if count == 0 { return }
  end = used + count
  var found = 0, tries = 0, fruitless = 0
  while found < end {
    invariant 0 <= tries and 0 <= found <= end
    invariant @puzzles.size == old @puzzles.size + max(found - used, 0)
    invariant if is_new_level and found < end { @has_list(level, seed, tries, found) }

    batch_size = (end - found).clamp(min_batch, max_batch)
    for at, candidate in take try_batch(level, seed, tries, batch_size) {
      invariant 0 <= found <= end
      invariant if is_new_level and found < end { @has_list(level, seed, tries + at, found) }
      invariant if is_new_level { @has_grown_from(old self, level, seed, used, end) }

      if found == end { break }
      proof lists_one_more_try(level, seed, tries + at, candidate, used, end)
      is_new = candidate is some(puzzle)
        and if found < used { @note_shape(puzzle) } else { @add(puzzle) }
      if is_new {
        found += 1
        fruitless = 0
      } else {
        fruitless += 1
        if fruitless > patience { fail RanOut { level, found } }
      }
    }

    tries += batch_size
  }
}

fn try_batch(level: Level, seed: u64, first_try: Int, batch_size: Size) -> List<Puzzle?> {
  claim result.size == batch_size
  claim every at, candidate in result {
    first_try + at < Int.max_value() and candidate == make_try(level, seed, first_try + at)
  }

  parallel.filled_by(batch_size, i => make_try(level, seed, first_try + i))
}

// Each try has its own stream of random numbers, so the number of cores makes no difference.
fn make_try(level: Level, seed: u64, number: Int) -> Puzzle? {
  claim if result is some(puzzle) { puzzle.level() == level and puzzle.side == level.side }

  var rng = random.stream(seed, number * Level.all.size + Int(level))
  puzzles.try_to_set(level, edit rng)
}
