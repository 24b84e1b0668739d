# Mirror Puzzles for Paper

A command that sets a booklet of puzzles about hidden mirrors, for people who have only a photocopy
and a pencil. The two ends of a beam share a label, whose number is how often the beam bounces, and
the solver places the mirrors.

              a   b   c                           a   b   c
              J0  K1  L0                          J0  K1  L0
            +---+---+---+                       +---+---+---+
      1  N2 |   |   |   | K1              1  N2 |   | \ |   | K1
            +---+---+---+                       +---+---+---+
      2  M0 |   |   |   | M0              2  M0 |   |   |   | M0
            +---+---+---+                       +---+---+---+
      3  P1 |   |   |   | N2              3  P1 |   | \ |   | N2
            +---+---+---+                       +---+---+---+
              J0  P1  L0                          J0  P1  L0

A booklet has the rules and advice, the puzzles in rising difficulty, three stages of hints (which
beam to try, where it can go, and what to write in) and the answers. Each part has its own pages.

## Running it

    stet build -o tmp/mirrors
    tmp/mirrors > booklet.txt
    tmp/mirrors --count 6 --from easy --to hard --seed 2027 > booklet.txt

| Option | Meaning | Default |
|-|-|-|
| `-n`, `--count` | How many puzzles, shared evenly among the levels | 10, on about 20 pages |
| `--from`, `--to` | The easiest and the hardest level | `beginner`, `expert` |
| `--seed` | The same seed and options give the same booklet. Page 2 records them | random |

| Level | Grid | Mirrors | Its hardest hints |
|-|-|-|-|
| `beginner` | 4 by 4 | 4 or 5 | A beam has only one route |
| `easy` | 5 by 5 | 7 or 8 | The same |
| `medium` | 6 by 6 | 10 to 12 | A beam's routes agree about some squares |
| `hard` | 7 by 7 | 14 to 16 | A route would block another beam. Spare beams aren't shown |
| `expert` | 8 by 8 | 18 to 21 | The same, with more routes |

Print it in a fixed-width font, at 10 characters and 6 lines to the inch, or smaller. Pages are at
most 72 columns by 60 lines, with a form feed between them.

It exits with 1 if it runs out of different puzzles (there are about 15,800 beginner ones), with 2
for a wrong option, and with 3 if the booklet couldn't be written.

On four cores, the default booklet takes a few milliseconds. 5,000 puzzles (14 MB of text) take
0.08 s and 5 MB of memory, and 50,000 take 0.8 s and 21 MB. Nearly all of that goes on testing
millions of partial layouts, to see which mirrors and beams leave a puzzle solvable by hand. The
booklet is written as it's made, once all of the puzzles have been found.

## What's proved
- Among the puzzles that are gathered for a booklet, no answer is a rotation or a reflection of
  another, and the difficulty number never falls. There are as many as were asked for, unless the
  command gives up.
- After a bounce, a beam's mask has just the squares that are straight ahead of it, and a bit scan
  finds the first mirror among them. The exhaustive search and the hints use those scans. Which way
  a mirror turns a beam, a beam's whole path, and the faster scans that choose layouts and give them
  their clues, are only tested.
- The two comparisons that hints are built on are safe: what two routes are said to agree on holds
  whichever is right, and two routes that are said to clash can't both be right.

## What's checked on every run
No puzzle is printed until an exhaustive search, which doesn't use the hints, has found exactly one
answer, and the hints have reached that same answer. The answer helps to choose which beam each hint
names, but what the hint says is worked out from the clues alone.

## What's only tested
- That the search is right. It's compared with trying all 19,683 layouts of a 3 by 3 grid, and with
  a plain search on puzzles of every level.
- That each hint follows from the clues and the hints before it, and takes no more work than its
  level allows.
- That the fast ways of counting routes, judging layouts, choosing hints and making pages give what
  the plain ones do. Those are kept in src/plain_*.tests, and test/run.sh pins some whole booklets.
- The printing. Tests read whole booklets as a solver would: they follow the page references, redo
  each hint with plain square-by-square rules, and compare the result with the printed answer.

The difficulty number counts pencil work, and hasn't been tried on real solvers.
