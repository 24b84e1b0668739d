# Mirror Puzzles for Paper

A command that sets a booklet of puzzles about hidden mirrors, for people who have only a photocopy
and a pencil. The two ends of a beam share a label, whose number is how often the beam bounces, and
the solver places the mirrors.

              a   b   c                           a   b   c
              J0  K1  L0                          J0  K1  L0
            +---+---+---+                       +---+---+---+
      1  N2 |   |   |   | K1              1  N2 |   | \ |   | K1
            +---+---+---+                       +---+---+---+
      2  M0 |   |   |   | M0              2  M0 |   |   |   | M0
            +---+---+---+                       +---+---+---+
      3  P1 |   |   |   | N2              3  P1 |   | \ |   | N2
            +---+---+---+                       +---+---+---+
              J0  P1  L0                          J0  P1  L0

A booklet has the rules and advice, the puzzles in rising difficulty, three stages of hints (which
beam to try, where it can go, and what to write in) and the answers. Each part has its own pages.

## Running it

In this folder, build it and put it on your PATH, so that you can paste the commands that a booklet
has on its page 2:

    stet build -o tmp/mirrors
    export PATH="$PWD/tmp:$PATH"

The second line lasts until you close the terminal, so run it here again in each new one. Or add it
to your shell's startup file, such as ~/.bashrc, with this folder's full path in place of `$PWD`.
Then, in any folder:

    mirrors > booklet.txt
    mirrors --count 6 --from easy --to hard --seed 2027 > booklet.txt

| Option | Meaning | Default |
|-|-|-|
| `-n`, `--count` | How many puzzles, shared evenly among the levels | 10, on about 20 pages |
| `--from`, `--to` | The easiest and the hardest level | `beginner`, `expert` |
| `--seed` | The same seed and options give the same booklet in every version. Page 2 records them | random |
| `--mix` | How many of each level, as in `4,3,0,1,0`, in place of `-n`, `--from` and `--to` | |
| `--week` | Which booklet of a series this is, from 1 to 999. Every page names it | |
| `--used` | How many of each level the earlier weeks took. Needs `--week` and `--seed` | zeros in week 1, and needed after |
| `--part` | Any of `rules`, `puzzles`, `hints` and `answers`, with commas. Needs `--seed` | all |
| `--title` | A name for the top right of every page | |

| Level | Grid | Mirrors | Its hardest hints |
|-|-|-|-|
| `beginner` | 4 by 4 | 4 or 5 | A beam has only one route |
| `easy` | 5 by 5 | 7 or 8 | The same |
| `medium` | 6 by 6 | 10 to 12 | A beam's routes agree about some squares |
| `hard` | 7 by 7 | 14 to 16 | A route would block another beam. Spare beams aren't shown |
| `expert` | 8 by 8 | 18 to 21 | The same, with more routes |

Print it in a fixed-width font, at 10 characters and 6 lines to the inch, or smaller. Pages are at
most 72 columns by 60 lines, with a form feed between them. A part needn't begin a new sheet, so for
two-sided copies, print the hints and answers apart from the puzzles, with `--part`.

For a term of weekly booklets, start with `--week 1`. Each week's page 2 has the next week's
command. Change the numbers after `--mix` as you like and keep the rest, and no puzzle comes twice.

    mirrors --mix 4,3,0,1,0 --seed 7 --week 1 --part rules,puzzles > handout.txt
    mirrors --mix 4,3,0,1,0 --seed 7 --week 1 --part hints,answers > tutor.txt
    mirrors --mix 0,6,0,1,0 --seed 7 --week 2 --used 4,3,0,1,0 > week-2.txt

Changing only `--week` never gives new puzzles, because it's `--used` that moves a series on. After
week 1, a `--used` of all zeros gets a line of warning on standard error, and the booklet is still
printed, since a series may begin at any week. Only all zeros is warned of: the program keeps no
record of earlier weeks, so other wrong counts can repeat puzzles without a word.

With `--mix` or `--week`, a level's used and new puzzles may total 100,000 at most.

Parts belong together only if all the other options are the same. With another mix, the pages still
say "Week 1, seed 7", but the answers can be to other puzzles. The safe way is to keep page 2, which
is in `rules`, and add `--part` to the end of its command for printing the booklet again:

    mirrors --mix 4,3,0,1,0 --seed 7 --week 1 --used 0,0,0,0,0 --part answers > answers.txt

Give `--week 1` for a single booklet too, since without it only page 2 names the seed.

A title goes at the right-hand end of every page's second line. It's 1 to 28 characters of plain
ASCII (letters, digits, punctuation and spaces), with no space at either end. It works with all the
other options, and page 2's commands end with it, so it carries on from week to week.

    mirrors --mix 4,3,0,1,0 --seed 7 --week 1 --title 'C Wing Puzzle Circle' > week-1.txt

    == Week 1, seed 7 ============================== C Wing Puzzle Circle ==

It exits with 1 if it runs out of different puzzles (there are about 15,800 beginner ones), with 2
for a wrong option, and with 3 if the booklet couldn't be written.

On four cores, the default booklet takes a few milliseconds. 5,000 puzzles (14 MB of text) take
0.08 s and 5 MB of memory, and 50,000 take 0.8 s and 21 MB. Nearly all of that goes on testing
millions of partial layouts, to see which mirrors and beams leave a puzzle solvable by hand. The
booklet is written as it's made, once all of the puzzles have been found. A week finds the used
puzzles again in order to pass over them, which takes about 10 s with every level at its limit.

## What's proved
The proofs are about the puzzles, hints and pages that the program works out. They stop at the words
and drawings: they say where each line lands, but apart from headings such as "PUZZLE 3", not what
it says. So these are only tested: that the printed clues, hints, answers and page numbers are the
ones that were worked out, that the options are read rightly, and that the command finishes without
a panic.

- **One answer.** A puzzle's answer fits its clues, and no other arrangement of mirrors does,
  whichever end of a beam you start from (`Puzzle` in src/puzzles.stet).
- **Every hint follows.** What a hint tells you to write in is forced by the earlier hints' mirrors
  and dots, and the one or two beams that it names. Together, the hints settle every square. A
  hint's list of routes misses none and has none that's impossible, and a route is only crossed out
  if it would leave the other beam none (`Puzzle`, and `work_out` in src/hints.stet).
- **Hints keep to their level.** None takes a harder method, more routes or more trials than
  src/levels.stet allows. A trial is a mirror that's pencilled in while looking for routes
  (`try_to_set` in src/puzzles.stet, and `work_out`).
- **No rotations or reflections.** In a booklet, neither the clues nor the answer of one puzzle are
  a rotation or a reflection of another's (src/collection.stet).
- **Rising difficulty.** The difficulty number never falls, and there are as many puzzles as were
  asked for, unless the command gives up (src/collection.stet).
- **No puzzle comes twice in a series.** If each week has the seed and the `--used` counts that the
  last one worked out for it, then whatever the mixes, no puzzle or answer is an earlier week's,
  even rotated or reflected (`gather` and `none_comes_twice` in src/collection.stet).
- **Nothing changes in memory.** Clues and hints are packed small until they're printed, and come
  out as they went in (`Script.new` in src/scripts.stet).
- **Pages fit, and references are right.** A whole booklet is plain ASCII, and nothing runs off a
  page of 72 columns and 60 lines. The puzzles, each stage of hints and the answers each begin a new
  page, and have an entry for every puzzle. The page that's worked out for a puzzle's hints or
  answer has that puzzle's heading (`Booklet` in src/booklet.stet).
- **A title isn't cut to fit.** The line that's made for the top of the pages keeps the whole title,
  and the whole week and seed (`rule_with` in src/pages.stet). The next week is given the same title
  (`Order.next_week` in src/orders.stet). That every page shows your title exactly as you gave it,
  even the longest, is only tested.

The claims are stated in two short models, which share no functions with the program: src/rules.stet
follows a beam a square at a time, and src/paper.stet prints text a byte at a time. A hint's method
and trials, a puzzle's level and difficulty, and the puzzles that a seed gives have no model, so the
claims take the program's word for them.

## What's checked on every run
The code that chooses layouts, gives them their clues and plans their hints isn't proved. It only
proposes, and the proved code decides. So the command panics, before it prints anything, unless the
exhaustive search finds exactly one answer, and the planned hints reach it within their limits. The
answer helps to choose which beam each hint names, but what the hint says is worked out from the
clues alone.

No hint lists a route that an earlier one crossed out. A layout whose hints would is passed over, as
about one expert layout in a hundred is, and that check is proved to miss none.

The command also panics in place of printing a line that's too wide and can't be wrapped, or a
paragraph that's taller than a page.

## What's only tested
- The words and drawings: the labels round a grid, the sentences of a hint, the answer's picture and
  the page numbers as they're written. Tests read whole booklets as a solver would. They follow the
  page references, redo each hint with plain square-by-square rules, check each route that's listed
  or crossed out, and compare the result with the printed answer.
- That the pages, which are made on several cores, are written out once each and in order.
- That `-n` is shared evenly among the levels.
- That a part's pages are exactly those of the whole booklet, for every choice of parts, and when
  `--part` is added to page 2's command.
- That the commands on page 2 run in a shell as printed, and give the same booklet and the next
  week's.
- That the commands in this file run as shown, and leave page 2's ready to paste. test/readme.sh
  follows them, with a program that's already built.
- That a seed's list is what `-n` gives and ties keep its order, and that wrong options are refused.
- That a later week with a `--used` of all zeros is warned of, that no other booklet is, and that
  the warning stays out of the booklet.
- That every page shows the title, that a title changes no puzzle, hint, answer or page number, and
  that a shell reads it back from page 2's commands.
- That a hint lists no route twice, crosses out every route that would block the other beam, and
  settles all that the rest agree on.
- That trials are counted rightly, and that a puzzle's printed level and difficulty are those of its
  hints.
- That good puzzles aren't refused: the search says "several answers" only when there are, the
  lister gives up only when it's over its limit, and no other route is taken for a crossed-out one.
  The search is compared with trying all 19,683 layouts of a 3 by 3 grid.
- That the fast ways of tracing a layout's beams, counting routes, judging layouts and choosing
  hints give what the plain ones do, and that lines and pages break at the same places. The plain
  ways are kept in src/plain_*.tests, and test/run.sh pins some whole booklets.

The difficulty number counts pencil work, and hasn't been tried on real solvers.
