# Mirror Puzzles for Paper

`mirrors` prints a booklet of puzzles for people who have only a photocopy and a pencil, such as a
prison's puzzle circle. Some squares of a grid hide a mirror, and beams of light shine in from the
edge. The two ends of a beam share a label, whose number is how often the beam bounces. The solver
works out where the mirrors are.

              a   b   c                           a   b   c
              J0  K1  L0                          J0  K1  L0
            +---+---+---+                       +---+---+---+
      1  N2 |   |   |   | K1              1  N2 |   | \ |   | K1
            +---+---+---+                       +---+---+---+
      2  M0 |   |   |   | M0              2  M0 |   |   |   | M0
            +---+---+---+                       +---+---+---+
      3  P1 |   |   |   | N2              3  P1 |   | \ |   | N2
            +---+---+---+                       +---+---+---+
              J0  P1  L0                          J0  P1  L0

A booklet has the rules and advice, the puzzles in rising difficulty, three stages of hints (which
beam to try, where it can go, and what to write in) and the answers. Each of these has its own
pages, so a solver can look up just as much help as they want.

## Running it

### Setting up
In this folder, build the program and put it on your PATH:

    stet build -o tmp/mirrors
    export PATH="$PWD/tmp:$PATH"

The second line lasts until you close the terminal, so run it here again in each new one. Or add it
to your shell's startup file, such as ~/.bashrc, with this folder's full path in place of `$PWD`.
You can then run `mirrors` in any folder.

### Printing a booklet
With no options, you get ten puzzles from Beginner to Expert, on about 20 pages. You can also share
a count among some of the levels, or say how many puzzles each of the five levels gets:

    mirrors > booklet.txt
    mirrors --count 6 --from easy --to hard --seed 2027 > six.txt
    mirrors --mix 4,3,0,1,0 --week 1 --title 'C Wing Puzzle Circle' > circle.txt

| Level | Grid | Mirrors | Its hardest hints |
|-|-|-|-|
| `beginner` | 4 by 4 | 4 or 5 | A beam has only one route. |
| `easy` | 5 by 5 | 7 or 8 | A beam has only one route. |
| `medium` | 6 by 6 | 10 to 12 | A beam's routes agree about some squares. |
| `hard` | 7 by 7 | 14 to 16 | A route would block another beam. Spare beams aren't shown. |
| `expert` | 8 by 8 | 18 to 21 | They're like those of `hard`, with more routes. |

A number called the seed decides which puzzles you get, and the program picks one if you don't.
Page 2 has a command with that seed, which you can paste to print the same booklet again. Give
`--week 1` even for a single booklet, since without it only page 2 names the seed.

Print the file in a fixed-width font, at 10 characters and 6 lines to the inch, or smaller. It's
plain ASCII, with a form feed between pages. A page has at most 72 columns and 60 lines, which fits
both A4 and Letter paper.

### Printing a term of booklets
Start the term with `--week 1`. Each week's page 2 then has the command for the next week. Change
the numbers after `--mix` as you like and keep the rest, and no puzzle comes twice:

    mirrors --mix 4,3,0,1,0 --seed 7 --week 1 > week-1.txt
    mirrors --mix 0,6,0,1,0 --seed 7 --week 2 --used 4,3,0,1,0 > week-2.txt
    mirrors --mix 0,4,2,1,0 --seed 7 --week 3 --used 4,9,0,2,0 > week-3.txt

Changing only `--week` never gives new puzzles, because it's `--used` that moves a series on. After
week 1, a `--used` of all zeros gets a line of warning on standard error, and the booklet is still
printed, since a series may begin at any week. Only all zeros is warned of: the program keeps no
record of earlier weeks, so other wrong counts can repeat puzzles without a word.

### Printing a booklet in parts
A booklet's parts are `rules`, `puzzles`, `hints` and `answers`. Each begins a new page, but needn't
begin a new sheet. So for two-sided copies, print the hints and answers apart from the puzzles:

    mirrors --mix 4,3,0,1,0 --seed 7 --week 1 --part rules,puzzles > handout.txt
    mirrors --mix 4,3,0,1,0 --seed 7 --week 1 --part hints,answers > tutor.txt

Parts belong together only if all the other options are the same. With another mix, the pages still
say "Week 1, seed 7", but the answers can be to other puzzles. The safe way is to keep page 2, which
is in `rules`, and add `--part` to the end of its command for printing the booklet again:

    mirrors --mix 4,3,0,1,0 --seed 7 --week 1 --used 0,0,0,0,0 --part answers > answers.txt

### The options
| Option | Meaning | Default |
|-|-|-|
| `-n`, `--count` | This many puzzles are shared evenly among the levels. | 10 |
| `--from`, `--to` | These are the easiest and the hardest level. | `beginner`, `expert` |
| `--mix` | Each level gets this many puzzles. It replaces `-n`, `--from` and `--to`. | |
| `--seed` | The same seed and options give the same booklet in every version. | random |
| `--week` | Every page names this week, from 1 to 999, and the seed. | |
| `--used` | The earlier weeks took this many of each level. It needs `--week` and `--seed`, and is needed after week 1. | zeros in week 1 |
| `--part` | Only these parts are printed. It needs `--seed`. | all |
| `--title` | Every page shows this name, and page 2's commands end with it, so it carries on from week to week. | |

A title is 1 to 28 characters of plain ASCII (letters, digits, punctuation and spaces), with no
space at either end. It goes at the right-hand end of each page's second line:

    == Week 1, seed 7 ============================== C Wing Puzzle Circle ==

### Limits, exit codes and speed
With `--mix` or `--week`, a level's used and new puzzles may total 100,000 at most. A plain `-n` has
no limit, though it can run out.

The command exits with 1 if it runs out of different puzzles (there are about 15,800 beginner ones),
with 2 for a wrong option, and with 3 if the booklet couldn't be written.

On four cores, the default booklet takes a few milliseconds, and 50,000 puzzles take under a second
and 21 MB of memory. A week finds the used puzzles again in order to pass over them, which takes up
to 10 seconds with every level at its limit.

## How it's checked
`stet prove --thorough` checks the proofs, and `stet test --thorough --scripts` runs the tests.

### What's proved
The proofs are about the puzzles, hints and pages that the program works out. They say where each
line lands, but apart from headings such as "PUZZLE 3", not what it says.

- **A puzzle has one answer.** It fits the clues, and no other arrangement of mirrors does
  (src/puzzles.stet).
- **Every hint follows** from the earlier hints and the beams that it names, and together the hints
  settle every square. A hint lists all the possible routes and no others, and only crosses one out
  if it would block the other beam (src/puzzles.stet and src/hints.stet).
- **Hints keep to their level.** None takes a harder method, more routes or more pencil work than
  src/levels.stet allows (src/puzzles.stet).
- **No puzzle comes twice,** even rotated or reflected, in one booklet or in a series whose weeks
  each have the seed and `--used` that the week before worked out (src/collection.stet).
- **The difficulty never falls,** and there are as many puzzles as were asked for, unless the
  command gives up (src/collection.stet).
- **Clues and hints don't change** while they're packed in memory (src/scripts.stet).
- **Pages fit.** A whole booklet is plain ASCII, and nothing runs off a page. The puzzles, each
  stage of hints and the answers begin new pages, and the page that's worked out for each puzzle in
  each of them has its heading (src/booklet.stet).
- **A title isn't cut to fit.** The line that's made for the top of the pages keeps the whole title,
  week and seed, and the next week is given the same title (src/pages.stet and src/orders.stet).

The claims rest on two short models that share no functions with the program: src/rules.stet for
beams, and src/paper.stet for pages. They take the program's word for a hint's method and pencil
work, a puzzle's level and difficulty, and which puzzles a seed gives.

### What's checked on every run
The code that chooses layouts and plans hints isn't proved, so proved code checks what it proposes.
The command panics before it prints anything unless each puzzle has exactly one answer, which its
hints reach within their limits. It passes over a puzzle whose hints would list a route that was
already crossed out. It also panics rather than print a line or a paragraph that can't fit a page.

### What's only tested
- **The words and drawings match what was worked out.** Tests read whole booklets as a solver would.
  They follow the page numbers, redo each hint, recount the difficulty and compare the printed
  answer (src/booklet.tests).
- **A hint says all that it can.** It lists each route once, crosses out every one that would block
  the other beam, and settles all that the rest agree on (src/booklet.tests).
- **The options are read rightly,** `-n` is shared evenly, and wrong options are refused
  (src/options.tests).
- **Page 2's commands run as printed,** and give the booklets that they promise (src/commands.tests
  and test/commands.sh). This file's examples run too (test/readme.sh).
- **A part has exactly the whole booklet's pages** (src/parts.tests).
- **Every page shows the title as you gave it,** and a title changes no puzzle, hint, answer or page
  number (src/titles.tests and src/booklet.tests).
- **The warning comes only when it should,** and stays out of the booklet (src/main.tests and
  test/warning.sh).
- **A seed always gives the same puzzles in the same order** (src/collection.tests and
  test/pinned.sh).
- **The fast code agrees with slow, plain versions,** and refuses no good puzzle. Those versions are
  in src/plain*.tests.
- **The command finishes without a panic,** writes each page once and in order, and gives the right
  exit code (src/main.tests, test/large.sh and test/failures.sh).

The difficulty number counts pencil work, and hasn't been tried on real solvers.
