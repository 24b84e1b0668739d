# Notes

## Rules that must always hold
1. Each puzzle has exactly one arrangement of mirrors that fits its clues, and that's the answer
   that's printed.
2. Every hint follows from the clues that it names and the hints before it, by work that a person
   can do with a pencil. Taken in order, a puzzle's hints settle every square, and none lists a
   route that an earlier one crossed out.
3. No booklet has two puzzles that are rotations or reflections of each other. Two puzzles count as
   such whenever their answers are, even if they show different beams.
4. No puzzle is graded easier than one before it, though neighbors can have the same difficulty.
5. Nobody sees a hint or an answer by accident: the puzzles, each stage of hints and the answers
   are on separate pages.
6. The booklet is all that a solver needs: it explains the rules, nothing runs off a page, and its
   page references are right.
7. If each week is printed by the last week's command, with any mix, no puzzle comes twice, even
   rotated or reflected.
8. A part's pages are exactly those of the whole booklet with the same other options.
9. Every command on page 2 runs in a shell exactly as printed, and prints the booklet that it
   promises, unless next week's runs out or passes the limit.
10. A seed and options give the same booklet, byte for byte, in every version. The owner's one
    exception is the two lines of a command that an earlier version broke with no `\`.
11. Every page of a titled booklet shows the title exactly as it was given, and a title changes no
    puzzle, hint, answer or page number.
12. A warning never lands in a booklet. It goes to standard error alone, just before the booklet is
    written, so a command that's refused or runs out gives only its error. A command that succeeds
    writes nothing else there.

## Other rules
- A mirror is two-sided, lies along either diagonal of one square, and turns a beam by a right
  angle. Grids are square.
- The number of mirrors is printed beside each puzzle, so that solvers can check their work. The
  beams alone leave one arrangement, and no hint uses the number.
- A puzzle's difficulty is the total effort of its printed hints, even if there's an easier way to
  solve it. A hint costs 1, 5 or 15 by its method, and 1 for each mirror that's pencilled in while
  listing routes, dead ends included. Those are counted from the beam's easier end, without any that
  plainly miss its exit. Medium starts at 30, and src/levels.stet has the other bands.
- A hint lists at most 4 routes for a beam, and finding them takes at most 30 pencilled mirrors.
  Easier levels allow fewer.
- If the count doesn't divide evenly, the easier levels get the extra puzzles. So a count below the
  number of levels leaves out the hardest ones.
- A seed has one fixed list of puzzles for each level. A booklet passes over those that `--used`
  counts and takes the next. Puzzles of the same difficulty are printed in the list's order.
  Booklets with different seeds aren't compared, and may now and then share a small puzzle.
- A list ends after more than 10,000 tries in a row that find no new puzzle. A level that a booklet
  takes nothing from can't run out, but the limit of 100,000 still applies to its `--used`.
- Week 1 may be given a `--used` that isn't all zeros.
- Every week but 999 gives next week's command, even if the same mix would then run out or pass the
  limit, since the mix can be changed.
- Giving `--mix`, `--week`, `--used`, `--part` or `--title` twice exits with 2, and names it. Any
  other option that's repeated takes its last value.
- The argument after `--title` is the title, even if it begins with a dash or is an option's name.
- A command on page 2 stays on one line if it fits in 72 columns, and is otherwise broken before an
  option, with ` \`. Its title is in single quotes, where an apostrophe is written `'\''`. If that's
  too long for a line of its own, which takes at least 11 apostrophes, the title is quoted in two
  halves. A `\` joins them, and the second isn't indented.
