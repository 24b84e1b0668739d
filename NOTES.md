# Notes

## Open questions about the spec
- **What is a mirror?** The spec doesn't say. Here it's two-sided, lies along either diagonal of one
  square, and turns a beam by a right angle. Grids are square.
- **Is the number of mirrors a clue?** It's printed beside each puzzle, so that solvers can check
  their work. The beams alone leave one arrangement, and no hint uses the number.
- **What paper?** Pages are plain ASCII of at most 72 columns and 60 lines, which fits A4 and Letter.
- **Separate pages, or separate sheets?** Each part starts a new page. Copied on both sides, the
  default booklet has its first hints on the back of its last puzzles. Blank pages between the parts
  would prevent that, and waste paper on one side.
- **Must a puzzle need its level's hardest method?** It's graded by its printed hints, which always
  use that method. But about one Hard puzzle in ten, and one Expert in a hundred, can be solved
  without comparing two beams. Refusing those would change what many seeds give.
- **Must a seed give the same booklet in every version?** Page 2 records no version, so mending how
  puzzles are chosen can change a puzzle in a reprint. test/run.sh pins some booklets, so that this
  doesn't happen by accident.

## Rules that must always hold
1. Each puzzle has exactly one arrangement of mirrors that fits its clues, and that's the answer
   that's printed.
2. Every hint follows from the clues that it names and the hints before it, by work that a person
   can do with a pencil. Taken in order, a puzzle's hints settle every square, and none lists a
   route that an earlier one crossed out.
3. No booklet has two puzzles that are rotations or reflections of each other.
4. No puzzle is graded easier than one before it.
5. Nobody sees a hint or an answer by accident: the puzzles, each stage of hints and the answers
   are on separate pages.
6. The booklet is all that a solver needs: it explains the rules, nothing runs off a page, and its
   page references are right.

## Other rules
- A puzzle's difficulty is the total effort of its hints. A hint costs 1, 5 or 15 by its method, and
  1 for each mirror that's pencilled in while listing routes, dead ends included. Those are counted
  from the beam's easier end, without any that plainly miss its exit. Medium starts at 30, and
  src/levels.stet has the other bands. Neighboring puzzles can have the same number.
- A hint lists at most 4 routes for a beam, and finding them takes at most 30 pencilled mirrors.
  Easier levels allow fewer.
- Two puzzles count as the same if their answers are rotations or reflections of each other, even if
  they show different beams.
- If the count doesn't divide evenly, the easier levels get the extra puzzles. So a count below the
  number of levels leaves out the hardest ones.
- Booklets with the same seed share puzzles, even if their other options differ. Booklets with
  different seeds aren't compared, and may now and then share a small one.
- The command gives up after more than 10,000 tries in a row that find no new puzzle, and then prints
  no booklet.
