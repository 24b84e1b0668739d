# Notes

## Open questions about the spec
- **What is a mirror?** The spec doesn't say. Here it's two-sided, lies along either diagonal of one
  square, and turns a beam by a right angle. Grids are square.
- **Is the number of mirrors a clue?** It's printed beside each puzzle, so that solvers can check
  their work. The beams alone leave one arrangement, and no hint uses the number.
- **What paper?** Pages are plain ASCII of at most 72 columns and 60 lines, which fits A4 and Letter.

## Rules that must always hold
1. Each puzzle has exactly one arrangement of mirrors that fits its clues, and that's the answer
   that's printed.
2. Every hint follows from the clues that it names and the hints before it, by work that a person
   can do with a pencil. Taken in order, a puzzle's hints settle every square.
3. No booklet has two puzzles that are rotations or reflections of each other.
4. No puzzle is graded easier than one before it.
5. Nobody sees a hint or an answer by accident: the puzzles, each stage of hints and the answers
   are on separate pages.
6. The booklet is all that a solver needs: it explains the rules, nothing runs off a page, and its
   page references are right.
