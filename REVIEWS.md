# Reviews

## 2027-01-08, at e51fe60: no bug found

### What was tried
- A separate solver read about 60,000 printed puzzles. It listed every hint's routes again, redid
  the crossing out and the marks, and reached each printed answer from the clues alone. It also
  checked page references, page sizes, rising difficulty, and rotations and reflections. Among them
  were all 15,864 beginner puzzles of seed 1. It didn't recount the difficulty numbers.
- A series of 999 weeks, each run in a shell from the last one's page 2 with a new mix. None of its
  11,342 puzzles came twice.
- 1,500 random titles, many of them full of apostrophes, backslashes and dashes, with `-n`, `--mix`,
  `--week` and `--part`. Every page had the title, the rest matched the untitled booklet, the parts
  matched the whole, and page 2's command printed the same bytes in sh or bash.
- About 80 odd command lines: titles that look like options, repeats, huge numbers and bytes that
  aren't UTF-8. A full disk and a closed output exit with 3. A reader that waits 40 s loses nothing.
- 41 million puzzles over 199 seeds, with no panic. A mix with every level at its limit (415,864
  puzzles) took 9 s and 160 MB.

### For the owner to decide
These follow README.md and NOTES.md, but could hurt a user. The worst is first.

1. **Answers from another mix look like this week's.** Print `--mix 4,3,0,1,0 --seed 7 --week 1
   --part puzzles`, and later `--mix 5,3,0,1,0 --seed 7 --week 1 --part answers`. Both are headed
   "Week 1, seed 7", and puzzle 1's answer is right, but puzzle 2's belongs to another puzzle. Page 2
   invites a change of mix, and only that page records it. Should the other pages name it too?
2. **Two-sided copies put hints on the back of puzzles.** With `--seed 1` (and 2 to 8), the last
   puzzles are on page 7 and the first hints on page 8. README.md advises `--part`, but the help and
   the booklet give no warning. A blank page would change old booklets' bytes.
3. **A week's number doesn't move it on.** `--mix 4,3,0,1,0 --seed 7 --week 2 --used 0,0,0,0,0`
   prints week 1's puzzles under "Week 2", with no warning. A tutor gets that by taking week 1's own
   command and changing only the week. Should all zeros be refused after week 1?
4. **Some Hard puzzles need no comparing of beams,** though page 2 says "you also compare two beams".
   Puzzle 7 of `--seed 7` (Hard, difficulty 111) can be solved a beam at a time, listing at most 3
   routes for each. So can 114 of the 1,000 in `--mix 0,0,0,1000,0 --seed 7`. That's with no limit on
   the pencil work of finding the routes.
5. **One form of the reprint command can't be pasted.** `-n 100 --to beginner --seed
   18446744073709551615` prints its seed on a second line with no `\`, and a shell then gets
   "--seed needs a value". It takes a very long seed, and mending it would change old booklets' bytes.
6. **Different seeds can share a puzzle.** With `--mix 4,3,0,1,0`, seeds 1 to 52 gave two repeats, up
   to rotation or reflection: a beginner puzzle in seeds 21 and 34, and one in 35 and 50. `--week`
   avoids this.

## 2027-01-08, at f178b47: a second look, and no bug found

### What was tried
This went where the review above didn't.
- A separate solver recounted the difficulty of 55,000 printed puzzles, 11,000 at each level. Every
  number, level and count of mirrors was right, and every hint kept to its level's limits. Labels
  with two digits came up in 1,141 of them. None of 2,000 Hard and Expert puzzles showed a beam that
  hints within those limits could do without.
- 3,000 random commands gave the same bytes as a build from before weeks (04b2aaf) or before titles
  (37068b9). 50,000 puzzles take 0.7 s in all three. The 16 given cases have the right output and
  exit code. One to four cores, a `--dev` build and valgrind's emulated processor change no byte.
- 480 random `--mix` and `--used` pairs matched lists that were rebuilt from `-n 1`, `-n 2` and so
  on, ties included. For 40 seeds, a week could take the last beginner puzzle, one more exited
  with 1, and a week with no beginner puzzles still printed. Those lists had 15,854 to 15,874.
- 100 runs at once with no `--seed` got 100 seeds, and each seed reprinted its booklet. Seeds that
  differ by one bit shared none of about 20,000 Medium, Hard and Expert puzzles.
- 400 titles full of `!` and quotes came back from page 2 in an interactive bash. 30 more command
  lines, with `--title=`, `--` and odd numbers, were taken or refused rightly.
- A terminal, a file opened to append, and a non-blocking pipe with a stop and a resume all got the
  whole booklet. A file that's cut one byte short exits with 3. SIGINT, SIGTERM and SIGHUP end the
  search or the writing at once, and never with exit code 0.
- A million titled Expert puzzles took about a minute, checking included, and 500 MB. All 2,458,311
  pages were numbered in order, had the title and kept to 72 columns.

### For the owner to decide
1. **Without `--week`, only page 2 names the seed.** `--seed 7 --title 'C Wing' --part answers` and
   the same with `--seed 8` have the same second line, and different answers. A tutor who has only
   loose puzzle pages can't tell which answers are theirs, or print them again. Naming the seed
   would change old booklets' bytes, but README.md could advise `--week 1` for single booklets too.
2. **Page 2's commands need `mirrors` on the PATH.** README.md builds and runs `tmp/mirrors`, and
   doesn't say to install it. Someone who follows it and pastes next week's command gets
   "mirrors: not found".

### On the earlier points
The ticket for weekly booklets (6d1a0f4) already settled points 2 and 4 above: parts needn't begin a
new sheet, and a puzzle is graded by its printed hints. Point 4 also holds when the pencil work is
limited. Of the 1,000 Hard puzzles in `--mix 0,0,0,1000,0 --seed 7`, 67 can be solved within Medium's
limits, as can puzzle 7 of `--seed 7` and of `--seed 8`. None of 1,000 Expert ones can.
