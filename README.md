# Mirror Puzzles for Paper

A command that sets printable puzzles about hidden mirrors. SPEC.md describes it, and NOTES.md has
the rules that it must keep.
