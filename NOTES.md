# Notes

## Open questions
- Is a grid "the same" when its numbers are swapped (every 1 for a 2), or when one clue is added to
  mend an ambiguous puzzle? The spec names only rotating and mirroring, so these count as new grids,
  and a tester may get both.
- The spec doesn't say where "easy" ends. The desk gives each puzzle's minutes and an order, and the
  editor draws the line.

## Rules that must always hold
1. A tester never sees a solution: neither the editor's, nor one that another tester found.
2. A tester never gets the same grid twice, even rotated or mirrored.
3. An answer is accepted exactly when it keeps the clues, and every row, column and marked region
   holds every number once.
4. A valid answer that differs from the editor's marks the puzzle as ambiguous, for good, and
   nothing else does.
5. Puzzles are ranked together only when a chain of shared testers connects them.
6. A puzzle doesn't look easy just because a fast tester got it, or hard because a slow one did.
7. A result that the desk has accepted is never lost, changed or counted twice.
