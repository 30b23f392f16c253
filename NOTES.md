# Notes

## Rules that must always hold
1. A tester never sees a solution: neither the editor's, nor one that another tester found. Nothing
   that they're shown depends on the order in which the editor listed the regions or their cells.
2. A tester never gets the same grid twice, even rotated or mirrored, or after it was taken back.
3. An answer is accepted exactly when it keeps the clues, and every row, column and marked region
   holds every number once.
4. A grid is marked ambiguous, for good, by a valid answer that differs from the editor's, or by an
   upload whose solution differs from an earlier copy's once the grids are lined up. Nothing else
   marks one, so a mark always means that the desk has been given two different valid solutions.
5. Puzzles are ranked together only when a chain of shared testers connects them.
6. A puzzle doesn't look easy just because a fast tester got it, or hard because a slow one did.
   Multiplying all of one tester's times by the same amount changes no verdict, unless she's the
   yardstick.
7. A claim is either returned or taken back, and never both. A returned result is never lost,
   changed or counted twice, and taking a puzzle back changes no result, grade or verdict.
8. Every puzzle that isn't withdrawn is in the running order exactly once, ranked or unranked. Each
   group runs from gentle to hard, with equal grades in order of upload. But a puzzle that at least
   two testers failed, and no more solved than failed, never comes before one that nobody failed.
9. Once an editor has been replaced, nothing can be read or changed with her token or password.
   But one who was replaced under an earlier release stays in until another is added.
10. A puzzle is called easy only if at least three measured testers solved it within the limit, at
    the yardstick's pace, and never while the report shows it over the limit.
11. If the testers keep a steady pace, one mistyped time never makes a hard puzzle easy.
12. One grid never fills two places in the easy section.
13. The easy section's setting never changes which puzzles a tester may be given, only which comes
    first.

## Other rules
- There is one desk, and only the editor creates accounts, since someone with two could get a grid
  twice. She can't claim puzzles.
- An upload is refused unless its solution solves it and it has a blank cell.
- If one copy of a grid is found ambiguous, they all are, including any uploaded later.
- A symmetrical grid lines up with its copy in several ways, and any that leaves the solutions
  different counts. So the same solution sent twice marks it, unless that's just as symmetrical.
- A region that's listed twice is shown to a tester twice, but doesn't make a new grid.
- A tester holds one puzzle at a time, with no deadline, and isn't shown its title. Several testers
  may hold the same puzzle.
- A puzzle is taken back by the id that the tester was given. A copy's id gets 404.
- A late answer to a puzzle that was taken back isn't looked at, so it can't mark a grid.
- A tester gets one answer for each puzzle, right or wrong. Only an answer of the wrong shape, or
  with bad minutes, may be sent again. They aren't told whether a valid answer was the editor's.
- A `mostly_unsolved` puzzle's minutes still come from its solves.
- A dismissal can't be undone.
- A tester who holds a puzzle when it's withdrawn or found ambiguous may still return it, until
  it's taken back.
- Groups are listed largest first.
- At the yardstick's pace, a time that's halfway between two hundredths is rounded up, and one
  that's too large to write is a vote against.
- A wrong answer or a give-up is a vote against even while the yardstick isn't measured.
- Leads don't decide between puzzles that would each join a tester to another group.
- In the running order, a `minutes` or `slowness` that's too large to write is null, and the order
  is still right.
