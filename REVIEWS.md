# Reviews

## 2027-01-07, of 9498a24: no bug found

### What I tried, on the built server
- 40 random desks, with 3,598 claims, against a model written for this review. They had turned
  copies, ambiguous grids, tied times, failures, withdrawals, dismissals, takings back and kills.
  Every choice of puzzle, group, count and `holding` agreed. So did the grades and votes, to within
  the rounding of the reply, and a second method found no better fit.
- Races: three claims at once, an answer against a give-up and a taking back (200 times), and a
  claim against a dismissal (40 times). Just one claim or return counted each time, and no dismissed
  tester was left holding a puzzle.
- Strangers, ended sessions, replaced editors, and idempotency keys that were repeated, shared or
  used across a restart. Odd names, titles, minutes, grids and pages, and the largest grid.
- Five kills while six testers were answering, which lost none of 714 accepted answers. A second
  server on the same folder, a linked folder, and one moved while in use. Each data file cut short,
  changed or removed: the server either gave the same running order or refused to start.
- Data from the first release, and README's examples.
- 1,000 puzzles and 12,000 attempts, with 60 testers calling at once. Nothing was refused. The
  slowest claim took 0.5 s, or 2.4 s with the easy section set.

### For the owner to decide
README.md or NOTES.md allows each of these, but each could hurt. I saw them all, and the worst is
first.

1. **One mistyped time can make hard puzzles `easy`, with no warning.** Ann and bob solve three
   puzzles in 10 minutes each, and those are withdrawn. Cy, dee and eve solve four new ones in 40
   each. Ann does the first of them, and sends 4 for 40. With ann as the yardstick and a limit of
   10, all four are `easy`, with three or four votes for and none against. Everyone is measured,
   though that one time is all that joins ann to the others, and it can't be struck out. Should a
   vote need more than one chain to the yardstick, and should the editor be able to strike a time?
2. **An editor's stolen token can outlive her attempt to end it.** A start with the same
   `EDITOR_NAME` and a new password serves as usual: the new password gets 401, and the old token
   still reads solutions. And an editor who was replaced under the first release can still read
   them after the upgrade, until another is added. Should the first of these refuse to start?
3. **A near copy can show a tester a solution, or the same grid.** I uploaded a grid, then one with
   the same solution and clues in just the other cells, then the first with its top row added as a
   region. One tester got all three. The second's clues filled every blank of the first, and the
   third was the same puzzle again. Should an upload warn of a solution that the desk already has?
4. **A grid with two solutions can be called `easy`.** With every 1 and 2 blank, they can be
   swapped, but three testers who all sent the editor's solution made it `easy` and left it
   unmarked. Two copies that the first release saved with different solutions also stay unmarked
   after the upgrade. Should the desk search for a second solution, or compare old copies?
5. **Correcting a title costs a puzzle its results.** The only way is to withdraw it and upload it
   again. An `easy` puzzle then came back `in_doubt` with no votes, and all three testers who had
   solved it got `none_left`. Should a title be editable?
6. **A puzzle that beat everyone looks untried in the running order.** After three give-ups it's
   `not_yet_solved`, with no count of failures, just like a new upload. Should that list show them?
7. **A tester can't have a puzzle again once it's taken back,** and gets `none_left` if it was
   their last. This is the open question in NOTES.md.
