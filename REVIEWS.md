# Reviews

## 2027-01-07, of 9498a24: no bug found

### What I tried, on the built server
- 40 random desks, with 3,598 claims, against a model written for this review. They had turned
  copies, ambiguous grids, tied times, failures, withdrawals, dismissals, takings back and kills.
  Every choice of puzzle, group, count and `holding` agreed. So did the grades and votes, to within
  the rounding of the reply, and a second method found no better fit.
- Races: three claims at once, an answer against a give-up and a taking back (200 times), and a
  claim against a dismissal (40 times). Just one claim or return counted each time, and no dismissed
  tester was left holding a puzzle.
- Strangers, ended sessions, replaced editors, and idempotency keys that were repeated, shared or
  used across a restart. Odd names, titles, minutes, grids and pages, and the largest grid.
- Five kills while six testers were answering, which lost none of 714 accepted answers. A second
  server on the same folder, a linked folder, and one moved while in use. Each data file cut short,
  changed or removed: the server either gave the same running order or refused to start.
- Data from the first release, and README's examples.
- 1,000 puzzles and 12,000 attempts, with 60 testers calling at once. Nothing was refused. The
  slowest claim took 0.5 s, or 2.4 s with the easy section set.

### For the owner to decide
README.md or NOTES.md allows each of these, but each could hurt. I saw them all, and the worst is
first.

1. **One mistyped time can make hard puzzles `easy`, with no warning.** Ann and bob solve three
   puzzles in 10 minutes each, and those are withdrawn. Cy, dee and eve solve four new ones in 40
   each. Ann does the first of them, and sends 4 for 40. With ann as the yardstick and a limit of
   10, all four are `easy`, with three or four votes for and none against. Everyone is measured,
   though that one time is all that joins ann to the others, and it can't be struck out. Should a
   vote need more than one chain to the yardstick, and should the editor be able to strike a time?
2. **An editor's stolen token can outlive her attempt to end it.** A start with the same
   `EDITOR_NAME` and a new password serves as usual: the new password gets 401, and the old token
   still reads solutions. And an editor who was replaced under the first release can still read
   them after the upgrade, until another is added. Should the first of these refuse to start?
3. **A near copy can show a tester a solution, or the same grid.** I uploaded a grid, then one with
   the same solution and clues in just the other cells, then the first with its top row added as a
   region. One tester got all three. The second's clues filled every blank of the first, and the
   third was the same puzzle again. Should an upload warn of a solution that the desk already has?
4. **A grid with two solutions can be called `easy`.** With every 1 and 2 blank, they can be
   swapped, but three testers who all sent the editor's solution made it `easy` and left it
   unmarked. Two copies that the first release saved with different solutions also stay unmarked
   after the upgrade. Should the desk search for a second solution, or compare old copies?
5. **Correcting a title costs a puzzle its results.** The only way is to withdraw it and upload it
   again. An `easy` puzzle then came back `in_doubt` with no votes, and all three testers who had
   solved it got `none_left`. Should a title be editable?
6. **A puzzle that beat everyone looks untried in the running order.** After three give-ups it's
   `not_yet_solved`, with no count of failures, just like a new upload. Should that list show them?
7. **A tester can't have a puzzle again once it's taken back,** and gets `none_left` if it was
   their last. This is the open question in NOTES.md.

## 2027-01-07, of cabfecf: one small bug

The code is the same as in the last review, so this one looked where that didn't.

### Bug: puzzles with the same grade aren't always in order of upload
- **Input.** Add ann and bob, and upload P. Ann solves it in 5 minutes, and bob in 10. Upload Q and
  then R. Ann claims and gets Q, and bob gets R. She takes 8 minutes, and he takes 16.
- **The right answer** is P, Q, R. Bob is exactly twice as slow, so Q and R have exactly the same
  grade, and NOTES.md puts such puzzles in order of upload.
- **What it did.** `GET /running-order` gives P, R, Q, with 11.31 minutes for both R and Q. With ann
  as the yardstick, `GET /easy-section` has R before Q too, both at 8.00.

If bob's times are halved, to 5 and 8, the order is P, Q, R. So this also goes against README's
"slowing one tester down moves no puzzle against another". Ties were out of order on 17 of 40 desks
with 20 puzzles and three perfectly steady testers. Only equal puzzles changed places.

### What else I tried, on the built server, and found right
- A password reset racing a thief's login and change of password, 40 times. The reset always won.
  A reset doesn't let a dismissed tester back in. Two editors replaced, with 120 accounts between.
- Reaching a solution by other methods and disguised paths, and solutions or passwords in the log.
- Answers with repeated or unknown fields, nulls, exponents, and numbers that are too large.
- Paging during 600 uploads, eight at a time. Uploads until the data file couldn't grow: they got
  507, and after a restart the desk had just those that it had accepted.
- Desks full of tied times, in other shapes: 3,000 puzzles with 10 testers, 300 with 300, and 1,000
  with 48. At 12,000 to 15,000 attempts, a lone claim or report took under 0.2 s.

### For the owner to decide
These add to the seven above. Nothing in README.md or NOTES.md rules them out, but each could hurt.
I saw them all, and the worst is first.

8. **A verdict can turn on the order in which testers were added.** Add ann, bob, cy and dee, and
   set the easy section to ann and 10 minutes. For P, Q, R and S, ann takes 10, 10, 8 and 10, bob
   6, 10, 5 and 10, cy 15, 15, 8 and 6, and dee 15, 6, 5 and 8. P and Q are `in_doubt`. With the
   same times, but dee added first, both are `easy`. They also turn `easy` if dee solves a puzzle
   that nobody else has had, which says nothing about her pace. Such a solve changed another
   puzzle's verdict on 7 of 100 desks with 12 puzzles and four testers whose times varied by about
   a quarter. Where several paces fit equally well, should a vote have to hold for all of them?
9. **A puzzle can be `easy` though its own `minutes` is far over the limit.** Ann, bob and cy take
   20 minutes on A, B and C, and 9 on P. B and C are withdrawn. Four newcomers then take 20 on A and
   60 on P, but aren't measured. With ann and 10 minutes, P is `easy` at 23.24, with no vote
   against, and A is `not_easy` at 7.75. Should a grade over the limit keep a puzzle in doubt?
10. **A puzzle that's uploaded twice can fill two places, or none.** The second upload gets 201, and
    no route says that it's a copy. With six measured testers who were all quick, both copies were
    `easy`, and `short_by` was 0 for two places, so the book could print one puzzle twice. With four,
    each copy got two votes and stayed `in_doubt`, and all four testers had `none_left`. Should an
    upload name its earlier copy, and should copies share their votes and count once?
11. **The order of a region's cells can show a tester the solution.** They're sent as they were
    uploaded. I listed each box's cells from the one that holds 1 to the one that holds 9, as a
    generator might, and read the whole solution from `POST /claims`. Should they be sent sorted?
12. **A puzzle that took the yardstick an hour can be `easy`.** Three testers at ann's pace took 9
    minutes, and she took 60. With a limit of 10, it's `easy` at 9.00, by three votes to one, and
    the report doesn't say whose the one was. Should her own vote against keep it in doubt?
