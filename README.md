# Puzzle Test Solving Desk

This HTTP service is for the editor of a book of number grid puzzles, who needs its easy section to
be easy. She uploads puzzles with her solutions. The desk hands them to test solvers, checks their
answers and records how long they took. It allows for each tester's speed, proposes a running order
from gentle to hard, and tells her which puzzles are safely easy. Testers never see a solution, or
get the same grid twice.

## Running it

    stet build
    EDITOR_NAME=edith EDITOR_PASSWORD='a long password' tmp/main

The first start creates the editor's account from those two settings. The server listens on `HOST`
and `PORT` (127.0.0.1:8080), and keeps its data in the folder `DATA` (data).

In another shell, the editor adds a tester and a puzzle, the tester solves it, and the editor asks
for the running order. The later examples go on from this one, in the same shell.

```sh
log_in() { curl -s 127.0.0.1:8080/login --json "$1" | sed 's/.*"token":"\([^"]*\)".*/\1/'; }
call() { token=$1 route=$2; shift 2; curl -s -H "Authorization: Bearer $token" "127.0.0.1:8080$route" "$@"; echo; }

editor=$(log_in '{"name": "edith", "password": "a long password"}')
call $editor /testers --json '{"name": "ann", "password": "another long one"}'
call $editor /puzzles --json '{
  "title": "Warm-up",
  "clues":    [[1,0,0,4], [0,4,1,0], [2,0,0,3], [0,3,2,0]],
  "solution": [[1,2,3,4], [3,4,1,2], [2,1,4,3], [4,3,2,1]],
  "regions": [[[0,0],[0,1],[1,0],[1,1]], [[0,2],[0,3],[1,2],[1,3]],
              [[2,0],[2,1],[3,0],[3,1]], [[2,2],[2,3],[3,2],[3,3]]]}'

ann=$(log_in '{"name": "ann", "password": "another long one"}')
id=$(call $ann /claims -X POST | sed 's/.*"id":"\([^"]*\)".*/\1/')
call $ann /claims/$id/answer --json '{"answer": [[1,2,3,4], [3,4,1,2], [2,1,4,3], [4,3,2,1]], "minutes": 3.5}'

call $editor /running-order
```

The last reply has one group, with one puzzle and one tester:

```json
{"groups": [{"puzzles": [{"id": "…", "title": "Warm-up", "copy_of": null, "minutes": 3.50,
                          "solves": 1, "failures": 0, "mostly_unsolved": false}],
             "testers": [{"name": "ann", "slowness": 1.00, "solves": 1}]}],
 "unranked": []}
```

### The routes

| Who | Route | What it does |
|-|-|-|
| Anyone | `POST /login` | Takes `name` and `password`, and returns a bearer `token`, which `POST /logout` ends |
| Both | `POST /password` | Takes `old_password` and `new_password`, and returns a new `token` |
| Editor | `POST /testers`, `GET /testers` | Adds a tester with a `name` and `password`, or lists them, each with the id of the puzzle that they're `holding`, or null |
| Editor | `PUT /testers/:id/password` | Gives a tester a new `password` |
| Editor | `DELETE /testers/:id` | Dismisses a tester, and takes back their puzzle |
| Editor | `DELETE /testers/:id/claims/:puzzle` | Takes that puzzle back, or gets 409 `already_returned`, or 404 if they don't hold it |
| Editor | `POST /puzzles` | Uploads a `title` (1 to 200 characters), `clues`, `regions` and `solution` |
| Editor | `GET /puzzles` | Lists puzzles, `limit` (1 to 500) at a time. Pass a page's `next` as `from` for the following one |
| Editor | `GET /puzzles/:id` | Shows a puzzle, its solution, each attempt, and any other solution that was found |
| Editor | `DELETE /puzzles/:id` | Withdraws a puzzle |
| Editor | `GET /running-order` | Grades the puzzles and puts them in order |
| Editor | `PUT /easy-section` | Takes a `tester`, `minutes` and `places`, and replies as GET does |
| Editor | `GET /easy-section` | Says which puzzles are safely easy, or gets 404 if there's no setting |
| Editor | `DELETE /easy-section` | Clears the setting |
| Tester | `POST /claims` | Gets a puzzle, or 409 `already_claimed` or `none_left` |
| Tester | `GET /claims/current` | Shows that puzzle again |
| Tester | `POST /claims/:id/answer` | Takes an `answer` and `minutes` (0.01 to 100,000, to two places), and says whether it's `valid` |
| Tester | `POST /claims/:id/give-up` | Returns the puzzle unsolved |

Send an `idempotency-key` header to make a claim, an answer or an upload safe to repeat. A repeat
gets the first reply, even if the puzzle has since been taken back.

## Puzzles and copies

A grid is a square of up to 25 rows, with 0 for a blank. Each row, column and region has to hold
every number once. A grid may have up to 100 regions, and each lists its cells as `[row, column]`,
counted from 0. Regions may overlap, as diagonals do. The editor sees them as she listed them. A
tester gets each region's cells sorted by row and then column, and the regions sorted by comparing
those lists, so their order can't give a solution away.

A puzzle is *ambiguous* once the desk has been given two different solutions of its grid, as when a
tester's valid answer isn't the editor's. The editor may also *withdraw* a puzzle. Neither kind is
handed out again.

Two puzzles are *copies* if they have the same clues and regions, whether as they are, rotated or
mirrored. Copies are accepted, graded, judged and listed separately, but a tester only ever gets one
of them. A puzzle's `copy_of` is the id of the earliest upload of its grid, withdrawn or not, and is
null for that earliest upload. It's in an upload's reply, the list of puzzles, a puzzle's own page,
the running order and the easy section. Testers aren't shown it.

An upload is compared with each earlier upload of its grid. If the solutions differ once the grids
are lined up, it's still accepted, but every copy is marked, and the reply has `ambiguous` true. In
`other_solution`, `puzzle` is then the earliest upload that differs, `answer` is the new solution
turned that way up, and `tester` is null. A mark that's already there stays as it is.

## Groups, grades and sharing

A tester *shares* a puzzle if they've solved it and so has someone else. A *chain* runs from a
tester to a puzzle that they solved, to another tester who solved it, and so on. The puzzles and
testers that chains connect make up a *group*. Only a valid answer counts as a solve, and a wrong
answer or a give-up is a *failure*. Withdrawn puzzles and dismissed testers still count in all of
this, and ambiguous puzzles don't.

The desk takes each time to be the puzzle's difficulty multiplied by the tester's slowness. It
separates the two by medians: each is a median of its own times once the other is taken out, and
together they miss the times by as little as any could (in logarithms, added up). A puzzle's
difficulty is its *grade*, and a tester's slowness is their *pace*.

The running order lists each of the `groups` from gentle to hard. In a group, a puzzle's `minutes`
is what the median tester would take, and a tester's `slowness` is how many times as long they take.
Minutes in different groups can't be compared. A puzzle that at least two testers failed, and no
more solved than failed, is `mostly_unsolved`, and goes at the hard end whatever its minutes. A
puzzle that's ambiguous or has no solves is `unranked`, and a withdrawn one isn't listed.

A grade with few `solves` can be thrown by one odd time. To outvote that time, two more chains have
to lead separately from that tester to that puzzle. So the puzzle needs at least three solves, and
the tester has to share at least three puzzles, which is called *sharing three* below.

Puzzles with the same grade are in order of upload. Grades are worked out to a few billionths, so
**those that differ by less than one part in two million may count as the same,** even if their
`minutes` round differently. Where a run of close grades spans more than that, it's parted at its
widest gaps, so equal ones stay together unless about a hundred others crowd within that limit.

## The easy section

The editor names a *yardstick*, who is the tester most like her readers, dismissed or not. She also
gives the most `minutes` that an easy puzzle should take the yardstick, and how many `places` she
has to fill (1 to 1,000). Here she names ann, her only tester:

```sh
yardstick=$(call $editor /testers | sed 's/.*"id":"\([^"]*\)".*/\1/')
call $editor /easy-section -X PUT --json '{"tester": "'$yardstick'", "minutes": 10, "places": 30}'
```

The reply puts each puzzle in one of three lists:

```json
{"tester": "…", "minutes": 10.00, "places": 30, "short_by": 30,
 "easy": [],
 "in_doubt": [{"id": "…", "title": "Warm-up", "copy_of": null,
               "for": 0, "against": 0, "minutes": 3.50}],
 "not_easy": []}
```

Ann's solve has no vote yet, because she isn't *measured*. The yardstick is measured once she shares
three. For any other tester, sharing three isn't enough. They're measured only if three chains lead
from them to her, and no two use the same solve, though they may pass through the same testers and
puzzles. **This outvotes one slip in a time, and not always two.**

A measured tester's time is put at her pace, and rounded to two places. At or under `minutes` it's a
vote `for` the puzzle, and otherwise `against`. Anyone's wrong answer or give-up is a vote against.
A puzzle's *lead* is its votes for, less its votes against.

| List | A puzzle is in it with |
|-|-|
| `easy` | at least three votes for, a lead of at least 2, and `minutes` at or under the limit |
| `not_easy` | a lead of -2 or less |
| `in_doubt` | anything else |

So **two testers can never make a puzzle easy.** Copies are judged separately, withdrawn and
ambiguous puzzles aren't listed, and a verdict can change with each new result or setting.

`short_by` is how many more easy puzzles are needed, and the section is short while that's over 0.
It counts each grid once, however many of its copies are easy.

A puzzle's `minutes` is its grade at the yardstick's pace, or null if it isn't in her group or is
too large to write. It also rests on times that have no vote, so a puzzle with every vote for it is
still `in_doubt` if its `minutes` is over the limit, or null. Each list has her group's puzzles
first, as in the running order, and then the rest in order of upload.

## Which puzzle a tester gets

Among the grids that a tester hasn't had, the desk prefers these, in this order:
1. a puzzle from another group, since solving it would join the tester to that group
2. a puzzle that someone else has solved, until they share three
3. the puzzle that has been handed out least. But until they share three, they aren't given an
   untried copy of a grid in place of a copy that someone has had.

While the easy section is short, the third step is different for a tester who shares three. They get
a puzzle that has never been handed out, then one in doubt that nobody is holding, then one in doubt
that somebody is, and then any other. Among those in doubt the highest lead comes first, and ties go
to the one that has been handed out least. A copy that's in doubt goes out like any other puzzle,
even if another copy is already easy.

## Taking a puzzle back

If a tester falls ill or goes silent, the editor finds their `id` and what they're `holding` in
`GET /testers`, and takes that puzzle back. Here ann claims a second puzzle, and loses it:

```sh
call $editor /puzzles --json '{"title": "Tiny", "clues": [[1,0], [0,0]], "solution": [[1,2], [2,1]], "regions": []}'
call $ann /claims -X POST

tester=$(call $editor /testers | sed 's/.*"id":"\([^"]*\)".*/\1/')
puzzle=$(call $editor /testers | sed 's/.*"holding":"\([^"]*\)".*/\1/')
call $editor /testers/$tester/claims/$puzzle -X DELETE
```

The claim then counts for nothing. It isn't a failure or a vote, it's gone from the puzzle's
`attempts`, and the puzzle is handed out as if they'd never had it. They may claim again at once,
and a late answer or give-up gets 404. But they've seen the grid, so **they never get that puzzle
again, or a copy of it.** A tester who has only lost their printout can get another from
`GET /claims/current`.

A withdrawn or ambiguous puzzle can be taken back too. Dismissing a tester takes back their puzzle
in the same way.

## Replacing the editor

If her password is lost or stolen, start the server with a new `EDITOR_NAME` and `EDITOR_PASSWORD`.
Every earlier editor is shut out before any request is served: her tokens get 401, and her login is
refused with 403. That's for good, even if a later start gives her name. Testers, their sessions,
the puzzles and the results are untouched, so after a theft, check `GET /testers` for strangers, and
give the others new passwords.

A start that adds nobody shuts out nobody. That's one with no name, a name that was used before, a
tester's name or a password that's refused, so log in as the new editor to be sure.

## Limits

- **A verdict near the limit can be a matter of chance.** Where several paces fit the times equally
  well, the desk takes one of them. So such a verdict can turn on the order in which testers were
  added, or on an unrelated solve.
- **The yardstick can be outvoted.** Her vote counts as one, so a puzzle that took her an hour is
  easy if enough other measured testers were quick.
- **Copies don't share their votes.** Four quick testers who are split between two copies leave both
  in doubt.
- **A puzzle that beat everyone is `not_yet_solved`** in the running order, just like a new upload.
  Its own page shows the attempts, and the easy section counts them as votes against.
- **The desk doesn't search for a second solution.** A grid that has two can be called easy, if
  nobody sends the other one.
- **Neither a title nor a returned time can be corrected.** A puzzle that's uploaded again under a
  new title is a copy, with no results of its own.
- **A grid with swapped numbers, an added clue or an added region is a new grid.** It isn't compared
  with the original, and a tester may get both, so one's clues can show them most of the other's
  solution.
- **The desk isn't built for hundreds of thousands of attempts,** since each claim looks at every
  attempt so far. With 1,000 puzzles, 48 testers and 12,000 attempts, the slowest request took 0.2 s
  while 12 testers called at once. With the easy section set, a claim also works out the testers'
  paces, and the slowest took 0.6 s. An upload looks at every earlier copy of its grid, and takes
  about 0.1 s with 1,000 copies of the largest.

## Data from an earlier release

This release opens any earlier one's data. But a release from before the easy section won't open
data that has a setting, and one from before taking back won't open data in which a puzzle has been
taken back. Old data can also hold things that the desk would no longer leave as they are:

- If an earlier release left you with several editors, they all stay in until you add another.
- A tester who was dismissed under an earlier release keeps their puzzle until you take it back, or
  dismiss them again.
- Copies that an earlier release saved with different solutions stay unmarked, until the grid is
  uploaded again or a tester's answer differs from their own copy's. To check one, upload it again.
- A request that's repeated with its `idempotency-key` gets the reply that the earlier release
  saved, which may have no `copy_of`. The regions in a repeated claim are sorted all the same.

## What's proved, and what's tested

The proofs cover the functions that decide, and the rules for what any route may save. **The code
around them is only tested:** that a route passes on what was sent, and that its reply shows what
was decided. The proofs are about calls that return, and take the store's and the server library's
word for what they do. They start from a new desk, so they don't cover data that was edited by other
means. `stet prove` runs the proofs, and `stet test --scripts` runs the tests.

### Proved
- **Answers.** An answer is valid exactly when it keeps the clues, and every row, column and region
  holds every number once. One of the right shape is always taken from a tester who holds the
  puzzle, and is recorded as solved or wrong by that check. No other code can record a solve, and no
  route changes or removes a returned result, a grid or a solution.
- **Ambiguity.** An answer marks a puzzle exactly when it's valid and differs from the editor's. No
  route removes or changes a mark. Every stored solution solves its grid, and every mark holds a
  different solution of that grid. For an upload's mark, that's because the turned solution is
  checked on every call. Which uploads disagree is only tested.
- **No grid twice.** A tester is never given a grid that they've had, even rotated or mirrored, or
  with its regions listed in another order, and even if it was taken back. A withdrawn or ambiguous
  puzzle goes to nobody new, and no route undoes a withdrawal.
- **No needless refusal.** A tester who holds no puzzle gets one, unless every puzzle is withdrawn,
  ambiguous or taken for a copy of one that they've had. That different grids are never taken for
  copies is only tested, and rests on SHA-256.
- **Taking back.** A puzzle can be taken back exactly when the tester holds it, and a refusal
  changes nothing. Taking it back changes no other claim, and no time, failure, puzzle, mark or
  setting. That the grades and verdicts then come out the same is only tested. A claim is never both
  returned and taken back, and a late answer or give-up is refused and saves nothing.
- **Chains.** Two ranked puzzles are in the same group exactly when a chain of shared testers
  connects them. Each link is a stored, valid solve of a puzzle that isn't ambiguous.
- **The order.** Each puzzle that isn't withdrawn is in it exactly once: ranked if it's been solved
  and isn't ambiguous, and otherwise unranked. A ranked puzzle's `solves` and `failures` count each
  stored result once. It's `mostly_unsolved` exactly when at least two testers failed it, and no
  more solved it than failed. Those come last in their group, so never before a puzzle that nobody
  failed. Apart from that, a group runs from its gentlest grade to its hardest, except that a puzzle
  may precede a later upload that's gentler by less than one part in two million. The function that
  takes a median is proved, but that the grades are right is only tested.
- **Solutions.** When a tester looks at their puzzle, answers or gives up, the reply doesn't depend
  on any stored solution, whether the editor's or one that a tester found. That's proved of one
  request at a time. For `POST /claims` it's only tested. The sheet that's made for a tester has the
  puzzle's clues and regions, with the regions and their cells sorted.
- **Choosing.** A puzzle that would join a tester to another group comes first. If there's none, a
  tester who shares three gets a fresh puzzle, or else one in doubt while the easy section is short.
  Among those in doubt, one that nobody holds comes first, and then the highest lead. Only this
  ranking is proved. It's only tested that a claim follows it, with the right facts: which puzzles
  join groups, are fresh, in doubt or held, their leads, how many the tester shares, and whether the
  section is short. The rest of the order of preference is only tested too. "No grid twice" and "No
  needless refusal" hold whatever the easy section's setting is.
- **The easy section.** Each puzzle that's neither withdrawn nor ambiguous is in exactly one list,
  the one that its `for`, `against` and `minutes` call for, so none is easy while it's shown over
  the limit. `short_by` is the places that `easy` leaves unfilled, when puzzles that are taken for
  copies fill one between them. An easy puzzle has stored solves by three different testers who each
  share three puzzles, and whose times are within the limit once they're converted. Whatever the
  paces, it has at least three solves, and at least two more solves than failures. It's only tested
  that those testers are measured, that a converted time is at her pace, and that every vote is
  counted.

The compiler checks that a stored solution can only be read with the editor's credentials, and that
only an upload or the check of an answer can compare one with a guess.

That a puzzle is ambiguous isn't kept secret. A mark changes which puzzles link testers, so the
puzzle that a tester gets next can hint at whether their own valid answer was the editor's.

### Checked on every write
Only the editor uploads or withdraws a puzzle, takes one back, adds a tester or changes the easy
section's setting. A yardstick is always a tester, and a tester has at most one puzzle open. That
only she can dismiss a tester or reset their password is left to the routes, and is tested.

### Only tested
Tests check each of these on examples or on generated desks, and nothing proves them.
- **Grades.** With steady testers the true difficulties are found, slowing one tester down moves no
  puzzle against another, and a noisy book comes out close to its true order. No other grades fit
  the times better, and one odd time moves no puzzle where three chains connect everything.
- **Groups.** Testers who solve everything they're given end in one group, even if the book has
  copies.
- **The rest of the running order.** A harder grade never shows as fewer minutes, and equal grades
  count as the same. The groups are in the right order, with the right testers, and the titles and
  the reasons for leaving a puzzle unranked are right.
- **Who is measured.** The desk agrees with a slow model, and among steady testers no one mistyped
  time makes a hard puzzle easy.
- **The rest of the easy section.** Multiplying one tester's times moves no time or grade at
  another's pace, even by a hundredth, and so changes no verdict. The lists are in the right order,
  with the right titles and `minutes`.
- **Taking back.** A claim that was taken back isn't among the `attempts`, and changes nobody else's
  next puzzle. `holding` is right, and a dismissal takes the puzzle back, even in a crash or a race.
- **Uploads.** An upload saves the grid and the solution that were sent. Uploads mark a grid exactly
  when two of them disagree. What the mark shows, and each `copy_of`, agree with a slow model.
- **Solutions.** Over several requests a tester gets the same replies whichever solution the editor
  gave, and whichever other one another tester found, so long as the same grids are marked. How long
  a reply takes isn't compared. No reply to a tester depends on the order in which the regions or
  their cells were listed, even a repeat of a claim that an earlier release saved.
- **Editors.** After any run of starts only the latest editor gets in, every route refuses a
  replaced editor's token, and a crash as she's replaced leaves exactly one editor.
- **Access and faults.** Each route lets in only those who may call it, and an ended session may
  call none. When two requests race to end one claim, just one counts. Accepted answers survive
  crashes, power failures and a full disk.
