// The proposed running order, from gentle to hard.
part proofs/running_order

import json { Json }
import server/http { Request }
import server/verbs { Verbs }
import ./access { Editor }
import ./chains { Group, Solver }
import ./grading { Grades, Hundredths, Score }
import ./results { failure_count, has_solved, Results, solve_count }
import ./state { database, State }
import ./ties

pub fn add_routes(edit router: http.Router<Text>) {
  router.read("GET /running-order", (_: Editor, request: Request) => {
    database.read(request, state => propose(state))
  })
}

// Each group has an order of its own, and its minutes can't be compared with another group's.
data RunningOrder { groups: List<RankedGroup>, unranked: List<Unranked> }
RunningOrder is Json

data RankedGroup { puzzles: List<Ranked>, testers: List<Pace> }

pub data Ranked {
  id: Text,
  title: Text,
  copy_of: Text?,
  difficulty: Difficulty,
  solves: Int,
  failures: Int,
  mostly_unsolved: Bool,
}

Ranked is Json {
  writes_null = true
  difficulty as "minutes"
}

// Puzzles are ordered by the score, and the reply has it rounded to minutes.
data Difficulty { score: Score }

Difficulty is StandIn {
  fn stand_in(self) -> Hundredths? {
    claim result == grading.amount_of(@score)

    grading.amount_of(@score)
  }

  // A running order is only ever written, and minutes wouldn't give the score back.
  fn from_stand_in(take _minutes: Hundredths?) -> Difficulty? { none }
}

data Pace { name: Text, slowness: Hundredths?, solves: Int }
Pace is Json { writes_null = true }

data Unranked { id: Text, title: Text, copy_of: Text?, reason: Reason }
Unranked is Json { writes_null = true }

type Reason = ambiguous | not_yet_solved

fn propose(state: State) -> RunningOrder {
  // Each puzzle that isn't withdrawn is listed once: ranked if it has a solve, and otherwise not.
  claim if state.has_own_keys() {
    every id: Text {
      is_solved = solve_count(state, id) > 0
      times_ranked(result.groups, id) == (if is_in_book(state, id) and is_solved { 1 } else { 0 })
        and result.unranked.count(puzzle => puzzle.id == id)
          == (if is_in_book(state, id) and not is_solved { 1 } else { 0 })
    }
  }

  claim every group in result.groups { runs_from_gentle_to_hard(group.puzzles) }
  claim if state.has_own_keys() {
    every group in result.groups {
      every puzzle in group.puzzles { has_true_counts(state, puzzle) }
    }
  }

  // A puzzle that beat at least two testers, and half of them, never precedes one that beat none.
  claim if state.has_own_keys() {
    every group in result.groups {
      every later in 0..group.puzzles.size {
        every earlier in 0..later {
          if beat_half(state, group.puzzles[earlier].id) {
            failure_count(state, group.puzzles[later].id) > 0
          }
        }
      }
    }
  }

  // Split the puzzles in two in any way that no tester's stored solves cross. Then no order has
  // puzzles from both sides, which is to say that a chain connects all of an order's puzzles.
  claim every side: Set<Text> {
    if state.has_own_keys() and no_tester_crosses(state, side) {
      every group in result.groups { is_on_one_side(group, side) }
    }
  }

  // And the ends of a chain are never ranked apart.
  claim every chain: List<Text> {
    if state.has_own_keys()
        and is_chain(state, chain)
        and is_in_book(state, chain[chain.size - 1]) {
      every group in result.groups {
        if group.lists(chain[0]) { group.lists(chain[chain.size - 1]) }
      }
    }
  }

  so_far = results.gather(state)
  ranked = rank_each(state, so_far)
  proof groups_have_the_solved(state, so_far.solvers, so_far.groups)
  proof rankings_follow_the_chains(state, so_far, so_far.groups, ranked)
  RunningOrder { groups: ranked, unranked: list_unranked(state, so_far) }
}

fn rank_each(state: State, so_far: Results) -> List<RankedGroup> {
  claim every id: Text {
    times_ranked(result, id)
      == if is_in_book(state, id) and chains.is_grouped(so_far.groups, id) { 1 } else { 0 }
  }

  claim every ranked in result {
    any group in so_far.groups { is_ranking_of(ranked, group, state, so_far) }
  }

  groups = so_far.groups
  var found = List<RankedGroup>()
  for done, group in groups {
    invariant every id: Text {
      times_ranked(found, id)
        == if is_in_book(state, id) and chains.is_grouped(groups[..done], id) { 1 } else { 0 }
    }

    invariant every ranked in found {
      any source in groups { is_ranking_of(ranked, source, state, so_far) }
    }

    ranked = rank(state, so_far, group)
    if not ranked.puzzles.is_empty() { found.push(ranked) }
  }

  found.sorted_by(group => -group.puzzles.size)
}

fn list_unranked(state: State, so_far: Results) -> List<Unranked> {
  claim every id: Text {
    result.count(puzzle => puzzle.id == id)
      == if is_in_book(state, id) and so_far.tally(id).solves <= 0 { 1 } else { 0 }
  }

  var unranked = List<Unranked>()
  for row in state.puzzles.all() {
    invariant every id: Text {
      unranked.count(puzzle => puzzle.id == id)
        == if _rest.rows_left().get(id) is none
            and is_in_book(state, id)
            and so_far.tally(id).solves <= 0 {
              1
            } else {
              0
            }
    }

    (id, puzzle) = (row.key(), row.value())
    if puzzle.is_withdrawn or so_far.tally(id).solves > 0 { continue }
    reason: Reason = if state.is_ambiguous(puzzle) { :ambiguous } else { :not_yet_solved }
    unranked.push(Unranked { id, title: puzzle.title, copy_of: state.copy_of(id, puzzle), reason })
  }

  unranked
}

fn rank(state: State, so_far: Results, group: Group) -> RankedGroup {
  claim is_ranking_of(result, group, state, so_far)

  grades = grading.grade(group)
  testers = List.filled_by(group.solvers.size, at => Pace {
    name: state.tester(group.solvers[at].id).name,
    slowness: grading.amount_of(grades.slowness[at]),
    solves: group.solvers[at].times.size,
  })

  RankedGroup {
    puzzles: rank_puzzles(state, so_far, grades),
    testers: testers.sorted_by(pace => pace.name[..]),
  }
}

// The graded puzzles that aren't withdrawn, from gentle to hard.
pub fn rank_puzzles(state: State, so_far: Results, grades: Grades) -> List<Ranked> {
  claim runs_from_gentle_to_hard(result) and every puzzle in result { shows_tally(puzzle, so_far) }
  claim every id: Text {
    result.count(puzzle => puzzle.id == id)
      == if is_in_book(state, id) and grades.difficulty.has(id) { 1 } else { 0 }
  }

  ids = grades.difficulty.keys().filter(id => not state.puzzle(id).is_withdrawn)
  puzzles = ids.map(id => describe(state, so_far, id, grades.difficulty_of(id)))
  prove every id: Text {
    ids.count(other => other == id)
      == if is_in_book(state, id) and grades.difficulty.has(id) { 1 } else { 0 }
  }

  prove every id: Text {
    puzzles.count(puzzle => puzzle.id == id) == ids.count(other => other == id)
  }

  in_order(puzzles)
}

fn describe(state: State, so_far: Results, id: Str, score: Score) -> Ranked {
  claim result.id == id and shows_tally(result, so_far)

  (puzzle, tally) = (state.puzzle(id), so_far.tally(id))
  Ranked {
    id,
    title: puzzle.title,
    copy_of: state.copy_of(id, puzzle),
    difficulty: Difficulty { score },
    solves: tally.solves,
    failures: tally.failures,
    // Then it isn't easy, however quick the others were. But one failure may be just a slip.
    mostly_unsolved: tally.failures >= max(tally.solves, 2),
  }
}

// Ids are in order of upload, which settles a tie.
fn in_order(puzzles: [Ranked]) -> List<Ranked> {
  claim is_permutation(result, puzzles) and runs_from_gentle_to_hard(result)

  lowest = ties.lowest_of_each(puzzles.map(puzzle => puzzle.difficulty.score))
  puzzles.sorted_by(puzzle => {
    grade = lowest.get(puzzle.difficulty.score) else panic("every score has a lowest")
    (puzzle.mostly_unsolved, grade, puzzle.id[..])
  })
}

// ## Terms for the claims

spec fn is_in_book(state: State, id: Str) -> Bool { state.puzzles.row(id)?.is_withdrawn == false }

spec fn times_ranked(groups: [RankedGroup], id: Str) -> Int {
  groups.sum(group => group.puzzles.count(puzzle => puzzle.id == id))
}

spec fn RankedGroup.lists(self, id: Str) -> Bool { @puzzles.count(puzzle => puzzle.id == id) > 0 }

// Someone has solved both puzzles, neither of which is ambiguous.
spec fn share_a_tester(state: State, a: Str, b: Str) -> Bool {
  any tester_id: Text {
    has_solved(state, tester_id, a) and has_solved(state, tester_id, b)
  }
}

spec fn is_chain(state: State, ids: [Text]) -> Bool {
  ids.size > 0 and every at in 1..ids.size { share_a_tester(state, ids[at - 1], ids[at]) }
}

spec fn no_tester_crosses(state: State, side: Set<Text>) -> Bool {
  every a: Text {
    every b: Text {
      if share_a_tester(state, a, b) { side.has(a) == side.has(b) }
    }
  }
}

spec fn is_on_one_side(group: RankedGroup, side: Set<Text>) -> Bool {
  every a in group.puzzles {
    every b in group.puzzles { side.has(a.id) == side.has(b.id) }
  }
}

// No puzzle comes before a gentler one, unless it was uploaded first and their grades differ by
// less than one part in two million.
spec fn runs_from_gentle_to_hard(puzzles: [Ranked]) -> Bool {
  every later in 0..puzzles.size {
    every earlier in 0..later { not belongs_after(puzzles[earlier], puzzles[later]) }
  }
}

spec fn belongs_after(a: Ranked, b: Ranked) -> Bool {
  if a.mostly_unsolved == b.mostly_unsolved {
    harder_by = a.difficulty.score - b.difficulty.score
    harder_by >= 500 or (harder_by >= 0 and a.id > b.id)
  } else {
    a.mostly_unsolved
  }
}

spec fn beat_half(state: State, id: Str) -> Bool {
  failure_count(state, id) >= 2 and solve_count(state, id) <= failure_count(state, id)
}

spec fn has_true_counts(state: State, puzzle: Ranked) -> Bool {
  puzzle.solves == solve_count(state, puzzle.id)
    and puzzle.failures == failure_count(state, puzzle.id)
    and puzzle.mostly_unsolved == beat_half(state, puzzle.id)
}

spec fn shows_tally(puzzle: Ranked, so_far: Results) -> Bool {
  tally = so_far.tally(puzzle.id)
  puzzle.solves == tally.solves
    and puzzle.failures == tally.failures
    and puzzle.mostly_unsolved == (tally.failures >= 2 and tally.failures >= tally.solves)
}

spec fn is_ranking_of(ranked: RankedGroup, group: Group, state: State, so_far: Results) -> Bool {
  runs_from_gentle_to_hard(ranked.puzzles)
    and (every puzzle in ranked.puzzles { shows_tally(puzzle, so_far) })
    and every id: Text {
      ranked.puzzles.count(puzzle => puzzle.id == id)
        == if is_in_book(state, id) and group.puzzles.has(id) { 1 } else { 0 }
    }
}
