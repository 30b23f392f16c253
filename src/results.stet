// What the testers' results add up to so far. Choosing and grading both start from this.
import ./chains { Group, Solver }
import ./state { Minutes, Outcome, State }

// How the attempts at one puzzle have gone. A wrong answer and giving up are both failures, and
// a claim that was taken back isn't counted.
pub data Tally { open: Int = 0, solves: Int = 0, failures: Int = 0 }

pub fn Tally.handed_out(self) -> Int { @open + @solves + @failures }

pub type Results {
  pub readonly solvers: List<Solver>,
  pub readonly groups: List<Group>,
  tallies: Map<Text, Tally>,
}
  // The groups are those of these solvers.
  claim chains.are_apart(@groups) and chains.come_from(@groups, @solvers)
  claim every solver in @solvers { chains.is_in_a_group(@groups, solver) }

pub fn Results.tally(self, puzzle_id: Str) -> Tally { @tallies.get(puzzle_id) else Tally {} }

// How many of this tester's solved puzzles someone else has solved too.
pub fn Results.shared_puzzles(self, tester_id: Str) -> Int {
  solver = @solvers.first_where(solver => solver.id == tester_id) else return 0
  solver.times.count((puzzle_id, _) => @tally(puzzle_id).solves > 1)
}

// This leaves out ambiguous puzzles, since a time for one may owe something to a guess.
pub fn gather(state: State) -> Results {
  claim if state.has_own_keys() { are_the_solvers(state, result.solvers) }
  claim if state.has_own_keys() { result.has_the_tallies(state) }

  var solvers = List<Solver>(), tallies = Map<Text, Tally>()
  tester_ids = state.testers.all().keys()
  for done, tester_id in tester_ids {
    invariant if state.has_own_keys() {
      every solver in solvers { has_stored_times(state, solver) }
    }

    invariant if state.has_own_keys() {
      every at in 0..done {
        every id: Text {
          if has_solved(state, tester_ids[at], id) {
            any solver in solvers { solver.id == tester_ids[at] }
          }
        }
      }
    }

    invariant every solver in solvers {
      any at in 0..done { tester_ids[at] == solver.id }
    }

    invariant solvers.all_distinct(solver => solver.id)
    invariant if state.has_own_keys() {
      every id: Text {
        solves_in(tallies, id) == tester_ids[..done].count(tester => has_solved(state, tester, id))
      }
    }

    invariant if state.has_own_keys() {
      every id: Text {
        failures_in(tallies, id)
          == tester_ids[..done].count(tester => has_failed(state, tester, id))
      }
    }

    times = count_attempts(state, tester_id, edit tallies)
    if not times.is_empty() { solvers.push(Solver { id: tester_id, times }) }
  }

  Results { groups: chains.find_groups(solvers), solvers, tallies }
}

// Adds one tester's attempts to the tallies, and returns their times.
fn count_attempts(
  state: State,
  tester_id: Str,
  edit tallies: Map<Text, Tally>,
) -> Map<Text, Minutes> {
  claim if state.has_own_keys() {
    every id: Text { result.get(id) == stored_time(state, tester_id, id) }
  }

  claim if state.has_own_keys() {
    every id: Text {
      solves_in(tallies, id)
        == solves_in(old tallies, id) + one_if(has_solved(state, tester_id, id))
    }
  }

  claim if state.has_own_keys() {
    every id: Text {
      failures_in(tallies, id)
        == failures_in(old tallies, id) + one_if(has_failed(state, tester_id, id))
    }
  }

  var times = Map<Text, Minutes>()
  for row in state.assignments.all().under(tester_id) {
    invariant if state.has_own_keys() {
      every id: Text {
        is_done = state.puzzles.row(id) is some(puzzle)
          and _rest.rows_left().get((tester_id, puzzle.fingerprint)) is none
        times.get(id) == (if is_done { stored_time(state, tester_id, id) } else { none })
          and solves_in(tallies, id)
            == solves_in(old tallies, id) + one_if(is_done and has_solved(state, tester_id, id))
          and failures_in(tallies, id)
            == failures_in(old tallies, id) + one_if(is_done and has_failed(state, tester_id, id))
      }
    }

    if state.ambiguities.has(row.key().1) { continue }
    assignment = row.value()
    edit tally = tallies.get_or_insert(assignment.puzzle_id, Tally {})
    match assignment.outcome {
      :open => tally.open += 1
      :taken_back => {}
      :wrong(_) | :gave_up => tally.failures += 1
      :solved(minutes) => {
        tally.solves += 1
        times[assignment.puzzle_id] = minutes
      }
    }
  }

  times
}

spec fn solves_in(tallies: Map<Text, Tally>, id: Str) -> Int { tallies.get(id)?.solves else 0 }
spec fn failures_in(tallies: Map<Text, Tally>, id: Str) -> Int { tallies.get(id)?.failures else 0 }

spec fn one_if(is_so: Bool) -> Int {
  if is_so { 1 } else { 0 }
}

// ## The results, as the store has them

// This is none if the tester wasn't given the puzzle, or if it's ambiguous.
spec fn stored_outcome(state: State, tester_id: Str, puzzle_id: Str) -> Outcome? {
  puzzle = try state.puzzles.row(puzzle_id)
  attempt = try state.assignments.row((tester_id, puzzle.fingerprint))
  is_sound = state.ambiguities.row(puzzle.fingerprint) is none
  if attempt.puzzle_id == puzzle_id and is_sound { attempt.outcome } else { none }
}

pub spec fn stored_time(state: State, tester_id: Str, puzzle_id: Str) -> Minutes? {
  if stored_outcome(state, tester_id, puzzle_id) is some(:solved(minutes)) { minutes } else { none }
}

// The store has this tester's valid answer to this puzzle, and the puzzle isn't ambiguous.
pub spec fn has_solved(state: State, tester_id: Str, puzzle_id: Str) -> Bool {
  stored_time(state, tester_id, puzzle_id) is not none
}

pub spec fn has_failed(state: State, tester_id: Str, puzzle_id: Str) -> Bool {
  stored_outcome(state, tester_id, puzzle_id) is some(:wrong(_) | :gave_up)
}

pub spec fn solve_count(state: State, puzzle_id: Str) -> Int {
  state.testers.entries().count(((tester_id, _)) => has_solved(state, tester_id, puzzle_id))
}

pub spec fn failure_count(state: State, puzzle_id: Str) -> Int {
  state.testers.entries().count(((tester_id, _)) => has_failed(state, tester_id, puzzle_id))
}

pub spec fn has_stored_times(state: State, solver: Solver) -> Bool {
  every id: Text { solver.times.get(id) == stored_time(state, solver.id, id) }
}

// Everyone who has solved a puzzle is listed once, with all of their times and no others.
pub spec fn are_the_solvers(state: State, solvers: [Solver]) -> Bool {
  solvers.all_distinct(solver => solver.id)
    and (every solver in solvers { has_stored_times(state, solver) })
    and every tester_id: Text {
      every id: Text {
        if has_solved(state, tester_id, id) {
          any solver in solvers { solver.id == tester_id }
        }
      }
    }
}

// Each solve and each failure is counted once.
pub spec fn Results.has_the_tallies(self, state: State) -> Bool {
  every id: Text {
    @tally(id).solves == solve_count(state, id) and @tally(id).failures == failure_count(state, id)
  }
}
