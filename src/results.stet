// What the testers' results add up to so far. Choosing and grading both start from this.
import ./chains { Solver }
import ./state { Minutes, State }

// How the attempts at one puzzle have gone. A wrong answer and giving up are both failures.
pub data Tally { open: Int = 0, solves: Int = 0, failures: Int = 0 }

pub fn Tally.handed_out(self) -> Int { @open + @solves + @failures }

pub type Results { pub readonly solvers: List<Solver>, tallies: Map<Text, Tally> }

pub fn Results.tally(self, puzzle_id: Str) -> Tally { @tallies.get(puzzle_id) else Tally {} }

// How many of this tester's solved puzzles someone else has solved too.
pub fn Results.shared_puzzles(self, tester_id: Str) -> Int {
  solver = @solvers.first_where(solver => solver.id == tester_id) else return 0
  solver.times.count((puzzle_id, _) => @tally(puzzle_id).solves > 1)
}

// This leaves out ambiguous puzzles, since a time for one may owe something to a guess.
pub fn gather(state: State) -> Results {
  var solvers = List<Solver>(), tallies = Map<Text, Tally>()
  for tester_id in state.testers.all().keys() {
    var times = Map<Text, Minutes>()
    for row in state.assignments.all().under(tester_id) {
      if state.ambiguities.has(row.key().1) { continue }
      assignment = row.value()
      edit tally = tallies.get_or_insert(assignment.puzzle_id, Tally {})
      match assignment.outcome {
        :open => tally.open += 1
        :wrong(_) | :gave_up => tally.failures += 1
        :solved(minutes) => {
          tally.solves += 1
          times[assignment.puzzle_id] = minutes
        }
      }
    }

    if not times.is_empty() { solvers.push(Solver { id: tester_id, times }) }
  }

  Results { solvers, tallies }
}
