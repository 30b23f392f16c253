// The proposed running order, from gentle to hard.
import json { Json }
import server/http { Request }
import server/verbs { Verbs }
import ./access { Editor }
import ./chains { Group }
import ./grading { Grades, Hundredths }
import ./results { Results, Tally }
import ./state { database, State }

pub fn add_routes(edit router: http.Router<Text>) {
  router.read("GET /running-order", (_: Editor, request: Request) => {
    database.read(request, state => propose(state))
  })
}

// Each group has an order of its own, and its minutes can't be compared with another group's.
data RunningOrder { groups: List<RankedGroup>, unranked: List<Unranked> }
RunningOrder is Json

data RankedGroup { puzzles: List<Ranked>, testers: List<Pace> }

data Ranked {
  id: Text,
  title: Text,
  minutes: Hundredths?,
  solves: Int,
  failures: Int,
  mostly_unsolved: Bool,
}

Ranked is Json { writes_null = true }

data Pace { name: Text, slowness: Hundredths?, solves: Int }
Pace is Json { writes_null = true }

data Unranked { id: Text, title: Text, reason: Reason }
type Reason = ambiguous | not_yet_solved

fn propose(state: State) -> RunningOrder {
  so_far = results.gather(state)
  groups = chains.find_groups(so_far.solvers)
    .map(group => rank(state, so_far, group))
    .filter(group => not group.puzzles.is_empty())

  var unranked = List<Unranked>()
  for row in state.puzzles.all() {
    (id, puzzle) = (row.key(), row.value())
    if puzzle.is_withdrawn or so_far.tally(id).solves > 0 { continue }
    reason: Reason = if state.is_ambiguous(puzzle) { :ambiguous } else { :not_yet_solved }
    unranked.push(Unranked { id, title: puzzle.title, reason })
  }

  RunningOrder { groups: groups.sorted_by(group => -group.puzzles.size), unranked }
}

fn rank(state: State, so_far: Results, group: Group) -> RankedGroup {
  claim every puzzle in result.puzzles { group.puzzles.has(puzzle.id) }

  grades = grading.grade(group)
  puzzles = in_order(state, so_far, grades).map(id => {
    tally = so_far.tally(id)
    Ranked {
      id,
      title: state.puzzle(id).title,
      minutes: grading.amount_of(grades.difficulty_of(id)),
      solves: tally.solves,
      failures: tally.failures,
      mostly_unsolved: is_mostly_unsolved(tally),
    }
  })

  testers = List.filled_by(group.solvers.size, at => Pace {
    name: state.tester(group.solvers[at].id).name,
    slowness: grading.amount_of(grades.slowness[at]),
    solves: group.solvers[at].times.size,
  })

  RankedGroup { puzzles, testers: testers.sorted_by(pace => pace.name[..]) }
}

// Ids are in order of upload, which settles a tie.
fn in_order(state: State, so_far: Results, grades: Grades) -> List<Text> {
  claim every id in result { grades.difficulty.has(id) }

  grades.difficulty.keys()
    .filter(id => not state.puzzle(id).is_withdrawn)
    .sorted_by(id => (is_mostly_unsolved(so_far.tally(id)), grades.difficulty_of(id), id[..]))
}

// Then the median tester never finished, so the puzzle isn't easy, however quick the others were.
fn is_mostly_unsolved(tally: Tally) -> Bool { tally.failures > tally.solves }
