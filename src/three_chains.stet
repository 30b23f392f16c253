// Which testers are joined to the yardstick firmly enough to outvote one mistyped time.
//
// A chain runs from a tester to a puzzle that they solved, to another tester who solved it, and so
// on. Finding chains that share no solve is a maximum flow. (The graph library's would go through
// the whole group for each tester. This stops at the third chain, and reuses what it has found.)
import ./chains { Group }

const wanted_chains = 3

// The ids of the solver at this position, and of those from whom three chains lead to her, no two
// of which use the same solve.
pub fn joined_to(group: Group, yardstick: Size) -> Set<Text> {
  claim every id in result { group.has_tester(id) }

  var web = Web(group), joined = Set<Text>()
  web.status[yardstick] = :joined
  for at, solver in group.solvers {
    if web.status[at] is :unknown and solver.times.size >= wanted_chains { web.settle(at) }
    if web.status[at] is :joined { joined.add(solver.id) }
  }

  joined
}

type Status = unknown | joined | cut_off

// A position is one of the group's solvers or, after those, one of its puzzles. Each solve makes
// two of them neighbors.
type Web { neighbors: List<List<Size>>, status: List<Status> }

fn Web.new(group: Group) -> Web {
  var neighbors = List.filled(group.solvers.size + group.puzzles.size, List<Size>())
  for at, solves in group.numbered_solves() {
    for solve in solves {
      puzzle = group.solvers.size + solve.puzzle
      neighbors[at].push(puzzle)
      neighbors[puzzle].push(at)
    }
  }

  Web { status: List.filled(neighbors.size, Status.unknown), neighbors }
}

// A solve, in the direction that a chain takes it.
data Step { from: Size, to: Size }

// A chain may end at anyone who's known to be joined, since no two solves part them from her.
fn Web.settle(edit self, start: Size) {
  var taken = Set<Step>()
  for _ in 0..wanted_chains {
    (came_from, end) = @search(start, taken)
    var to = end else {
      // The chains so far use every solve that leads out of here, and those are too few for anyone.
      for at, _ in came_from { @status[at] = :cut_off }
      return
    }

    while to != start {
      from = came_from.get(to) else panic("the search came from the start")

      // Two chains that take a solve in opposite directions can swap their ends, and both drop it.
      if taken.has(Step { from: to, to: from }) {
        _ = taken.swap_remove(Step { from: to, to: from })
      } else {
        taken.add(Step { from, to })
      }

      to = from
    }
  }

  @status[start] = :joined
}

// Looks for the nearest joined tester, by steps that aren't taken. Also returns each position that
// it reached, with the one before it.
fn Web.search(self, start: Size, taken: Set<Step>) -> (Map<Size, Size>, Size?) {
  var came_from = Map<Size, Size>(), waiting = Deque<Size>()
  came_from[start] = start
  waiting.push_back(start)
  while waiting.pop_front() is some(from) {
    for to in @neighbors[from] {
      if came_from.has(to) or taken.has(Step { from, to }) { continue }
      came_from[to] = from
      if @status[to] is :joined { return (came_from, to) }
      waiting.push_back(to)
    }
  }

  (came_from, none)
}
