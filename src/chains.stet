// Which puzzles can be compared: those that a chain of shared testers connects.
import ./state { Minutes }

// A tester, and their time for each puzzle that they've solved, by the puzzle's id.
pub data Solver { id: Text, times: Map<Text, Minutes> }

pub type Group { pub readonly solvers: List<Solver>, pub readonly puzzles: Set<Text> }
  // Each solver shares a puzzle with an earlier one, so a chain leads from all of them to the
  // first.
  claim every later in 1..@solvers.size {
    any earlier in 0..later { share_a_puzzle(@solvers[earlier], @solvers[later]) }
  }
  // The group's puzzles are just those that they've solved.
  claim every id in @puzzles {
    any solver in @solvers { solver.times.has(id) }
  }

spec fn share_a_puzzle(a: Solver, b: Solver) -> Bool {
  any id, _ in b.times { a.times.has(id) }
}

fn Group.new(take first: Solver) -> Group {
  Group { puzzles: Set.of(first.times.keys()), solvers: [first] }
}

// Returns false, and changes nothing, if the solver shares no puzzle with the group.
fn Group.admit(edit self, solver: Solver) -> Bool {
  ids = solver.times.keys()
  if not ids.any(id => @puzzles.has(id)) { return false }
  @solvers.push(solver)
  @puzzles.extend(ids)
  true
}

// Splits the solvers into as few groups as their shared puzzles allow.
//
// A group starts from its busiest solver, and always takes next whoever shares most with it. So a
// solver's pace can be measured against the earlier ones on as many puzzles as possible.
pub fn find_groups(solvers: [Solver]) -> List<Group> {
  var solved_by = Map<Text, List<Size>>()
  for at, solver in solvers {
    for id, _ in solver.times { solved_by.get_or_insert(id, []).push(at) }
  }

  var groups = List<Group>(), waiting = List.filled_by(solvers.size, at => at)
  var shared_puzzles = List.filled(solvers.size, 0)
  while waiting.find_max_by(at => (shared_puzzles[at], solvers[at].times.size)) is some(best) {
    next = solvers[waiting.remove(best)]
    if groups.is_empty() or not groups[groups.size - 1].admit(next) { groups.push(Group(next)) }

    // A puzzle is taken out of `solved_by` as it joins a group, so that it's counted once.
    for id, _ in next.times {
      for at in solved_by.swap_remove(id) else [] { shared_puzzles[at] += 1 }
    }
  }

  groups
}
