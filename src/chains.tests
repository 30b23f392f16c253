// Each letter is a puzzle that the solver has solved.
fn solver_of(id: Str, puzzles: Str) -> Solver {
  Solver { id, times: Map.of(puzzles.char_list(), letter => ("{letter}", Minutes.units(100))) }
}

fn grouped(solvers: [Solver]) -> List<Text> {
  find_groups(solvers).map(group => group.puzzles.keys().sorted().join("")).sorted()
}

test "a chain connects puzzles that no one tester has in common" {
  (ann, bo, cy) = (solver_of("ann", "ab"), solver_of("bo", "cd"), solver_of("cy", "bc"))
  expect grouped([]) == []
  expect grouped([ann, bo]) == ["ab", "cd"]
  expect grouped([ann, bo, cy]) == ["abcd"]
}

test "whoever shares most with a group joins it next" {
  solvers = [solver_of("ann", "ax"), solver_of("bo", "abcd"), solver_of("cy", "bcx")]
  expect find_groups(solvers)[0].solvers.map(solver => solver.id) == ["bo", "cy", "ann"]
}

// A slow model: keep adding the puzzles of any solver who has one of those found so far.
fn reachable_from(start: Str, solvers: [Solver]) -> Set<Text> {
  var found = Set<Text>()
  found.add(start)
  for _ in solvers {
    for solver in solvers {
      if solver.times.any((id, _) => found.has(id)) { found.extend(solver.times.keys()) }
    }
  }

  found
}

type Few = Int where 0 <= it < 8

test "each puzzle is in one group, with all that a chain reaches" (solves: List<(Few, Few)>) {
  solvers = List.filled_by(8, tester => {
    solver_of(
      "{tester}",
      solves.filter(solve => solve.0 == tester).map(solve => "{solve.1}").join(""),
    )
  })

  groups = find_groups(solvers)
  expect groups.sum(group => group.solvers.size) == solvers.size
  for (_, puzzle) in solves {
    [home] = groups.filter(group => group.puzzles.has("{puzzle}")) else panic("not in one group")
    expect home.puzzles == reachable_from("{puzzle}", solvers)
  }
}
