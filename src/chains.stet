// Which puzzles can be compared: those that a chain of shared testers connects.
import ./state { Minutes }

// A tester, and their time for each puzzle that they've solved, by the puzzle's id.
pub data Solver { id: Text, times: Map<Text, Minutes> }

pub type Group { pub readonly solvers: List<Solver>, pub readonly puzzles: Set<Text> }
  // Each solver shares a puzzle with an earlier one, so a chain leads from all of them to the
  // first.
  claim every later in 1..@solvers.size {
    any earlier in 0..later { share_a_puzzle(@solvers[earlier], @solvers[later]) }
  }
  // The group's puzzles are just those that they've solved.
  claim every id in @puzzles {
    any solver in @solvers { solver.times.has(id) }
  }
  claim every solver in @solvers {
    every id, _ in solver.times { @puzzles.has(id) }
  }

spec fn share_a_puzzle(a: Solver, b: Solver) -> Bool {
  any id, _ in b.times { a.times.has(id) }
}

spec fn Group.shares_a_puzzle_with(self, solver: Solver) -> Bool {
  any id, _ in solver.times { @puzzles.has(id) }
}

fn Group.new(take first: Solver) -> Group {
  Group { puzzles: Set.of(first.times.keys()), solvers: [first] }
}

// Returns false, and changes nothing, if the solver shares no puzzle with the group.
fn Group.admit(edit self, solver: Solver) -> Bool {
  ids = solver.times.keys()
  if not ids.any(id => @puzzles.has(id)) { return false }
  @solvers.push(solver)
  @puzzles.extend(ids)
  true
}

// A solve, by the puzzle's position in its group's `puzzles`.
pub data Solve { puzzle: Size, minutes: Minutes }

// Each solver's solves, in the order of `solvers`.
pub fn Group.numbered_solves(self) -> List<List<Solve>> {
  var positions = Map<Text, Size>()
  for at, id in @puzzles.keys() { positions[id] = at }
  @solvers.map(solver => solver.times.map((id, minutes) => Solve {
    puzzle: positions.get(id) else panic("a group has all of its solvers' puzzles"),
    minutes,
  }))
}

// Splits the solvers into as few groups as their shared puzzles allow.
//
// A group starts from its busiest solver, and always takes next whoever shares most with it.
pub fn find_groups(solvers: [Solver]) -> List<Group> {
  claim are_apart(result)
  claim every solver in solvers { is_in_a_group(result, solver) }
  claim come_from(result, solvers)

  var groups = List<Group>(), waiting = List.filled_by(solvers.size, at => at)
  var solved_by = solvers_by_puzzle(solvers), shared_puzzles = List.filled(solvers.size, 0)
  while waiting.find_max_by(at => (shared_puzzles[at], solvers[at].times.size)) is some(best) {
    invariant shared_puzzles.size == solvers.size and every at in waiting { 0 <= at < solvers.size }
    invariant are_apart(groups) and come_from(groups, solvers)
    invariant every at in 0..solvers.size { waiting.has(at) or is_in_a_group(groups, solvers[at]) }
    invariant every at in 0..solvers.size {
      every id: Text {
        is_listed(solved_by, id, at) == (solvers[at].times.has(id) and not is_grouped(groups, id))
      }
    }

    invariant every at in 0..solvers.size {
      shared_puzzles[at] >= 0 and (shared_puzzles[at] > 0) == touches(groups, solvers[at])
    }

    // Only the last group can still grow.
    invariant every at in waiting { only_touches_last(groups, solvers[at]) }

    spec was = groups
    spec candidates = waiting
    spec counts = shared_puzzles
    spec listed = solved_by
    next = solvers[waiting.remove(best)]
    prove every at in waiting {
      candidates.has(at) and counts[at] <= counts[candidates[best]]
    }

    prove every at in waiting {
      if touches(was, solvers[at]) { touches(was, next) }
    }

    place(edit groups, next)
    count_shared(edit solved_by, edit shared_puzzles, next)
    prove every at in 0..solvers.size {
      touches(groups, solvers[at])
        == (touches(was, solvers[at]) or any id, _ in next.times { is_listed(listed, id, at) })
    }
  }

  groups
}

// The tester's group and their position in it, or none if they've solved nothing.
pub fn find_tester(groups: [Group], tester_id: Str) -> (read Group, Size)? {
  claim if result is some((group, at)) {
    at < group.solvers.size
      and group.solvers[at].id == tester_id
      and any listed in groups { identical(listed, group) }
  }

  for group in groups {
    if group.solvers.find_where(solver => solver.id == tester_id) is some(at) { return (group, at) }
  }

  none
}

// Adds the solver to the last group, or else starts a new one.
fn place(edit groups: List<Group>, solver: Solver) {
  claim if are_apart(old groups) and only_touches_last(old groups, solver) { are_apart(groups) }
  claim every id: Text {
    is_grouped(groups, id) == (is_grouped(old groups, id) or solver.times.has(id))
  }

  claim is_in_a_group(groups, solver)
  claim every other: Solver {
    if is_in_a_group(old groups, other) { is_in_a_group(groups, other) }
  }

  claim every group in groups {
    every member in group.solvers {
      identical(member, solver) or is_in_a_group(old groups, member)
    }
  }

  claim every other: Solver {
    if only_touches_last(old groups, other)
        and only_touches_last(old groups, solver)
        and (touches(old groups, solver) or not touches(old groups, other)) {
      only_touches_last(groups, other)
    }
  }

  if groups.is_empty() or not groups[groups.size - 1].admit(solver) { groups.push(Group(solver)) }
}

// The positions of each puzzle's solvers.
fn solvers_by_puzzle(solvers: [Solver]) -> Map<Text, List<Size>> {
  claim every at in 0..solvers.size {
    every id: Text { is_listed(result, id, at) == solvers[at].times.has(id) }
  }

  var solved_by = Map<Text, List<Size>>()
  for at, solver in solvers {
    invariant every other in 0..solvers.size {
      every id: Text {
        is_listed(solved_by, id, other) == (other < at and solvers[other].times.has(id))
      }
    }

    for id, _ in solver.times {
      invariant every other in 0..solvers.size {
        every puzzle: Text {
          is_listed(solved_by, puzzle, other)
            == (solvers[other].times.has(puzzle)
              and (other < at or (other == at and not _rest.has(puzzle))))
        }
      }

      solved_by.get_or_insert(id, []).push(at)
    }
  }

  solved_by
}

// A puzzle is taken out of `solved_by` as it joins a group, so that it's counted once.
fn count_shared(edit solved_by: Map<Text, List<Size>>, edit counts: List<Int>, joined: Solver) {
  claim counts.size == old counts.size
  claim every id: Text {
    solved_by.get(id) == if joined.times.has(id) { none } else { (old solved_by).get(id) }
  }

  claim every at in 0..counts.size {
    counts[at] >= (old counts)[at]
      and (counts[at] > (old counts)[at])
        == any id, _ in joined.times { is_listed(old solved_by, id, at) }
  }

  for id, _ in joined.times {
    invariant counts.size == old counts.size
    invariant every puzzle: Text {
      solved_by.get(puzzle)
        == if joined.times.has(puzzle) and not _rest.has(puzzle) {
          none
        } else {
          (old solved_by).get(puzzle)
        }
    }

    invariant every at in 0..counts.size {
      counts[at] >= (old counts)[at]
        and (counts[at] > (old counts)[at]) == any puzzle, _ in joined.times {
          not _rest.has(puzzle) and is_listed(old solved_by, puzzle, at)
        }
    }

    count_each(edit counts, solved_by.swap_remove(id) else [])
  }
}

fn count_each(edit counts: List<Int>, positions: [Size]) {
  claim counts.size == old counts.size
  claim every at in 0..counts.size {
    counts[at] >= (old counts)[at] and (counts[at] > (old counts)[at]) == positions.has(at)
  }

  for at in positions { counts[at] += 1 }
}

// ## Terms for the claims

spec fn is_listed(solved_by: Map<Text, List<Size>>, id: Text, at: Int) -> Bool {
  solved_by.get(id) is some(positions) and any listed in positions { listed == at }
}

// The solver shares a puzzle with one of the groups.
spec fn touches(groups: [Group], solver: Solver) -> Bool {
  any id, _ in solver.times { is_grouped(groups, id) }
}

spec fn only_touches_last(groups: [Group], solver: Solver) -> Bool {
  every at in 0..groups.size - 1 { not groups[at].shares_a_puzzle_with(solver) }
}

pub spec fn is_grouped(groups: [Group], id: Text) -> Bool {
  any group in groups { group.puzzles.has(id) }
}

pub spec fn Group.has_tester(self, tester_id: Str) -> Bool {
  any solver in @solvers { solver.id == tester_id }
}

// No puzzle is in two groups, so no chain leads from one to another.
pub spec fn are_apart(groups: [Group]) -> Bool {
  every later in 0..groups.size {
    every earlier in 0..later {
      every id in groups[later].puzzles { not groups[earlier].puzzles.has(id) }
    }
  }
}

pub spec fn is_in_a_group(groups: [Group], solver: Solver) -> Bool {
  any group in groups {
    any member in group.solvers { identical(member, solver) }
  }
}

// The groups have no other solvers than these.
pub spec fn come_from(groups: [Group], solvers: [Solver]) -> Bool {
  every group in groups {
    every member in group.solvers {
      any solver in solvers { identical(member, solver) }
    }
  }
}
