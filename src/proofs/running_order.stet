// Why the groups in the reply are just those that the stored solves connect.
part of running_order

spec fn are_the_groups(state: State, solvers: [Solver], groups: [Group]) -> Bool {
  results.are_the_solvers(state, solvers)
    and chains.are_apart(groups)
    and chains.come_from(groups, solvers)
    and every solver in solvers { chains.is_in_a_group(groups, solver) }
}

proof fn groups_have_the_solved(state: State, solvers: [Solver], groups: [Group]) {
  require if state.has_own_keys() { are_the_groups(state, solvers, groups) }
  claim if state.has_own_keys() {
    every id: Text {
      chains.is_grouped(groups, id) == (solve_count(state, id) > 0)
    }
  }

  if not state.has_own_keys() { return }
  prove every id: Text {
    chains.is_grouped(groups, id) == (solve_count(state, id) > 0)
  } by {
    prove chains.is_grouped(groups, id) == any solver in solvers { solver.times.has(id) }
  }
}

proof fn rankings_follow_the_chains(
  state: State,
  so_far: Results,
  groups: [Group],
  ranked: [RankedGroup],
) {
  require if state.has_own_keys() { are_the_groups(state, so_far.solvers, groups) }
  require every group in ranked {
    any source in groups { is_ranking_of(group, source, state, so_far) }
  }

  claim every side: Set<Text> {
    if state.has_own_keys() and no_tester_crosses(state, side) {
      every group in ranked { is_on_one_side(group, side) }
    }
  }

  claim every chain: List<Text> {
    if state.has_own_keys()
        and is_chain(state, chain)
        and is_in_book(state, chain[chain.size - 1]) {
      every group in ranked {
        if group.lists(chain[0]) { group.lists(chain[chain.size - 1]) }
      }
    }
  }

  prove every side: Set<Text> {
    every group in ranked {
      every source in groups {
        if state.has_own_keys()
            and no_tester_crosses(state, side)
            and is_ranking_of(group, source, state, so_far) {
          is_on_one_side(group, side)
        }
      }
    }
  } by {
    stays_on_one_side(state, so_far, source, group, side)
  }

  prove every chain: List<Text> {
    every at in 0..groups.size {
      if state.has_own_keys() and is_chain(state, chain) and groups[at].puzzles.has(chain[0]) {
        groups[at].puzzles.has(chain[chain.size - 1])
      }
    }
  } by {
    stays_in_its_group(state, so_far.solvers, groups, at, chain)
  }
}

proof fn stays_on_one_side(
  state: State,
  so_far: Results,
  source: Group,
  ranked: RankedGroup,
  side: Set<Text>,
) {
  require no_tester_crosses(state, side), is_ranking_of(ranked, source, state, so_far)
  require every solver in source.solvers { results.has_stored_times(state, solver) }
  claim is_on_one_side(ranked, side)

  prove every at in 0..source.solvers.size {
    is_beside(source.solvers[0], source.solvers[at], side)
  } by {
    is_beside_the_first(state, source, at, side)
  }

  prove every id in source.puzzles { side.has(id) == is_inside(source.solvers[0], side) }
}

spec fn is_inside(solver: Solver, side: Set<Text>) -> Bool {
  any id, _ in solver.times { side.has(id) }
}

// All of the solver's puzzles are on the same side as the first's.
spec fn is_beside(first: Solver, solver: Solver, side: Set<Text>) -> Bool {
  every id, _ in solver.times { side.has(id) == is_inside(first, side) }
}

proof fn is_beside_the_first(state: State, group: Group, at: Int, side: Set<Text>) {
  require no_tester_crosses(state, side), 0 <= at < group.solvers.size
  require every solver in group.solvers { results.has_stored_times(state, solver) }
  decreases at
  claim is_beside(group.solvers[0], group.solvers[at], side)

  spec solver = group.solvers[at]
  prove every a, _ in solver.times {
    every b, _ in solver.times { side.has(a) == side.has(b) }
  }

  prove every earlier in 0..at { is_beside(group.solvers[0], group.solvers[earlier], side) } by {
    is_beside_the_first(state, group, earlier, side)
  }
}

proof fn stays_in_its_group(
  state: State,
  solvers: [Solver],
  groups: [Group],
  at: Int,
  chain: [Text],
) {
  require results.are_the_solvers(state, solvers), chains.are_apart(groups)
  require every solver in solvers { chains.is_in_a_group(groups, solver) }
  require is_chain(state, chain), 0 <= at < groups.size, groups[at].puzzles.has(chain[0])
  decreases chain.size
  claim groups[at].puzzles.has(chain[chain.size - 1])

  if chain.size > 1 {
    stays_in_its_group(state, solvers, groups, at, chain[..chain.size - 1])
    spec (a, b) = (chain[chain.size - 2], chain[chain.size - 1])
    prove share_a_tester(state, a, b)
    prove any solver in solvers { solver.times.has(a) and solver.times.has(b) }
    prove any group in groups { group.puzzles.has(a) and group.puzzles.has(b) }
  }
}
