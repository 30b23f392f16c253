// Lemmas for the claims on the votes and on the easy section's report.
part of votes

proof fn each_is_in_one_list(puzzles: [Standing], limit: Minutes) {
  claim every id: Text {
    times_in(with_verdict(puzzles, :easy, limit), id)
        + times_in(with_verdict(puzzles, :in_doubt, limit), id)
        + times_in(with_verdict(puzzles, :not_easy, limit), id)
      == times_in(puzzles, id)
  }
}

// The ids' order makes no difference to how many grids they have.
pub proof fn grids_ignore_order(state: State, a: [Text], b: [Text]) {
  require every id in a { b.has(id) }
  require every id in b { a.has(id) }
  claim grid_count(state, a) == grid_count(state, b)

  pigeonhole(grids_of(state, a), grid => grid, grids_of(state, b))
  pigeonhole(grids_of(state, b), grid => grid, grids_of(state, a))
}

// Their fingerprints, with each listed once.
spec fn grids_of(state: State, ids: [Text]) -> [Fingerprint?] {
  claim result.size == grid_count(state, ids) and result.all_distinct(grid => grid)
  claim every grid: Fingerprint? {
    result.has(grid) == any id in ids { state.puzzles.row(id)?.fingerprint == grid }
  }

  last = ids.last() else return []
  (earlier, own) = (grids_of(state, ids[..ids.size - 1]), state.puzzles.row(last)?.fingerprint)
  if earlier.has(own) { earlier } else { earlier + [own] }
}

proof fn one_vote_for_each_solve(state: State, voters: [Voter], id: Text) {
  claim if state.has_own_keys() and are_on_record(state, voters) {
    voters.count(voter => voter.solver.times.has(id)) <= solve_count(state, id)
  }

  if not (state.has_own_keys() and are_on_record(state, voters)) { return }
  spec solved = state.testers.entries().filter(((tester_id, _)) => has_solved(state, tester_id, id))
  spec solver_ids = solved.map(((tester_id, _)) => tester_id)
  prove every voter in voters {
    if voter.solver.times.has(id) {
      state.testers.row(voter.solver.id) is not none and has_solved(state, voter.solver.id, id)
    }
  }

  prove every tester: Text {
    if state.testers.row(tester) is not none and has_solved(state, tester, id) {
      solver_ids.has(tester)
    }
  }

  prove voters.filter(voter => voter.solver.times.has(id)).all_distinct(voter => voter.solver.id)
  pigeonhole(
    voters.filter(voter => voter.solver.times.has(id)),
    voter => voter.solver.id,
    solver_ids,
  )
}
