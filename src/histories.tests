// Builds a desk's data from a list of attempts, for the tests that need no server.
import ./access
import ./samples { boxed, first_cells, other_solution, rows }
import ./state { Ambiguity, Assignment, AssignmentKey, Outcome, Puzzle, State, Tester }

// Takes a tester's name, a puzzle's id, and how that attempt ended.
pub fn state_after(attempts: [(Str, Str, Outcome)], ids: [Str] = ["a", "b", "c", "d"]) -> State {
  var state = State()
  for at, id in ids { state.puzzles.put(id, Puzzle(id, boxed(first_cells(at)))) }
  for (name, puzzle_id, outcome) in attempts {
    state.testers.put(name, Tester { name })
    key: AssignmentKey = (name, state.puzzle(puzzle_id).fingerprint)
    state.save_assignment(key, Assignment { puzzle_id, outcome })
  }

  state
}

pub type Fate = kept | withdrawn | ambiguous | both

pub fn meet_fate(edit state: State, id: Str, fate: Fate) {
  if fate is :withdrawn | :both {
    expect state.puzzles.update(id, puzzle => { puzzle.is_withdrawn = true })
  }

  if fate is :ambiguous | :both {
    found = access.for_editor_only(rows(other_solution))
    mark = Ambiguity { puzzle_id: id, tester_id: "ann", answer: found }
    state.ambiguities.put(state.puzzle(id).fingerprint, mark)
  }
}
