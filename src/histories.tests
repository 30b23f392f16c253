// Builds a desk's data directly, for the tests that need no server.
import ./access
import ./samples { boxed, first_cells, other_solution, rows, solution }
import ./state { Ambiguity, Assignment, AssignmentKey, Outcome, Puzzle, State, Tester }

// The name is their id too.
pub fn put_tester(edit state: State, name: Str) { state.testers.put(name, Tester { name }) }

// The id is its title too.
pub fn put_puzzle(edit state: State, id: Str, clues: Str, solved: Str = solution) {
  state.puzzles.put(id, Puzzle(id, boxed(clues)))
  state.solutions.put(id, access.for_editor_only(rows(solved)))
}

pub fn key_for(state: State, tester_id: Str, puzzle_id: Str) -> AssignmentKey {
  (tester_id, state.puzzle(puzzle_id).fingerprint)
}

pub fn assign(edit state: State, tester_id: Str, puzzle_id: Str, outcome: Outcome = :open) {
  state.save_assignment(key_for(state, tester_id, puzzle_id), Assignment { puzzle_id, outcome })
}

pub fn set_withdrawn(edit state: State, id: Str, is_withdrawn: Bool) {
  expect state.puzzles.update(id, puzzle => { puzzle.is_withdrawn = is_withdrawn })
}

pub fn mark(edit state: State, puzzle_id: Str, answer: Str, tester_id: Str? = "ann") {
  found = Ambiguity { puzzle_id, tester_id, answer: access.for_editor_only(rows(answer)) }
  state.ambiguities.put(state.puzzle(puzzle_id).fingerprint, found)
}

// Takes a tester's name, a puzzle's id, and how that attempt ended.
pub fn state_after(attempts: [(Str, Str, Outcome)], ids: [Str] = ["a", "b", "c", "d"]) -> State {
  var state = State()
  for at, id in ids { put_puzzle(edit state, id, first_cells(at)) }
  for (name, puzzle_id, outcome) in attempts {
    put_tester(edit state, name)
    assign(edit state, name, puzzle_id, outcome)
  }

  state
}

pub type Fate = kept | withdrawn | ambiguous | both

pub fn meet_fate(edit state: State, id: Str, fate: Fate) {
  if fate is :withdrawn | :both { set_withdrawn(edit state, id, true) }
  if fate is :ambiguous | :both { mark(edit state, id, other_solution) }
}
