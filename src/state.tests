// These tests break each rule in `State.rules` on purpose. The routes never do, so nothing else
// would notice if a rule were weakened or removed.
import ./access
import ./samples { boxed, loose_clues, other_solution, rows, solution }

fn sample_state() -> State {
  var state = State {}
  state.testers.put("ann", Tester { name: "Ann" })
  add_puzzle(edit state, "p1", loose_clues)
  state
}

fn add_puzzle(edit state: State, id: Str, clues: Str) {
  state.puzzles.put(id, Puzzle { title: id, grid: boxed(clues) })
  state.solutions.put(id, access.for_editor_only(rows(solution)))
}

// Returns whether the rules let this user make the edit. "edith" is the editor.
fn is_allowed(user_id: Str, make_edit: fn(edit State)) -> Bool {
  before = sample_state()
  role = if user_id == "edith" { editor_role } else { 0 }
  var after = copy before, tx = saved_state.fake_tx(user_id, Moment.epoch(), role)
  make_edit(edit after)
  saved_state.run_rules(before, after, edit tx)
  tx.broken_rule is none
}

test "only the editor adds testers, and they stay on record" {
  expect is_allowed("edith", state => state.testers.put("bo", Tester { name: "Bo" }))
  expect not is_allowed("ann", state => state.testers.put("bo", Tester { name: "Bo" }))
  expect not is_allowed("edith", state => state.testers.remove("ann"))
}

const other_clues = "123. .... .... ...."

test "only the editor adds puzzles, each with its solution" {
  expect is_allowed("edith", state => add_puzzle(edit state, "new", other_clues))
  expect not is_allowed("ann", state => add_puzzle(edit state, "new", other_clues))
  expect not is_allowed("edith", state => {
    add_puzzle(edit state, "new", other_clues)
    state.solutions.remove("new")
  })
}

test "a puzzle's grid and its solution never change" {
  expect not is_allowed("edith", state => add_puzzle(edit state, "p1", other_clues))
  expect not is_allowed("edith", state => state.puzzles.remove("p1"))
  expect not is_allowed("edith", state => {
    state.solutions.put("p1", access.for_editor_only(rows(other_solution)))
  })
}
