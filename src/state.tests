// These tests break each rule in `State.rules` on purpose. The routes never do, so nothing else
// would notice if a rule were weakened or removed.
import ./access
import ./histories { assign, key_for, mark, put_puzzle, put_tester, set_withdrawn }
import ./samples { boxed, loose_clues, other_solution, rows, solution }

fn sample_state() -> State {
  var state = State {}
  for name in ["ann", "cy"] { put_tester(edit state, name) }
  put_puzzle(edit state, "p1", loose_clues)
  put_puzzle(edit state, "twin", loose_clues)
  put_puzzle(edit state, "p2", "1... .... .... ....")
  put_puzzle(edit state, "withdrawn", "12.. .... .... ....")
  set_withdrawn(edit state, "withdrawn", true)
  assign(edit state, "ann", "withdrawn", :taken_back)
  assign(edit state, "ann", "p1")
  assign(edit state, "ann", "p2", :solved(10))
  mark(edit state, "p2", other_solution)
  set_yardstick(edit state, "ann")
  state
}

fn set_yardstick(edit state: State, yardstick_id: Str) {
  state.easy_setting = EasySetting { yardstick_id, minutes: 10, places: 3 }
}

// Returns whether the rules let this user make the edit. "edith" is the editor.
fn is_allowed(user_id: Str, make_edit: fn(edit State)) -> Bool {
  before = sample_state()
  role = if user_id == "edith" { editor_role } else { 0 }
  var after = copy before, tx = saved_state.fake_tx(user_id, Moment.epoch(), role)
  make_edit(edit after)
  saved_state.run_rules(before, after, edit tx)
  tx.broken_rule is none
}

test "only the editor adds testers, and they stay on record" {
  expect is_allowed("edith", state => put_tester(edit state, "bo"))
  expect not is_allowed("ann", state => put_tester(edit state, "bo"))
  expect not is_allowed("edith", state => state.testers.remove("ann"))
}

const other_clues = "123. .... .... ...."

test "only the editor saves puzzles, each with its solution" {
  expect is_allowed("edith", state => put_puzzle(edit state, "new", other_clues))
  expect not is_allowed("ann", state => put_puzzle(edit state, "new", other_clues))
  expect not is_allowed("ann", state => set_withdrawn(edit state, "p1", true))
  expect not is_allowed("edith", state => {
    put_puzzle(edit state, "new", other_clues)
    state.solutions.remove("new")
  })
}

test "only the editor sets the easy section, by a tester's pace" {
  user_id = each("edith", "cy")
  expect is_allowed(user_id, state => set_yardstick(edit state, "cy")) == (user_id == "edith")
  expect is_allowed(user_id, state => { state.easy_setting = none }) == (user_id == "edith")
  expect not is_allowed(user_id, state => set_yardstick(edit state, "edith"))
}

test "a puzzle's grid and its solution never change" {
  expect not is_allowed("edith", state => put_puzzle(edit state, "p1", other_clues))
  expect not is_allowed("edith", state => state.puzzles.remove("p1"))
  expect not is_allowed("edith", state => {
    state.solutions.put("p1", access.for_editor_only(rows(other_solution)))
  })
}

test "a puzzle is saved with its own grid's fingerprint" {
  expect not is_allowed("edith", state => {
    put_puzzle(edit state, "new", other_clues)
    state.puzzles.put("new", Puzzle { ..state.puzzle("new"), grid: boxed(loose_clues) })
  })
}

test "a withdrawn puzzle stays withdrawn" {
  expect is_allowed("edith", state => set_withdrawn(edit state, "p1", true))
  expect not is_allowed("edith", state => set_withdrawn(edit state, "withdrawn", false))
}

test "a claim starts open, on a puzzle that's still in testing" {
  expect not is_allowed("cy", state => assign(edit state, "cy", "p1", :solved(9)))
  expect not is_allowed("cy", state => assign(edit state, "cy", each("p2", "withdrawn")))
}

test "only a tester claims or returns, and only for themselves" {
  expect is_allowed("cy", state => assign(edit state, "cy", "p1"))
  expect not is_allowed("ann", state => assign(edit state, "cy", "p1"))
  expect not is_allowed("edith", state => assign(edit state, "edith", "p1"))
  expect not is_allowed(each("edith", "cy"), state => {
    assign(edit state, "ann", "p1", each(:solved(9), :wrong(9), :gave_up))
  })
}

test "only the editor takes a puzzle back, and only from a tester who holds it" {
  user_id = each("edith", "ann", "cy")
  expect is_allowed(user_id, state => assign(edit state, "ann", "p1", :taken_back))
    == (user_id == "edith")
  expect not is_allowed(user_id, state => assign(edit state, "cy", "p1", :taken_back))
}

test "a claim is either returned or taken back, and never both" {
  user_id = each("edith", "ann")
  expect not is_allowed(user_id, state => assign(edit state, "ann", "p2", :taken_back))
  expect not is_allowed(user_id, state => {
    assign(edit state, "ann", "withdrawn", each(:open, :solved(9), :wrong(9), :gave_up))
  })
}

test "an assignment is kept for good, under its grid's fingerprint" {
  expect not is_allowed("ann", state => state.assignments.remove(key_for(state, "ann", "p1")))
  expect not is_allowed("ann", state => assign(edit state, "ann", "twin"))
  expect not is_allowed("cy", state => {
    state.assignments.put(key_for(state, "cy", "withdrawn"), Assignment {
      puzzle_id: "p1",
      outcome: :open,
    })
  })
}

test "a result never changes" {
  expect is_allowed("ann", state => assign(edit state, "ann", "p1", :solved(9)))
  expect not is_allowed("ann", state => assign(edit state, "ann", "p2", each(:solved(9), :open)))
}

fn may_mark(outcome: Outcome, answer: Str) -> Bool {
  is_allowed("ann", state => {
    assign(edit state, "ann", "p1", outcome)
    mark(edit state, "p1", answer)
  })
}

test "only a valid answer that differs marks a puzzle" {
  expect may_mark(:solved(9), other_solution)
  expect not may_mark(:solved(9), solution)
  expect not may_mark(:wrong(9), other_solution)
  expect not is_allowed("ann", state => {
    assign(edit state, "ann", "p1", :solved(9))
    mark(edit state, "p1", other_solution, "cy")
  })
}

// Returns whether the editor may upload these clues, and mark a puzzle with no tester's name.
fn may_mark_on_upload(clues: Str, puzzle_id: Str, answer: Str) -> Bool {
  is_allowed("edith", state => {
    put_puzzle(edit state, "new", clues)
    mark(edit state, puzzle_id, answer, none)
  })
}

test "without a tester, only an upload that differs from an earlier copy marks a puzzle" {
  expect may_mark_on_upload(loose_clues, "p1", other_solution)
  expect not may_mark_on_upload(loose_clues, "p1", solution)
  expect not may_mark_on_upload(other_clues, each("p1", "new"), other_solution)
  expect not is_allowed(each("edith", "ann"), state => mark(edit state, "p1", other_solution, none))
}

test "an ambiguous puzzle stays ambiguous" {
  expect not is_allowed("edith", state => state.ambiguities.clear())
  expect not is_allowed("ann", state => mark(edit state, "p2", "1243 3412 2134 4321"))
}
