// These tests break each rule in `State.rules` on purpose. The routes never do, so nothing else
// would notice if a rule were weakened or removed.

fn sample_state() -> State {
  var state = State {}
  state.testers.put("ann", Tester { name: "Ann" })
  state
}

// Returns whether the rules let this user make the edit. "edith" is the editor.
fn is_allowed(user_id: Str, make_edit: fn(edit State)) -> Bool {
  before = sample_state()
  role = if user_id == "edith" { editor_role } else { 0 }
  var after = copy before, tx = saved_state.fake_tx(user_id, Moment.epoch(), role)
  make_edit(edit after)
  saved_state.run_rules(before, after, edit tx)
  tx.broken_rule is none
}

test "only the editor adds testers, and they stay on record" {
  expect is_allowed("edith", state => state.testers.put("bo", Tester { name: "Bo" }))
  expect not is_allowed("ann", state => state.testers.put("bo", Tester { name: "Bo" }))
  expect not is_allowed("edith", state => state.testers.remove("ann"))
}
