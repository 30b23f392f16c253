// Tests of the whole server, which find each route by themselves.
import server/access_test { Customer }
import server/request_search
import server/scenarios
import ./samples { loose_clues }
import ./scenes { add_puzzle, answer, claim_next, log_in, new_tester, log_in_editor, with_server }

// Each tester is a customer, who is kept apart from the others, and the editor is the staff.
fn set_up_tester(name: Str) -> Customer {
  editor = log_in_editor()
  for clues in ["1... .... .... ....", "12.. .... .... ....", loose_clues] {
    _ = add_puzzle(editor, clues)
  }

  (tester, spare) = (new_tester(editor, name), log_in(name))
  _ = answer(tester, claim_next(tester))
  _ = tester.post("/claims/{claim_next(tester)}/give-up", "")
  _ = claim_next(tester)
  Customer {
    people: [tester],
    staff: [editor],
    staff_only: ["/testers/*", "/puzzles/*"],
    leavers: [(spare, spare.new_request("POST", "/logout", ""))],
  }
}

test "each route keeps testers apart, and out of the editor's routes" with scenarios {
  set_time_limit(5m)
  access_test.run(with_server, set_up_tester)
}

test "no sequence of requests breaks a rule" (seed: request_search.Seed) with scenarios {
  request_search.run(with_server, seed, set_up_tester)
}
