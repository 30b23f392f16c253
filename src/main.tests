// Tests of the whole server, which find each route by themselves.
import json
import random
import server/access_test { Customer }
import server/request_search
import server/scenarios { TestClient, anonymous }
import server/two_worlds
import ./samples { boxes, first_cells, loose_clues, other_solution, rows, solution }
import ./scenes {
  add_puzzle, answer, claim_next, credentials, log_in, log_in_editor, new_tester, puzzle_json,
  restart_with_editor, set_easy, take_from, tester_id, with_server,
}

// Each tester is a customer, who is kept apart from the others, and the editor is the staff.
fn put_to_work(name: Str) -> Customer {
  editor = log_in_editor()

  // Each tester brings three new grids, so that they end up holding one that's theirs alone.
  uploaded = editor.get("/puzzles").int_at("puzzles.size")
  for count in 3..6 { _ = add_puzzle(editor, first_cells(uploaded / 2 + count)) }
  for clues in ["1... .... .... ....", "12.. .... .... ....", loose_clues] {
    _ = add_puzzle(editor, clues)
  }

  expect set_easy(editor, tester_id(editor, name), "10", 3).status() == 200
  tester = log_in(name)
  _ = answer(tester, claim_next(tester))
  _ = tester.post("/claims/{claim_next(tester)}/give-up", "")
  _ = claim_next(tester)
  Customer {
    people: [tester],
    staff: [editor],
    staff_only: ["/testers/*", "/puzzles/*", "/running-order", "/easy-section"],
  }
}

fn set_up_tester(name: Str) -> Customer {
  editor = log_in_editor()
  tester = new_tester(editor, name)
  customer = put_to_work(name)
  expect take_from(editor, name, tester.get("/claims/current").text_at("id")).status() == 204
  _ = claim_next(tester)
  customer
}

// `leavers` only tries ids in reads, and no read of a tester's takes one. So a tester's ended
// sessions are listed as `refused`, which tries every route, and the leaver is the editor's.
fn set_up_with_ended_sessions(name: Str) -> Customer {
  editor = log_in_editor()
  dismissed_id = editor.post("/testers", credentials("{name}2")).text_at("id")
  dismissed = log_in("{name}2")
  expect editor.delete("/testers/{dismissed_id}").status() == 204

  outdated = new_tester(editor, name)
  password = "{name} password"
  change = json.object().put("old_password", password).put("new_password", password).finish()
  expect outdated.post("/password", change).status() == 200

  logged_out = log_in(name)
  expect logged_out.post("/logout", "").status() == 204
  Customer {
    ..put_to_work(name),
    refused: [dismissed, outdated, logged_out].map(ended => (ended, "/* except /login /healthz")),
    leavers: [(editor, editor.new_request("POST", "/logout", ""))],
  }
}

test "each route keeps testers apart, and out of the editor's routes" with scenarios {
  set_time_limit(5m)
  access_test.run(with_server, set_up_with_ended_sessions)
}

// The editor is replaced once for each server, and this takes her session to each set-up.
type KeptSession { client: TestClient? = none }
shared port Replaced = KeptSession { keep, session }

fn KeptSession.keep(edit self, client: TestClient) { @client = client }
fn KeptSession.session(self) -> TestClient { @client else panic("nobody has been replaced") }

fn after_replacing_edna(scene: fn()) {
  scenarios.run(main, settings: ["EDITOR_NAME=edna", "EDITOR_PASSWORD=edna password"], () => {
    Replaced.keep(log_in("edna"))
    restart_with_editor("edith")
    scene()
  })
}

test "each route refuses an editor who has been replaced"
    with scenarios, Replaced = KeptSession {} {
  set_time_limit(5m)
  access_test.run(after_replacing_edna, name => Customer {
    ..set_up_with_ended_sessions(name),
    refused: [(Replaced.session(), "/* except /login /healthz")],
  })
}

test "no sequence of requests breaks a rule" (seed: request_search.Seed) with scenarios {
  set_time_limit(120s)
  request_search.run(with_server, seed, set_up_tester)
}

// This plays the scene in two worlds, in which the editor has different solutions. Then the tester
// and a guest try every route, and the test fails if they're sent anything different.
test "a tester who has a puzzle can't tell what its solution is" with scenarios {
  gives_up = each(false, true)
  two_worlds.run(with_server, worlds => {
    editor = log_in_editor()
    ann = new_tester(editor, "ann")
    ann_id = tester_id(editor, "ann")
    _ = worlds.secretly_either(
      owner: editor,
      outsiders: [ann, anonymous()],
      () => editor.post("/puzzles", puzzle_json(rows(loose_clues), rows(solution))),
      () => editor.post("/puzzles", puzzle_json(rows(loose_clues), rows(other_solution))),
    )
    id = claim_next(ann)
    _ = ann.get("/claims/current")
    for outsider in [ann, anonymous()] { _ = outsider.delete("/testers/{ann_id}/claims/{id}") }
    if not gives_up { _ = answer(ann, id, solution) }
    _ = ann.post("/claims/{id}/give-up", "")
    _ = answer(ann, id, solution)
  })
}

// The regions overlap, and one is listed twice.
test "a tester can't tell in which order the regions or their cells were listed" with scenarios {
  set_time_limit(120s)
  var rng = random.new(each(0..6))
  listed = boxes() + [boxes()[1], [(0, 0), (0, 1), (0, 2), (1, 1)]]
  var shuffled = copy listed
  rng.shuffle(edit shuffled)
  for edit cells in shuffled { rng.shuffle(edit cells) }

  two_worlds.run(with_server, worlds => {
    editor = log_in_editor()
    ann = new_tester(editor, "ann")
    uploaded = worlds.secretly_either(
      owner: editor,
      outsiders: [ann, anonymous()],
      () => editor.post(
        "/puzzles",
        puzzle_json(rows(loose_clues), rows(solution), regions: listed),
      ),
      () => editor.post(
        "/puzzles",
        puzzle_json(rows(loose_clues), rows(solution), regions: shuffled),
      ),
    )
    expect claim_next(ann) == uploaded.text_at("id")
    _ = ann.get("/claims/current")
  })
}

// In each world Ann finds a different solution, neither of them the editor's. Bo holds the same
// puzzle and may guess either, and Cy hasn't had it.
test "a tester can't tell which solution another tester found" with scenarios {
  (first, second) = ("1243 3412 2134 4321", "1234 3412 4321 2143")
  guess: Str? = each(none, some(first), some(solution))
  two_worlds.run(with_server, worlds => {
    editor = log_in_editor()
    id = add_puzzle(editor, "1... .... .... ....")
    [ann, bo, cy] = ["ann", "bo", "cy"].map(name => new_tester(editor, name)) else panic("three")
    expect claim_next(ann) == id and claim_next(bo) == id
    _ = add_puzzle(editor, "12.. .... .... ....")
    take_back = "/testers/{tester_id(editor, "bo")}/claims/{id}"

    verdict = worlds.secretly_either(
      owner: editor,
      outsiders: [bo, cy, anonymous()],
      () => answer(ann, id, first),
      () => answer(ann, id, second),
    )
    expect verdict.body == `{"valid":true}`

    _ = bo.get("/claims/current")
    for outsider in [bo, cy, anonymous()] { _ = outsider.delete(take_back) }
    if guess is some(filled) {
      _ = answer(bo, id, filled)
      _ = bo.post("/claims", "")
    }

    for tester in [bo, cy] { _ = tester.post("/claims/{id}/give-up", "") }
    _ = answer(cy, id, first)
    _ = answer(cy, claim_next(cy), first)
  })
}
