import tasks
import server/members
import server/rules
import server/saved_state
import server/scenarios { TestClient, anonymous, power_loss, start }
import ./main
import ./samples { loose_clues, other_solution, rotated, rows, solution }
import ./scenes {
  add_puzzle, answer, claim_next, holding, log_in_editor, new_tester, puzzle_json, take_from,
  tester_id, with_server,
}

// `p` and `q` are the ids of two different grids, in order of upload.
data Desk { editor: TestClient, ann: TestClient, bob: TestClient, cy: TestClient, p: Text, q: Text }

fn once_ann_holds_p(scene: fn(Desk)) {
  with_server(() => {
    editor = log_in_editor()
    [ann, bob, cy] = ["ann", "bob", "cy"].map(name => new_tester(editor, name)) else panic("three")
    (p, q) = (add_puzzle(editor, loose_clues), add_puzzle(editor, "1... .... .... ...."))
    expect claim_next(ann) == p
    scene(Desk { editor, ann, bob, cy, p, q })
  })
}

fn attempts(editor: TestClient, id: Str) -> Text { editor.get("/puzzles/{id}").json_at("attempts") }

test "a puzzle that's taken back is as fresh as a new upload, even after a restart" with scenarios {
  restarts = each(false, true)
  once_ann_holds_p((Desk { editor, ann, bob, p, .. }) => {
    expect holding(editor, "ann") == p and holding(editor, "bob") is none
    expect take_from(editor, "ann", p).status() == 204
    if restarts {
      power_loss()
      start([])
    }

    expect take_from(editor, "ann", p).status() == 404
    expect holding(editor, "ann") is none
    expect ann.get("/claims/current").status() == 404
    expect attempts(editor, p) == "[]"
    expect claim_next(bob) == p
  })
}

test "a late answer or give-up gets 404, and records nothing" with scenarios {
  once_ann_holds_p((Desk { editor, ann, p, .. }) => {
    expect take_from(editor, "ann", p).status() == 204
    for filled in [solution, other_solution, "1111 2222 3333 4444", "12 21"] {
      expect answer(ann, p, filled).status() == 404
    }

    expect ann.post("/claims/{p}/give-up", "").status() == 404
    expect attempts(editor, p) == "[]"
    order = editor.get("/running-order")
    expect order.text_at("unranked.0.id") == p
    expect order.text_at("unranked.0.reason") == "not_yet_solved"
  })
}

test "the tester may claim again at once, in the usual order" with scenarios {
  once_ann_holds_p((Desk { editor, ann, bob, p, q, .. }) => {
    expect claim_next(bob) == q and answer(bob, q, minutes: 5).status() == 200
    expect take_from(editor, "ann", p).status() == 204
    claimed = ann.post("/claims", "")
    expect claimed.status() == 201 and claimed.text_at("id") == q
  })
}

test "the tester has seen the grid, so they never get it again, or a copy" with scenarios {
  once_ann_holds_p((Desk { editor, ann, p, q, .. }) => {
    expect take_from(editor, "ann", p).status() == 204
    turned = puzzle_json(rotated(rows(loose_clues)), rotated(rows(solution)))
    expect editor.post("/puzzles", turned).status() == 201
    expect claim_next(ann) == q

    expect take_from(editor, "ann", p).status() == 404 and holding(editor, "ann") == q
    expect take_from(editor, "ann", q).status() == 204
    expect ann.post("/claims", "").text_at("error") == "none_left"
  })
}

test "a puzzle that was returned can't be taken back, however it ended" with scenarios {
  (filled, shown) = each(
    (some(solution), `"solved","minutes":5.00`),
    (some("1111 2222 3333 4444"), `"wrong","minutes":5.00`),
    (none, `"gave_up"`),
  )
  once_ann_holds_p((Desk { editor, ann, p, .. }) => {
    _ = if filled is some(sent) {
      answer(ann, p, sent, 5)
    } else {
      ann.post("/claims/{p}/give-up", "")
    }

    refusal = take_from(editor, "ann", p)
    expect refusal.status() == 409 and refusal.text_at("error") == "already_returned"
    expect attempts(editor, p) == `[{"tester":"ann","outcome":` + shown + "}]"
  })
}

test "the tester is told that they've already returned a puzzle, and so is the editor"
    with scenarios {
  with_server(() => {
    editor = log_in_editor()
    p = add_puzzle(editor, loose_clues)
    testers = ["ann", "bob", "cy"].map(name => new_tester(editor, name))
    for tester in testers {
      expect claim_next(tester) == p and tester.post("/claims/{p}/give-up", "").status() == 204
    }

    for (refusal, message) in [
      (testers[0].post("/claims/{p}/give-up", ""), "you've already returned this puzzle"),
      (answer(testers[0], p), "you've already returned this puzzle"),
      (take_from(editor, "ann", p), "they've already returned this puzzle"),
    ] {
      expect refusal.status() == 409 and refusal.text_at("error") == "already_returned"
      expect refusal.text_at("message") == message
    }
  })
}

test "a claim that's repeated after it was taken back gets its first reply, and holds nothing"
    with scenarios {
  with_server(() => {
    editor = log_in_editor()
    (p, ann) = (add_puzzle(editor, loose_clues), new_tester(editor, "ann"))
    with_key = ann.with_header("idempotency-key", "k")
    first = with_key.post("/claims", "")
    expect first.status() == 201 and take_from(editor, "ann", p).status() == 204

    repeated = with_key.post("/claims", "")
    expect repeated.status() == 201 and repeated.body == first.body
    expect ann.get("/claims/current").status() == 404 and holding(editor, "ann") is none
    refusal = ann.post("/claims", "")
    expect refusal.status() == 409 and refusal.text_at("error") == "none_left"
  })
}

test "only the editor takes back, and only the puzzle that the tester holds" with scenarios {
  has_solved = each(false, true)
  once_ann_holds_p((Desk { editor, ann, bob, p, q, .. }) => {
    if has_solved { _ = answer(ann, p, minutes: 5) }
    twin = add_puzzle(editor, loose_clues)
    before = (editor.get("/testers").body, attempts(editor, p))

    for id in [q, twin, "unknown"] { expect take_from(editor, "ann", id).status() == 404 }
    expect take_from(editor, "bob", p).status() == 404
    expect editor.delete("/testers/unknown/claims/{p}").status() == 404
    path = "/testers/{tester_id(editor, "ann")}/claims/{p}"
    for (caller, status) in [(ann, 403), (bob, 403), (anonymous(), 401)] {
      expect caller.delete(path).status() == status
    }

    expect (editor.get("/testers").body, attempts(editor, p)) == before
  })
}

test "a withdrawn puzzle can be taken back, and dismissing a tester takes back theirs"
    with scenarios {
  once_ann_holds_p((Desk { editor, bob, cy, p, q, .. }) => {
    expect editor.delete("/puzzles/{p}").status() == 204
    expect take_from(editor, "ann", p).status() == 204
    expect editor.get("/puzzles/{p}").json_at("withdrawn") == "true"
    expect claim_next(bob) == q

    expect editor.delete("/testers/{tester_id(editor, "bob")}").status() == 204
    power_loss()
    start([])
    expect holding(editor, "bob") is none and attempts(editor, q) == "[]"
    expect take_from(editor, "bob", q).status() == 404
    expect claim_next(cy) == q
  })
}

test "an ambiguous puzzle can be taken back from one of its holders, and keeps its mark"
    with scenarios {
  once_ann_holds_p((Desk { editor, bob, cy, p, q, .. }) => {
    expect claim_next(bob) == q and claim_next(cy) == p
    expect editor.post("/puzzles", puzzle_json(rows(loose_clues), rows(other_solution))).status()
      == 201
    expect holding(editor, "ann") == p
    expect take_from(editor, "ann", p).status() == 204
    expect editor.get("/puzzles/{p}").json_at("ambiguous") == "true"
    expect attempts(editor, p) == `[{"tester":"cy","outcome":"open"}]`
  })
}

test "of a return and a taking back that race, just one counts" with scenarios {
  gives_up = each(false, true)
  once_ann_holds_p((Desk { editor, ann, p, .. }) => {
    path = "/testers/{tester_id(editor, "ann")}/claims/{p}"
    (returned, taken) = simulate(only: [], () => {
      tasks.all(
        () => if gives_up { ann.post("/claims/{p}/give-up", "") } else { answer(ann, p) },
        () => editor.delete(path),
      )
    })

    expect (returned.status(), taken.status())
      == if attempts(editor, p) == "[]" {
        (404, 204)
      } else {
        (if gives_up { 204 } else { 200 }, 409)
      }
  })
}

fn dismiss_as_an_earlier_release_did(id: Str) {
  with saved_state.Store = database.open() {
    database.change(rules.no_caller(), (_, tx) => {
      members.disable(edit tx, id, members.allowed_by_app(), database)
    })
  }
}

fn main_after_earlier_release() -> u8 {
  if Env.get("DISMISS") is some(id) {
    dismiss_as_an_earlier_release_did(id) catch _ { return 1 }
  }

  main.main()
}

test "a tester who was dismissed under an earlier release keeps their puzzle until it's taken back"
    with scenarios {
  dismisses_again = each(false, true)
  edith = ["EDITOR_NAME=edith", "EDITOR_PASSWORD=edith password"]
  scenarios.run(main_after_earlier_release, settings: edith, () => {
    editor = log_in_editor()
    (p, ann) = (add_puzzle(editor, loose_clues), new_tester(editor, "ann"))
    expect claim_next(ann) == p
    id = tester_id(editor, "ann")
    start(["DISMISS={id}"])
    expect editor.get("/testers").json_at("testers.0.dismissed") == "true"
    expect holding(editor, "ann") == p

    path = if dismisses_again { "/testers/{id}" } else { "/testers/{id}/claims/{p}" }
    expect editor.delete(path).status() == 204
    expect holding(editor, "ann") is none and attempts(editor, p) == "[]"
  })
}

test "a tester who claims as they're dismissed is left holding nothing" with scenarios {
  once_ann_holds_p((Desk { editor, bob, q, .. }) => {
    path = "/testers/{tester_id(editor, "bob")}"
    (dismissed, _) = simulate(only: [], () => {
      tasks.all(() => editor.delete(path).status(), () => bob.post("/claims", "").status())
    })

    expect dismissed == 204 and holding(editor, "bob") is none and attempts(editor, q) == "[]"
  })
}

test "whatever fails, a tester is dismissed and loses their puzzle together" with scenarios {
  once_ann_holds_p((Desk { editor, .. }) => {
    path = "/testers/{tester_id(editor, "ann")}"
    reply = simulate(() => editor.delete(path))
    is_dismissed = editor.get("/testers").json_at("testers.0.dismissed") == "true"
    expect is_dismissed == (holding(editor, "ann") is none)
    expect is_dismissed or reply.end is not :status(204)
  })
}
