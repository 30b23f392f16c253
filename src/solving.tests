import tasks
import server/scenarios { kill, start }
import ./grading { Hundredths }
import ./samples { boxes, loose_clues, mirrored, other_solution, rotated, rows, solution }
import ./scenes {
  add_puzzle, answer, claim_next, log_in_editor, new_tester, puzzle_json, send_puzzle, with_server,
}

test "a tester gets the grid and nothing else, and can look at it again after a crash"
    with scenarios {
  with_server(() => {
    editor = log_in_editor()
    (id, ann) = (add_puzzle(editor, loose_clues), new_tester(editor, "ann"))
    expect ann.get("/claims/current").status() == 404

    claimed = ann.post("/claims", "")
    expect claimed.status() == 201
    expect claimed.body
      == json.object()
        .put("id", id)
        .put("clues", rows(loose_clues))
        .put("regions", boxes())
        .finish()

    kill()
    start([])
    expect ann.get("/claims/current").body == claimed.body
  })
}

test "a tester gets the regions sorted, and the editor gets them as she listed them"
    with scenarios {
  // Each box is listed from the cell that holds 1 upwards.
  listed: List<Region> = [
    [(3, 3), (3, 2), (2, 3), (2, 2)],
    [(2, 1), (2, 0), (3, 1), (3, 0)],
    [(1, 2), (1, 3), (0, 2), (0, 3)],
    [(0, 0), (0, 1), (1, 0), (1, 1)],
  ]
  sorted = "[[[0,0],[0,1],[1,0],[1,1]],[[0,2],[0,3],[1,2],[1,3]],"
    + "[[2,0],[2,1],[3,0],[3,1]],[[2,2],[2,3],[3,2],[3,3]]]"
  with_server(() => {
    editor = log_in_editor()
    warm_up = puzzle_json(rows("1..4 .41. 2..3 .32."), rows(solution), regions: listed)
    (id, ann) = (editor.post("/puzzles", warm_up).text_at("id"), new_tester(editor, "ann"))
    expect ann.post("/claims", "").json_at("regions") == sorted
    expect ann.get("/claims/current").json_at("regions") == sorted
    expect editor.get("/puzzles/{id}").json_at("regions") == json.encode(listed)
  })
}

test "a region that's listed twice is shown twice, and doesn't make a new grid" with scenarios {
  with_server(() => {
    editor = log_in_editor()
    listed = boxes() + [boxes()[0].reversed()]
    first = editor.post("/puzzles", puzzle_json(rows(loose_clues), rows(solution), regions: listed))
    claimed = new_tester(editor, "ann").post("/claims", "")
    expect claimed.int_at("regions.size") == 5
    for at in 0..2 {
      expect claimed.json_at("regions.{at}") == "[[0,0],[0,1],[1,0],[1,1]]"
    }

    expect send_puzzle(editor, loose_clues).text_at("copy_of") == first.text_at("id")
  })
}

test "a claim's reply that an earlier release saved is sorted when it's repeated" {
  sorted = Sheet { id: "a", clues: rows(loose_clues), regions: boxes() }
  saved = Sheet { ..sorted, regions: boxes().reversed().map(box => box.reversed()) }
  reply = with_sorted_regions(Created(each(saved, sorted)).respond().header("x-already-done", "1"))
  expect reply.get_header("x-already-done") == some("1")
  expect reply.status == 201 and reply.bytes()?.utf8() == some(json.encode(sorted))
}

test "the editor can't claim a puzzle, and a tester is told when there are none" with scenarios {
  with_server(() => {
    editor = log_in_editor()
    expect new_tester(editor, "ann").post("/claims", "").text_at("error") == "none_left"
    _ = add_puzzle(editor, loose_clues)
    expect editor.post("/claims", "").status() == 403
  })
}

test "a tester who claims twice at once gets one puzzle" with scenarios {
  with_server(() => {
    editor = log_in_editor()
    for clues in [loose_clues, "1... .... .... ...."] { _ = add_puzzle(editor, clues) }
    ann = new_tester(editor, "ann")
    statuses = simulate(only: [], () => tasks.map_index(2, _ => ann.post("/claims", "").status()))
    expect statuses.sorted() == [201, 409]
  })
}

test "the editor sees how each attempt ended, and an answer is final" with scenarios {
  with_server(() => {
    editor = log_in_editor()
    id = add_puzzle(editor, loose_clues)
    testers = ["ann", "bo", "cy", "di"].map(name => new_tester(editor, name))
    for tester in testers { expect claim_next(tester) == id }

    expect answer(testers[0], id, minutes: 12).body == `{"valid":true}`
    expect answer(testers[1], id, "1234 1432 2143 4321", 7).body == `{"valid":false}`
    expect testers[2].post("/claims/{id}/give-up", "").status() == 204
    for tester in testers[..3] {
      expect answer(tester, id).text_at("error") == "already_returned"
      expect tester.post("/claims/{id}/give-up", "").text_at("error") == "already_returned"
      expect tester.post("/claims", "").text_at("error") == "none_left"
    }

    shown = editor.get("/puzzles/{id}")
    expect shown.int_at("attempts.size") == 4
    expect shown.contains(`{"tester":"ann","outcome":"solved","minutes":12.00}`)
    expect shown.contains(`{"tester":"bo","outcome":"wrong","minutes":7.00}`)
    expect shown.contains(`{"tester":"cy","outcome":"gave_up"}`)
    expect shown.contains(`{"tester":"di","outcome":"open"}`)
  })
}

test "a malformed answer is refused, and the claim stays open" with scenarios {
  with_server(() => {
    editor = log_in_editor()
    (id, ann) = (add_puzzle(editor, loose_clues), new_tester(editor, "ann"))
    _ = claim_next(ann)
    expect answer(ann, id, "1234 3412 2143").text_at("error") == "bad_answer"
    bad_minutes: List<Hundredths> = [-1, 0, 100_001]
    for minutes in bad_minutes { expect answer(ann, id, minutes: minutes).status() == 400 }
    expect answer(ann, id).body == `{"valid":true}`
  })
}

test "a tester can only answer the puzzle that they were given" with scenarios {
  with_server(() => {
    editor = log_in_editor()
    ids = [loose_clues, loose_clues, "1... .... .... ...."].map(clues => add_puzzle(editor, clues))
    (ann, bo) = (new_tester(editor, "ann"), new_tester(editor, "bo"))
    expect claim_next(ann) == ids[0]
    for id in [ids[1], ids[2], "unknown"] { expect answer(ann, id).status() == 404 }
    expect answer(bo, ids[0]).status() == 404
  })
}

test "a tester never gets a rotated or mirrored copy, however their attempt ended" with scenarios {
  gives_up = each(false, true)
  with_server(() => {
    editor = log_in_editor()
    (id, ann) = (add_puzzle(editor, loose_clues), new_tester(editor, "ann"))
    expect claim_next(ann) == id
    _ = if gives_up { ann.post("/claims/{id}/give-up", "") } else { answer(ann, id) }

    var clues = rows(loose_clues), solved = rows(solution)
    for turn in 0..8 {
      clues = if turn == 4 { mirrored(clues) } else { rotated(clues) }
      solved = if turn == 4 { mirrored(solved) } else { rotated(solved) }
      expect editor.post("/puzzles", puzzle_json(clues, solved)).status() == 201
    }

    expect ann.post("/claims", "").text_at("error") == "none_left"
    expect new_tester(editor, "bo").post("/claims", "").status() == 201
  })
}

test "of an answer and a give-up that are sent at once, just one counts" with scenarios {
  with_server(() => {
    editor = log_in_editor()
    (id, ann) = (add_puzzle(editor, loose_clues), new_tester(editor, "ann"))
    _ = claim_next(ann)
    (answered, gave_up) = simulate(only: [], () => {
      tasks.all(() => answer(ann, id).status(), () => ann.post("/claims/{id}/give-up", "").status())
    })

    outcome = editor.get("/puzzles/{id}").text_at("attempts.0.outcome")
    expect (answered, gave_up) == if outcome == "solved" { (200, 409) } else { (409, 204) }
  })
}

test "whatever fails, an acknowledged answer is kept, and a retry gets the same reply"
    with scenarios {
  with_server(() => {
    editor = log_in_editor()
    id = add_puzzle(editor, loose_clues)
    testers = ["ann", "bo"].map(name => new_tester(editor, name))
    for tester in testers { _ = claim_next(tester) }

    senders = testers.map(tester => tester.with_header("idempotency-key", "k"))
    replies = simulate(() => tasks.map_index(2, i => answer(senders[i], id)))
    saved = editor.get("/puzzles/{id}")
    for i, reply in replies {
      if reply.end is :status(200) {
        expect saved.contains(`"tester":"` + testers[i].name + `","outcome":"solved"`)
      }
    }

    for sender in senders { expect answer(sender, id).body == `{"valid":true}` }
    expect editor.get("/puzzles/{id}").body.count("solved") == 2
  })
}

test "a valid answer that differs marks the puzzle and its copies, and they're given to nobody else"
    with scenarios {
  with_server(() => {
    editor = log_in_editor()
    id = add_puzzle(editor, loose_clues)
    testers = ["ann", "bo", "cy", "di"].map(name => new_tester(editor, name))
    for tester in testers { _ = claim_next(tester) }

    _ = answer(testers[0], id, solution)
    _ = answer(testers[1], id, "4321 4321 4321 4321")
    expect editor.get("/puzzles/{id}").json_at("ambiguous") == "false"

    expect answer(testers[2], id, other_solution).body == `{"valid":true}`
    expect answer(testers[3], id, solution).body == `{"valid":true}`
    shown = editor.get("/puzzles/{id}")
    expect shown.json_at("ambiguous") == "true" and shown.text_at("other_solution.tester") == "cy"
    expect shown.json_at("other_solution.answer") == json.encode(rows(other_solution))
    expect shown.json_at("solution") == json.encode(rows(solution))

    turned = puzzle_json(rotated(rows(loose_clues)), rotated(rows(solution)))
    expect editor.post("/puzzles", turned).json_at("ambiguous") == "true"
    expect new_tester(editor, "ed").post("/claims", "").text_at("error") == "none_left"
  })
}
