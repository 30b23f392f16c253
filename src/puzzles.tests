import server/scenarios { kill, start }
import ./samples { boxes, loose_clues, rows, solution }
import ./scenes {
  add_puzzle, answer, claim_next, log_in_editor, new_tester, puzzle_json, with_server,
}

test "the editor gets back what she uploaded, even after a crash" with scenarios {
  with_server(() => {
    editor = log_in_editor()
    id = add_puzzle(editor, loose_clues)
    kill()
    start([])
    shown = editor.get("/puzzles/{id}")
    expect shown.json_at("clues") == json.encode(rows(loose_clues))
    expect shown.json_at("regions") == json.encode(boxes())
    expect shown.json_at("solution") == json.encode(rows(solution))
    expect editor.get("/puzzles/unknown").status() == 404
  })
}

test "a flawed grid or a wrong solution is refused, and nothing is saved" with scenarios {
  with_server(() => {
    editor = log_in_editor()
    full = editor.post("/puzzles", puzzle_json(rows(solution), rows(solution)))
    expect full.status() == 400 and full.text_at("error") == "bad_grid"
    expect full.text_at("field") == "clues" and full.contains("needs a blank cell")

    wrong = editor.post("/puzzles", puzzle_json(rows(loose_clues), rows("1234 1432 2143 4321")))
    expect wrong.status() == 400 and wrong.text_at("error") == "bad_solution"
    expect editor.get("/puzzles").int_at("puzzles.size") == 0
  })
}

test "puzzles are listed in pages, oldest first" with scenarios {
  with_server(() => {
    editor = log_in_editor()
    ids = List.filled_by(3, _ => add_puzzle(editor, loose_clues))
    first = editor.get("/puzzles?limit=2")
    expect [first.text_at("puzzles.0.id"), first.text_at("puzzles.1.id")] == ids[..2]
    last = editor.get("/puzzles?limit=2&from={first.text_at("next")}")
    expect last.text_at("puzzles.0.id") == ids[2] and last.json_at("next") == "null"
  })
}

test "a tester can't upload or look up puzzles" with scenarios {
  with_server(() => {
    editor = log_in_editor()
    (id, ann) = (add_puzzle(editor, loose_clues), new_tester(editor, "ann"))
    expect ann.post("/puzzles", puzzle_json(rows(loose_clues), rows(solution))).status() == 403
    expect ann.get("/puzzles").status() == 403
    expect ann.get("/puzzles/{id}").status() == 403
  })
}

test "a withdrawn puzzle goes to nobody new, and still counts as had" with scenarios {
  with_server(() => {
    editor = log_in_editor()
    id = add_puzzle(editor, loose_clues)
    (ann, bo) = (new_tester(editor, "ann"), new_tester(editor, "bo"))
    _ = claim_next(ann)
    expect ann.delete("/puzzles/{id}").status() == 403
    expect editor.delete("/puzzles/unknown").status() == 404
    expect editor.delete("/puzzles/{id}").status() == 204
    expect editor.get("/puzzles").json_at("puzzles.0.withdrawn") == "true"
    expect editor.get("/running-order").body == `{"groups":[],"unranked":[]}`
    expect bo.post("/claims", "").text_at("error") == "none_left"
    expect answer(ann, id).status() == 200

    again = add_puzzle(editor, loose_clues)
    expect ann.post("/claims", "").text_at("error") == "none_left"
    expect claim_next(bo) == again
  })
}
