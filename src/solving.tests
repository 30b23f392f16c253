import tasks
import server/scenarios { kill, start }
import ./samples { boxes, loose_clues, rows }
import ./scenes { add_puzzle, log_in_editor, new_tester, with_server }

test "a tester gets the grid and nothing else, and can look at it again after a crash"
    with scenarios {
  with_server(() => {
    editor = log_in_editor()
    (id, ann) = (add_puzzle(editor, loose_clues), new_tester(editor, "ann"))
    expect ann.get("/claims/current").status() == 404

    claimed = ann.post("/claims", "")
    expect claimed.status() == 201
    expect claimed.body
      == json.object()
        .put("id", id)
        .put("clues", rows(loose_clues))
        .put("regions", boxes())
        .finish()

    kill()
    start([])
    expect ann.get("/claims/current").body == claimed.body
  })
}

test "the editor can't claim a puzzle, and a tester is told when there are none" with scenarios {
  with_server(() => {
    editor = log_in_editor()
    expect new_tester(editor, "ann").post("/claims", "").text_at("error") == "none_left"
    _ = add_puzzle(editor, loose_clues)
    expect editor.post("/claims", "").status() == 403
  })
}

test "a tester who claims twice at once gets one puzzle" with scenarios {
  with_server(() => {
    editor = log_in_editor()
    for clues in [loose_clues, "1... .... .... ...."] { _ = add_puzzle(editor, clues) }
    ann = new_tester(editor, "ann")
    statuses = simulate(only: [], () => tasks.map_index(2, _ => ann.post("/claims", "").status()))
    expect statuses.sorted() == [201, 409]
  })
}
